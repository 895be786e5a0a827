// The state of the game, and the things that a player can do to it.
import ./answer { Answer }
import ./arrivals
import ./booking { Act, Booking }
import ./bubbles { Bubbles }
import ./districts { District }
import ./driver { Hand, Press, Step }
import ./horn { Blast }
import ./jam { Jam }
import ./notes { Note }
import ./pedal { Pedal }
import ./roads { Spot }
import ./sound
import ./speaker { Speaker }
import ./tally

pub var gridlock = Jam(Random.below(1_000_000_000))
pub var listener = Spot { x: roads.width / 2, y: roads.height / 2 }
pub var is_on_timer = true
pub var latest: Answer? = none
pub var speech = Bubbles()
var was_call_refused = false

pub live stocks = tally.take_stock(@gridlock.cars)
pub live calls: List<Note> = @gridlock.calls()
pub live is_green = @gridlock.lights is :green
pub live honking = @gridlock.cars.filter(car => car.is_honking())

// The keys that are being answered, which for a car that fills in isn't its own note.
pub live sounding = @honking.filter_map(car => car.driver.answering())

// A refusal is only worth explaining until there's room for another call.
pub live is_refusing = @was_call_refused and @calls.size == arrivals.most_calls

pub live awaits_new_jam = @gridlock.awaits_new_jam()

pub fn press(key: Press) -> Answer {
  // The jam gets this press just once.
  claim Jam.press.calls.size == 1
  claim before Jam.press(_, asked, _) { asked == key }

  // One horn starts if a car takes it, and otherwise none does.
  claim Speaker.start.calls.size == if Jam.press returned none { 0 } else { 1 }

  choice = @gridlock.press(key, @listener)
  if choice is some(at) {
    sound.start(@gridlock.cars[at].id, Blast(@gridlock.cars[at], @listener))
    @speech.add(@gridlock.cars[at])
  }

  answer = Answer(@gridlock.cars, key.note, choice)
  @latest = answer
  answer
}

pub fn release(hand: Hand) { @gridlock.release(hand) }

pub fn call(note: Note) { @was_call_refused = not @gridlock.call(note) }

pub fn cancel_calls() { @gridlock.cancel_calls() }

pub fn book(booking: Booking) { @gridlock.book(booking) }

pub fn end_booking(act: Act) { @gridlock.end_booking(act) }

pub fn move_listener(spot: Spot) { @listener = spot }

pub fn change_lights() { @gridlock.change_lights() }

pub fn set_district(district: District) { @gridlock.set_district(district) }

pub fn set_timer(is_on: Bool) { @is_on_timer = is_on }

// It comes as soon as nobody is honking, which is often at once. The end of jam.stet says how.
pub fn ask_for_new_jam() {
  @gridlock.ask_for_new_jam()
  try_new_jam()
}

fn try_new_jam() {
  // These are all that can start a stopped loop, or replace the one that's kept or saved.
  claim never uses Pedal.stomp
  claim never uses Pedal.advance
  claim never uses Pedal.new
  claim never uses Storage.set

  _ = @gridlock.renew()
}

pub fn advance(step: Step) {
  if @is_on_timer { @gridlock.run_timer(step) }
  @gridlock.advance(step)
  if @awaits_new_jam { try_new_jam() }
  still_honking = @honking.map(car => car.id)
  sound.keep_only(still_honking)
  @speech.keep_only(still_honking)
}
