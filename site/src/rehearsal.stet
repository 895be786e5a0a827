// Why "Everyone's here." means that every note is spot on. None of this is run. It follows the
// cars through a red light, when only time and presses change them, as jam.stet's claims say.
import ./band { Needs, tied_up }
import ./car { Car }
import ./casting
import ./driver { Driver, Press }
import ./lacks
import ./notes { Note }
import ./phrase { Cue }
import ./roads { Spot }
import ./tally

pub type QuickStep = Int where 0 <= it <= 50

// A press comes with where the pigeon was, and the position of the car that took it.
pub type Event = frame(QuickStep) | press(Cue, Spot, Int?)

spec fn time_in(events: [Event]) -> Int {
  claim 0 <= result <= 50 * events.size

  events.sum(event => if event is :frame(step) { step } else { 0 })
}

spec fn cues_in(events: [Event]) -> [Cue] {
  claim result.size <= events.size

  last = events.last() else return []
  before = cues_in(events[..events.size - 1])
  if last is :press(cue, _, _) { before + [cue] } else { before }
}

spec fn cars_after(cars: [Car], events: [Event]) -> [Car] {
  last = events.last() else return cars
  before = cars_after(cars, events[..events.size - 1])
  match last {
    :frame(step) => aged(before, step)
    :press(cue, _, some(at)) if 0 <= at < before.size => honked(before, at, cue)
    else => before
  }
}

spec fn aged(cars: [Car], step: QuickStep) -> [Car] {
  cars.map(car => Car { ..car, driver: car.driver.after(step) })
}

spec fn honked(cars: [Car], at: Int, cue: Cue) -> [Car] {
  require 0 <= at < cars.size

  press = Press { note: cue.note, length: cue.length }
  cars.with_item_at(at, Car { ..cars[at], driver: :honking(press, 0) })
}

// Whether each cue is pressed within a frame of its time, and goes to the car that the jam picks.
spec fn is_performance(cars: [Car], events: [Event]) -> Bool {
  last = events.last() else return true
  before = events[..events.size - 1]
  is_performance(cars, before)
    and if last is :press(cue, listener, choice) {
      time_in(before) - 50 <= cue.at < time_in(before)
        and casting.is_right_choice(cars_after(cars, before), cue.note, listener, choice)
    }
}

spec fn is_spot_on(cars: [Car], events: [Event]) -> Bool {
  every event in events {
    if event is :press(cue, _, choice) {
      choice is some(at) and 0 <= at < cars.size and cars[at].note == cue.note
    }
  }
}

pub proof fn everyone_here_is_spot_on(needs: Needs, cars: [Car], events: [Event]) {
  require lacks.describe(lacks.find(needs, tally.take_stock(cars))) == "Everyone's here."
  require every car in cars { car.driver is :rested }
  require is_performance(cars, events)

  // band.stet claims this of a tune's presses, and of a loop's.
  require every note: Note, moment: Int { tied_up(cues_in(events), note, moment) <= needs[note] }
  claim is_spot_on(cars, events)

  lacks.lacks_what_is_not_present(needs, cars)
  keeps_up_throughout(cars, events)
}

spec fn on_hand(cars: [Car], note: Note) -> Int { cars.count(car => car.note == note) }

spec fn has_enough(cars: [Car], cues: [Cue]) -> Bool {
  every note: Note, moment: Int { tied_up(cues, note, moment) <= on_hand(cars, note) }
}

// Whether a driver could still be busy after this long, if the honk and the rest both end late.
spec fn may_be_busy(driver: Driver, wait: Int) -> Bool {
  match driver {
    :rested => false
    :honking(press, elapsed) =>
      wait < max(press.length - elapsed, 0) + (350 + press.length / 2) + 100
    :calming(left, _) => wait < max(left, 0) + 50
  }
}

spec fn busy(cars: [Car], note: Note, wait: Int) -> Int {
  cars.count(car => car.note == note and may_be_busy(car.driver, wait))
}

// From now on, no more cars can be busy than the presses so far have tied up.
spec fn keeps_up(cars: [Car], played: [Cue], now: Int) -> Bool {
  every note: Note, moment: Int {
    if moment >= now {
      busy(cars, note, moment - now) <= tied_up(played, note, moment)
    }
  }
}

spec fn has_same_notes(was: [Car], cars: [Car]) -> Bool {
  cars.map(car => car.note) == was.map(car => car.note)
}

proof fn keeps_up_throughout(cars: [Car], events: [Event]) {
  require every car in cars { car.driver is :rested }
  require has_enough(cars, cues_in(events))
  require is_performance(cars, events)
  claim is_spot_on(cars, events) and has_same_notes(cars, cars_after(cars, events))
  claim every cue in cues_in(events) { cue.at < time_in(events) }
  claim keeps_up(cars_after(cars, events), cues_in(events), time_in(events))

  last = events.last() else return
  before = events[..events.size - 1]
  keeps_up_throughout(cars, before)
  match last {
    :frame(step) => frame_keeps_up(cars_after(cars, before), cues_in(before), time_in(before), step)
    :press(cue, listener, choice) => {
      someone_is_rested(cars_after(cars, before), cues_in(before), time_in(before), cue)
      if choice is some(at) {
        press_keeps_up(cars_after(cars, before), cues_in(before), time_in(before), cue, at)
      }
    }
  }
}

proof fn frame_keeps_up(cars: [Car], played: [Cue], now: Int, step: QuickStep) {
  require keeps_up(cars, played, now)
  claim keeps_up(aged(cars, step), played, now + step)
}

proof fn someone_is_rested(cars: [Car], played: [Cue], now: Int, cue: Cue) {
  require keeps_up(cars, played, now) and now - 50 <= cue.at < now
  require every earlier in played { earlier.at < now }
  require tied_up(played + [cue], cue.note, now - 1) <= on_hand(cars, cue.note)
  claim any car in cars { casting.can_play(car, cue.note) }

  prove tied_up(played, cue.note, now) <= tied_up(played, cue.note, now - 1)
}

proof fn press_keeps_up(cars: [Car], played: [Cue], now: Int, cue: Cue, at: Int) {
  require keeps_up(cars, played, now) and now - 50 <= cue.at < now
  require 0 <= at < cars.size and cars[at].note == cue.note
  claim keeps_up(honked(cars, at, cue), played + [cue], now)
}
