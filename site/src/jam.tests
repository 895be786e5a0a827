import ./band { needs_of_tune }
import ./lacks
import ./tally
import ./tunes { Tune }

const middle = Spot { x: 540, y: 300 }

type Frames = Int where 1 <= it <= 40

type Move =
  | hold(Note)
  | let_go(Note)
  | lean_on_leavers
  | change_lights
  | wait(Frames, Step)
  | call(Note)
  | cancel_calls
  | book(Tune)
  | renew

fn ids(cars: [Car]) -> List<Int> { cars.map(car => car.id) }

// The left, top, right and bottom edges of a car in the picture.
fn outline(car: Car) -> (F64, F64, F64, F64) {
  (left, top) = car.lane.point(car.tail())
  (right, bottom) = car.lane.point(car.nose)
  half = car.kind.breadth / 2.0
  match car.lane.road {
    :avenue => (left, top - half, right, bottom + half)
    :street => (left - half, top, right + half, bottom)
  }
}

// Every car is in the picture, has an id of its own, and touches no other.
fn expect_orderly(jam: Jam) {
  expect jam.cars.all(car => car.nose > 0.0 and car.tail() < car.lane.road.length)
  expect Set.of(ids(jam.cars)).size == jam.cars.size
  outlines = jam.cars.map(outline)
  for at, a in outlines {
    expect outlines[..at].all(b => a.2 < b.0 or b.2 < a.0 or a.3 < b.1 or b.3 < a.1)
  }
}

// In its longest step a car covers 12.5 units, so one that goes was within that of being out of
// sight. Those that stay never go backward, and keep their order in the lane.
fn expect_smooth(before: [Car], after: [Car]) {
  for was in before {
    car = after.first_where(car => car.id == was.id) else {
      expect was.tail() + 12.5 >= (if was.lane.road == :avenue { 1080.0 } else { 600.0 })
      continue
    }

    expect was.nose <= car.nose <= was.nose + 12.51
    expect after.all(
      other => other.lane != car.lane or (other.id < car.id) == (other.nose > car.nose)
    )
  }
}

fn finish_green(edit jam: Jam) {
  for _ in 0..200 {
    if jam.lights is not :green { return }
    before = copy jam.cars
    jam.advance(100)
    expect_orderly(jam)
    expect_smooth(before, jam.cars)
  }

  panic("the green has lasted twenty seconds")
}

test "each green takes away just the cars that were marked, and brings others" {
  var jam = Jam(each(1, 2, 3))
  for round in 0..8 {
    expect jam.turn == (if round % 2 == 0 { Road.avenue } else { Road.street })
    before = copy jam.cars
    marked = before.filter(car => car.is_leaving)
    expect marked.size == 6 and marked.all(car => car.lane.road == jam.turn)

    jam.change_lights()
    finish_green(edit jam)
    expect ids(before).filter(id => not ids(jam.cars).has(id)) == ids(marked)
    expect jam.cars.any(car => not ids(before).has(car.id))
    expect 32 <= jam.cars.size <= 52
  }
}

test "the timer changes the lights after ten seconds, and nothing moves before that" {
  var jam = Jam(1)
  for _ in 0..99 {
    jam.run_timer(100)
    jam.advance(100)
  }

  expect jam.lights == :red(100) and jam.cars == Jam(1).cars
  jam.run_timer(100)
  expect jam.lights == :green
}

test "a car that honks with one wheel out of the picture stays until its honk is over" {
  var jam = Jam(1)
  jam.change_lights()
  while jam.cars[0].tail() < 1070.0 { jam.advance(16) }
  leaver = copy jam.cars[0]
  expect jam.press(Press { note: leaver.note }, leaver.spot()) == 0
  for _ in 0..39 { jam.advance(100) }
  expect jam.cars[0].id == leaver.id and jam.cars[0].is_honking()
  finish_green(edit jam)
  expect not ids(jam.cars).has(leaver.id)
}

// Does as a click on "New jam" does, and returns whether the new jam came at once.
fn ask_and_renew(edit jam: Jam) -> Bool {
  jam.ask_for_new_jam()
  jam.renew()
}

fn make(move: Move, edit jam: Jam) {
  match move {
    :hold(note) => _ = jam.press(Press { note, hand: :key(note) }, middle)
    :let_go(note) => jam.release(:key(note))
    :lean_on_leavers => {
      for car in jam.cars.filter(car => car.is_leaving) {
        _ = jam.press(Press { note: car.note }, car.spot())
      }
    }
    :change_lights => jam.change_lights()
    :call(note) => _ = jam.call(note)
    :cancel_calls => jam.cancel_calls()
    :book(tune) => jam.book(Booking { act: :songbook, needs: needs_of_tune(tune) })
    :renew => _ = ask_and_renew(edit jam)
    :wait(frames, step) => for _ in 0..frames { jam.advance(step) }
  }
}

test "however it's played, cars never collide and the green comes to an end" (
  seed: u8,
  moves: List<Move>,
) {
  set_time_limit(5m)
  var jam = Jam(seed)
  for move in moves {
    make(move, edit jam)
    expect_orderly(jam)
  }

  finish_green(edit jam)
}

test "a green ends even if every driver honks whenever they can" {
  var jam = Jam(1)
  jam.change_lights()
  for _ in 0..3000 {
    for note in notes.all { _ = jam.press(Press { note, length: 130 }, middle) }
    jam.advance(50)
  }

  expect jam.turn == :street
  expect_orderly(jam)
}

// Runs greens until at least `count` cars have joined, and returns their notes in order.
fn next_to_join(edit jam: Jam, count: Int) -> List<Note> {
  var joined = List<Note>()
  while joined.size < count {
    before = ids(jam.cars)
    jam.change_lights()
    finish_green(edit jam)
    joined.append(jam.cars.filter(car => not before.has(car.id)).map(car => car.note))
  }

  joined
}

test "each call brings one car, in order, and then the district chooses again" {
  var jam = Jam(each(1, 2, 3))
  jam.set_district(:suburbs)
  called: List<Note> = [1, 22, 1, 1, 3, 6, 8, 10, 13, 15, 18, 20]
  for note in called { expect jam.call(note) }
  expect not jam.call(3) and jam.calls() == called

  joined = next_to_join(edit jam, 16)
  expect joined[..12] == called and not joined[12..].any(notes.is_sharp)
  expect jam.calls().is_empty()
  expect jam.cars.all(car => car.kind.lowest <= car.note <= car.kind.highest)
}

test "calls that are canceled leave no trace" {
  var jam = Jam(1), untouched = Jam(1)
  expect jam.call(1) and jam.call(6)
  jam.cancel_calls()
  expect next_to_join(edit jam, 6) == next_to_join(edit untouched, 6)
}

test "a jam of one note still flows, whether its cars are long or short" {
  set_time_limit(2m)
  var jam = Jam(1)
  note: Note = each(0, 23)
  for _ in 0..14 {
    while jam.call(note) {}
    expect next_to_join(edit jam, 1).size >= 3
  }

  expect jam.cars.all(car => car.note == note)
}

test "a tune's band comes within four greens, and makes no calls" {
  set_time_limit(2m)
  var jam = Jam(each(1, 2))
  needs = needs_of_tune(Tune.all[each(0..Tune.all.size)])
  jam.book(Booking { act: :songbook, needs })
  expect jam.is_booked(:songbook)
  for _ in 0..4 {
    _ = next_to_join(edit jam, 1)
    expect jam.calls().is_empty()
    if lacks.find(needs, tally.take_stock(jam.cars)).is_empty() { return }
  }

  panic("the band hasn't come")
}

test "a band of 30 can be booked, and one of 31 leaves the last booking as it was" {
  var jam = Jam(1)
  jam.book(Booking { act: :songbook, needs: List.filled(24, 1) })
  jam.book(Booking { act: :pedal, needs: [8] + List.filled(23, 1) })
  jam.end_booking(:pedal)
  expect jam.is_booked(:songbook) and not jam.is_booked(:pedal)
  jam.book(Booking { act: :pedal, needs: [7] + List.filled(23, 1) })
  expect jam.is_booked(:pedal) and not jam.is_booked(:songbook)
}

// The jam is orderly, no lane has room for another car, and nobody stands in the crossing.
fn expect_filled(jam: Jam) {
  expect_orderly(jam)
  for lane in Road.avenue.lanes() + Road.street.lanes() {
    last = jam.cars.last_where(car => car.lane == lane) else panic("a lane is empty")
    expect last.tail() < 61.0
  }

  for car in jam.cars {
    expect car.nose <= car.lane.road.stop_line() or car.tail() >= car.lane.road.far_curb()
  }
}

test "a new jam fills the lanes from the district, at any point of a red or a green" {
  var jam = Jam(each(1, 2, 3))
  jam.set_district(:park)
  for frames in [0, 5, 30, 130] {
    before = ids(jam.cars)
    for _ in 0..frames {
      jam.change_lights()
      jam.advance(100)
    }

    expect ask_and_renew(edit jam) and jam.lights == :red(10_000) and jam.turn == :avenue
    expect_filled(jam)
    expect jam.cars.all(car => not before.has(car.id) and car.note % 12 is 0 | 2 | 4 | 7 | 9)
    expect jam.cars.count(car => car.is_leaving) == 6
  }
}

test "a new jam is refused while a car is honking, but not while its driver calms down" {
  var jam = Jam(1)
  _ = jam.press(Press { note: 12, length: 200 }, middle)
  jam.advance(100)
  before = copy jam.cars
  expect not ask_and_renew(edit jam) and jam.cars == before
  jam.advance(100)
  expect not jam.cars.all(car => car.is_rested())
  expect jam.renew() and jam.cars.all(car => car.is_rested())
}

test "a new jam comes only if it's asked for, and pauses playback from four seconds until it does" {
  var jam = Jam(1)
  expect not jam.renew() and jam.cars == Jam(1).cars
  for _ in 0..40 {
    jam.ask_for_new_jam()
    expect not jam.pauses_playback()
    jam.advance(100)
  }

  expect jam.pauses_playback()
  expect jam.renew() and not jam.pauses_playback() and not jam.renew()
}

test "a new jam answers each waiting call once, in order, with cars that aren't about to leave" {
  var jam = Jam(each(1, 2, 3))
  jam.set_district(:suburbs)
  called: List<Note> = [1, 22, 1, 1, 3, 6, 8, 10, 13, 15, 18, 20]
  for note in called { expect jam.call(note) }
  expect ask_and_renew(edit jam) and jam.calls().is_empty()
  expect jam.cars[..12].map(car => car.note) == called
  expect not jam.cars[12..].any(car => notes.is_sharp(car.note))
  expect not jam.cars[..9].any(car => car.is_leaving)
}

test "a new jam has all of a tune's band, even without its marked cars" (seed: u16) {
  var jam = Jam(seed)
  jam.set_district(:park)
  for tune in Tune.all {
    needs = needs_of_tune(tune)
    jam.book(Booking { act: :songbook, needs })
    expect ask_and_renew(edit jam) and jam.is_booked(:songbook)
    expect_filled(jam)
    expect lacks.find(needs, tally.take_stock(jam.cars.filter(car => not car.is_leaving))) == []
  }
}

test "whatever happens while a new jam waits, it brings every call that wasn't canceled" (
  seed: u8,
  first: Note,
  moves: List<Move>,
) {
  set_time_limit(5m)
  var jam = Jam(seed), called: List<Note> = [first]
  expect jam.call(first)
  make(:hold(12), edit jam)
  expect not ask_and_renew(edit jam)
  jam.change_lights()
  for move in moves.filter(move => move is not :renew) {
    if move is :call(note) and called.size < 12 { called.push(note) }
    if move is :cancel_calls { called.clear() }
    make(move, edit jam)
    expect jam.calls() == called
  }

  while not jam.renew() { jam.advance(100) }
  expect jam.cars[..called.size].map(car => car.note) == called and jam.calls().is_empty()
}

test "a car that joins while a new jam waits gets the booking's note, and not a call's" {
  var jam = Jam(1)
  jam.book(Booking { act: :pedal, needs: List.filled(23, 0) + [30] })
  for _ in 0..11 { expect jam.call(1) }
  make(:hold(12), edit jam)
  expect not ask_and_renew(edit jam) and jam.call(6) and not jam.call(6)
  expect next_to_join(edit jam, 6).all(note => note == 23)
  expect ask_and_renew(edit jam)
    and jam.cars[..13].map(car => car.note) == List.filled(11, 1) + [6, 23]

  // The new jam's own greens take calls again.
  expect jam.call(3) and next_to_join(edit jam, 1)[0] == 3
}
