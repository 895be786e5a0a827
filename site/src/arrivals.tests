import ./band { needs_of_tune }
import ./car { standing_car }

test "the opening jam is full, and has every white key" (seed: u16) {
  var arrivals = Arrivals(seed)
  var cars = arrivals.opening_jam()
  for note in [0, 2, 4, 5, 7, 9, 11, 12, 14, 16, 17, 19, 21, 23] {
    expect cars.any(car => car.note == note)
  }

  expect cars.all(car => car.kind.lowest <= car.note <= car.kind.highest)

  before = cars.size
  for road in Road.all { arrivals.admit(edit cars, road) }
  expect cars.size == before
}

test "an empty road lets in one car to a lane, and then waits for them to drive on" {
  var arrivals = Arrivals(1), cars = List<Car>()
  arrivals.admit(edit cars, :street)
  arrivals.admit(edit cars, :street)
  expect cars.map(car => (car.id, car.lane.number, car.goal))
    == [(1, 0, 593.0), (2, 1, 593.0), (3, 2, 593.0)]
}

test "a call comes first, then the band's notes that are furthest short, and then the district's" {
  needs = needs_of_tune(:fifth)

  // One D♯3 and two G♯3 are short, since the second G♯3 is marked.
  var cars: List<Car> = [standing_car(note: 8), standing_car(note: 8, is_leaving: true)]
  for note in notes.all.filter(note => note is not 3 | 8) {
    cars += List.filled(needs[note], standing_car(note: note))
  }

  var arrivals = Arrivals(1)
  arrivals.district = :park
  arrivals.booking = Booking { act: :songbook, needs }
  arrivals.calls = [23]
  before = cars.size
  for _ in 0..2 {
    arrivals.admit(edit cars, :street)
    for edit new in cars[before..] { new.nose = new.goal }
  }

  joined = cars[before..].map(new => new.note)
  expect joined.size == 6 and joined[..4].map(notes.name) == ["B4", "G♯3", "D♯3", "G♯3"]
  expect joined[4..].all(note => District.park.share_of(note) > 0.0)
}
