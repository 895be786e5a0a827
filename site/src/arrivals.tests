test "the opening jam is full, and has every white key" (seed: u16) {
  var arrivals = Arrivals(seed)
  var cars = arrivals.opening_jam()
  for note in [0, 2, 4, 5, 7, 9, 11, 12, 14, 16, 17, 19, 21, 23] {
    expect cars.any(car => car.note == note)
  }

  expect cars.all(car => car.kind.lowest <= car.note <= car.kind.highest)

  before = cars.size
  for road in Road.all { arrivals.admit(edit cars, road) }
  expect cars.size == before
}

test "an empty road lets in one car to a lane, and then waits for them to drive on" {
  var arrivals = Arrivals(1), cars = List<Car>()
  arrivals.admit(edit cars, :street)
  arrivals.admit(edit cars, :street)
  expect cars.map(car => (car.id, car.lane.number, car.goal))
    == [(1, 0, 593.0), (2, 1, 593.0), (3, 2, 593.0)]
}
