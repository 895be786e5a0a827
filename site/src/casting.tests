import ./driver { Driver, Press }
import ./roads { Lane }

const middle = Spot { x: 540, y: 300 }

fn parked(note: Note, x: F64, driver: Driver = :rested) -> Car {
  lane = Lane { road: :avenue, number: 1 }
  Car { id: 0, kind: :sedan, note, lane, nose: x + 36.0, goal: x + 36.0, driver }
}

test "the nearest car with the note answers, wherever the listener is" {
  cars = [parked(4, 100.0), parked(5, 540.0), parked(4, 700.0), parked(4, 1000.0)]
  expect choose(cars, 4, middle) == 2
  expect choose(cars, 4, Spot { x: 0, y: 0 }) == 0
  expect choose(cars, 4, Spot { x: 1080, y: 600 }) == 3
}

test "a far car with the note comes before a near one with its octave" {
  expect choose([parked(16, 540.0), parked(4, 1000.0)], 4, middle) == 1
}

test "the octave stands in when every driver with the note is busy" {
  busy = each(Driver.honking(Press { note: 4 }, 0), Driver.calming(1, 400))
  expect choose([parked(4, 540.0, driver: busy), parked(16, 90.0), parked(16, 800.0)], 4, middle)
    == 2
  expect choose([parked(16, 540.0, driver: busy), parked(4, 90.0)], 16, middle) == 1
  expect choose([parked(4, 540.0, driver: busy), parked(5, 90.0)], 4, middle) is none
}

test "a tie goes to the car that came first, and an empty street is silent" {
  expect choose([parked(4, 640.0), parked(4, 440.0)], 4, middle) == 0
  expect choose([], 4, middle) is none
}

test "distance is measured in a straight line, to the middle of a car on either road" {
  lane = Lane { road: :street, number: 2 }
  bus = Car { id: 0, kind: :bus, note: 4, lane, nose: 181.0, goal: 181.0 }
  expect bus.spot() == Spot { x: 590, y: 120 }
  expect middle.distance_squared(bus.spot()) == 50 * 50 + 180 * 180
  expect choose([parked(4, 727.0), bus], 4, middle) == 1
  expect choose([parked(4, 726.0), bus], 4, middle) == 0
}
