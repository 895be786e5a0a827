import ./car { standing_car }
import ./driver { Driver, Press }
import ./roads { Lane }

const middle = Spot { x: 540, y: 300 }

// Distance is measured to a sedan's middle, which is 36 units behind its nose.
fn sedan_at(x: F64, note: Note, driver: Driver = :rested) -> Car {
  standing_car(note: note, nose: x + 36.0, driver: driver)
}

test "the nearest car with the note answers, wherever the listener is" {
  cars = [sedan_at(100.0, 4), sedan_at(540.0, 5), sedan_at(700.0, 4), sedan_at(1000.0, 4)]
  expect choose(cars, 4, middle) == 2
  expect choose(cars, 4, Spot { x: 0, y: 0 }) == 0
  expect choose(cars, 4, Spot { x: 1080, y: 600 }) == 3
}

test "a far car with the note comes before a near one with its octave" {
  expect choose([sedan_at(540.0, 16), sedan_at(1000.0, 4)], 4, middle) == 1
}

test "the octave stands in when every driver with the note is busy" {
  busy = each(Driver.honking(Press { note: 4 }, 0), Driver.calming(1, 400))
  cars = [sedan_at(540.0, 4, driver: busy), sedan_at(90.0, 16), sedan_at(800.0, 16)]
  expect choose(cars, 4, middle) == 2
  expect choose([sedan_at(540.0, 16, driver: busy), sedan_at(90.0, 4)], 16, middle) == 1
  expect choose([sedan_at(540.0, 4, driver: busy), sedan_at(90.0, 5)], 4, middle) is none
}

test "a tie goes to the car that came first, and an empty street is silent" {
  expect choose([sedan_at(640.0, 4), sedan_at(440.0, 4)], 4, middle) == 0
  expect choose([], 4, middle) is none
}

test "distance is measured in a straight line, to the middle of a car on either road" {
  lane = Lane { road: :street, number: 2 }
  bus = standing_car(note: 4, kind: :bus, lane: lane, nose: 181.0)
  expect bus.spot() == Spot { x: 590, y: 120 }
  expect middle.distance_squared(bus.spot()) == 50 * 50 + 180 * 180
  expect choose([sedan_at(727.0, 4), bus], 4, middle) == 1
  expect choose([sedan_at(726.0, 4), bus], 4, middle) == 0
}
