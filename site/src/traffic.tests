import ./car { standing_car }
import ./driver { Press }

const lane = Lane { road: :street, number: 0 }

// Two sedans beyond the crossing, and two that wait at the line.
fn queue() -> List<Car> {
  var cars = List<Car>()
  for id, nose in [593.0, 514.0, 186.0, 107.0] {
    cars.push(standing_car(id: id, lane: lane, nose: nose))
  }

  mark_leavers(edit cars, :street)
  set_goals(edit cars, :street)
  cars
}

fn drive_for_a_while(edit cars: List<Car>, road: Road) {
  for _ in 0..200 { drive(edit cars, road, 50) }
}

test "the front two cars leave, and the others take their places" {
  var cars = queue()
  expect cars.map(car => car.is_leaving) == [true, true, false, false]
  expect not is_settled(cars)
  drive_for_a_while(edit cars, :street)
  expect cars.map(car => (car.id, car.nose)) == [(2, 593.0), (3, 514.0)]
  expect is_settled(cars) and room_in(cars, lane) == 435.0
}

test "the other road's green moves nothing" {
  var cars = queue()
  drive_for_a_while(edit cars, :avenue)
  expect cars == queue()
}

test "a honking driver holds up everyone behind" {
  var cars = queue()
  cars[1].driver = :honking(Press { note: 0 }, 0)
  drive_for_a_while(edit cars, :street)
  expect cars.map(car => (car.id, car.nose)) == [(1, 514.0), (2, 435.0), (3, 356.0)]
}

test "a car that wouldn't clear the crossing waits at the line" {
  expect resting_place(:street, 450.0, 72.0) == 450.0
  expect resting_place(:street, 449.0, 72.0) == 186.0
  expect resting_place(:street, 100.0, 72.0) == 100.0
}
