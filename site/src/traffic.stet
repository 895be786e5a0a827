// How cars creep along a road while its light is green. Cars are listed in the order that they
// arrived, so those of one lane go from its front to its back.
import ./car { Car }
import ./driver { Step }
import ./forecast
import ./roads { Lane, Road }

pub const gap = 7.0
const leavers_per_lane = 2

// These are in units and seconds.
const top_speed = 125.0
const acceleration = 150.0
const braking = 260.0

// Moves the cars of one road on, and takes away those that have driven out of the picture.
pub fn drive(edit cars: List<Car>, road: Road, step: Step) {
  // A car that's honking, or on the other road, stays just as it was.
  claim every car in old cars {
    if car.is_honking() or car.lane.road != road {
      any kept in cars { identical(kept, car) }
    }
  }

  // Only a car that was marked as leaving can go, and only from this road.
  claim every car in old cars {
    (car.is_leaving and car.lane.road == road)
      or any kept in cars { kept.id == car.id and kept.note == car.note }
  }

  // Those that stay change only their place and speed.
  claim every kept in cars {
    any car in old cars {
      identical(kept, Car { ..car, nose: kept.nose, speed: kept.speed })
    }
  }

  // The other road's forecast still holds.
  claim if forecast.is_whole(old cars, road.other()) { forecast.is_whole(cars, road.other()) }

  seconds = F64(step) / 1000.0
  moved = cars.map(car => if car.lane.road == road { rolled(car, cars, seconds) } else { car })
  cars = moved.filter(car => car.lane.road != road or not has_left(car))
}

fn has_left(car: Car) -> Bool {
  car.is_leaving and not car.is_honking() and car.tail() >= car.lane.road.length
}

// A driver with a hand on the horn has a foot on the brake.
fn rolled(car: Car, cars: [Car], seconds: F64) -> Car {
  if car.is_honking() { return car }

  limit = max(car.nose, min(car.goal, clear_until(car, cars)))
  safe_speed = (2.0 * braking * (limit - car.nose)).sqrt()
  speed = min(car.speed + acceleration * seconds, min(safe_speed, top_speed))
  Car { ..car, speed, nose: min(car.nose + speed * seconds, limit) }
}

// How far the car's nose can go before it's too close to the car in front.
fn clear_until(car: Car, cars: [Car]) -> F64 {
  ahead =
    cars.last_where(other => other.id < car.id and other.lane == car.lane) else return car.goal
  ahead.tail() - gap
}

// Marks the cars that the road's next green takes away, which are those at the front of each lane.
pub fn mark_leavers(edit cars: List<Car>, road: Road) {
  proved require every later, car in cars {
    not car.is_leaving and every earlier in 0..later { cars[earlier].id < car.id }
  }

  claim forecast.is_whole(cars, road)
  claim cars.size == old cars.size and every at, car in old cars {
    identical(cars[at], Car { ..car, is_leaving: cars[at].is_leaving })
  }

  var marked = [0; roads.lanes_per_road]
  for at, edit car in cars {
    invariant every done in 0..at {
      cars[done].is_leaving
        == (cars[done].lane.road == road and not forecast.has_two_ahead(old cars, (old cars)[done]))
    }

    invariant every number in 0..roads.lanes_per_road {
      is_count_up_to_two(marked[number], (old cars)[..at], Lane { road, number })
    }

    if car.lane.road != road or marked[car.lane.number] == leavers_per_lane { continue }
    car.is_leaving = true
    marked[car.lane.number] += 1
  }
}

// Puts a car straight in its place at the back of its lane, and marks it if the avenue's next green
// would take it.
pub fn park(edit cars: List<Car>, car: Car) {
  proved require every later, other in cars {
    other.id < car.id and every earlier in 0..later { cars[earlier].id < other.id }
  }

  proved require forecast.is_whole(cars, :avenue)
  claim forecast.is_whole(cars, :avenue)
  claim identical(
    cars,
    old cars + [Car { ..car, nose: car.goal, is_leaving: cars[old cars.size].is_leaving }],
  )

  ahead = cars.count(other => other.lane == car.lane)
  is_leaving = car.lane.road == :avenue and ahead < leavers_per_lane
  cars.push(Car { ..car, nose: car.goal, is_leaving })
}

// Whether `count` is the number of cars in the lane, where 2 stands for two or more.
spec fn is_count_up_to_two(count: Int, cars: [Car], lane: Lane) -> Bool {
  has_one = any car in cars { car.lane == lane }
  has_two = any second in cars {
    second.lane == lane and any first in cars { forecast.is_ahead(first, second) }
  }

  count == if has_two { 2 } else if has_one { 1 } else { 0 }
}

// At a green light, the leavers head out of the picture and the rest close up behind them.
pub fn set_goals(edit cars: List<Car>, road: Road) {
  var free_until = [road.length - gap; roads.lanes_per_road]
  for edit car in cars {
    if car.lane.road != road { continue }
    if car.is_leaving {
      car.goal = road.length * 2.0
    } else {
      car.goal = resting_place(road, free_until[car.lane.number], car.kind.length)
      free_until[car.lane.number] = car.goal - car.kind.length - gap
    }
  }
}

// A car pulls up as far as it can, but waits at the line if it wouldn't clear the crossing.
pub fn resting_place(road: Road, free_until: F64, length: F64) -> F64 {
  if free_until - length >= road.far_curb() {
    free_until
  } else {
    min(free_until, road.stop_line())
  }
}

// How much of a lane will be empty behind its cars once they've pulled up. It's none while the last
// of them is still on its way into the picture.
pub fn room_in(cars: [Car], lane: Lane) -> F64? {
  last = cars.last_where(car => car.lane == lane) else return lane.road.length - gap
  if last.tail() < gap + 1.0 { return none }
  min(last.goal - last.kind.length, lane.road.length) - gap
}

pub fn is_settled(cars: [Car]) -> Bool { cars.all(car => car.nose >= car.goal) }

// The same cars are in the same places with the same drivers and marks, but may be bound elsewhere.
pub spec fn differ_only_in_goals(before: [Car], after: [Car]) -> Bool {
  after.size == before.size
    and every at, car in after { identical(car, Car { ..before[at], goal: car.goal }) }
}
