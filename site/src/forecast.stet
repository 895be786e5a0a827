// The terms in which jam.stet's claims describe the forecast, which is the cars that are marked to
// leave. None of this is run.
import ./car { Car }
import ./roads { Road }

pub spec fn is_marked(cars: [Car], id: Int) -> Bool {
  any car in cars { car.id == id and car.is_leaving }
}

// This goes by who came first. That nobody overtakes is only tested.
pub spec fn is_ahead(front: Car, back: Car) -> Bool {
  front.lane == back.lane and front.id < back.id
}

pub spec fn has_two_ahead(cars: [Car], car: Car) -> Bool {
  any second in cars {
    is_ahead(second, car) and any first in cars { is_ahead(first, second) }
  }
}

// Whether the marked cars are the front two in each of the road's lanes, and no others.
pub spec fn is_whole(cars: [Car], road: Road) -> Bool {
  every car in cars {
    car.is_leaving == (car.lane.road == road and not has_two_ahead(cars, car))
  }
}

pub spec fn is_only_of(cars: [Car], road: Road) -> Bool {
  every car in cars {
    if car.is_leaving { car.lane.road == road }
  }
}

// Whether no car has joined the forecast or dropped out of it, unless its last car has gone.
pub spec fn holds_still(before: [Car], after: [Car]) -> Bool {
  if any car in after { is_marked(before, car.id) } {
    every car in after { car.is_leaving == is_marked(before, car.id) }
  }
}

// Whether each of the road's marked cars was marked before.
pub spec fn marks_no_more(before: [Car], after: [Car], road: Road) -> Bool {
  every car in after {
    if car.is_leaving and car.lane.road == road { is_marked(before, car.id) }
  }
}

// Whether all of the road's cars that were marked have gone.
pub spec fn has_come_true(before: [Car], after: [Car], road: Road) -> Bool {
  every car in after {
    if car.lane.road == road { not is_marked(before, car.id) }
  }
}
