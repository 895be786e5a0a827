// Chooses the car that answers a key.
import ./car { Car }
import ./notes { Note }
import ./roads { Spot }

pub spec fn can_play(car: Car, note: Note) -> Bool { car.note == note and car.driver is :rested }

// The square of the straight line between two spots. The claims don't use the code's own measure,
// since a slip in that would then be in both.
spec fn squared_line(from: Spot, to: Spot) -> Int {
  (east, south) = (to.x - from.x, to.y - from.y)
  east * east + south * south
}

// Whether `choice` is the position of the nearest car that can play `note`, or none if none can.
// Of two that are equally near, it has to be the earlier.
spec fn is_nearest(cars: [Car], note: Note, listener: Spot, choice: Int?) -> Bool {
  at = choice else return every car in cars { not can_play(car, note) }
  0 <= at < cars.size and can_play(cars[at], note) and every other_at, other in cars {
    if can_play(other, note) {
      chosen = squared_line(listener, cars[at].spot())
      rival = squared_line(listener, other.spot())
      chosen < rival or (chosen == rival and at <= other_at)
    }
  }
}

// The brief's rule: the nearest rested car with that note, or else with its octave.
pub spec fn is_right_choice(cars: [Car], note: Note, listener: Spot, choice: Int?) -> Bool {
  is_on_hand = any car in cars { can_play(car, note) }
  is_nearest(cars, if is_on_hand { note } else { notes.octave_of(note) }, listener, choice)
}

// Returns the car's position in `cars`, or none if nobody can answer.
pub fn choose(cars: [Car], note: Note, listener: Spot) -> Int? {
  claim is_right_choice(cars, note, listener, result)

  if nearest_rested(cars, note, listener) is some(at) { return at }
  nearest_rested(cars, notes.octave_of(note), listener)
}

fn nearest_rested(cars: [Car], note: Note, listener: Spot) -> Int? {
  claim is_nearest(cars, note, listener, result)

  var nearest: Int? = none, least = 0
  for at, car in cars {
    // `nearest` is the right answer for the cars so far.
    invariant is_nearest(cars[..at], note, listener, nearest)
    invariant if nearest is some(best) { least == squared_line(listener, cars[best].spot()) }

    if car.note != note or not car.is_rested() { continue }
    distance = listener.distance_squared(car.spot())
    if nearest is none or distance < least {
      nearest = at
      least = distance
    }
  }

  nearest
}
