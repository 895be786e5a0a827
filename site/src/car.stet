// A vehicle, with its horn and its driver.
import ./driver { Driver }
import ./notes { Note }
import ./roads { Lane, Spot }

// Big vehicles have low horns. A sedan may have any, so every note has a kind that plays it.
pub table Kind | title: Str   | cry: Str  | length: F64 | breadth: F64 | lowest: Note | highest: Note {
  truck        | "truck"      | "BWAAAMP" | 112.0       | 40.0         | 0            | 7
  bus          | "bus"        | "PAAARP"  | 122.0       | 40.0         | 0            | 9
  pickup       | "pickup"     | "HRONK"   | 82.0        | 36.0         | 2            | 14
  jalopy       | "jalopy"     | "AWOOGA"  | 68.0        | 34.0         | 7            | 19
  sedan        | "sedan"      | "HONK"    | 72.0        | 34.0         | 0            | 23
  taxi         | "taxi"       | "BEEP"    | 74.0        | 34.0         | 9            | 23
  bubble       | "bubble car" | "TOOT"    | 52.0        | 32.0         | 12           | 23
  scooter      | "scooter"    | "MEEP"    | 50.0        | 24.0         | 17           | 23
}

pub data Car {
  key id: Int,
  kind: Kind,
  note: Note,
  // How worn the horn is, from 0 to 1, so that no two cars of a kind sound quite alike.
  wear: F64 = 0.5,
  lane: Lane,
  // How far along its lane the front bumper is, and where it will next come to rest.
  nose: F64,
  goal: F64,
  speed: F64 = 0.0,
  driver: Driver = :rested,
  // Whether the coming green, or the one that's showing, takes this car away.
  is_leaving: Bool = false,
}

// Whether these are one car at two times. They agree in all that never changes.
pub spec fn is_same_car(was: Car, car: Car) -> Bool {
  (car.id, car.kind, car.note, car.lane) == (was.id, was.kind, was.note, was.lane)
    and identical(car.wear, was.wear)
}

pub fn Car.is_rested(self) -> Bool { @driver is :rested }

pub fn Car.is_honking(self) -> Bool { @driver is :honking(_, _) }

pub fn Car.tail(self) -> F64 { @nose - @kind.length }

pub fn Car.middle(self) -> (F64, F64) { @lane.point(@nose - @kind.length / 2.0) }

// Where the car counts as being: at its middle, or at the picture's edge if that's beyond it.
pub fn Car.spot(self) -> Spot {
  spec along = @nose - @kind.length / 2.0
  spec exact = match @lane.road {
    :avenue => (along, [250.0, 300.0, 350.0][@lane.number])
    :street => ([490.0, 540.0, 590.0][@lane.number], along)
  }

  claim roads.is_rounded(result.x, exact.0, 1080.0) and roads.is_rounded(result.y, exact.1, 600.0)

  (x, y) = @middle()
  Spot.nearest_to(x, y)
}
