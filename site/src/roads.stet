// The map: two one-way roads that cross in the middle of the picture. The avenue runs east and the
// street runs south. Distances are in the picture's units, with y pointing down.

pub const width = 1080
pub const height = 600

pub const lanes_per_road = 3
pub const lane_width = 50.0

// From the middle of a road to its curb.
pub const half_width = 78.0
const crosswalk_depth = 36.0

pub table Road | title: Str     | length: F64 | degrees: Int {
  avenue       | "Brass Avenue" | F64(width)  | 0
  street       | "Reed Street"  | F64(height) | 90
}

pub fn Road.other(self) -> Road {
  if self == :avenue { :street } else { :avenue }
}

// No car may come to rest between these two distances along a road, or it would block the other.
pub fn Road.stop_line(self) -> F64 { @length / 2.0 - half_width - crosswalk_depth }
pub fn Road.far_curb(self) -> F64 { @length / 2.0 + half_width }

pub data Lane { road: Road, number: Int } where 0 <= number < lanes_per_road

pub fn Road.lanes(self) -> List<Lane> {
  List.filled_by(lanes_per_road, number => Lane { road: self, number })
}

// Where the middle of a lane is, at a distance along it from the edge where cars come in.
pub fn Lane.point(self, along: F64) -> (F64, F64) {
  across = (F64(@number) - 1.0) * lane_width
  match @road {
    :avenue => (along, F64(height) / 2.0 + across)
    :street => (F64(width) / 2.0 + across, along)
  }
}

// A place in the picture. It's in whole units, so that "nearest" is exact.
pub data Spot { x: Int, y: Int } where 0 <= x <= width and 0 <= y <= height

// Whether `whole` is the nearest number to `exact`, of those from 0 to `edge`.
pub spec fn is_rounded(whole: Int, exact: F64, edge: F64) -> Bool {
  0 <= whole <= width
    and (if exact < 0.0 { whole == 0 })
    and (if 0.0 <= exact <= edge { (F64(whole) - exact).abs() <= 0.501 })
    and (if exact > edge { F64(whole) == edge })
}

pub fn Spot.nearest_to(x: F64, y: F64) -> Spot {
  claim is_rounded(result.x, x, 1080.0) and is_rounded(result.y, y, 600.0)

  Spot { x: x.round().to_int_clamped(0, width), y: y.round().to_int_clamped(0, height) }
}

pub fn Spot.distance_squared(self, other: Spot) -> Int {
  (@x - other.x) * (@x - other.x) + (@y - other.y) * (@y - other.y)
}
