// Where the speech bubbles go. They keep off the roads altogether, so no note can drive under one.
// Distances are in the picture's units.
import ./car { Car, Kind }
import ./roads { Spot }

pub data Area { left: Int, top: Int, right: Int, bottom: Int }

fn Area.overlaps(self, other: Area) -> Bool {
  @left < other.right and other.left < @right and @top < other.bottom and other.top < @bottom
}

const avenue_area = Area { left: 0, top: 222, right: roads.width, bottom: 378 }
const reed_street_area = Area { left: 462, top: 0, right: 618, bottom: roads.height }

// On a phone, the caption fills most of the bottom left block.
const caption_area = Area { left: 0, top: 452, right: 462, bottom: roads.height }

// A bubble's body is this big, from its middle, and its tail sticks out beyond that.
pub const half_height = 16
pub fn half_width(kind: Kind) -> Int { 14 + 7 * kind.cry.size }
pub const tail = 13

// Three rows of bubbles fit on each side of the avenue.
const places: List<Spot> = [37, 111, 185, 415, 489, 563].flat_map(
  y => List.filled_by(roads.width / 10, column => Spot { x: column * 10, y })
)

// `room` holds all that's drawn of the bubble.
pub data Bubble { key car: Int, middle: Spot, room: Area }

// This allows for the outline, and for a phone, where a bubble is drawn a fifth larger.
fn room_for(kind: Kind, middle: Spot) -> Area {
  across = (half_width(kind) + tail + 2) * 6 / 5
  down = (half_height + tail + 2) * 6 / 5
  Area {
    left: middle.x - across,
    top: middle.y - down,
    right: middle.x + across,
    bottom: middle.y + down,
  }
}

fn is_beside_the_roads(room: Area) -> Bool {
  room.left >= 0
    and room.top >= 0
    and room.right <= roads.width
    and room.bottom <= roads.height
    and not room.overlaps(avenue_area)
    and not room.overlaps(reed_street_area)
    and not room.overlaps(caption_area)
}

// The claims don't use the code's own test, since a slip in that would then be in both.
spec fn are_apart(a: Area, b: Area) -> Bool {
  a.right <= b.left or b.right <= a.left or a.bottom <= b.top or b.bottom <= a.top
}

pub type Bubbles { pub readonly all: List<Bubble> }
  // No bubble hides another.
  claim every later, bubble in @all {
    every earlier in 0..later { are_apart(@all[earlier].room, bubble.room) }
  }
  // Each is inside the picture, and off the roads.
  claim every bubble in @all {
    (bubble.room.bottom <= 222 or bubble.room.top >= 378)
      and (bubble.room.right <= 462 or bubble.room.left >= 618)
      and 0 <= bubble.room.left < bubble.middle.x < bubble.room.right <= 1080
      and 0 <= bubble.room.top < bubble.middle.y < bubble.room.bottom <= 600
  }
  // A bubble stays put, and only goes with its honk.
  claim every method except [keep_only] {
    @all.size >= old @all.size and every at, was in old @all { @all[at] == was }
  }

// No bubble hides the note of any car, wherever it drives. At its largest, with the ring round it,
// a note reaches 25 units from the car's middle.
pub proof fn hides_no_note(bubbles: Bubbles, car: Car) {
  spec spot = car.spot()
  claim every bubble in bubbles.all {
    are_apart(bubble.room, Area {
      left: spot.x - 25,
      top: spot.y - 25,
      right: spot.x + 25,
      bottom: spot.y + 25,
    })
  }

  prove if car.lane.road == :avenue {
    249.0 < F64(spot.y) < 351.0
  } else {
    489.0 < F64(spot.x) < 591.0
  }

  prove if car.lane.road == :avenue { 248 <= spot.y <= 352 } else { 488 <= spot.x <= 592 }
}

pub fn Bubbles.new() -> Bubbles { Bubbles { all: [] } }

pub fn Bubbles.of(self, car: Int) -> Bubble? { @all.first_where(bubble => bubble.car == car) }

// Gives a car that starts to honk the nearest free place, if there is one.
pub fn Bubbles.add(edit self, car: Car) {
  // A single honk always has its bubble.
  claim if old @all.is_empty() { @all.size == 1 and @all[0].car == car.id }

  free = places.filter(place => {
    room = room_for(car.kind, place)
    is_beside_the_roads(room) and not @all.any(other => other.room.overlaps(room))
  })

  spot = car.spot()
  middle = free.min_by(place => place.distance_squared(spot)) else return
  @all.push(Bubble { car: car.id, middle, room: room_for(car.kind, middle) })
}

pub fn Bubbles.keep_only(edit self, honking_cars: [Int]) {
  claim @all == (old @all).filter(bubble => honking_cars.has(bubble.car))

  @all.retain(bubble => honking_cars.has(bubble.car))
}
