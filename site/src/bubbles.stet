// Where the speech bubbles go. They keep off the roads altogether, so no note can drive under one.
// Distances are in the picture's units.
import ./car { Car, Kind }
import ./roads { Spot }

pub data Area { left: Int, top: Int, right: Int, bottom: Int }

fn Area.overlaps(self, other: Area) -> Bool {
  @left < other.right and other.left < @right and @top < other.bottom and other.top < @bottom
}

const avenue = Area { left: 0, top: 222, right: roads.width, bottom: 378 }
const street = Area { left: 462, top: 0, right: 618, bottom: roads.height }

// On a phone, the caption fills most of the bottom left block.
const caption = Area { left: 0, top: 452, right: 462, bottom: roads.height }

// A bubble's body is this big, from its middle, and its tail sticks out beyond that.
pub const half_height = 16
pub fn half_width(kind: Kind) -> Int { 14 + 7 * kind.cry.size }
pub const tail = 13

// Three rows of bubbles fit on each side of the avenue.
const places: List<Spot> = [37, 111, 185, 415, 489, 563].flat_map(
  y => List.filled_by(roads.width / 5, column => Spot { x: column * 5, y })
)

// `room` holds all that's drawn of the bubble.
pub data Bubble { key car: Int, middle: Spot, room: Area }

// This allows for the outline, and for a phone, where a bubble is drawn a fifth larger.
fn room_for(kind: Kind, middle: Spot) -> Area {
  across = (half_width(kind) + tail + 2) * 6 / 5
  down = (half_height + tail + 2) * 6 / 5
  Area {
    left: middle.x - across,
    top: middle.y - down,
    right: middle.x + across,
    bottom: middle.y + down,
  }
}

fn is_beside_the_roads(room: Area) -> Bool {
  room.left >= 0
    and room.top >= 0
    and room.right <= roads.width
    and room.bottom <= roads.height
    and not (room.overlaps(avenue) or room.overlaps(street) or room.overlaps(caption))
}

pub type Bubbles { pub readonly all: List<Bubble> }

pub fn Bubbles.new() -> Bubbles { Bubbles { all: [] } }

pub fn Bubbles.of(self, car: Int) -> Bubble? { @all.first_where(bubble => bubble.car == car) }

// Gives a car that starts to honk the nearest free place, if there is one.
pub fn Bubbles.add(edit self, car: Car) {
  free = places.filter(place => {
    room = room_for(car.kind, place)
    is_beside_the_roads(room) and not @all.any(other => other.room.overlaps(room))
  })

  spot = car.spot()
  middle = free.min_by(place => place.distance_squared(spot)) else return
  @all.push(Bubble { car: car.id, middle, room: room_for(car.kind, middle) })
}

pub fn Bubbles.keep_only(edit self, honking_cars: [Int]) {
  @all.retain(bubble => honking_cars.has(bubble.car))
}
