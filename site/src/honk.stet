// What a honk looks like: rings that spread from the car, and a word in a speech bubble.
import ./bubbles
import ./car { Car }
import ./game
import ./roads { Spot }
import ./vehicle

pub view Honk(car: Car) {
  <g class="honk pitch-{car.note % 12}">
    <g transform={vehicle.placement(car)}>
      for _ in 0..3 { <circle class="ring" r="90"/> }
    </g>
    if game.speech.of(car.id) is some(bubble) { <Cry car={car} middle={bubble.middle}/> }
  </g>
}

view Cry(car: Car, middle: Spot) {
  live half_width = bubbles.half_width(car.kind)

  <g transform="translate({middle.x} {middle.y})">
    <g class="cry">
      <path d={tail_path(@half_width, F64(car.spot().x - middle.x), F64(car.spot().y - middle.y))}/>
      <g transform="rotate({car.id % 5 * 4 - 8})">
        <rect
          x={-@half_width}
          y={-bubbles.half_height}
          width={@half_width * 2}
          height={bubbles.half_height * 2}
          rx="14"
        />
        <text y="7">{car.kind.cry}</text>
      </g>
    </g>
  </g>
}

// A triangle that starts under a bubble's body, and points to a car that's this far from its
// middle.
fn tail_path(half_width: Int, east: F64, south: F64) -> Text {
  (x, y) = (east / east.hypot(south), south / east.hypot(south))
  base = 1.0 / max(x.abs() / F64(half_width - 14), y.abs() / 3.0)
  tip = 1.0 / max(
    x.abs() / F64(half_width + bubbles.tail),
    y.abs() / F64(bubbles.half_height + bubbles.tail),
  )
  corners = [(base, -12.0), (tip, 0.0), (base, 12.0)].map(
    ((
      along,
      aside,
    )) => "{(along * x - aside * y).to_fixed(1)} {(along * y + aside * x).to_fixed(1)}"
  )

  "M{corners.join("L")}z"
}

// A tail stops at the curb, so a thread goes on from it to the car, in whichever lane that is.
pub view Threads() {
  for car in game.honking {
    bubble = game.speech.of(car.id) else continue
    route = "M{bubble.middle.x} {bubble.middle.y}L{car.spot().x} {car.spot().y}"
    <path class="casing" d={route}/>
    <path class="thread pitch-{car.note % 12}" d={route}/>
  }
}
