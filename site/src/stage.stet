// The intersection as the player sees it, from above.
import ./car { Car }
import ./game
import ./honk { Honk, Threads }
import ./pigeon { Earshot, Pigeon }
import ./roads { Road, Spot }
import ./scenery { Scenery }
import ./signals { Signal }
import ./vehicle { Vehicle }

const hop = 40.0

fn fly_to(event: PointerEvent) {
  scale = F64(roads.width) / event.width
  game.move_listener(Spot.nearest_to(event.x * scale, event.y * scale))
}

fn fly_by(east: F64, south: F64) {
  Spot { x, y } = game.listener
  game.move_listener(Spot.nearest_to(F64(x) + east, F64(y) + south))
}

pub view Stage() {
  var is_dragging = false

  <div
    class="stage"
    role="group"
    aria-label="The street. The arrow keys move the pigeon."
    tabindex="0"
    on.keydown.left.prevent={fly_by(-hop, 0.0)}
    on.keydown.right.prevent={fly_by(hop, 0.0)}
    on.keydown.up.prevent={fly_by(0.0, -hop)}
    on.keydown.down.prevent={fly_by(0.0, hop)}
    on.pointerdown={
      @is_dragging = event.button == 0
      if @is_dragging { fly_to(event) }
    }
    on.pointermove={if @is_dragging { fly_to(event) }}
    on.pointerup={@is_dragging = false}
    on.pointercancel={@is_dragging = false}
  >
    <Scenery/>
    <Traffic/>
    <p id="caption">
      if game.awaits_new_jam {
        "The new jam comes as soon as nobody is honking."
      } else {
        {game.latest?.caption() else "Press a key to honk. Click the street to move the pigeon."}
      }
    </p>
  </div>
}

view Traffic() {
  <svg
    id="traffic"
    viewBox="0 0 {roads.width} {roads.height}"
    role="img"
    aria-label="A jammed intersection, with {game.gridlock.cars.size} cars"
  >
    for road in Road.all { <Signal road={road}/> }
    for car in game.gridlock.cars { <Vehicle id="car-{car.id}" car={car}/> }
    if not game.honking.is_empty() {
      <clipPath id="round-the-notes">
        <path clip-rule="evenodd" d={all_but_the_notes(game.gridlock.cars)}/>
      </clipPath>
      <g clip-path="url(#round-the-notes)"><Threads/><Earshot/></g>
    }
    <Pigeon/>
    for car in game.honking { <Honk car={car}/> }
  </svg>
}

// The picture, with a hole for each roof's note.
fn all_but_the_notes(cars: [Car]) -> Text {
  holes = cars.map(car => {
    (x, y) = car.middle()
    "M{(x - 18.0).to_fixed(1)} {y.to_fixed(1)}a18 18 0 0 0 36 0a18 18 0 0 0 -36 0z"
  })

  "M0 0H{roads.width}V{roads.height}H0z{holes.join("")}"
}
