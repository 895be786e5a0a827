// The intersection as the player sees it, from above.
import ./honk { Honk }
import ./roads { Road }
import ./scenery { Scenery }
import ./signals { Signal }
import ./street
import ./vehicle { Vehicle }

pub view Stage() {
  <div class="stage">
    <Scenery/>
    <svg
      id="traffic"
      viewBox="0 0 {roads.width} {roads.height}"
      role="img"
      aria-label="A jammed intersection, with {street.gridlock.cars.size} cars"
    >
      for road in Road.all { <Signal road={road}/> }
      for car in street.gridlock.cars { <Vehicle car={car}/> }
      for car in street.honking { <Honk car={car}/> }
    </svg>
    <p id="caption">
      {street.latest?.caption() else "Press a key to honk. Try Q, E and T together."}
    </p>
  </div>
}
