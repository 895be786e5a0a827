// The intersection as the player sees it, from above.
import ./roads
import ./scenery { Scenery }
import ./street
import ./vehicle { Vehicle }

pub view Stage() {
  <div class="stage">
    <Scenery/>
    <svg
      id="traffic"
      viewBox="0 0 {roads.width} {roads.height}"
      role="img"
      aria-label="A jammed intersection, with {street.gridlock.cars.size} cars"
    >
      for car in street.gridlock.cars { <Vehicle car={car}/> }
    </svg>
  </div>
}
