// A button that explains the picture.
import widgets/dialog
import ./car { Car }
import ./driver { Driver, Press }
import ./roads { Lane }
import ./vehicle { Vehicle }

pub view Help() {
  var is_open = false

  <button class="ghost small" on.click={@is_open = true}>"How it works"</button>
  if @is_open {
    <dialog.Dialog aria-label="Rules of the road" on.close={@is_open = false}>
      <h2>"Rules of the road"</h2>
      <ul>
        <Rule>
          "A key goes to the rested car with that note that's nearest the pigeon, or else to one with "
          "its octave. Click the street to move the pigeon. You hear what it hears, so try headphones."
        </Rule>
        <Rule driver={:honking(Press { note: 16 }, 1500)}>
          "Hold a key to lean on the horn, for up to four seconds. A honking car won't budge, even at a green light."
        </Rule>
        <Rule driver={:calming(150, 400)}>
          "After a honk, the driver needs a moment to calm down. So a repeated note hops from car to car."
        </Rule>
        <Rule is_leaving={true}>
          "A car with a green outline leaves at its next green light. A striped key has no car in either octave."
        </Rule>
      </ul>
      <button class="primary" on.click={@is_open = false}>"Back to the jam"</button>
    </dialog.Dialog>
  }
}

view Rule(driver: Driver = :rested, is_leaving: Bool = false, children: view()) {
  lane = Lane { road: :avenue, number: 1 }

  <li>
    <svg viewBox="-9 272 92 56" aria-hidden="true">
      <Vehicle
        car={Car { id: 0, kind: :taxi, note: 16, lane, nose: 74.0, goal: 74.0, driver, is_leaving }}
      />
    </svg>
    <p>children()</p>
  </li>
}
