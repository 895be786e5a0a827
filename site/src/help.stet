// A button that explains the picture.
import widgets/dialog
import ./arrivals { most_calls }
import ./booking { largest_band }
import ./car { Car }
import ./driver { Driver, Press }
import ./roads { Lane }
import ./vehicle { Vehicle }

pub view Help() {
  var is_open = false

  <button class="ghost small" on.click={@is_open = true}>"How it works"</button>
  if @is_open {
    <dialog.Dialog aria-label="Rules of the road" on.close={@is_open = false}>
      // The focus starts here, or the dialog would open scrolled down to its button.
      <h2 tabindex="-1" autofocus>"Rules of the road"</h2>
      <ul>
        <Rule>
          "A key goes to the rested car with that note that's nearest the pigeon, or else to one with "
          "its octave. Click the street to move the pigeon. You hear what it hears, so try headphones."
        </Rule>
        <Rule driver={:honking(Press { note: 16 }, 1500)}>
          "Hold a key to lean on the horn, for up to four seconds. A honking car won't budge, even at a green light."
        </Rule>
        <Rule driver={:calming(150, 400)}>
          "After a honk, the driver needs a moment to calm down. So a repeated note hops from car to car."
        </Rule>
        <Rule is_leaving={true}>
          "A car with a green outline leaves at its next green light. A striped key has no car in either octave."
        </Rule>
      </ul>
      <section>
        <h2>"Calling a car"</h2>
        <p>
          "Click or touch a note on the strip, or press Shift with its key. Nobody honks, and neither "
          "the pedal nor a lesson hears it. Each car that joins on a green takes the oldest call, "
          "whatever the district. Up to {most_calls} calls can wait, and show on the strip as “+2”. "
          "“Cancel the calls” drops them all."
        </p>
        <h2>"What a tune or a loop lacks"</h2>
        <p>
          "Each press ties up a car for the honk, the driver's rest and 0.15 seconds to spare. A tune "
          "needs as many cars with a note as it ties up at once. Its bass counts, a loop runs on into "
          "its next times round, and an octave won't do. It lacks what it needs beyond the cars present. "
          "“Everyone's here” means that every note will be spot on, if the lights stay red, the drivers "
          "begin rested, nothing else plays and the page runs smoothly."
        </p>
        <h2>"Booking the band"</h2>
        <p>
          "With “Book the band” on and no call waiting, each new car brings the note that's furthest "
          "short, counting the outlined cars as gone. If nothing is short, the district chooses. One "
          "thing is booked at a time. Choosing another tune ends a tune's booking, and closing a new "
          "loop ends a loop's. A loop that needs more than {largest_band} cars can't be booked."
        </p>
        <p>"A reload drops the calls and the booking."</p>
        <h2>"A new jam"</h2>
        <p>
          "“New jam” replaces every car and starts again at a red light. The new cars bring your calls, "
          "then your band, and then the district's notes. It waits until nobody is honking, and a tune "
          "or a loop that leaves no gap for four seconds pauses to let it in. While it waits, your "
          "calls are kept for it, and a car that joins the old jam takes none."
        </p>
      </section>
      <button class="primary" on.click={@is_open = false}>"Back to the jam"</button>
    </dialog.Dialog>
  }
}

view Rule(driver: Driver = :rested, is_leaving: Bool = false, children: view()) {
  lane = Lane { road: :avenue, number: 1 }

  <li>
    <svg viewBox="-9 272 92 56" aria-hidden="true">
      <Vehicle
        car={Car { id: 0, kind: :taxi, note: 16, lane, nose: 74.0, goal: 74.0, driver, is_leaving }}
      />
    </svg>
    <p>children()</p>
  </li>
}
