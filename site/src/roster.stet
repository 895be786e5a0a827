// What the songbook and the pedal both show of the band.
import ./band { Needs }
import ./booking { Act, Booking }
import ./game
import ./lacks

// The box for what's lacking. It's this many lines high, and a longer list scrolls.
pub view Roster(lines: Int, children: view()) {
  <div class="roster" style.--lines="{lines}">children()</div>
}

pub view Lacks(needs: Needs) {
  live lacking = lacks.find(needs, game.stocks)

  <p class="lacks" class.complete={@lacking.is_empty()}>{lacks.describe(@lacking)}</p>
}

// The "Book the band" switch. `needs` is none while the panel has nothing to book.
pub view BookingSwitch(act: Act, needs: Needs?) {
  <label>
    <input
      type="checkbox"
      role="switch"
      checked={game.gridlock.is_booked(act)}
      aria-disabled={not (needs.map(booking.can_book) else false)}
      on.change={
        if checked and needs is some(wanted) {
          game.book(Booking { act, needs: wanted })
        } else {
          game.end_booking(act)
        }
      }
    />
    "Book the band"
  </label>
}
