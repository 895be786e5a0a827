// What the songbook and the pedal both show of the band.
import ./band { Needs }
import ./booking { Act, Booking }
import ./game
import ./lacks

pub view Lacks(needs: Needs) {
  live lacking = lacks.find(needs, game.stocks)

  <p class="lacks" class.complete={@lacking.is_empty()}>{lacks.describe(@lacking)}</p>
}

// A panel's title, and its switch. `needs` is none while the panel has nothing to book.
pub view Heading(title: Str, act: Act, needs: Needs?) {
  <header>
    <h2>{title}</h2>
    <label>
      <input
        type="checkbox"
        role="switch"
        checked={game.gridlock.is_booked(act)}
        aria-disabled={not (needs.map(booking.can_book) else false)}
        on.change={
          if checked and needs is some(wanted) {
            game.book(Booking { act, needs: wanted })
          } else {
            game.end_booking(act)
          }
        }
      />
      "Book the band"
    </label>
  </header>
}
