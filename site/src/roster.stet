// What the songbook and the pedal both show of the band.
import ./band { Needs }
import ./street

pub view Lacks(needs: Needs) {
  live lacking = band.lacks(needs, street.stocks)

  <p class="lacks" class.complete={@lacking.is_empty()}>{band.describe(@lacking)}</p>
}
