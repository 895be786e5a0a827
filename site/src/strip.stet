// The strip shows the notes on hand, and which of them the green light takes away.
import ./notes
import ./street
import ./tally { Stock }

pub view Forecast() {
  <header>
    <h2>"Horns on hand"</h2>
    <p id="forecast">
      <b>
        if street.gridlock.are_leavers_moving() {
          "This green takes "
        } else {
          "The next green takes "
        }
      </b>
      "{tally.describe_losses(street.stocks)}."
    </p>
  </header>
}

pub view Strip(stocks: [Stock]) {
  <ol class="strip">
    for stock in stocks { <Cell stock={stock}/> }
  </ol>
}

view Cell(stock: Stock) {
  <li
    id="stock-{stock.note}"
    class="pitch-{stock.note % 12}"
    class.missing={stock.present == 0}
    class.last-call={stock.is_last_call()}
    aria-label="{notes.name(stock.note)}: {stock.present.with_noun("car", "cars")}, {stock.leaving} leaving"
  >
    <span class="tag">
      {notes.letter(stock.note)}
      if stock.leaving > 0 { <b class="loss">"−{stock.leaving}"</b> }
    </span>
    <span class="pips">
      for pip in 0..stock.present { <i class.leaving={pip < stock.leaving}></i> }
    </span>
    <span class="count">{stock.present}</span>
  </li>
}
