// The strip shows the notes on hand, and which of them the green light takes away. Each of its
// cells calls a car.
import ./arrivals { most_calls }
import ./game
import ./notes { Note }
import ./tally { Stock }

// What's going and what's coming.
pub view Bulletin() {
  <div class="bulletin"><Forecast/><Calls/></div>
}

view Forecast() {
  <header>
    <h2>"Horns on hand"</h2>
    <p id="forecast">
      <b>
        if game.gridlock.are_leavers_moving() {
          "This green takes "
        } else {
          "The next green takes "
        }
      </b>
      "{tally.describe_losses(game.stocks)}."
    </p>
  </header>
}

view Calls() {
  <div class="calls">
    <p role="status">
      if game.calls.is_empty() {
        <span class="offer">
          "To call a car, click its note on the strip, or press Shift with its key."
        </span>
      } else {
        <span id="calls">
          <b>"On their way: "</b>
          "{game.calls.map(notes.name).join(", ")}."
        </span>
      }
      if game.is_refusing {
        " "
        <strong id="refusal">"Only {most_calls} calls can wait."</strong>
      }
    </p>
    // Like the lights' button, it's never truly disabled, so that it keeps the focus.
    <button aria-disabled={game.calls.is_empty()} on.click={game.cancel_calls()}>
      "Cancel the calls"
    </button>
  </div>
}

pub view Strip(stocks: [Stock]) {
  <ol class="strip">
    for stock in stocks { <Cell stock={stock}/> }
  </ol>
}

view Cell(stock: Stock) {
  live called = game.calls.count(note => note == stock.note)
  live on_their_way = if @called > 0 { ", {@called} called" } else { "" }

  <li
    id="stock-{stock.note}"
    class="pitch-{stock.note % 12}"
    class.missing={stock.present == 0}
    class.losing-all={stock.is_losing_all()}
    aria-label="{notes.name(stock.note)}: {stock.present.with_noun("car", "cars")}, {stock.leaving} leaving{@on_their_way}"
  >
    <CallButton note={stock.note}>
      <span class="tag">
        {notes.letter(stock.note)}
        if stock.leaving > 0 { <b class="loss">"−{stock.leaving}"</b> }
      </span>
      <span class="pips" style.--pips="{stock.present}">
        for pip in 0..stock.present { <i class.leaving={pip < stock.leaving}></i> }
      </span>
      <span class="count">{stock.present}</span>
      if @called > 0 { <span class="called">"+{@called}"</span> }
    </CallButton>
  </li>
}

// It calls at a click, unless that's the mouse's. The browser also clicks for a mouse that has left
// the cell and come back, and that mustn't call. So the mouse is followed from its press to its
// lift.
view CallButton(note: Note, children: view()) {
  // The mouse, if it went down here and hasn't left.
  var mouse: Int? = none

  <button
    class="plain"
    aria-label="Call {notes.name(note)}"
    // A click with no count is Enter's, a screen reader's, or one that taps.stet made for a finger.
    on.click={if event.click_count == 0 or event.pen { game.call(note) }}
    on.pointerdown={if event.button == 0 and not (event.touch or event.pen) { @mouse = event.id }}
    on.pointerleave={@mouse = none}
    on.pointerup={if @mouse.take() == event.id { game.call(note) }}
  >
    children()
  </button>
}
