// The traffic lights, both in the picture and as a control.
import ./districts { District }
import ./game
import ./roads { Road }
import ./scenery

// A road's light, and its stop line, which is lit to match.
pub view Signal(road: Road) {
  <g
    id="signal-{road.name}"
    class="signal"
    class.green={game.is_green and game.gridlock.turn == road}
    transform={scenery.at_stop_line(road)}
  >
    <path class="stop-line" d="M4 -74v148"/>
    <rect x="-56" y="83" width="68" height="26" rx="13"/>
    <circle class="stop" cx="-42" cy="96" r="7.5"/>
    <circle class="wait" cx="-22" cy="96" r="7.5"/>
    <circle class="go" cx="-2" cy="96" r="7.5"/>
  </g>
}

live status = match game.gridlock.lights {
  :green => "{game.gridlock.turn.title} is creeping along."
  :red(left) if game.is_on_timer => "{game.gridlock.turn.title} goes in {left.ceil_div(1000)} s."
  :red(_) => "{game.gridlock.turn.title} goes when you say."
}

pub view LightControls() {
  <section class="panel">
    <h2>"The lights"</h2>
    <p id="lights" class.green={game.is_green}>{@status}</p>
    // A disabled button would lose the focus, and in some browsers swallow the notes' keys too.
    <button
      class="primary"
      aria-keyshortcuts="L"
      aria-disabled={game.is_green}
      on.click={game.change_lights()}
    >
      "Change the lights" <kbd aria-hidden="true">"L"</kbd>
    </button>
    <label>
      <input
        type="checkbox"
        role="switch"
        checked={game.is_on_timer}
        on.change={game.set_timer(checked)}
      />
      "Change them on a timer"
    </label>
    <div class="source">
      <label>
        <span>"New cars come from"</span>
        <select value={game.gridlock.district()} on.change={game.set_district(value)}>
          for district in District.all { <option value={district.name}>{district.title}</option> }
        </select>
      </label>
      <button class.waiting={game.awaits_new_jam} on.click={game.ask_for_new_jam()}>
        "New jam"
      </button>
    </div>
  </section>
}
