// The traffic lights, both in the picture and as a control.
import ./districts { District }
import ./roads { Road }
import ./scenery
import ./street

// A road's light, and its stop line, which is lit to match.
pub view Signal(road: Road) {
  <g
    id="signal-{road.name}"
    class="signal"
    class.green={street.is_green and street.gridlock.turn == road}
    transform={scenery.at_stop_line(road)}
  >
    <path class="stop-line" d="M4 -74v148"/>
    <rect x="-56" y="83" width="68" height="26" rx="13"/>
    <circle class="stop" cx="-42" cy="96" r="7.5"/>
    <circle class="wait" cx="-22" cy="96" r="7.5"/>
    <circle class="go" cx="-2" cy="96" r="7.5"/>
  </g>
}

live status = match street.gridlock.lights {
  :green => "{street.gridlock.turn.title} is creeping along."
  :red(left) if street.is_on_timer =>
    "{street.gridlock.turn.title} goes in {left.ceil_div(1000)} s."
  :red(_) => "{street.gridlock.turn.title} goes when you say."
}

pub view LightControls() {
  <section class="panel">
    <h2>"The lights"</h2>
    <p id="lights" class.green={street.is_green}>{@status}</p>
    // A disabled button would lose the focus, and in some browsers swallow the notes' keys too.
    <button
      class="primary"
      aria-keyshortcuts="L"
      aria-disabled={street.is_green}
      on.click={street.change_lights()}
    >
      "Change the lights" <kbd aria-hidden="true">"L"</kbd>
    </button>
    <label>
      <input
        type="checkbox"
        role="switch"
        checked={street.is_on_timer}
        on.change={street.set_timer(checked)}
      />
      "Change them on a timer"
    </label>
    <div class="source">
      <label>
        <span>"New cars come from"</span>
        <select value={street.gridlock.district()} on.change={street.set_district(value)}>
          for district in District.all { <option value={district.name}>{district.title}</option> }
        </select>
      </label>
      <button class.waiting={street.awaits_new_jam} on.click={street.ask_for_new_jam()}>
        "New jam"
      </button>
    </div>
  </section>
}
