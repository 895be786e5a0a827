// The loop pedal's state and its panel.
import ./driver { Hand, Press, Step }
import ./notes
import ./pedal { Pedal }
import ./phrase { Phrase }
import ./street

var state = Pedal.empty

pub fn stomp() { @state.stomp() }

pub fn hear_press(press: Press) { @state.press(press) }

pub fn hear_release(hand: Hand) { @state.release(hand) }

pub fn advance(step: Step) {
  due = @state.advance(step)
  for press in due { _ = street.press(press) }
}

live label = match @state {
  :empty => "Record a loop"
  :armed => "Cancel"
  :recording(_) => "Loop it"
  :looping(_) => "Clear the loop"
}

pub view Looper() {
  <section class="panel">
    <h2>"Loop pedal"</h2>
    <button
      class.recording={@state is :armed | :recording(_)}
      aria-keyshortcuts="P"
      on.click={stomp()}
    >
      {@label} <kbd aria-hidden="true">"P"</kbd>
    </button>
    match @state {
      :empty => <p class="hint">
        "Loop a riff, and hear the traffic rearrange it while you play on top."
      </p>
      :armed => <p class="hint">
        "Recording starts with your first note, and lasts up to {pedal.longest_loop / 1000} seconds."
      </p>
      :recording(tape) => <PianoRoll riff={tape.so_far()}/>
      :looping(riff) => <PianoRoll riff={riff}/>
    }
  </section>
}

view PianoRoll(riff: Phrase) {
  <svg
    class="roll"
    viewBox="0 0 {riff.length} 30"
    preserveAspectRatio="none"
    role="img"
    aria-label="A loop of {riff.cues.size.with_noun("note", "notes")}"
  >
    for i, cue in riff.cues key i {
      <rect
        class="pitch-{cue.note % 12}"
        x={cue.at}
        y={notes.count + 1 - cue.note}
        width={cue.length}
        height="3"
      />
    }
    <path d="M{riff.position} 0v30"/>
  </svg>
}
