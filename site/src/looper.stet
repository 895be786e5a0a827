// The loop pedal's state and its panel.
import json
import ./band
import ./booking
import ./driver { Hand, Press, Step }
import ./game
import ./notes
import ./pedal { Pedal }
import ./phrase { Phrase }
import ./riff { Riff, longest_loop }
import ./roster { BookingSwitch, Lacks, Roster }
import ./sound

const storage_key = "loop"

// What's saved is read just this once, so a loop that's closed in another tab changes nothing here.
var state = Pedal(load())
var is_unsaved = false

// The pedal changes at every frame, but this is only worked out again for a new loop.
live kept_loop = @state.kept
live needs = @kept_loop.map(band.needs_of_loop)

fn load() -> Riff? { json.try_decode<Riff>(try Storage.get(:local, storage_key)) }

// Only closing a loop saves it, or an older loop in this tab could replace another tab's newer one.
// So this is only for a pedal that was recording until just now.
fn finish_if_closed() {
  if @state.mode is :playing(_) and @state.kept is some(closed) {
    @is_unsaved = not Storage.set(:local, storage_key, json.encode(closed))
    game.end_booking(:pedal)
  }
}

pub fn stomp() {
  // After a reload, this may be the first press, and a frame isn't allowed to start the sound.
  sound.wake()
  was_recording = @state.mode is :recording(_)
  @state.stomp()
  if was_recording { finish_if_closed() }
}

pub fn arm() { @state.arm() }

pub fn hear_press(press: Press) { @state.press(press) }

pub fn hear_release(hand: Hand) { @state.release(hand) }

pub fn play_on(step: Step) {
  if @state.mode is not :playing(_) { return }
  for press in @state.advance(step) { _ = game.press(press) }
}

pub fn record_on(step: Step) {
  if @state.mode is not :recording(_) { return }
  _ = @state.advance(step)
  finish_if_closed()
}

live label = match @state.mode {
  :stopped if @state.kept is none => "Record a loop"
  :stopped => "Play the loop"
  :playing(_) => "Stop the loop"
  :armed => "Cancel"
  :recording(_) => "Loop it"
}

pub view Looper() {
  <section id="looper" class="panel">
    <header><h2>"Loop pedal"</h2><BookingSwitch act={:pedal} needs={@needs}/></header>
    <div class="buttons">
      <button
        id="pedal"
        class.recording={@state.is_busy()}
        aria-keyshortcuts="P"
        on.click={stomp()}
      >
        {@label} <kbd aria-hidden="true">"P"</kbd>
      </button>
      // Each of these goes once it's pressed, so it hands the focus to the button that stays.
      if @state.mode is :recording(_) {
        <button
          on.click={
            @state.cancel()
            Window.focus("pedal")
          }
        >
          "Cancel"
        </button>
      } else if @state.kept is not none and not @state.is_busy() {
        <button
          aria-keyshortcuts="Shift+P"
          on.click={
            arm()
            Window.focus("pedal")
          }
        >
          "Record a new loop" <kbd aria-hidden="true">"⇧P"</kbd>
        </button>
      }
    </div>
    match @state.mode {
      :stopped => if @state.kept is some(kept) {
        <PianoRoll riff={kept.from_the_top()}/>
      } else {
        <p class="hint">"Loop a riff, and hear the traffic rearrange it while you play on top."</p>
      }
      :playing(playing) => <PianoRoll riff={playing}/>
      :armed => <p class="hint">
        "Recording starts with your first note, and lasts up to {longest_loop / 1000} seconds."
      </p>
      :recording(tape) => <PianoRoll riff={tape.so_far().from_the_top()}/>
    }
    if @needs is some(needs) {
      <Roster lines={4}>
        if not @state.is_busy() {
          if not booking.can_book(needs) {
            <p id="too-large">
              "Can't be booked: it needs {needs.sum()} cars, over {booking.largest_band}."
            </p>
          }
          <Lacks needs={needs}/>
        }
      </Roster>
    }
    if @is_unsaved {
      <p class="unsaved" role="alert">
        "This browser won't save, so the loop won't survive a reload."
      </p>
    }
  </section>
}

view PianoRoll(riff: Phrase) {
  <svg
    class="roll"
    viewBox="0 0 {riff.length} 30"
    preserveAspectRatio="none"
    role="img"
    aria-label="A loop of {riff.cues.size.with_noun("note", "notes")}"
  >
    for i, cue in riff.cues key i {
      <rect
        class="pitch-{cue.note % 12}"
        x={cue.at}
        y={notes.count + 1 - cue.note}
        width={cue.length}
        height="3"
      />
    }
    <path d="M{riff.position} 0v30"/>
  </svg>
}
