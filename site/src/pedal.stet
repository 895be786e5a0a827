// A loop pedal. It records keys and not cars, so each time round, the loop is played by whoever is
// in the jam by then. Times are in milliseconds.
import ./driver { Hand, Press, Step }
import ./phrase { Cue, Phrase }
import ./riff { Riff, longest_loop, shortest_loop }

// For each hand that's still down, `held` has the position of its cue.
pub data Recording { cues: List<Cue> = [], held: Map<Hand, Int> = Map(), elapsed: Int = 0 }

pub type Mode = stopped | playing(Phrase) | armed | recording(Recording)

pub type Pedal {
  // The last loop that was closed. It's still here while the next is being recorded.
  pub readonly kept: Riff?,
  pub readonly mode: Mode = :stopped,
}

pub fn Pedal.new(take kept: Riff?) -> Pedal { Pedal { kept } }

pub fn Pedal.is_busy(self) -> Bool { @mode is :armed | :recording(_) }

// The main button does the next thing, as on a guitarist's pedal.
pub fn Pedal.stomp(edit self) {
  match @mode {
    :stopped => @mode = if @kept is some(kept) { :playing(kept.from_the_top()) } else { :armed }
    :playing(_) | :armed => @mode = :stopped
    :recording(tape) => {
      closed = tape.so_far()
      @mode = :playing(closed.from_the_top())
      @kept = closed
    }
  }
}

pub fn Pedal.arm(edit self) {
  if not @is_busy() { @mode = :armed }
}

pub fn Pedal.cancel(edit self) {
  if @is_busy() { @mode = :stopped }
}

// Recording starts with the first note, so that the loop has no gap before it.
pub fn Pedal.press(edit self, press: Press) {
  if @mode is :armed { @mode = :recording(Recording {}) }
  if edit @mode is :recording(tape) {
    tape.held[press.hand] = tape.cues.size
    tape.cues.push(Cue { at: tape.elapsed, note: press.note, length: press.length })
  }
}

pub fn Pedal.release(edit self, hand: Hand) {
  if edit @mode is :recording(tape) { tape.let_go(hand) }
}

fn Recording.let_go(edit self, hand: Hand) {
  position = @held.swap_remove(hand) else return
  edit cue = @cues[position]
  cue.length = min(cue.length, driver.honk_length(@elapsed - cue.at))
}

// The loop that this would make if it ended now. It's a millisecond longer than the time that has
// passed, so that it takes in a note that was played this very instant.
pub fn Recording.so_far(self) -> Riff {
  var finished = copy self
  for hand, _ in @held { finished.let_go(hand) }
  Riff { cues: finished.cues, length: max(@elapsed + 1, shortest_loop) }
}

// Returns the loop's presses that fall due.
pub fn Pedal.advance(edit self, step: Step) -> List<Press> {
  if edit @mode is :playing(playing) { return playing.play_round(step) }
  if edit @mode is :recording(tape) { tape.elapsed += step }
  if @mode is :recording(tape) and tape.elapsed >= longest_loop { @stomp() }
  []
}
