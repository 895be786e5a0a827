// A loop pedal. It records keys and not cars, so each time round, the loop is played by whoever is
// in the jam by then. Times are in milliseconds.
import ./driver { Hand, Press, Step }
import ./phrase { Cue, Phrase }
import ./riff { Riff, longest_loop, shortest_loop }

// For each hand that's still down, `held` has the position of its cue.
pub type Recording { cues: List<Cue> = [], held: Map<Hand, Int> = Map(), elapsed: Int = 0 }
  // These are what make its loop one that can be saved and read back.
  claim 0 <= @elapsed < longest_loop + driver.longest_step
  claim if @cues.is_empty() { @elapsed == 0 } else { @cues[0].at == 0 }
  claim every cue in @cues { 0 <= cue.at <= @elapsed and cue.at < longest_loop }
  claim every later in 1..@cues.size { @cues[later - 1].at <= @cues[later].at }
  claim every _, position in @held { 0 <= position < @cues.size }
  claim if @cues.last() is some(last) {
    last.length <= driver.honk_length(@elapsed - last.at)
      or any _, position in @held { position == @cues.size - 1 }
  }

pub type Mode = stopped | playing(Phrase) | armed | recording(Recording)

pub type Pedal {
  // The last loop that was closed. It's still here while the next is being recorded.
  pub readonly kept: Riff?,
  pub readonly mode: Mode = :stopped,
}
  // Nothing loses the loop, except closing a new one.
  claim every method {
    @kept == old @kept or (old @mode is :recording(_) and @mode is :playing(_))
  }
  // What plays is the loop that's kept.
  claim if @mode is :playing(playing) {
    @kept is some(kept) and playing.cues == kept.cues and playing.length == kept.length
  }
  // A recording has a note, and hasn't yet run out of time.
  claim if @mode is :recording(tape) { not tape.cues.is_empty() and tape.elapsed < longest_loop }
  // Only a stomp starts a loop, or a recording's time running out.
  claim every method except [stomp, advance] {
    if @mode is :playing(_) { @mode == old @mode }
  }

pub fn Pedal.new(take kept: Riff?) -> Pedal {
  claim result.mode is :stopped and result.kept == kept

  Pedal { kept }
}

pub fn Pedal.is_busy(self) -> Bool { @mode is :armed | :recording(_) }

// The main button does the next thing, as on a guitarist's pedal.
pub fn Pedal.stomp(edit self) {
  claim match old @mode {
    :stopped if old @kept is none => @mode is :armed
    :stopped | :recording(_) => @mode is :playing(playing) and playing.position == 0
    :playing(_) | :armed => @mode is :stopped
  }

  match @mode {
    :stopped => @mode = if @kept is some(kept) { :playing(kept.from_the_top()) } else { :armed }
    :playing(_) | :armed => @mode = :stopped
    :recording(tape) => self = tape.closed()
  }
}

fn Recording.closed(self) -> Pedal {
  proved require not @cues.is_empty()

  kept = @so_far()
  Pedal { mode: :playing(kept.from_the_top()), kept }
}

pub fn Pedal.arm(edit self) {
  claim if old @mode is :recording(_) { identical(self, old self) } else { @mode is :armed }

  if not @is_busy() { @mode = :armed }
}

pub fn Pedal.cancel(edit self) {
  claim if old @mode is :armed | :recording(_) { @mode is :stopped }

  if @is_busy() { @mode = :stopped }
}

// Recording starts with the first note, so that the loop has no gap before it.
pub fn Pedal.press(edit self, press: Press) {
  if @mode is :armed { @mode = :recording(Recording {}) }
  if edit @mode is :recording(tape) {
    tape.held[press.hand] = tape.cues.size
    tape.cues.push(Cue { at: tape.elapsed, note: press.note, length: press.length })
  }
}

pub fn Pedal.release(edit self, hand: Hand) {
  if edit @mode is :recording(tape) { tape.let_go(hand) }
}

fn Recording.let_go(edit self, hand: Hand) {
  position = @held.swap_remove(hand) else return
  edit cue = @cues[position]
  cue.length = min(cue.length, driver.honk_length(@elapsed - cue.at))
}

// The loop that this would make if it ended now. It's a millisecond longer than the time that has
// passed, so that it takes in a note that was played this very instant.
pub fn Recording.so_far(self) -> Riff {
  proved require not @cues.is_empty()

  // A Riff is checked as it's made, by the test that a saved one has to pass.
  claim never panics

  var finished = copy self
  for hand, _ in @held {
    invariant every still, _ in finished.held { _rest.has(still) }

    finished.let_go(hand)
  }

  Riff { cues: finished.cues, length: max(@elapsed + 1, shortest_loop) }
}

// Returns the loop's presses that fall due.
pub fn Pedal.advance(edit self, step: Step) -> List<Press> {
  // A stopped loop presses no key, and time doesn't start it.
  claim old @mode is :playing(_) or result.is_empty()
  claim if old @mode is :stopped | :armed { identical(self, old self) }

  // A recording closes itself at 20 seconds, and no sooner.
  claim if old @mode is :recording(tape) {
    if tape.elapsed + step >= 20_000 { @mode is :playing(_) } else { @mode is :recording(_) }
  }

  if edit @mode is :playing(playing) { return playing.play_round(step) }
  if edit @mode is :recording(tape) { tape.elapsed += step }
  if @mode is :recording(tape) and tape.elapsed >= longest_loop { self = tape.closed() }
  []
}
