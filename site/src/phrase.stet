// Key presses that are laid out in time, to be played back. Times are in milliseconds.
import ./driver { HonkLength, Press, Step }
import ./notes { Note }

pub data Cue { at: Int, note: Note, length: HonkLength }

pub data Phrase { cues: List<Cue>, length: Int, position: Int = 0 }

// Moves on by `step`, and returns the presses that fall due on the way.
pub fn Phrase.play(edit self, step: Step) -> List<Press> {
  from = @position
  @position += step
  due = @cues.filter(cue => from <= cue.at < from + step)
  due.map(cue => Press { note: cue.note, length: cue.length })
}

pub fn Phrase.is_over(self) -> Bool { @position >= @length }

// Like `play`, but starts again at the end. A step's time beyond the end is carried over, so that
// the loop keeps its tempo.
pub fn Phrase.play_round(edit self, step: Step) -> List<Press> {
  before_end = @play(step)
  if not @is_over() { return before_end }
  @position -= @length + step
  before_end + @play(step)
}
