// Key presses that are laid out in time, to be played back. Times are in milliseconds.
import ./driver { HonkLength, Press, Step }
import ./notes { Note }

pub data Cue { at: Int, note: Note, length: HonkLength }

pub data Phrase { cues: List<Cue>, length: Int, position: Int = 0 }

// Moves on by `step`, and returns the presses that fall due on the way.
pub fn Phrase.play(edit self, step: Step) -> List<Press> {
  from = @position
  @position += step
  due = @cues.filter(cue => from <= cue.at < from + step)
  due.map(cue => Press { note: cue.note, length: cue.length })
}

pub fn Phrase.is_over(self) -> Bool { @position >= @length }
