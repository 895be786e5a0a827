// A loop that has been closed. Times are in milliseconds.
import ./phrase { Cue, Phrase }

pub data Riff { cues: List<Cue>, length: Int }

pub fn Riff.from_the_top(self) -> Phrase { Phrase { cues: @cues, length: @length } }
