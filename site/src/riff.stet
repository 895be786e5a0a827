// A loop that has been closed. It's what the browser saves, so the type admits only what the pedal
// could have made. Times are in milliseconds.
import json { Json }
import ./driver
import ./phrase { Cue, Phrase }

pub const shortest_loop = 500
pub const longest_loop = 20_000

pub data Riff { cues: List<Cue>, length: Int } where could_be_recorded(cues, length)
pub Riff is Json { is_saved = true }

fn could_be_recorded(cues: [Cue], length: Int) -> Bool {
  last = cues.last() else return false

  // A recording that's left to close itself does so at the next frame.
  if not (shortest_loop <= length <= longest_loop + driver.longest_step) { return false }
  if cues[0].at != 0 or last.at >= min(length, longest_loop) { return false }
  for later in 1..cues.size {
    if cues[later].at < cues[later - 1].at { return false }
  }

  // Closing cuts short each hand's latest note, but never to less than a toot.
  last.length == driver.shortest_honk or last.at < length - last.length
}

pub fn Riff.from_the_top(self) -> Phrase { Phrase { cues: @cues, length: @length } }

pub proof fn reads_back(riff: Riff) { claim json.try_decode<Riff>(json.encode(riff)) == riff }
