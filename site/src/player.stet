// The player's own presses, from any device. The street answers them, and the songbook and the
// loop pedal listen in.
import ./driver { Hand, Press }
import ./looper
import ./notes { Note }
import ./songbook
import ./street

var hands_down = Map<Hand, Note>()

pub fn press(key: Press) {
  if key.hand != :automatic { @hands_down[key.hand] = key.note }
  songbook.hear(street.press(key))
  looper.hear_press(key)
}

pub fn release(hand: Hand) {
  _ = @hands_down.swap_remove(hand)
  street.release(hand)
  looper.hear_release(hand)
}

pub fn note_held_by(hand: Hand) -> Note? { @hands_down.get(hand) }

// A key that's let go in another window is never reported, so this lets go of them all.
task release_on_blur {
  loop {
    await Window.wait_for(["blur"])
    for hand in @hands_down.keys() { release(hand) }
  }
}
