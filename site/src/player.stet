// The player's own presses, from any device. The street answers them, and the songbook and the
// loop pedal listen in.
import ./driver { Hand, Press }
import ./looper
import ./songbook
import ./street

var hands_down = Set<Hand>()

pub fn press(key: Press) {
  if key.hand != :automatic { @hands_down.add(key.hand) }
  songbook.hear(street.press(key))
  looper.hear_press(key)
}

pub fn release(hand: Hand) {
  @hands_down.swap_remove(hand)
  street.release(hand)
  looper.hear_release(hand)
}

pub fn is_down(hand: Hand) -> Bool { @hands_down.has(hand) }

// A key that's let go in another window is never reported, so this lets go of them all.
task release_on_blur {
  loop {
    await Window.wait_for(["blur"])
    for hand in copy @hands_down { release(hand) }
  }
}
