// The player's own presses, from any device. The street answers them, and the songbook and the
// loop pedal listen in.
import browser
import ./driver { Hand, Press }
import ./looper
import ./notes { Note }
import ./songbook
import ./street

var hands_down = Map<Hand, Note>()

pub fn press(key: Press) {
  if key.hand != :automatic { @hands_down[key.hand] = key.note }
  songbook.hear(street.press(key))
  looper.hear_press(key)
}

pub fn release(hand: Hand) {
  _ = @hands_down.swap_remove(hand)
  street.release(hand)
  looper.hear_release(hand)
}

pub fn note_held_by(hand: Hand) -> Note? { @hands_down.get(hand) }

// This is for when the page won't be told that a key has been let go.
pub fn release_all() {
  for hand in @hands_down.keys() { release(hand) }
}

task release_on_blur {
  loop {
    await Window.wait_for(["blur"])
    release_all()
  }
}

// An open list takes the keyboard's events, and no event says that it has opened.
task release_under_a_list {
  run while not @hands_down.is_empty()

  loop {
    _ = await Window.next_frame()
    if is_list_open() { release_all() }
  }
}

fn is_list_open() -> Bool {
  list = document.active_element?.as<HTMLSelectElement>() else return false

  // An older browser doesn't know this selector.
  list.matches(":open") catch _ { false }
}
