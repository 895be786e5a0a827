// The player's hands: how a key is pressed, and every reason for letting go of it. The game
// answers each press, and the songbook and the loop pedal listen in. A finger's taps on the other
// controls are in taps.stet.
import browser
import ./driver { Hand, Press }
import ./game
import ./looper
import ./notes { Note, key_cap }
import ./songbook
import ./sound
import ./taps

var hands_down = Map<Hand, Note>()

pub fn note_held_by(hand: Hand) -> Note? { @hands_down.get(hand) }

// The page's outermost element, which hears the computer's keys even when nothing has the focus.
pub view Hands(children: view(), ...main) {
  <main
    ...
    on.mount={
      taps.listen(element)
      listen_for_lifts()
    }
    on.keydown={key_down(event)}
    on.keyup={key_up(event)}
    on.contextmenu={release_for_menu(event)}
    // A finger only unlocks a phone's sound as it lifts.
    on.pointerup={sound.wake()}
  >
    children()
  </main>
}

// ## Pressing

fn press(key: Press) {
  if key.hand != :automatic { @hands_down[key.hand] = key.note }
  songbook.hear(game.press(key))
  looper.hear_press(key)
}

// Keys go by their place and not their letter, so that they're a piano's shape in any layout.
fn note_for(code: Str) -> Note? {
  notes.all.first_where(note => code == "Key{key_cap(note)}" or code == "Digit{key_cap(note)}")
}

fn key_down(event: KeyEvent) {
  if event.ctrl or event.meta or event.alt { return }
  guard_closed_list(event)

  note = note_for(event.code)
  if note is none and event.code is not "KeyL" | "KeyP" { return }
  event.prevent_default()
  if event.repeat { return }
  match note {
    some(called) if event.shift => game.call(called)
    some(played) => press(Press { note: played, hand: :key(played) })
    none if event.code == "KeyL" => game.change_lights()
    none if event.shift => looper.arm()
    none => looper.stomp()
  }
}

// A list that has the focus would jump to the option that starts with this letter. Space is left
// alone, since it opens the list.
fn guard_closed_list(event: KeyEvent) {
  is_character = event.key.char_count() == 1 and event.key != " "
  if event.in_text_field and is_character { event.prevent_default() }
}

pub fn land_on(note: Note, event: PointerEvent) {
  if event.touch { free_pointer(event) }
  if event.button == 0 { strike(note, event.id) }
}

// A finger's events stay with the key that it first touched, unless that key lets it go. Once it
// has, the finger can slide along the keyboard as a mouse does.
fn free_pointer(event: PointerEvent) {
  key = browser.event_of(event.handle)?.target?.as<Element>() else return
  if key.has_pointer_capture(event.id) { key.release_pointer_capture(event.id) }
}

// A pointer that slips off its key and comes back is still making the same press.
pub fn slide_onto(note: Note, pointer: Int) {
  if note_held_by(:pointer(pointer)) is some(held) and held != note { strike(note, pointer) }
}

// Enter and screen readers click without a pointer, and get a short toot. Stet makes just one click
// of an Enter that's held, on any control.
pub fn click_on(note: Note, event: PointerEvent) {
  if event.click_count == 0 { press(Press { note, length: 300 }) }
}

// ## Letting go

fn release(hand: Hand) {
  _ = @hands_down.swap_remove(hand)
  game.release(hand)
  looper.hear_release(hand)
}

// A computer's key lets go as it comes up.
fn key_up(event: KeyEvent) {
  if note_for(event.code) is some(note) { release(:key(note)) }
}

// A pointer lets go of one key as it strikes the next.
fn strike(note: Note, pointer: Int) {
  release(:pointer(pointer))
  press(Press { note, hand: :pointer(pointer) })
}

// It lets go as it leaves the keyboard, unless it's a finger that the help has opened over.
pub fn leave_keyboard(event: PointerEvent) {
  is_covered = event.touch and document.query_selector("dialog") is not none
  if not is_covered { release(:pointer(event.id)) }
}

// And it lets go as it lifts or is interrupted, which under the help can be anywhere on the page.
fn listen_for_lifts() {
  document.on_pointerup(event => release(:pointer(event.pointer_id)), capture: true)
  document.on_pointercancel(event => release(:pointer(event.pointer_id)), capture: true)
}

// Every hand lets go when the page can no longer hear a key come up. That's when another window,
// the browser's menu or an open list takes the keyboard.
fn release_all() {
  for hand in @hands_down.keys() { release(hand) }
}

task release_on_blur {
  loop {
    await Window.wait_for(["blur"])
    release_all()
  }
}

// A finger's long press asks for the menu too, but seldom opens it.
fn release_for_menu(event: PointerEvent) {
  if not event.touch { release_all() }
}

// No event says that a list has opened, so this looks at each frame.
task release_under_a_list {
  run while not @hands_down.is_empty()

  loop {
    _ = await Window.next_frame()
    if is_list_open() { release_all() }
  }
}

fn is_list_open() -> Bool {
  list = document.active_element?.as<HTMLSelectElement>() else return false

  // An older browser doesn't know this selector, so there a key can still stick.
  list.matches(":open") catch _ { false }
}
