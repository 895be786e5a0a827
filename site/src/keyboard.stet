// The piano keys, and the computer keys that play them.
import browser
import ./driver { Press }
import ./notes { Note, key_cap }
import ./player
import ./songbook
import ./street
import ./strip { Strip }

// Keys go by their place and not their letter, so that they're a piano's shape in any layout.
pub fn note_for(code: Str) -> Note? {
  notes.all.first_where(note => code == "Key{key_cap(note)}" or code == "Digit{key_cap(note)}")
}

// A finger's events stay with the key that it first touched, unless that key lets it go. Once it
// has, the finger can slide along the keyboard as a mouse does.
fn free_pointer(event: PointerEvent) {
  key = browser.event_of(event.handle)?.target?.as<Element>() else return
  if key.has_pointer_capture(event.id) { key.release_pointer_capture(event.id) }
}

fn strike(note: Note, pointer: Int) {
  lift(pointer)
  player.press(Press { note, hand: :pointer(pointer) })
}

// A pointer that slips off its key and comes back is still making the same press.
fn slide_onto(note: Note, pointer: Int) {
  if player.note_held_by(:pointer(pointer)) is some(held) and held != note { strike(note, pointer) }
}

fn lift(pointer: Int) { player.release(:pointer(pointer)) }

// The help can open over a finger that hasn't moved. That finger is still holding its key.
fn leave(event: PointerEvent) {
  is_covered = event.touch and document.query_selector("dialog") is not none
  if not is_covered { lift(event.id) }
}

// So it may lift anywhere.
fn listen_for_lifts() {
  document.on_pointerup(event => lift(event.pointer_id), capture: true)
  document.on_pointercancel(event => lift(event.pointer_id), capture: true)
}

pub view Keyboard() {
  <div
    class="octaves"
    on.mount={listen_for_lifts()}
    on.pointerleave={leave(event)}
    on.contextmenu.prevent={event.stop_propagation()}
  >
    for lowest in [0, 12] {
      <div>
        <Strip stocks={street.stocks[lowest..lowest + 12]}/>
        <div class="keys">
          for note in notes.all[lowest..lowest + 12] { <PianoKey note={note}/> }
        </div>
      </div>
    }
  </div>
}

view PianoKey(note: Note) {
  <button
    class="plain key pitch-{note % 12}"
    class.black={notes.is_sharp(note)}
    class.down={player.note_held_by(:key(note)) is not none}
    class.sounding={street.sounding.has(note)}
    class.missed={street.latest is some(answer) and answer.note == note and answer.is_miss()}
    class.next={songbook.next_note == note}
    class.dead={street.stocks[note].present + street.stocks[notes.octave_of(note)].present == 0}
    style.--semitone="{note % 12}"
    aria-label={notes.name(note)}
    on.pointerdown={
      if event.touch { free_pointer(event) }
      if event.button == 0 { strike(note, event.id) }
    }
    on.pointerenter={slide_onto(note, event.id)}
    // Enter and screen readers click without a pointer, and get a short toot.
    on.click={if event.click_count == 0 { player.press(Press { note, length: 300 }) }}
    // A held Enter would click again and again, and so set off one car after another.
    on.keydown.enter={if event.repeat { event.prevent_default() }}
  >
    <kbd>"{key_cap(note)}"</kbd>
    <span>{notes.name(note)}</span>
  </button>
}
