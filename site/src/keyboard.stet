// The piano keys. What a pointer or a click does to them is in hands.stet.
import ./game
import ./hands
import ./notes { Note, key_cap }
import ./songbook
import ./strip { Strip }

pub view Keyboard() {
  <div
    class="octaves"
    on.pointerleave={hands.leave_keyboard(event)}
    // The browser's menu doesn't open here, so the rest of the page isn't told of it.
    on.contextmenu.prevent={event.stop_propagation()}
  >
    for lowest in [0, 12] {
      <div>
        <Strip stocks={game.stocks[lowest..lowest + 12]}/>
        <div class="keys">
          for note in notes.all[lowest..lowest + 12] { <PianoKey note={note}/> }
        </div>
      </div>
    }
  </div>
}

view PianoKey(note: Note) {
  <button
    class="plain key pitch-{note % 12}"
    class.black={notes.is_sharp(note)}
    class.down={hands.note_held_by(:key(note)) is not none}
    class.sounding={game.sounding.has(note)}
    class.missed={game.latest is some(answer) and answer.note == note and answer.is_miss()}
    class.next={songbook.next_note == note}
    class.dead={game.stocks[note].present + game.stocks[notes.octave_of(note)].present == 0}
    style.--semitone="{note % 12}"
    aria-label={notes.name(note)}
    on.pointerdown={hands.land_on(note, event)}
    on.pointerenter={hands.slide_onto(note, event.id)}
    on.click={hands.click_on(note, event)}
  >
    <kbd>"{key_cap(note)}"</kbd>
    <span>{notes.name(note)}</span>
  </button>
}
