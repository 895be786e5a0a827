// The two octaves that the horns cover.

pub const count = 24

// A note is a number of semitones above C3.
pub type Note = Int where 0 <= it < count

pub const all: List<Note> = List.filled_by(count, note => note)

const letters: List<Text> = ["C", "C♯", "D", "D♯", "E", "F", "F♯", "G", "G♯", "A", "A♯", "B"]
const concert_a = 21

pub fn letter(note: Note) -> Text { letters[note % 12] }

pub fn octave_number(note: Note) -> Int { 3 + note / 12 }

pub fn name(note: Note) -> Text { "{letter(note)}{octave_number(note)}" }

// Reads a name such as "F♯3".
pub fn parse(text: Str) -> Note? { all.first_where(note => name(note) == text) }

pub fn is_sharp(note: Note) -> Bool { note % 12 is 1 | 3 | 6 | 8 | 10 }

// The same note in the other octave. There are just two octaves, so each note has exactly one.
pub fn octave_of(note: Note) -> Note {
  claim result == note + 12 or result == note - 12

  (note + 12) % count
}

pub fn hertz(note: Note) -> F64 { 440.0 * 2.0.pow(F64(note - concert_a) / 12.0) }

// Each octave takes two rows of a computer's keyboard, with the black keys above the white ones.
const key_caps = "ZSXDCVGBHNJMQ2W3ER5T6Y7U"

pub fn key_cap(note: Note) -> Char { Char(key_caps[note]) }
