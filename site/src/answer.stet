// What came of a key press.
import ./car { Car, Kind }
import ./notes { Note }

pub type Outcome = exact(Kind) | octave(Kind) | all_busy | nobody

pub data Answer { note: Note, outcome: Outcome }

// `choice` is the position in `cars` of the one that took the press.
pub fn Answer.new(cars: [Car], note: Note, choice: Int?) -> Answer {
  outcome: Outcome = match choice {
    some(at) if cars[at].note == note => :exact(cars[at].kind)
    some(at) => :octave(cars[at].kind)
    none if cars.any(car => car.note == note or car.note == notes.octave_of(note)) => :all_busy
    none => :nobody
  }

  Answer { note, outcome }
}

pub fn Answer.is_miss(self) -> Bool { @outcome is :all_busy | :nobody }

pub fn Answer.caption(self) -> Text {
  (wanted, octave) = (notes.name(@note), notes.name(notes.octave_of(@note)))
  match @outcome {
    :exact(kind) => "A {kind.title} takes the {wanted}."
    :octave(kind) => "No rested {wanted}, so a {kind.title} fills in with {octave}."
    :all_busy => "Every {notes.letter(@note)} is honking or out of patience."
    :nobody => "Nobody here has {wanted} or {octave}. Call one on the strip, or by Shift+{notes.key_cap(@note)}."
  }
}

// Sums up how a tune went.
pub fn review(answers: [Answer]) -> Text {
  exact = answers.count(answer => answer.outcome is :exact(_))
  octave = answers.count(answer => answer.outcome is :octave(_))
  missed = answers.count(answer => answer.is_miss())
  "{exact} spot on, {octave} an octave off, {missed} lost in traffic."
}
