// The tunes in the songbook. In a part, "G4" lasts a beat, "G4:2" lasts two, and "-" is a rest.
import ./driver
import ./notes { Note }
import ./phrase { Cue, Phrase }

pub table Tune | title: Str          | beat_ms: F64 {
  cucaracha    | "La Cucaracha"      | 200.0
  ode          | "Ode to Joy"        | 420.0
  saints       | "When the Saints"   | 270.0
  fifth        | "Beethoven's Fifth" | 200.0
  king         | "The Mountain King" | 230.0
}

// The melody comes first, and then the bass if there is one.
fn Tune.parts(self) -> List<Text> {
  match self {
    :cucaracha => [
      "G3 G3 G3 C4:3 E4:2 G3 G3 G3 C4:3 E4:5 -:2 C4 C4 B3 B3 A3 A3 G3:2 -:3 "
        + "G3 G3 G3 B3:3 D4:2 G3 G3 G3 B3:3 D4:5 -:2 G4 A4 G4 F4 E4 D4 C4:5",
      "-:3 C3:2 -:2 E3:2 -:2 C3:2 -:2 E3:2 -:2 C3:2 -:6 D3:2 -:6 "
        + "D3:2 -:2 F3:2 -:2 D3:2 -:2 F3:2 -:2 G3:2 -:6 C3:5",
    ]
    :ode => [
      "E4 E4 F4 G4 G4 F4 E4 D4 C4 C4 D4 E4 E4:1.5 D4:0.5 D4:2 "
        + "E4 E4 F4 G4 G4 F4 E4 D4 C4 C4 D4 E4 D4:1.5 C4:0.5 C4:2",
      "C3:2 A3:2 B3:2 G3:2 A3:2 F3:2 G3:2 B3:2 C3:2 A3:2 B3:2 G3:2 A3:2 F3:2 G3:2 E3:2",
    ]
    :saints => [
      "C4 E4 F4 G4:5 C4 E4 F4 G4:5 C4 E4 F4 G4:2 E4:2 C4:2 E4:2 D4:5 "
        + "E4:2 D4 C4:3 C4 E4:2 G4 G4 G4 F4:5 E4 F4 G4:2 E4:2 C4:2 D4:2 C4:4",
      "-:4 C3 E3 F3 G3 -:4 C3 E3 F3 G3 -:3 C3:2 G3:2 E3:2 A3:2 G3 A3 B3 A3 G3:2 -:2 "
        + "C3:2 G3:2 C3:2 E3:2 F3:2 A3:2 C4:2 A3:2 G3:2 C3:2 A3:2 B3:2 C3:4",
    ]
    :fifth => [
      "G4 G4 G4 D♯4:7 -:2 F4 F4 F4 D4:9 -:2 G3 G3 G3 D♯3 G♯3 G♯3 G♯3 G3 D♯4 D♯4 D♯4 C4:5 "
        + "G3 G3 G3 D3 G♯3 G♯3 G♯3 G3 F4 F4 F4 D4:6",
    ]
    :king => [
      "C3 D3 D♯3 F3 G3 D♯3 G3:2 F♯3 D3 F♯3:2 F3 C♯3 F3:2 "
        + "C3 D3 D♯3 F3 G3 D♯3 G3 C4 A♯3 G3 D♯3 G3 A♯3:4",
    ]
  }
}

pub fn Tune.melody(self) -> List<Note> {
  read_part(@parts()[0], @beat_ms).cues.map(cue => cue.note)
}

pub fn Tune.arrangement(self) -> Phrase {
  phrases = @parts().map(part => read_part(part, @beat_ms))
  Phrase { cues: phrases.flat_map(part => part.cues), length: phrases[0].length }
}

fn read_part(part: Str, beat_ms: F64) -> Phrase {
  var cues = List<Cue>(), at = 0
  for word in part.split(' ') {
    (name, written_beats) = word.cut(':')
    beats = (written_beats else "1").to_float() else panic("a tune has a bad length")
    length = (beats * beat_ms).to_int() else panic("a tune has a bad length")
    if name != "-" {
      note = notes.parse(name) else panic("a tune has a bad note")

      // Each note stops a little short, so that it's distinct from the next.
      cues.push(Cue { at, note, length: driver.honk_length(length * 4 / 5) })
    }

    at += length
  }

  Phrase { cues, length: at }
}
