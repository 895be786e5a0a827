// Where new cars come from. Each district's horns are in a scale of its own, so a few greens
// change the key of the whole jam.
import ./notes { Note }

pub table District | title: Str {
  everywhere       | "All over town (any note)"
  suburbs          | "The suburbs (C major)"
  opera            | "The opera (C minor)"
  club             | "The jazz club (C blues)"
  park             | "The park (pentatonic)"
}

// How often a note turns up, compared with the district's others.
pub fn District.share_of(self, note: Note) -> F64 {
  is_in_scale = match self {
    :everywhere => return if notes.is_sharp(note) { 1.0 } else { 6.0 }
    :suburbs => not notes.is_sharp(note)
    :opera => note % 12 is 0 | 2 | 3 | 5 | 7 | 8 | 10
    :club => note % 12 is 0 | 3 | 5 | 6 | 7 | 10
    :park => note % 12 is 0 | 2 | 4 | 7 | 9
  }

  if is_in_scale { 1.0 } else { 0.0 }
}
