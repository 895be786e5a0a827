// The cars that it takes to play a tune or a loop. Times are in milliseconds.
import ./car { Car }
import ./driver { HonkLength }
import ./notes { Note }
import ./phrase { Cue }
import ./riff { Riff }
import ./tally { Stock }

// A press, the end of its honk and the end of the rest can each be a frame late.
const time_to_spare = 150

// How many cars are needed with each note.
pub type Needs = List<Int> where it.size == notes.count

fn tied_up_for(length: HonkLength) -> Int { length + driver.rest_after(length) + time_to_spare }

// What it takes to play these once through.
pub fn needs_of(cues: [Cue]) -> Needs {
  notes.all.map(note => most_at_once(cues.filter(cue => cue.note == note)))
}

pub fn needs_of_loop(riff: Riff) -> Needs {
  // Once the first time round has no car tied up, each time round is like the one before.
  rounds = tied_up_for(driver.longest_honk).ceil_div(riff.length) + 1
  var cues = List<Cue>()
  for round in 0..rounds {
    for cue in riff.cues { cues.push(Cue { ..cue, at: cue.at + round * riff.length }) }
  }

  needs_of(cues)
}

// The busiest moment is that of some press. A car that's freed at that very moment can take it.
fn most_at_once(cues: [Cue]) -> Int {
  taken = cues.map(cue => cue.at).sorted()
  freed = cues.map(cue => cue.at + tied_up_for(cue.length)).sorted()
  taken.map(moment => count_up_to(taken, moment) - count_up_to(freed, moment)).max() else 0
}

fn count_up_to(sorted_times: [Int], moment: Int) -> Int {
  sorted_times.partition_point(time => time <= moment)
}

pub data Lack { note: Note, cars: Int }

// What's needed beyond the cars present, from low to high.
pub fn lacks(needs: Needs, stocks: [Stock]) -> List<Lack> {
  stocks
    .map(stock => Lack { note: stock.note, cars: needs[stock.note] - stock.present })
    .filter(lack => lack.cars > 0)
}

pub fn describe(lacking: [Lack]) -> Text {
  list = tally.listed(lacking.map(lack => tally.times(lack.note, lack.cars)))
  if list is some(names) { "Lacks {names}." } else { "Everyone's here." }
}

// Who the band is booked for.
pub type Act = songbook | pedal

pub data Booking { act: Act, needs: Needs }

pub const largest_band = 30

pub fn can_book(needs: Needs) -> Bool { needs.sum() <= largest_band }

// The note that's furthest short of its need once the marked cars have gone, if any is short.
pub fn most_wanted(needs: Needs, cars: [Car]) -> Note? {
  var wanted: Note? = none, furthest = 0
  for stock in tally.take_stock(cars) {
    short = needs[stock.note] - (stock.present - stock.leaving)
    if short > furthest {
      wanted = stock.note
      furthest = short
    }
  }

  wanted
}
