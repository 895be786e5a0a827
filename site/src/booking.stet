// A booking of the band, and the note that it asks of the next car to join.
import ./band { Needs }
import ./car { Car }
import ./notes { Note }
import ./tally

// Who the band is booked for.
pub type Act = songbook | pedal

pub data Booking { act: Act, needs: Needs }

pub const largest_band = 30

pub fn can_book(needs: Needs) -> Bool { needs.sum() <= largest_band }

spec fn shortfall(needs: Needs, cars: [Car], note: Note) -> Int {
  needs[note] - cars.count(car => car.note == note and not car.is_leaving)
}

// Whether `note` is the furthest short of its need, and the lowest on a tie. If none is short, any
// note suits.
pub spec fn suits(needs: Needs, cars: [Car], note: Note) -> Bool {
  short = shortfall(needs, cars, note)
  every other: Note {
    rival = shortfall(needs, cars, other)
    rival <= 0 or short > rival or (short == rival and note <= other)
  }
}

// The note that's furthest short of its need once the marked cars have gone, if any is short.
pub fn most_wanted(needs: Needs, cars: [Car]) -> Note? {
  claim (result is none) == every note: Note { shortfall(needs, cars, note) <= 0 }
  claim if result is some(note) { suits(needs, cars, note) }

  var wanted: Note? = none, furthest = 0
  for at, stock in tally.take_stock(cars) {
    invariant match wanted {
      some(note) => note < at and furthest == shortfall(needs, cars, note) and furthest > 0
      none => furthest == 0
    }

    invariant every done in 0..at {
      rival = shortfall(needs, cars, done)
      rival <= furthest and (if wanted is some(note) and done < note { rival < furthest })
    }

    short = needs[stock.note] - (stock.present - stock.leaving)
    if short > furthest {
      wanted = stock.note
      furthest = short
    }
  }

  wanted
}
