// What a tune or a loop needs that the jam doesn't have, and the words for it.
import ./band { Needs }
import ./car { Car }
import ./notes { Note }
import ./tally { Stock }

pub data Lack { note: Note, cars: Int }

// What's needed beyond the cars present, from low to high.
pub fn find(needs: Needs, stocks: [Stock]) -> List<Lack> {
  stocks
    .map(stock => Lack { note: stock.note, cars: needs[stock.note] - stock.present })
    .filter(lack => lack.cars > 0)
}

pub fn describe(lacking: [Lack]) -> Text {
  list = tally.listed(lacking.map(lack => tally.times(lack.note, lack.cars)))
  if list is some(names) { "Lacks {names}." } else { "Everyone's here." }
}

// A note is listed just if it has fewer cars than it needs, and so "Everyone's here." is said just
// if none has.
pub proof fn lacks_what_is_not_present(needs: Needs, cars: [Car]) {
  spec lacking = find(needs, tally.take_stock(cars))
  claim every lack in lacking {
    lack.cars > 0 and lack.cars == needs[lack.note] - cars.count(car => car.note == lack.note)
  }

  claim every note: Note {
    needs[note] <= cars.count(car => car.note == note) or any lack in lacking { lack.note == note }
  }

  claim every later in 1..lacking.size { lacking[later - 1].note < lacking[later].note }
  claim (describe(lacking) == "Everyone's here.") == lacking.is_empty()
}
