// What the strip shows. It's counted afresh from the cars, so it can't fall out of step with them.
import ./car { Car }
import ./notes { Note }

// How many cars have a note, and how many of those the green takes away.
pub data Stock { key note: Note, present: Int, leaving: Int }

// Whether the green takes every car that has the note.
pub fn Stock.is_losing_all(self) -> Bool { @present > 0 and @leaving == @present }

pub fn take_stock(cars: [Car]) -> List<Stock> {
  claim result.size == 24
  claim every note, stock in result {
    stock.note == note
      and stock.present == cars.count(car => car.note == note)
      and stock.leaving == cars.count(car => car.note == note and car.is_leaving)
  }

  // No car is missed or counted twice.
  claim result.sum(stock => stock.present) == cars.size

  var stocks = notes.all.map(note => Stock { note, present: 0, leaving: 0 })
  for car in cars {
    stocks[car.note].present += 1
    if car.is_leaving { stocks[car.note].leaving += 1 }
  }

  stocks
}

// Says what a green takes, as in "C3 ×2, E3 and G4 (your last)".
pub fn describe_losses(stocks: [Stock]) -> Text {
  listed(stocks.filter(stock => stock.leaving > 0).map(describe_loss)) else "nothing"
}

fn describe_loss(stock: Stock) -> Text {
  warning = if stock.is_losing_all() { " (your last)" } else { "" }
  "{times(stock.note, stock.leaving)}{warning}"
}

// Gives "C3", or "C3 ×2" with a space that no line breaks at.
pub fn times(note: Note, cars: Int) -> Text {
  if cars > 1 { "{notes.name(note)}\u{a0}×{cars}" } else { notes.name(note) }
}

// Gives "A, B and C", or none if there are no items.
pub fn listed(take items: List<Text>) -> Text? {
  last = try items.pop()
  if items.is_empty() { last } else { "{items.join(", ")} and {last}" }
}
