import ./car { standing_car }

test "the forecast names each note that goes, and warns of the last of its kind" {
  marked = [19, 0, 0, 4].map(note => standing_car(note: note, is_leaving: true))
  stocks = take_stock(marked + [0, 12, 4].map(note => standing_car(note: note)))
  expect stocks[0] == Stock { note: 0, present: 3, leaving: 2 }
  expect describe_losses(stocks) == "C3\u{a0}×2, E3 and G4 (your last)"
}

expect describe_losses(take_stock([standing_car(note: 1, is_leaving: true); 2]))
  == "C♯3\u{a0}×2 (your last)"

expect describe_losses(take_stock([])) == "nothing"
expect not take_stock([]).any(stock => stock.is_losing_all())
