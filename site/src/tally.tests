import ./roads { Lane }

fn cars_of(notes_and_marks: [(Note, Bool)]) -> List<Car> {
  lane = Lane { road: :avenue, number: 0 }
  notes_and_marks.map(((note, is_leaving)) => Car {
    id: 0,
    kind: :sedan,
    note,
    lane,
    nose: 0.0,
    goal: 0.0,
    is_leaving,
  })
}

test "the forecast names each note that goes, and warns of the last of its kind" {
  stocks = take_stock(cars_of([
    (19, true), (0, true), (0, false), (0, true), (12, false), (4, true), (4, false),
  ]))
  expect stocks[0] == Stock { note: 0, present: 3, leaving: 2 }
  expect describe_losses(stocks) == "C3\u{a0}×2, E3 and G4 (your last)"
}

expect describe_losses(take_stock(cars_of([(1, true), (1, true)]))) == "C♯3\u{a0}×2 (your last)"
expect describe_losses(take_stock([])) == "nothing"
expect not take_stock([]).any(stock => stock.is_last_call())
