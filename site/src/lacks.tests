import ./band { horns_for, needs_of_tune }
import ./car { standing_car }

fn lacking_among(cars: [Car], needs: Needs) -> Text {
  describe(find(needs, tally.take_stock(cars)))
}

test "an empty street lacks all that a tune needs" {
  expect lacking_among([], needs_of_tune(:fifth))
    == "Lacks D3, D♯3, G3\u{a0}×3, G♯3\u{a0}×3, C4, D4, D♯4\u{a0}×3, F4\u{a0}×3 and G4\u{a0}×3."
  expect lacking_among([], needs_of_tune(:king))
    == "Lacks C3, C♯3, D3, D♯3\u{a0}×2, F3\u{a0}×2, F♯3\u{a0}×2, G3\u{a0}×2, A♯3 and C4."
  expect lacking_among([], needs_of_tune(:saints))
    == "Lacks C3\u{a0}×2, E3, F3, G3, A3\u{a0}×2, B3, C4\u{a0}×2, D4\u{a0}×2, E4\u{a0}×2, F4\u{a0}×2 and G4\u{a0}×3."
}

test "a car that's busy or marked counts, and an octave doesn't" {
  needs = needs_of_tune(:fifth)
  horns = horns_for(needs).filter(note => note is not 3 | 8) + [8, 20, 20, 20, 20, 20]
  var cars = horns.map(note => standing_car(note: note))
  cars[0].is_leaving = true
  cars[1].driver = :calming(100, 415)
  expect lacking_among(cars, needs) == "Lacks D♯3 and G♯3\u{a0}×2."
  cars += List.filled(2, standing_car(note: 8))
  expect lacking_among(cars, needs) == "Lacks D♯3."
  cars.push(standing_car(note: 3))
  expect lacking_among(cars, needs) == "Everyone's here."
}
