import ./car { standing_car }

const sedan = standing_car(note: 21, nose: 836.0)

test "a horn is heard on its own side, and is quieter from further off" {
  overhead = Blast(sedan, Spot { x: 800, y: 300 })
  expect (overhead.hertz, overhead.pan, overhead.loudness) == (440.0, 0.0, 1.0)
  from_the_west = Blast(sedan, Spot { x: 0, y: 300 })
  expect from_the_west.pan > 0.9 and from_the_west.loudness == 0.5
  expect Blast(sedan, Spot { x: 1080, y: 300 }).pan < -0.7
}

test "each kind has a tone of its own, and wear changes it" {
  tones = Kind.all.map(tone_of)
  expect tones.all(tone => tones.count(other => other == tone) == 1)
  expect Blast(Car { ..sedan, wear: 0.9 }, sedan.spot()).tone != Blast(sedan, sedan.spot()).tone
}
