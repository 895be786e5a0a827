test "a part gives each note its time and its length" {
  expect read_part("C3 -:2 F♯4:1.5", 200.0) == Phrase {
    cues: [Cue { at: 0, note: 0, length: 160 }, Cue { at: 600, note: 18, length: 240 }],
    length: 900,
  }
}

test "a tune's parts end together" (tune: Tune) {
  expect tune.parts().all(part => read_part(part, tune.beat_ms).length == tune.arrangement().length)
}

test "every note is played once, at any frame rate" {
  var playing = each(Tune.cucaracha, Tune.ode).arrangement(), played = List<Note>()
  step = each(1, 17, 100)
  while not playing.is_over() { played.append(playing.play(step).map(press => press.note)) }
  expect played.sorted() == playing.cues.map(cue => cue.note).sorted()
}
