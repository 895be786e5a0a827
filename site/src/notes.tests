expect name(0) == "C3" and name(13) == "C♯4" and name(23) == "B4"
expect parse("C5") is none and parse("") is none
expect hertz(21) == 440.0 and hertz(9) == 220.0 and hertz(12).to_fixed(2) == "261.63"

test "a note's name reads back, and says whether it's sharp" (note: Note) {
  expect parse(name(note)) == note
  expect is_sharp(note) == name(note).contains("♯")
}
