expect note_for("KeyZ") == 0 and note_for("KeyM") == 11 and note_for("Digit2") == 13
expect note_for("KeyU") == 23 and note_for("KeyA") is none

test "each black key is on the row above its white neighbors" {
  codes = "KeyS KeyD KeyG KeyH KeyJ Digit2 Digit3 Digit5 Digit6 Digit7".split(' ').list()
  expect codes.filter_map(note_for).map(notes.name).join(" ")
    == "C♯3 D♯3 F♯3 G♯3 A♯3 C♯4 D♯4 F♯4 G♯4 A♯4"
}
