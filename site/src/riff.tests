// Each cue is a time and a length.
fn reads(length: Int, cues: [(Int, Int)]) -> Bool {
  written = cues.map(((at, held)) => json.fill(`{"at": ?, "note": 12, "length": ?}`, at, held))
  json.try_decode<Riff>("\{\"cues\": [{written.join(",")}], \"length\": {length}}") is not none
}

test "a loop's length is from half a second to a frame past twenty" {
  expect reads(500, [(0, 130)]) and reads(20_100, [(0, 130)])
  expect not reads(each(Int.min_value(), -500, 0, 499, 20_101, Int.max_value()), [(0, 130)])
}

test "a loop starts with a note, and has the rest in order before its end" {
  expect reads(1000, [(0, 130), (0, 130), (999, 130)]) and reads(20_100, [(0, 130), (19_999, 130)])
  expect not reads(1000, [])
  expect not reads(1000, [(each(-1, 1), 130)])
  expect not reads(1000, [(0, 130), (500, 130), (499, 130)])
  expect not reads(1000, [(0, 130), (each(Int.min_value(), -1, 1000, Int.max_value()), 130)])
  expect not reads(20_100, [(0, 130), (20_000, 130)])
}

test "a note lasts as long as a honk can, and the last is cut short by the loop's end" {
  expect reads(5000, [(0, 4000)]) and not reads(5000, [(0, each(0, 129, 4001))])
  expect reads(1000, [(0, 999)]) and not reads(1000, [(0, 1000)])

  // Enter on two keys in turn, just before the loop is closed, leaves the first toot whole.
  expect reads(1000, [(0, 130), (900, 300), (950, 130)])
}
