import json
import ./notes { Note }

fn armed() -> Pedal {
  var pedal = Pedal(none)
  pedal.stomp()
  pedal
}

fn run(edit pedal: Pedal, steps: Int, step: Step) -> List<Press> {
  var due = List<Press>()
  for _ in 0..steps { due.append(pedal.advance(step)) }
  due
}

test "a loop keeps each note's time and length, and doesn't drift" {
  var pedal = armed()
  _ = run(edit pedal, 30, 100)
  pedal.press(Press { note: 0, hand: :key(0) })
  _ = run(edit pedal, 3, 100)
  pedal.press(Press { note: 7, hand: :key(7) })
  pedal.release(:key(0))
  _ = run(edit pedal, 7, 100)
  pedal.stomp()
  cues: List<Cue> = [Cue { at: 0, note: 0, length: 300 }, Cue { at: 300, note: 7, length: 700 }]
  expect pedal.mode == :playing(Phrase { cues, length: 1001 })

  // In 1001 steps of 97 milliseconds, the loop goes round exactly 97 times.
  expect run(edit pedal, 1001, 97).size == 2 * 97
}

test "a loop that's closed at once isn't a buzz" {
  var pedal = armed()
  pedal.press(Press { note: 0 })
  pedal.stomp()
  expect run(edit pedal, 20, 100).size == 4
}

test "a recording that's forgotten closes itself after twenty seconds" {
  var pedal = armed()
  pedal.press(Press { note: 0, length: 300 })
  expect run(edit pedal, 200, 100) == []
  expect pedal.advance(1) == [Press { note: 0, length: 300 }]
}

// With so few hands, one often presses again without having let go.
type Finger = Int where 0 <= it <= 2
type Frames = Int where 1 <= it <= 250

type Move =
  | stomp
  | arm
  | cancel
  | press(Finger, Note, driver.HonkLength)
  | release(Finger)
  | wait(Frames, Step)

test "however the pedal is used, its loop reads back from what's saved" (moves: List<Move>) {
  var pedal = armed()
  for move in moves {
    match move {
      :stomp => pedal.stomp()
      :arm => pedal.arm()
      :cancel => pedal.cancel()
      :press(finger, note, length) => pedal.press(Press { note, hand: :pointer(finger), length })
      :release(finger) => pedal.release(:pointer(finger))
      :wait(frames, step) => _ = run(edit pedal, frames, step)
    }

    if pedal.kept is some(kept) { expect json.try_decode<Riff>(json.encode(kept)) == kept }
  }
}

test "a note in the last millisecond is kept, though the frame that closes the loop is slow" {
  var pedal = armed()
  pedal.press(Press { note: 0, length: 300 })
  _ = run(edit pedal, 199, 100) + pedal.advance(99)
  pedal.press(Press { note: 7, hand: :key(7) })
  _ = pedal.advance(100)
  expect pedal.kept?.length == 20_100
  expect run(edit pedal, 201, 100).map(press => press.note) == [0, 7]
}
