import ./car { standing_car }
import ./casting
import ./driver { Press }
import ./phrase { Phrase }
import ./roads { Spot }
import ./tunes { Tune }

// A note for each car that these needs ask for.
pub fn horns_for(needs: Needs) -> List<Note> {
  notes.all.flat_map(note => List.filled(needs[note], note))
}

pub fn needs_of_tune(tune: Tune) -> Needs { needs_of(tune.arrangement().cues) }

test "a loop runs on into its next times round" {
  (held, length, needed) = each(
    (130, 500, 2),
    (130, 694, 2),
    (130, 695, 1),
    (3000, 5000, 1),
    (3000, 4900, 2),
    (4000, 4001, 2),
  )

  needs = needs_of_loop(Riff { cues: [Cue { at: 0, note: 12, length: held }], length })
  expect needs[12] == needed and needs.sum() == needed
}

test "the longest honk in the shortest loop ties up thirteen cars" {
  cues: List<Cue> = [Cue { at: 0, note: 0, length: 4000 }, Cue { at: 0, note: 1, length: 130 }]
  expect needs_of_loop(Riff { cues, length: 500 })[..3] == [13, 2, 0]
}

// Few notes and short gaps, so that the presses get in each other's way. C3 and C4 are octaves.
type Gap = Int where 0 <= it <= 900
data Strike { gap: Gap, is_high: Bool, length: HonkLength }

fn riff_of(strikes: [Strike], last_gap: Gap) -> Riff {
  var cues = List<Cue>(), at = 0
  for strike in strikes[..min(strikes.size, 12)] {
    cues.push(Cue { at, note: if strike.is_high { 12 } else { 0 }, length: strike.length })
    at += strike.gap
  }

  cues.push(Cue { at, note: 0, length: 130 })
  Riff { cues, length: max(500, at + 1 + last_gap) }
}

test "a loop's needs are those of a slow count, over twenty times round" (
  strikes: List<Strike>,
  last_gap: Gap,
) {
  set_time_limit(2m)
  riff = riff_of(strikes, last_gap)
  for note in [0, 12] {
    var changes = List.filled(20 * riff.length + 6501, 0)
    for round in 0..20 {
      for cue in riff.cues.filter(cue => cue.note == note) {
        from = round * riff.length + cue.at
        changes[from] += 1
        changes[from + cue.length + 350 + cue.length / 2 + 150] -= 1
      }
    }

    var tied_up = 0, most = 0
    for change in changes {
      tied_up += change
      most = max(most, tied_up)
    }

    expect needs_of_loop(riff)[note] == most
  }
}

// Frames are often as long as they may be, or just short of that, which is when they do most harm.
type Frame = longest | nearly | other(FrameLength)
type FrameLength = Int where 1 <= it <= 50

// Plays for 30 seconds, in the order that a frame of the page does, and counts the presses that
// didn't get their own note.
fn count_misses(horns: [Note], take playing: Phrase, is_loop: Bool, frames: [Frame]) -> Int {
  var cars = horns.map(note => standing_car(note: note)), misses = 0, now = 0
  while now < 30_000 {
    for frame in frames + [:longest] {
      step = match frame {
        :longest => 50
        :nearly => 49
        :other(length) => length
      }

      now += step
      for edit car in cars { car.driver = car.driver.after(step) }
      due: List<Press> = if is_loop { playing.play_round(step) } else { playing.play(step) }
      for press in due {
        choice = casting.choose(cars, press.note, Spot { x: 0, y: 0 })
        if choice.map(at => cars[at].note) != press.note { misses += 1 }
        if choice is some(at) { cars[at].driver = :honking(press, 0) }
      }
    }
  }

  misses
}

test "just the cars that a tune needs play it spot on" (tune: Tune, frames: List<Frame>) {
  set_time_limit(2m)
  expect count_misses(horns_for(needs_of_tune(tune)), tune.arrangement(), false, frames) == 0
}

test "just the cars that a loop needs play it spot on" (
  strikes: List<Strike>,
  last_gap: Gap,
  frames: List<Frame>,
) {
  set_time_limit(2m)
  riff = riff_of(strikes, last_gap)
  expect count_misses(horns_for(needs_of_loop(riff)), riff.from_the_top(), true, frames) == 0
}

test "the Fifth misses a note if any of its cars is away" {
  horns = horns_for(needs_of_tune(:fifth))
  for away in 0..horns.size {
    expect count_misses(horns[..away] + horns[away + 1..], Tune.fifth.arrangement(), false, []) > 0
  }
}
