// The cars that it takes to play a tune or a loop. Times are in milliseconds.
import ./car { Car }
import ./driver { HonkLength }
import ./notes { Note }
import ./phrase { Cue }
import ./riff { Riff }
import ./tally { Stock }

// A press, the end of its honk and the end of the rest can each be a frame late.
const time_to_spare = 150

// How many cars are needed with each note.
pub type Needs = List<Int> where it.size == notes.count

fn tied_up_for(length: HonkLength) -> Int { length + driver.rest_after(length) + time_to_spare }

// The claims spell out README.md's figures, so that a slip in a constant breaks them.
pub spec fn ties_up(cue: Cue, moment: Int) -> Bool {
  cue.at <= moment < cue.at + cue.length + (350 + cue.length / 2) + 150
}

spec fn at_once(cues: [Cue], moment: Int) -> Int { cues.count(cue => ties_up(cue, moment)) }

pub spec fn tied_up(cues: [Cue], note: Note, moment: Int) -> Int {
  cues.count(cue => cue.note == note and ties_up(cue, moment))
}

// What it takes to play these once through.
pub fn needs_of(cues: [Cue]) -> Needs {
  claim every note: Note { is_most_tied_up(result[note], cues, note) }

  notes.all.map(note => need_for(note, cues))
}

// It's enough at every moment, and at some moment there's none to spare.
spec fn is_most_tied_up(most: Int, cues: [Cue], note: Note) -> Bool {
  (every moment: Int { tied_up(cues, note, moment) <= most })
    and any moment: Int { tied_up(cues, note, moment) == most }
}

fn need_for(note: Note, cues: [Cue]) -> Int {
  claim is_most_tied_up(result, cues, note)

  own = cues.filter(cue => cue.note == note)
  prove every moment: Int { tied_up(cues, note, moment) == at_once(own, moment) }

  most_at_once(own)
}

// The cars that are tied up at a moment, if a loop goes round this many times.
pub spec fn tied_up_by_loop(riff: Riff, rounds: Int, note: Note, moment: Int) -> Int {
  if rounds <= 0 { return 0 }
  tied_up_by_loop(riff, rounds - 1, note, moment)
    + tied_up(riff.cues, note, moment - (rounds - 1) * riff.length)
}

pub fn needs_of_loop(riff: Riff) -> Needs {
  // It's enough however long the loop plays, and at some moment there's none to spare.
  claim every note: Note, rounds: Int, moment: Int {
    tied_up_by_loop(riff, rounds, note, moment) <= result[note]
  }

  claim every note: Note {
    any rounds: Int, moment: Int { tied_up_by_loop(riff, rounds, note, moment) == result[note] }
  }

  // Once the first time round has no car tied up, each time round is like the one before.
  enough = tied_up_for(driver.longest_honk).ceil_div(riff.length) + 1
  var cues = List<Cue>()
  for round in 0..enough {
    invariant every note: Note, moment: Int {
      tied_up(cues, note, moment) == tied_up_by_loop(riff, round, note, moment)
    }

    cues += delayed(riff.cues, round * riff.length)
  }

  needs = needs_of(cues)
  prove every note: Note, rounds: Int, moment: Int {
    tied_up_by_loop(riff, rounds, note, moment) <= needs[note]
  } by {
    later_rounds_add_nothing(riff, enough, needs[note], rounds, note, moment)
  }

  needs
}

fn delayed(cues: [Cue], delay: Int) -> List<Cue> {
  claim every note: Note, moment: Int {
    tied_up(result, note, moment) == tied_up(cues, note, moment - delay)
  }

  cues.map(cue => Cue { ..cue, at: cue.at + delay })
}

// The busiest moment is that of some press. A car that's freed at that very moment can take it.
fn most_at_once(cues: [Cue]) -> Int {
  claim every moment: Int { at_once(cues, moment) <= result }
  claim any moment: Int { at_once(cues, moment) == result }

  taken = cues.map(cue => cue.at).sorted()
  freed = cues.map(cue => cue.at + tied_up_for(cue.length)).sorted()
  prove every moment: Int {
    at_once(cues, moment)
      == taken.count(time => time <= moment) - freed.count(time => time <= moment)
  } by {
    taken_less_freed(cues, moment)
  }

  counts = taken.map(moment => count_up_to(taken, moment) - count_up_to(freed, moment))
  prove every at, count in counts { count == at_once(cues, taken[at]) }
  most = counts.max() else 0
  prove every cue in cues { taken.has(cue.at) and at_once(cues, cue.at) <= most }
  prove every moment: Int { at_once(cues, moment) <= most } by { busiest_is_a_press(cues, moment) }
  most
}

fn count_up_to(sorted_times: [Int], moment: Int) -> Int {
  proved require every later, time in sorted_times {
    every earlier in 0..later { sorted_times[earlier] <= time }
  }

  claim result == sorted_times.count(time => time <= moment)

  sorted_times.partition_point(time => time <= moment)
}

pub data Lack { note: Note, cars: Int }

// What's needed beyond the cars present, from low to high.
pub fn lacks(needs: Needs, stocks: [Stock]) -> List<Lack> {
  stocks
    .map(stock => Lack { note: stock.note, cars: needs[stock.note] - stock.present })
    .filter(lack => lack.cars > 0)
}

pub fn describe(lacking: [Lack]) -> Text {
  list = tally.listed(lacking.map(lack => tally.times(lack.note, lack.cars)))
  if list is some(names) { "Lacks {names}." } else { "Everyone's here." }
}

// Who the band is booked for.
pub type Act = songbook | pedal

pub data Booking { act: Act, needs: Needs }

pub const largest_band = 30

pub fn can_book(needs: Needs) -> Bool { needs.sum() <= largest_band }

spec fn shortfall(needs: Needs, cars: [Car], note: Note) -> Int {
  needs[note] - cars.count(car => car.note == note and not car.is_leaving)
}

// Whether `note` is the furthest short of its need, and the lowest on a tie. If none is short, any
// note suits.
pub spec fn suits(needs: Needs, cars: [Car], note: Note) -> Bool {
  short = shortfall(needs, cars, note)
  every other: Note {
    rival = shortfall(needs, cars, other)
    rival <= 0 or short > rival or (short == rival and note <= other)
  }
}

// The note that's furthest short of its need once the marked cars have gone, if any is short.
pub fn most_wanted(needs: Needs, cars: [Car]) -> Note? {
  claim (result is none) == every note: Note { shortfall(needs, cars, note) <= 0 }
  claim if result is some(note) { suits(needs, cars, note) }

  var wanted: Note? = none, furthest = 0
  for at, stock in tally.take_stock(cars) {
    invariant match wanted {
      some(note) => note < at and furthest == shortfall(needs, cars, note) and furthest > 0
      none => furthest == 0
    }

    invariant every done in 0..at {
      rival = shortfall(needs, cars, done)
      rival <= furthest and (if wanted is some(note) and done < note { rival < furthest })
    }

    short = needs[stock.note] - (stock.present - stock.leaving)
    if short > furthest {
      wanted = stock.note
      furthest = short
    }
  }

  wanted
}

// A note is listed just if it has fewer cars than it needs, and so "Everyone's here." is said just
// if none has.
pub proof fn lacks_what_is_not_present(needs: Needs, cars: [Car]) {
  spec lacking = lacks(needs, tally.take_stock(cars))
  claim every lack in lacking {
    lack.cars > 0 and lack.cars == needs[lack.note] - cars.count(car => car.note == lack.note)
  }

  claim every note: Note {
    needs[note] <= cars.count(car => car.note == note) or any lack in lacking { lack.note == note }
  }

  claim every later in 1..lacking.size { lacking[later - 1].note < lacking[later].note }
  claim (describe(lacking) == "Everyone's here.") == lacking.is_empty()
}

// The rest are lemmas for the needs.

proof fn taken_less_freed(cues: [Cue], moment: Int) {
  claim at_once(cues, moment)
    == cues.map(cue => cue.at).count(time => time <= moment)
      - cues.map(cue => cue.at + tied_up_for(cue.length)).count(time => time <= moment)
}

proof fn busiest_is_a_press(cues: [Cue], moment: Int) {
  claim at_once(cues, moment) == 0
    or any cue in cues { at_once(cues, moment) <= at_once(cues, cue.at) }

  if cues.filter(cue => cue.at <= moment).max_by(cue => cue.at) is some(latest) {
    prove every cue in cues {
      if ties_up(cue, moment) { ties_up(cue, latest.at) }
    }
  }
}

proof fn later_rounds_add_nothing(
  riff: Riff,
  enough: Int,
  most: Int,
  rounds: Int,
  note: Note,
  moment: Int,
) {
  require (enough - 1) * riff.length >= 6500
  require every other: Int { tied_up_by_loop(riff, enough, note, other) <= most }
  claim tied_up_by_loop(riff, rounds, note, moment) <= most

  if rounds <= enough {
    more_rounds_tie_up_more(riff, rounds, enough, note, moment)
    return
  }

  // Either the last time round hasn't begun, or the first is over.
  cues_are_within(riff)
  if moment < (rounds - 1) * riff.length {
    later_rounds_add_nothing(riff, enough, most, rounds - 1, note, moment)
  } else {
    prove tied_up(riff.cues, note, moment) == 0
    first_round_apart(riff, rounds, note, moment)
    later_rounds_add_nothing(riff, enough, most, rounds - 1, note, moment - riff.length)
  }
}

proof fn cues_are_within(riff: Riff) {
  claim every cue in riff.cues { 0 <= cue.at < riff.length }
}

proof fn more_rounds_tie_up_more(riff: Riff, fewer: Int, more: Int, note: Note, moment: Int) {
  require fewer <= more
  decreases more - fewer
  claim tied_up_by_loop(riff, fewer, note, moment) <= tied_up_by_loop(riff, more, note, moment)

  if fewer < more { more_rounds_tie_up_more(riff, fewer, more - 1, note, moment) }
}

proof fn first_round_apart(riff: Riff, rounds: Int, note: Note, moment: Int) {
  require rounds >= 1
  claim tied_up_by_loop(riff, rounds, note, moment)
    == tied_up(riff.cues, note, moment)
      + tied_up_by_loop(riff, rounds - 1, note, moment - riff.length)

  if rounds > 1 { first_round_apart(riff, rounds - 1, note, moment) }
}
