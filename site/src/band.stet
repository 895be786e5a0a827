// Counts the cars that a tune or a loop needs. Times are in milliseconds.
import ./driver { HonkLength }
import ./notes { Note }
import ./phrase { Cue }
import ./riff { Riff }

// A press, the end of its honk and the end of the rest can each be a frame late.
const time_to_spare = 150

// How many cars are needed with each note.
pub type Needs = List<Int> where it.size == notes.count

fn tied_up_for(length: HonkLength) -> Int { length + driver.rest_after(length) + time_to_spare }

// No press ties up its car for longer than one that's held for the longest honk.
const longest_tie_up = tied_up_for(driver.longest_honk)

// The claims spell out README.md's figures, so that a slip in a constant breaks them.
pub spec fn ties_up(cue: Cue, moment: Int) -> Bool {
  cue.at <= moment < cue.at + cue.length + (350 + cue.length / 2) + 150
}

spec fn at_once(cues: [Cue], moment: Int) -> Int { cues.count(cue => ties_up(cue, moment)) }

pub spec fn tied_up(cues: [Cue], note: Note, moment: Int) -> Int {
  cues.count(cue => cue.note == note and ties_up(cue, moment))
}

// ## A tune, which is played once

// What it takes to play these once through.
pub fn needs_of(cues: [Cue]) -> Needs {
  claim every note: Note { is_most_tied_up(result[note], cues, note) }

  notes.all.map(note => need_for(note, cues))
}

// It's enough at every moment, and at some moment there's none to spare.
spec fn is_most_tied_up(most: Int, cues: [Cue], note: Note) -> Bool {
  (every moment: Int { tied_up(cues, note, moment) <= most })
    and any moment: Int { tied_up(cues, note, moment) == most }
}

fn need_for(note: Note, cues: [Cue]) -> Int {
  claim is_most_tied_up(result, cues, note)

  own = cues.filter(cue => cue.note == note)
  prove every moment: Int { tied_up(cues, note, moment) == at_once(own, moment) }

  most_at_once(own)
}

// The busiest moment is that of some press. A car that's freed at that very moment can take it.
fn most_at_once(cues: [Cue]) -> Int {
  claim every moment: Int { at_once(cues, moment) <= result }
  claim any moment: Int { at_once(cues, moment) == result }

  taken = cues.map(cue => cue.at).sorted()
  freed = cues.map(cue => cue.at + tied_up_for(cue.length)).sorted()
  prove every moment: Int {
    at_once(cues, moment)
      == taken.count(time => time <= moment) - freed.count(time => time <= moment)
  } by {
    taken_less_freed(cues, moment)
  }

  counts = taken.map(moment => count_up_to(taken, moment) - count_up_to(freed, moment))
  prove every at, count in counts { count == at_once(cues, taken[at]) }
  most = counts.max() else 0
  prove every cue in cues { taken.has(cue.at) and at_once(cues, cue.at) <= most }
  prove every moment: Int { at_once(cues, moment) <= most } by { busiest_is_a_press(cues, moment) }
  most
}

fn count_up_to(sorted_times: [Int], moment: Int) -> Int {
  proved require every later, time in sorted_times {
    every earlier in 0..later { sorted_times[earlier] <= time }
  }

  claim result == sorted_times.count(time => time <= moment)

  sorted_times.partition_point(time => time <= moment)
}

// The cars that are tied up are those that have been taken, less those that have been freed.
proof fn taken_less_freed(cues: [Cue], moment: Int) {
  claim at_once(cues, moment)
    == cues.map(cue => cue.at).count(time => time <= moment)
      - cues.map(cue => cue.at + tied_up_for(cue.length)).count(time => time <= moment)
}

// Every car that's tied up at a moment was tied up at the last press before it.
proof fn busiest_is_a_press(cues: [Cue], moment: Int) {
  claim at_once(cues, moment) == 0
    or any cue in cues { at_once(cues, moment) <= at_once(cues, cue.at) }

  if cues.filter(cue => cue.at <= moment).max_by(cue => cue.at) is some(latest) {
    prove every cue in cues {
      if ties_up(cue, moment) { ties_up(cue, latest.at) }
    }
  }
}

// ## A loop, which runs on into its next times round

// The cars that are tied up at a moment, if a loop goes round this many times.
pub spec fn tied_up_by_loop(riff: Riff, rounds: Int, note: Note, moment: Int) -> Int {
  if rounds <= 0 { return 0 }
  tied_up_by_loop(riff, rounds - 1, note, moment)
    + tied_up(riff.cues, note, moment - (rounds - 1) * riff.length)
}

pub fn needs_of_loop(riff: Riff) -> Needs {
  // It's enough however long the loop plays, and at some moment there's none to spare.
  claim every note: Note, rounds: Int, moment: Int {
    tied_up_by_loop(riff, rounds, note, moment) <= result[note]
  }

  claim every note: Note {
    any rounds: Int, moment: Int { tied_up_by_loop(riff, rounds, note, moment) == result[note] }
  }

  // Once the first time round has no car tied up, each time round is like the one before.
  enough = longest_tie_up.ceil_div(riff.length) + 1
  var cues = List<Cue>()
  for round in 0..enough {
    invariant every note: Note, moment: Int {
      tied_up(cues, note, moment) == tied_up_by_loop(riff, round, note, moment)
    }

    cues += delayed(riff.cues, round * riff.length)
  }

  needs = needs_of(cues)
  prove every note: Note, rounds: Int, moment: Int {
    tied_up_by_loop(riff, rounds, note, moment) <= needs[note]
  } by {
    later_rounds_add_nothing(riff, enough, needs[note], rounds, note, moment)
  }

  needs
}

fn delayed(cues: [Cue], delay: Int) -> List<Cue> {
  claim every note: Note, moment: Int {
    tied_up(result, note, moment) == tied_up(cues, note, moment - delay)
  }

  cues.map(cue => Cue { ..cue, at: cue.at + delay })
}

// The last of `enough` times round begins after the first has freed all of its cars. So any more
// times round only repeat what has been counted.
proof fn later_rounds_add_nothing(
  riff: Riff,
  enough: Int,
  most: Int,
  rounds: Int,
  note: Note,
  moment: Int,
) {
  require (enough - 1) * riff.length >= longest_tie_up
  require every other: Int { tied_up_by_loop(riff, enough, note, other) <= most }
  claim tied_up_by_loop(riff, rounds, note, moment) <= most

  if rounds <= enough {
    more_rounds_tie_up_more(riff, rounds, enough, note, moment)
    return
  }

  // Either the last time round hasn't begun, or the first is over.
  cues_are_within(riff)
  if moment < (rounds - 1) * riff.length {
    later_rounds_add_nothing(riff, enough, most, rounds - 1, note, moment)
  } else {
    prove tied_up(riff.cues, note, moment) == 0
    first_round_apart(riff, rounds, note, moment)
    later_rounds_add_nothing(riff, enough, most, rounds - 1, note, moment - riff.length)
  }
}

proof fn cues_are_within(riff: Riff) {
  claim every cue in riff.cues { 0 <= cue.at < riff.length }
}

proof fn more_rounds_tie_up_more(riff: Riff, fewer: Int, more: Int, note: Note, moment: Int) {
  require fewer <= more
  decreases more - fewer
  claim tied_up_by_loop(riff, fewer, note, moment) <= tied_up_by_loop(riff, more, note, moment)

  if fewer < more { more_rounds_tie_up_more(riff, fewer, more - 1, note, moment) }
}

// A loop is its first time round, and then a loop of one round fewer.
proof fn first_round_apart(riff: Riff, rounds: Int, note: Note, moment: Int) {
  require rounds >= 1
  claim tied_up_by_loop(riff, rounds, note, moment)
    == tied_up(riff.cues, note, moment)
      + tied_up_by_loop(riff, rounds - 1, note, moment - riff.length)

  if rounds > 1 { first_round_apart(riff, rounds - 1, note, moment) }
}
