// A driver is rested, then honks, and then has to calm down before honking again. Times are in
// milliseconds. The claims spell out README.md's figures, so that a slip in a constant breaks them.
import ./notes { Note }

// Even the quickest tap makes a whole toot.
pub const shortest_honk = 130

// However long a key is held, the driver's patience runs out after this.
pub const longest_honk = 4000

pub type HonkLength = Int where shortest_honk <= it <= longest_honk

// The time from one frame to the next. A longer gap has to be cut down to this.
pub const longest_step = 100
pub type Step = Int where 0 <= it <= longest_step

// What pressed a key. A honk remembers this, so that only the hand that began it can end it.
pub type Hand = key(Note) | pointer(Int) | automatic

pub data Press { note: Note, hand: Hand = :automatic, length: HonkLength = longest_honk }

// A key that's held gets the whole 4 seconds.
claim every note: Note { (Press { note }).length == 4000 }

pub type Elapsed = Int where 0 <= it < longest_honk

pub type Driver = rested | honking(press: Press, elapsed: Elapsed) | calming(left: Int, total: Int)

pub fn honk_length(wanted: Int) -> HonkLength { wanted.clamp(shortest_honk, longest_honk) }

// A longer honk takes longer to get over.
pub fn rest_after(honked: Int) -> Int { 350 + honked / 2 }

fn calming_after(honked: Int) -> Driver {
  total = rest_after(honked)
  :calming(total, total)
}

pub fn Driver.after(self, step: Step) -> Driver {
  // Time alone never starts a honk, and ends one just when it has run its length.
  claim (result is :honking(_, _))
    == (self is :honking(press, elapsed) and elapsed + step < press.length)

  // Calming down takes 0.35 seconds, plus half the honk's length.
  claim if self is :honking(press, elapsed) {
    match result {
      :honking(same, later) => same == press and later == elapsed + step
      :calming(left, total) => left == total and total == 350 + press.length / 2
      :rested => false
    }
  }

  // A driver is rested once all of that has passed, and no sooner, and then stays so.
  claim if self is :calming(left, total) {
    match result {
      :honking(_, _) => false
      :calming(less, same) => less == left - step and less > 0 and same == total
      :rested => left <= step
    }
  }

  claim if self is :rested { result is :rested }
  claim never panics

  match self {
    :honking(press, elapsed) if elapsed + step < press.length => :honking(press, elapsed + step)
    :honking(press, _) => calming_after(press.length)
    :calming(left, total) if left > step => :calming(left - step, total)
    else => :rested
  }
}

// The driver once `hand` has let go of its key.
pub fn Driver.released(self, hand: Hand) -> Driver {
  claim (self is :honking(press, _) and press.hand == hand) or result == self

  // The honk's length becomes what it has lasted so far, or 0.13 seconds if that's more. It's still
  // a honk, so the driver has yet to calm down.
  claim if self is :honking(press, elapsed) and press.hand == hand {
    result is :honking(cut, same)
      and same == elapsed
      and (cut.note, cut.hand) == (press.note, press.hand)
      and cut.length == max(elapsed, 130)
  }

  match self {
    :honking(press, elapsed) if press.hand == hand => {
      :honking(Press { ..press, length: honk_length(elapsed) }, elapsed)
    }
    else => self
  }
}

// All that can happen to a driver who isn't rested, since no press goes to one.
pub type Event = frame(Step) | release(Hand)

spec fn time_in(events: [Event]) -> Int {
  events.sum(event => if event is :frame(step) { step } else { 0 })
}

// The driver who took `press`, once `events` have happened.
spec fn driver_after(press: Press, events: [Event]) -> Driver {
  last = events.last() else return :honking(press, 0)
  before = driver_after(press, events[..events.size - 1])
  match last {
    :frame(step) => before.after(step)
    :release(hand) => before.released(hand)
  }
}

// However the frames fall, and whichever keys are let go, no honk is clipped or stuck in the game's
// time, and no driver is ready again at once or sulks for good. The last figure allows for one long
// frame.
pub proof fn every_honk_runs_its_course(press: Press, events: [Event]) {
  claim if time_in(events) < 130 { driver_after(press, events) is :honking(_, _) }
  claim if time_in(events) >= 4000 { driver_after(press, events) is not :honking(_, _) }
  claim if time_in(events) < 545 { driver_after(press, events) is not :rested }
  claim if time_in(events) >= 6450 { driver_after(press, events) is :rested }

  keeps_time(press, events)
}

proof fn keeps_time(press: Press, events: [Event]) {
  claim match driver_after(press, events) {
    :honking(_, elapsed) => elapsed == time_in(events)
    :calming(left, _) =>
      left > 0 and time_in(events) >= 130 and 545 <= time_in(events) + left < 6450
    :rested => time_in(events) >= 545
  }

  if events.size > 0 { keeps_time(press, events[..events.size - 1]) }
}

// The note that a honking driver was asked for.
pub fn Driver.answering(self) -> Note? {
  if self is :honking(press, _) { press.note } else { none }
}

// How much patience is left, from 0 to 1.
pub fn Driver.patience(self) -> F64 {
  match self {
    :rested => 1.0
    :honking(_, elapsed) => 1.0 - F64(elapsed) / F64(longest_honk)
    :calming(left, total) => 1.0 - F64(left) / F64(total)
  }
}
