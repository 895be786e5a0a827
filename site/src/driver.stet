// A driver is rested, then honks, and then has to calm down before honking again. Times are in
// milliseconds.
import ./notes { Note }

// Even the quickest tap makes a whole toot.
pub const shortest_honk = 130

// However long a key is held, the driver's patience runs out after this.
pub const longest_honk = 4000

pub type HonkLength = Int where shortest_honk <= it <= longest_honk

// The time from one frame to the next. A longer gap has to be cut down to this.
pub const longest_step = 100
pub type Step = Int where 0 <= it <= longest_step

// What pressed a key. A honk remembers this, so that only the hand that began it can end it.
pub type Hand = key(Note) | pointer(Int) | automatic

pub data Press { note: Note, hand: Hand = :automatic, length: HonkLength = longest_honk }

pub type Driver = rested | honking(press: Press, elapsed: Int) | calming(left: Int, total: Int)

pub fn honk_length(wanted: Int) -> HonkLength { wanted.clamp(shortest_honk, longest_honk) }

// A longer honk takes longer to get over.
fn calming_after(honked: Int) -> Driver {
  total = 350 + honked / 2
  :calming(total, total)
}

pub fn Driver.after(self, step: Step) -> Driver {
  // Time alone never starts a honk, and ends one just when it has run its length.
  claim (result is :honking(_, _))
    == (self is :honking(press, elapsed) and elapsed + step < press.length)

  match self {
    :honking(press, elapsed) if elapsed + step < press.length => :honking(press, elapsed + step)
    :honking(press, _) => calming_after(press.length)
    :calming(left, total) if left > step => :calming(left - step, total)
    else => :rested
  }
}

// The driver once `hand` has let go of its key.
pub fn Driver.released(self, hand: Hand) -> Driver {
  claim (self is :honking(press, _) and press.hand == hand) or result == self

  match self {
    :honking(press, elapsed) if press.hand == hand => {
      :honking(Press { ..press, length: honk_length(elapsed) }, elapsed)
    }
    else => self
  }
}

// The note that a honking driver was asked for.
pub fn Driver.answering(self) -> Note? {
  if self is :honking(press, _) { press.note } else { none }
}

// How much patience is left, from 0 to 1.
pub fn Driver.patience(self) -> F64 {
  match self {
    :rested => 1.0
    :honking(_, elapsed) => 1.0 - F64(elapsed) / F64(longest_honk)
    :calming(left, total) => 1.0 - F64(left) / F64(total)
  }
}
