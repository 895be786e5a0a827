// The state of the street, and the things that a player can do to it.
import ./jam { Jam }

pub var gridlock = Jam(Random.below(1_000_000_000))
