// The state of the street, and the things that a player can do to it.
import ./driver { Step }
import ./jam { Jam }
import ./tally

pub var gridlock = Jam(Random.below(1_000_000_000))
pub var is_on_timer = true

pub live stocks = tally.take_stock(@gridlock.cars)
pub live is_green = @gridlock.lights is :green

pub fn change_lights() { @gridlock.change_lights() }

pub fn set_timer(is_on: Bool) { @is_on_timer = is_on }

pub fn advance(step: Step) {
  if @is_on_timer { @gridlock.run_timer(step) }
  @gridlock.advance(step)
}
