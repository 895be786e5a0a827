// Keeps what's heard in step with the cars that are honking.
import icons { Icon }
import ./horn { Blast }
import ./speaker { Speaker }

var volume_percent = 75
var heard_cars = List<Int>()

// Squaring the slider makes its steps sound even.
pub fn wake() {
  Speaker.wake(F64(@volume_percent * @volume_percent) / 10_000.0)
}

pub fn start(car: Int, blast: Blast) {
  wake()
  Speaker.start(car, blast)
  @heard_cars.push(car)
}

pub fn keep_only(honking_cars: [Int]) {
  for car in @heard_cars {
    if not honking_cars.has(car) { Speaker.stop(car) }
  }

  @heard_cars.retain(car => honking_cars.has(car))
}

// A hidden page gets no frames, so nothing else would end its honks.
task hush_when_hidden {
  loop {
    await Window.wait_for(["visibilitychange"])
    if not Window.is_visible() { keep_only([]) }
  }
}

pub view Volume() {
  <label class="volume">
    <Icon name={if @volume_percent == 0 { icons.volume_x } else { icons.volume_2 }}/>
    <input
      type="range"
      aria-label="Volume"
      min="0"
      max="100"
      value={@volume_percent}
      on.input={
        @volume_percent = value
        wake()
      }
    />
  </label>
}
