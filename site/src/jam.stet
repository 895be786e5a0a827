// The whole intersection. Only the methods here can change its cars, so the rules that they keep
// hold whatever the page does.
import ./arrivals { Arrivals, answers_calls, are_in_order, most_calls }
import ./booking { Act, Booking, can_book }
import ./car { Car, is_same_car }
import ./casting
import ./districts { District }
import ./driver { Hand, Press, Step }
import ./forecast
import ./notes { Note }
import ./roads { Road, Spot }
import ./traffic

// How long both lights stay red while they're on the timer, in milliseconds.
pub const red_time = 10_000

pub type Lights = red(left: Int) | green

pub type Jam {
  pub readonly cars: List<Car>,
  // The road that has the green light, or gets the next one.
  pub readonly turn: Road = :avenue,
  pub readonly lights: Lights = :red(red_time),
  // If a new jam has been asked for, how many milliseconds it has waited for the honks to end.
  new_jam_wait: Int? = none,
  arrivals: Arrivals,
}
  // ## The cars
  // No two cars share an id, and the one that came first is listed first.
  claim are_in_order(@cars, @arrivals.last_id)
  // An id always means the same car. It isn't used again, even once that car has gone.
  claim every method {
    @arrivals.last_id >= old @arrivals.last_id and every car in @cars {
      car.id > old @arrivals.last_id or any was in old @cars { is_same_car(was, car) }
    }
  }
  // Short of a new jam, a car only goes if it was marked, its road has the green, and it isn't
  // honking.
  claim every method except [renew] {
    every was in old @cars {
      (was.is_leaving
          and old @lights is :green
          and was.lane.road == old @turn
          and was.driver is not :honking(_, _))
        or any car in @cars { car.id == was.id }
    }
  }
  // A car never leaves in the middle of a honk. It doesn't even move.
  claim every method {
    every was in old @cars {
      was.driver is not :honking(_, _)
        or any car in @cars { car.id == was.id and identical(car.nose, was.nose) }
    }
  }
  // Only time and a hand that lets go can change its honk.
  claim every method except [release, advance] {
    every was in old @cars {
      was.driver is not :honking(_, _)
        or any car in @cars { car.id == was.id and car.driver == was.driver }
    }
  }

  //
  // ## The forecast

  // It's of the next green, or else of what this one has yet to take.
  claim match @lights {
    :red(_) => forecast.is_whole(@cars, @turn)
    :green => forecast.is_only_of(@cars, @turn) or forecast.is_whole(@cars, @turn.other())
  }
  // It never changes under the player.
  claim every method { forecast.holds_still(old @cars, @cars) }
  // Once it's a road's turn, it's too late to mark any more of its cars.
  claim every method except [renew] { forecast.marks_no_more(old @cars, @cars, old @turn) }
  // The turn passes just as a green ends, and by then that green has taken all of its cars.
  claim every method except [renew] {
    if old @lights is :green and @lights is :red(_) {
      @turn != old @turn and forecast.has_come_true(old @cars, @cars, old @turn)
    } else {
      @turn == old @turn
    }
  }

  //
  // ## The calls

  // Up to 12 can wait.
  claim @arrivals.calls.size <= 12
  // A call only goes when a car joins with its note, and each car that joins takes the oldest. But
  // once a new jam has been asked for, every call is kept until it comes.
  claim every method except [call, cancel_calls] {
    if @new_jam_wait is not none {
      @arrivals.calls == old @arrivals.calls
    } else {
      answers_calls(old @arrivals, @arrivals, @cars)
    }
  }

  //
  // ## The booking

  // It's for at most 30 cars.
  claim if @arrivals.booking is some(booking) { booking.needs.sum() <= 30 }
  // It stands until it's replaced or ended, even through a new jam.
  claim every method except [book, end_booking] { @arrivals.booking == old @arrivals.booking }

  //
  // ## A new jam

  // Nothing else starts its wait, or ends it.
  claim every method except [ask_for_new_jam, renew] {
    (@new_jam_wait is none) == (old @new_jam_wait is none)
  }

pub fn Jam.new(seed: Int) -> Jam {
  // The page opens with nothing called, booked or asked for.
  claim result.arrivals.calls.is_empty() and result.arrivals.booking is none
  claim not result.awaits_new_jam()

  var arrivals = Arrivals(seed)
  cars = arrivals.opening_jam()
  Jam { cars, arrivals }
}

// ## Honking

// Gives a key press to a car, and returns its position in `cars`.
pub fn Jam.press(edit self, press: Press, listener: Spot) -> Int? {
  // It goes to the nearest rested car with its note, or else with its octave.
  claim casting.is_right_choice(old @cars, press.note, listener, result)

  // That car starts to honk, and every other is left alone.
  claim @cars.size == old @cars.size
  claim every at, car in old @cars {
    identical(@cars[at], if result == at { Car { ..car, driver: :honking(press, 0) } } else { car })
  }

  at = try casting.choose(@cars, press.note, listener)
  @cars[at].driver = :honking(press, 0)
  at
}

pub fn Jam.release(edit self, hand: Hand) {
  // Every driver is told, and nothing else about a car changes.
  claim identical(@cars, (old @cars).map(car => Car { ..car, driver: car.driver.released(hand) }))

  for edit car in @cars { car.driver = car.driver.released(hand) }
}

// ## The lights and the traffic

// Whether the cars that are marked to leave have their green already.
pub fn Jam.are_leavers_moving(self) -> Bool {
  @lights is :green and @cars.any(car => car.is_leaving and car.lane.road == @turn)
}

// Gives the next road its green. A green can't be cut short, or cars would be left in the crossing.
pub fn Jam.change_lights(edit self) {
  // The light is green, and no car has moved yet.
  claim traffic.differ_only_in_goals(old @cars, @cars)
  claim @lights is :green

  if @lights is :green { return }
  @lights = :green
  traffic.set_goals(edit @cars, @turn)
}

pub fn Jam.run_timer(edit self, step: Step) {
  // The timer moves no car, even as it changes the lights.
  claim traffic.differ_only_in_goals(old @cars, @cars)

  :red(left) = @lights else return
  if left > step { @lights = :red(left - step) } else { @change_lights() }
}

pub fn Jam.advance(edit self, step: Step) {
  // The same time passes for every driver, and a new one arrives rested.
  claim every car in @cars { car.id <= old @arrivals.last_id or car.driver is :rested }
  claim every car in old @cars {
    every kept in @cars {
      if kept.id == car.id { kept.driver == car.driver.after(step) }
    }
  }

  // Nobody runs a red light.
  claim every car in old @cars {
    (old @lights is :green and car.lane.road == old @turn)
      or any kept in @cars { kept.id == car.id and identical(kept.nose, car.nose) }
  }

  if @lights is :green { @let_traffic_through(step) }
  @cars = @cars.map(car => Car { ..car, driver: car.driver.after(step) })
  @new_jam_wait = @new_jam_wait.map(waited => waited + step)
}

// A green lasts until all of its leavers have gone, so the strip's forecast always comes true.
fn Jam.let_traffic_through(edit self, step: Step) {
  proved require @lights is :green

  // No driver changes, and only those who have the green and aren't honking can move.
  claim every car in @cars { car.id <= old @arrivals.last_id or car.driver is :rested }
  claim every was in old @cars {
    may_move = was.lane.road == old @turn and not was.is_honking()
    every car in @cars {
      if car.id == was.id {
        car.driver == was.driver and (may_move or identical(car.nose, was.nose))
      }
    }
  }

  traffic.drive(edit @cars, @turn, step)

  // Taking cars away keeps the rest in order. Without this step, the proof needs a long search.
  prove are_in_order(@cars, @arrivals.last_id)
  @arrivals.admit(edit @cars, @turn, keeps_calls: @awaits_new_jam())
  if @are_leavers_moving() { return }

  // The forecast moves on to the next green without waiting for the other cars to pull up.
  if not @cars.any(car => car.is_leaving) { traffic.mark_leavers(edit @cars, @turn.other()) }
  if traffic.is_settled(@cars) {
    @lights = :red(red_time)
    @turn = @turn.other()
  }
}

// ## Which cars come next

// Whether nothing has changed but what's to come.
spec fn has_same_traffic(was: Jam, jam: Jam) -> Bool {
  identical(jam.cars, was.cars)
    and (jam.lights, jam.turn) == (was.lights, was.turn)
    and jam.arrivals.last_id == was.arrivals.last_id
    and jam.arrivals.district == was.arrivals.district
}

pub fn Jam.district(self) -> District { @arrivals.district }

pub fn Jam.set_district(edit self, district: District) {
  // The cars that are here already keep their notes.
  claim identical(@cars, old @cars)

  @arrivals.district = district
}

pub fn Jam.calls(self) -> [Note] { @arrivals.calls }

// Returns false if too many calls are waiting already.
pub fn Jam.call(edit self, note: Note) -> Bool {
  // A call is accepted just if there's room, and goes last.
  claim result == (old @calls().size < 12)
  claim @calls() == if result { old @calls() + [note] } else { old @calls() }
  claim has_same_traffic(old self, self)

  if @arrivals.calls.size >= most_calls { return false }
  @arrivals.calls.push(note)
  true
}

pub fn Jam.cancel_calls(edit self) {
  // Every call goes, and no car that has come for one.
  claim @calls().is_empty() and has_same_traffic(old self, self)

  @arrivals.calls.clear()
}

pub fn Jam.is_booked(self, act: Act) -> Bool { @arrivals.booking?.act == act }

// This takes the place of any other booking.
pub fn Jam.book(edit self, booking: Booking) {
  // A band that's too large leaves the last booking as it was.
  claim @arrivals.booking
    == if booking.needs.sum() <= 30 { some(booking) } else { old @arrivals.booking }
  claim has_same_traffic(old self, self)

  if can_book(booking.needs) { @arrivals.booking = booking }
}

pub fn Jam.end_booking(edit self, act: Act) {
  // Another act's booking stands.
  claim if old @arrivals.booking is some(booking) and booking.act != act {
    @arrivals.booking == booking
  } else {
    @arrivals.booking is none
  }

  claim has_same_traffic(old self, self)

  if @is_booked(act) { @arrivals.booking = none }
}

// ## A new jam

// A request goes from the click to the new cars like this.
// 1. The click calls `ask_for_new_jam`, which starts the wait.
// 2. The page tries `renew` at once, and again after each frame.
// 3. Until that works, `advance` counts the wait and keeps the calls from the cars that join. If
//    the wait grows long, the page's clock sees `pauses_playback`.

pub fn Jam.ask_for_new_jam(edit self) {
  // Only the wait changes, and asking again doesn't start it over.
  claim identical(self, Jam { ..old self, new_jam_wait: some(old @new_jam_wait else 0) })

  if @new_jam_wait is none { @new_jam_wait = 0 }
}

pub fn Jam.awaits_new_jam(self) -> Bool { @new_jam_wait is not none }

// By now, only later presses are keeping the new jam waiting. A tune or a loop could do that for
// ever, so they pause until it comes.
pub fn Jam.pauses_playback(self) -> Bool {
  @new_jam_wait is some(waited) and waited >= driver.longest_honk
}

// Replaces every car, if that has been asked for and none is honking. Returns whether it did.
pub fn Jam.renew(edit self) -> Bool {
  // It comes as soon as it may, and until then nothing changes.
  spec is_quiet = every car in old @cars { car.driver is not :honking(_, _) }
  claim result == (old @awaits_new_jam() and is_quiet)
  claim result or identical(self, old self)

  // The cars are all new and rested, and the lights start over. The district is kept.
  claim @district() == old @district()
  claim if result {
    @lights == :red(10_000) and @turn == :avenue and every car in @cars {
      car.driver is :rested and every was in old @cars { was.id != car.id }
    }
  }

  // The wait is over, and every call that was waiting has its own car.
  claim if result {
    not @awaits_new_jam() and @calls().is_empty() and every at, note in old @calls() {
      any car in @cars {
        car.id == old @arrivals.last_id + 1 + at and car.note == note
      }
    }
  }

  if not @awaits_new_jam() or @cars.any(car => car.is_honking()) { return false }

  // Calls are answered first, and on Reed Street they're clear of the first green.
  @cars = @arrivals.fill_lanes(:street)
  @turn = :avenue
  @lights = :red(red_time)
  @new_jam_wait = none
  true
}
