// Makes the cars that join the back of the jam.
import random
import ./booking { Booking, most_wanted, suits }
import ./car { Car, Kind }
import ./districts { District }
import ./forecast
import ./notes { Note }
import ./roads { Lane, Road }
import ./traffic

// A car only joins if it can pull far enough into the picture to show the note on its roof.
const label_margin = 18.0

pub const most_calls = 12

pub type Arrivals {
  pub district: District = :everywhere,
  // The notes that the player has called for, with the oldest first.
  pub calls: List<Note> = [],
  pub booking: Booking? = none,
  dice: random.Rng,
  pub readonly last_id: Int = 0,
}

// Whether the cars are listed in the order that they arrived, each with an id of its own.
pub spec fn are_in_order(cars: [Car], last_id: Int) -> Bool {
  every later, car in cars {
    car.id <= last_id and every earlier in 0..later { cars[earlier].id < car.id }
  }
}

spec fn is_fresh(car: Car) -> Bool { car.driver is :rested and not car.is_leaving }

// Whether the cars that have joined since `was` took its oldest calls, one each and in order, and
// the rest of its calls still wait.
pub spec fn answers_calls(was: Arrivals, now: Arrivals, cars: [Car]) -> Bool {
  answered = min(now.last_id - was.last_id, was.calls.size)
  answered >= 0 and now.calls == was.calls[answered..] and every at in 0..answered {
    any car in cars { car.id == was.last_id + 1 + at and car.note == was.calls[at] }
  }
}

// Whether each car of a new jam that had no call to take has what the band was then shortest of.
spec fn follows_booking(was: Arrivals, cars: [Car]) -> Bool {
  every at in was.calls.size..cars.size {
    if was.booking is some(booking) { suits(booking.needs, cars[..at], cars[at].note) }
  }
}

pub fn Arrivals.new(seed: Int) -> Arrivals { Arrivals { dice: random.new(seed) } }

// The jam that the page opens with. It has every white key, so that the first tune goes well.
pub fn Arrivals.opening_jam(edit self) -> List<Car> {
  claim are_in_order(result, @last_id) and forecast.is_whole(result, :avenue)
  claim every car in result { car.driver is :rested }
  claim @calls.size <= old @calls.size and @booking == old @booking

  loop {
    cars = @fill_lanes(:avenue)
    if has_every_white_key(cars) { return cars }
  }
}

// A whole jam that waits for the avenue's green, starting with the lanes of `first`. Cars are
// marked as they're placed, so that a booking doesn't count on those that are about to leave.
pub fn Arrivals.fill_lanes(edit self, first: Road) -> List<Car> {
  claim are_in_order(result, @last_id) and forecast.is_whole(result, :avenue)
  claim every car in result { car.id > old @last_id and car.driver is :rested }

  // There's a car for each call that can wait, since every lane has room for two.
  claim result.size >= 12

  // Their notes are chosen as `admit` chooses them.
  claim answers_calls(old self, self, result)
  claim @booking == old @booking and @district == old @district
  claim follows_booking(old self, result)

  var cars = List<Car>()
  for filled, lane in first.lanes() + first.other().lanes() {
    invariant @last_id == old @last_id + cars.size
    invariant cars.size >= 2 * filled
      and every car in cars { lanes_before(car.lane, first) < filled }

    // This lane is still empty, so it takes a first car and then a second.
    prove lanes_before(lane, first) == filled
    spec before = cars.size
    while @next_car(cars, lane) is some(car) {
      invariant if cars.size == before + 1 { is_at_the_front(cars[before], lane) }

      traffic.park(edit cars, car)
    }
  }

  cars
}

// How many lanes are filled before this one.
spec fn lanes_before(lane: Lane, first: Road) -> Int {
  if lane.road == first { lane.number } else { roads.lanes_per_road + lane.number }
}

// The first car in a lane pulls up a gap short of its road's end. Reed Street is the shorter road,
// so on either it's at least this far along.
const front_of_a_lane = Road.street.length - traffic.gap

spec fn is_at_the_front(car: Car, lane: Lane) -> Bool {
  car.lane == lane and car.nose >= front_of_a_lane and car.goal >= front_of_a_lane
}

fn has_every_white_key(cars: [Car]) -> Bool {
  notes.all.all(note => notes.is_sharp(note) or cars.any(car => car.note == note))
}

// Lets a car into each of the road's lanes that has room. With `keeps_calls`, they take no call.
pub fn Arrivals.admit(edit self, edit cars: List<Car>, road: Road, keeps_calls: Bool = false) {
  claim cars.size >= old cars.size and every at, car in old cars { identical(cars[at], car) }

  // The new ones take the next ids in turn.
  claim @last_id == old @last_id + cars.size - old cars.size
  claim every at in old cars.size..cars.size { cars[at].id == @last_id - (cars.size - 1 - at) }

  // They're rested and unmarked, and the other road's forecast still holds.
  claim every at in old cars.size..cars.size { is_fresh(cars[at]) }
  claim if forecast.is_whole(old cars, road.other()) { forecast.is_whole(cars, road.other()) }

  // They take the calls, and once there are none to take, what the band is short of.
  spec calls_to_take = if keeps_calls { 0 } else { old @calls.size }
  claim if keeps_calls { @calls == old @calls } else { answers_calls(old self, self, cars) }
  claim @booking == old @booking
  claim every at in old cars.size + calls_to_take..cars.size {
    if @booking is some(booking) { suits(booking.needs, cars[..at], cars[at].note) }
  }

  for lane in road.lanes() {
    if @next_car(cars, lane, keeps_calls: keeps_calls) is some(car) { cars.push(car) }
  }
}

fn Arrivals.next_car(edit self, cars: [Car], lane: Lane, keeps_calls: Bool = false) -> Car? {
  claim match result {
    some(car) =>
      @last_id == old @last_id + 1 and car.id == @last_id and car.lane == lane and is_fresh(car)
    none => @last_id == old @last_id
  }

  spec takes_a_call = not keeps_calls and not old @calls.is_empty()
  claim @booking == old @booking
  claim if result is some(car) and takes_a_call {
    car.note == old @calls[0] and @calls == (old @calls)[1..]
  } else {
    @calls == old @calls
  }

  claim if result is some(car) and not takes_a_call and @booking is some(booking) {
    suits(booking.needs, cars, car.note)
  }

  // A lane has room for a first car, which goes to its front, and then for a second.
  claim if every other in cars { other.lane != lane } {
    result is some(car) and car.goal >= front_of_a_lane
  }

  claim if cars.last() is some(last) and is_at_the_front(last, lane) { result is not none }

  room = try traffic.room_in(cars, lane)
  if not fits(:sedan, room) { return none }

  note = @next_note(cars, keeps_calls)
  kinds = Kind.all.filter(kind => kind.lowest <= note <= kind.highest and fits(kind, room))
  kind = @dice.choice(kinds) else panic("a sedan can have any note")
  goal = traffic.resting_place(lane.road, room, kind.length)
  @last_id += 1
  Car { id: @last_id, kind, note, wear: @dice.float(), lane, nose: 1.0, goal }
}

fn fits(kind: Kind, room: F64) -> Bool { kind.length / 2.0 + label_margin <= room }

// A call comes first, then the band, and then whatever the district sends.
fn Arrivals.next_note(edit self, cars: [Car], keeps_calls: Bool) -> Note {
  if not keeps_calls and not @calls.is_empty() { return @calls.remove(0) }
  if @booking is some(booking) and most_wanted(booking.needs, cars) is some(note) { return note }

  @pick_note(cars)
}

// A scarce note is likelier than a plentiful one. So gaps in the scale come and go, but it never
// drifts into being unplayable.
fn Arrivals.pick_note(edit self, cars: [Car]) -> Note {
  weights = notes.all.map(note => {
    on_hand = cars.count(car => car.note == note)
    @district.share_of(note) / F64(1 + on_hand * on_hand)
  })

  notes.all[@dice.weighted(weights) else panic("every district has some notes")]
}
