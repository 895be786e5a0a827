import ./roads { Lane, Road }

fn car_at(lane: Lane, nose: F64, kind: Kind = :sedan, id: Int = 1) -> Car {
  Car { id, kind, note: 0, lane, nose, goal: nose }
}

test "a single honk has a bubble close by, even from a sliver of a car or from the crossing" {
  set_time_limit(3m)
  kind = each(Kind.truck, Kind.scooter)
  for lane in Road.avenue.lanes() + Road.street.lanes() {
    last = lane.road.length + kind.length - 1.0
    for part in 0..=12 {
      car = car_at(lane, 1.0 + (last - 1.0) * F64(part) / 12.0, kind: kind)
      var bubbles = Bubbles()
      bubbles.add(car)
      expect bubbles.of(1) is some(bubble)
        and bubble.middle.distance_squared(car.spot()) < 240 * 240
    }
  }
}

test "a bubble takes the nearer curb, and the next takes the far one" {
  var bubbles = Bubbles()
  for id in 1..=2 {
    bubbles.add(car_at(Lane { road: :avenue, number: 1 }, 236.0, id: id))
  }

  expect bubbles.all.map(bubble => bubble.middle)
    == [Spot { x: 200, y: 185 }, Spot { x: 200, y: 415 }]
}

test "a bubble that has no room is left out, and a honk that ends frees its place" {
  set_time_limit(3m)
  lane = Lane { road: :street, number: 0 }
  var bubbles = Bubbles()
  for id in 1..=21 { bubbles.add(car_at(lane, 100.0, kind: :truck, id: id)) }

  // Two of the widest fit in each row of a block, and the caption takes two of the twelve rows.
  expect bubbles.all.size == 20 and bubbles.of(21) is none
  (first, rest) = (copy bubbles.all[0], bubbles.all.filter(bubble => bubble.car != 1))
  bubbles.keep_only(List.filled_by(20, at => at + 2))
  expect bubbles.all == rest
  bubbles.add(car_at(lane, 100.0, kind: :truck, id: 22))
  expect bubbles.of(22)?.middle == first.middle
}
