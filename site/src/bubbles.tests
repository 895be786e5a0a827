import ./car { standing_car }
import ./roads { Lane, Road }

test "a single honk has a bubble close by, even from a sliver of a car or from the crossing" {
  set_time_limit(3m)
  kind = each(Kind.truck, Kind.scooter)
  for lane in Road.avenue.lanes() + Road.street.lanes() {
    last = lane.road.length + kind.length - 1.0
    for part in 0..=12 {
      car = standing_car(id: 1, kind: kind, lane: lane, nose: 1.0 + (last - 1.0) * F64(part) / 12.0)
      var bubbles = Bubbles()
      bubbles.add(car)
      expect bubbles.of(1) is some(bubble)
        and bubble.middle.distance_squared(car.spot()) < 240 * 240
    }
  }
}

test "a bubble takes the nearer curb, and the next takes the far one" {
  var bubbles = Bubbles()
  for id in 1..=2 {
    bubbles.add(standing_car(id: id, lane: Lane { road: :avenue, number: 1 }, nose: 236.0))
  }

  expect bubbles.all.map(bubble => bubble.middle)
    == [Spot { x: 200, y: 185 }, Spot { x: 200, y: 415 }]
}

test "a bubble that has no room is left out, and a honk that ends frees its place" {
  set_time_limit(3m)
  lane = Lane { road: :street, number: 0 }
  var bubbles = Bubbles()
  for id in 1..=21 {
    bubbles.add(standing_car(id: id, kind: :truck, lane: lane, nose: 100.0))
  }

  // Two of the widest fit in each row of a block, and the caption takes two of the twelve rows.
  expect bubbles.all.size == 20 and bubbles.of(21) is none
  (first, rest) = (copy bubbles.all[0], bubbles.all.filter(bubble => bubble.car != 1))
  bubbles.keep_only(List.filled_by(20, at => at + 2))
  expect bubbles.all == rest
  bubbles.add(standing_car(id: 22, kind: :truck, lane: lane, nose: 100.0))
  expect bubbles.of(22)?.middle == first.middle
}
