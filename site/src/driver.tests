const leaning = Driver.honking(Press { note: 0, hand: :key(0) }, 0)

fn waited(start: Driver, milliseconds: Int) -> Driver {
  var driver = start
  for _ in 0..milliseconds { driver = driver.after(1) }
  driver
}

test "a held horn gives out after four seconds, and the driver is slow to calm down" {
  expect waited(leaning, 3999) is :honking(_, _)
  expect waited(leaning, 4000) == :calming(2350, 2350)
  expect waited(leaning, 6349) != :rested
  expect waited(leaning, 6350) == :rested
}

test "the quickest tap is still a whole toot" {
  tapped = leaning.released(:key(0))
  expect waited(tapped, 129) is :honking(_, _)
  expect waited(tapped, 130) == :calming(415, 415)
}

test "a honk ends when its own hand lets go" {
  held = waited(leaning, 1000)
  expect held.released(:key(0)).after(1) == :calming(850, 850)
  expect held.released(:key(12)) == held
  expect held.released(:pointer(0)) == held
}

test "patience drains in a honk, and comes back afterward" {
  expect waited(leaning, 1000).patience() == 0.75
  expect Driver.calming(300, 400).patience() == 0.25
  expect Driver.rested.patience() == 1.0
}
