import test_tabs { BrowserTab, css, open_tab, wait }
import ./reading { drawn_cars, position }
import ./speaker { Eavesdropper, Speaker }

with test_tabs, Speaker = Eavesdropper {}

fn hold(tab: BrowserTab, keys: Str) {
  for key in keys.chars { tab.key_down("{key}") }
}

fn expect_nothing_hidden(tab: BrowserTab) {
  picture = tab.bounding_box(css("#traffic"))
  to_read = tab.bounding_boxes(css(".roundel, #caption"))
  cries = tab.bounding_boxes(css(".cry"))
  for at, cry in cries {
    expect not (to_read + cries[..at]).any(other => other.overlaps(cry))
    expect cry.x >= picture.x and cry.x + cry.width <= picture.x + picture.width
    expect cry.y >= picture.y and cry.y + cry.height <= picture.y + picture.height
  }
}

test "bubbles hide no note and no other bubble, and stay put while the traffic moves" {
  set_time_limit(5m)
  tab = open_tab("/")
  (width, height) = each((1366, 700), (390, 800), (667, 375))
  tab.resize(width, height)
  tab.set_frame_rate(10)

  // So that no bubble is measured before it has popped to its full size.
  tab.set_reduced_motion(true)
  hold(tab, "qetzb")
  chord = tab.bounding_boxes(css(".cry"))
  expect chord.size == 5
  expect_nothing_hidden(tab)

  tab.press("l")
  wait(1500ms)
  expect tab.bounding_boxes(css(".cry")) == chord
  expect_nothing_hidden(tab)

  hold(tab, "sxdcvghnjm2w3r5y67u")
  expect tab.count(css(".cry")) >= 18
  for _ in 0..3 {
    expect_nothing_hidden(tab)
    wait(700ms)
  }

  expect tab.is_visible("Brass Avenue is creeping along.")
}

test "on a red light, all 24 keys' bubbles hide nothing, and outlast their neighbors in place" {
  set_time_limit(5m)
  tab = open_tab("/")
  (width, height) = each((1366, 700), (390, 800))
  tab.resize(width, height)
  tab.set_reduced_motion(true)
  hold(tab, "zsxdcvgbhnjmq2w3er5t6y7u")
  expect_nothing_hidden(tab)
  before = tab.bounding_boxes(css(".cry"))
  for key in "zxcvb".chars { tab.key_up("{key}") }
  wait(200ms)
  after = tab.bounding_boxes(css(".cry"))
  expect after.size == before.size - 5 and after.all(cry => before.has(cry))
}

test "a bubble points to its car, and each honk in a long run has one" {
  set_time_limit(3m)
  tab = open_tab("/")
  tab.set_frame_rate(10)
  for key in "zxcvbnmqwertyu".repeat(2).chars {
    tab.press("{key}")
    car = drawn_cars(tab, only: ".honking")[0]
    (x, y) = position(tab, ".honk > g:last-child")
    thread =
      "M{x.to_fixed(0)} {y.to_fixed(0)}L{car.x.round().to_fixed(0)} {car.y.round().to_fixed(0)}"
    expect tab.attribute(css(".thread"), "d") == thread and (car.x - x).hypot(car.y - y) < 240.0

    // The tail's tip is its second corner.
    corners = (tab.attribute(css(".cry path"), "d") else "").split('L').list()
    [some(east), some(south)] =
      corners[1].split(' ').list().map(text => text.to_float()) else panic("it isn't a point")
    (reach, way) = (east.hypot(south), (car.x - x).hypot(car.y - y))
    expect (east / reach - (car.x - x) / way).hypot(south / reach - (car.y - y) / way) < 0.02
    wait(300ms)
    expect tab.count(css(".cry, .thread")) == 0
  }
}
