import test_tabs { css, open_tab }
import ./reading { by_distance, drawn_cars, position }
import ./speaker { Eavesdropper, Speaker }

with test_tabs, Speaker = Eavesdropper {}

test "the car nearest the pigeon answers, and is heard from the pigeon's place" {
  tab = open_tab("/")
  (x, y) = each((30.0, 40.0), (1050.0, 560.0))
  tab.point_at(css("#traffic"), x, y)
  tab.pointer_down()
  tab.pointer_up()
  expect position(tab, "#pigeon") == (x, y)

  tab.key_down("e")
  nearest = by_distance(tab, "E4", x, y)[0]
  expect drawn_cars(tab, only: ".honking") == [nearest]
  expect tab.attribute(css(".earshot"), "x2") == nearest.x.to_fixed(0)
  expect (Speaker.start.calls[0].args.blast.pan > 0.0) == (nearest.x > x)
}

test "the pigeon follows a drag until it's let go, and stays in the picture" {
  tab = open_tab("/")
  tab.point_at(css("#traffic"), 540.0, 300.0)
  tab.pointer_down()
  tab.point_at(css("#traffic"), -100.0, 200.0)
  tab.pointer_up()
  tab.point_at(css("#traffic"), 700.0, 500.0)
  expect position(tab, "#pigeon") == (0.0, 200.0)
}

test "the arrow keys move the pigeon" {
  tab = open_tab("/")
  for key in ["left", "left", "right", "down", "down", "down", "up"] {
    tab.press_in(css(".stage"), key)
  }

  expect position(tab, "#pigeon") == (500.0, 380.0)
}

test "the pigeon's lines are drawn with a hole for each roof's note" {
  tab = open_tab("/")
  for key in ["q", "e", "t"] { tab.key_down(key) }
  expect tab.count(css(".earshot")) == 3
  expect tab.count(css("[clip-path='url(#round-the-notes)'] .earshot")) == 3
  outline = tab.attribute(css("#round-the-notes path"), "d") else ""
  for car in drawn_cars(tab) {
    expect outline.contains("M{(car.x - 18.0).to_fixed(1)} {car.y.to_fixed(1)}a18 18")
  }
}

test "the longest caption stays in the corner that the bubbles and the roads leave it" {
  set_time_limit(3m)
  tab = open_tab("/")
  tab.press("s")
  expect tab.has_text(css("#caption"), "Shift+S")
  for (width, height) in [
    (1366, 700), (1024, 600), (390, 800), (320, 600), (667, 375), (568, 280),
  ] {
    tab.resize(width, height)
    (picture, caption) = (tab.bounding_box(css("#traffic")), tab.bounding_box(css("#caption")))
    scale = 1080.0 / picture.width
    expect (caption.y - picture.y) * scale >= 452.0
    expect (caption.x + caption.width - picture.x) * scale <= 462.0
  }
}
