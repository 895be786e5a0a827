import test_tabs { BoundingBox, becomes_true, css, open_tab, wait }
import ./playing { open_touch_screen }
import ./reading { drawn_cars, honking, position }
import ./speaker { Eavesdropper, Speaker }

with test_tabs

test "the page opens on a full jam, with the front of the avenue marked to leave" {
  tab = open_tab("/")
  cars = drawn_cars(tab)
  expect cars.size > 30
  expect cars.all(car => [250.0, 300.0, 350.0].has(car.y) or [490.0, 540.0, 590.0].has(car.x))

  leavers = drawn_cars(tab, only: ".leaving")
  expect leavers.size == 6 and leavers.all(car => car.x > 850.0)
}

test "README.md's first tune goes as it says" with Speaker = Eavesdropper {} {
  set_time_limit(2m)
  tab = open_tab("/")
  tab.set_frame_rate(20)

  // A newcomer may still be reading as the lights change.
  wait(each(0s, 12s))
  tab.click("Change them on a timer")
  tab.type("Tune", "When the Saints")
  tab.click(css("#songbook [role=switch]"))
  tab.click("New jam")
  expect tab.texts(css("#songbook .lacks")) == ["Everyone's here."]
  for (key, note) in [("q", "C4"), ("e", "E4"), ("r", "F4"), ("t", "G4")] {
    tab.press(key)
    expect honking(tab) == [note]
    wait(500ms)
  }

  wait(1s)
  tab.click("Listen")
  expect becomes_true(30s, () => tab.is_visible("Listen"))
  expect tab.texts(css("#review")) == ["62 spot on, 0 an octave off, 0 lost in traffic."]
}

test "a key that's let go while the help is open doesn't stick" {
  tab = open_tab("/")
  tab.key_down("q")
  tab.click("How it works")
  expect tab.is_visible("Back to the jam")
  tab.key_up("q")
  tab.click("Back to the jam")
  wait(200ms)
  expect honking(tab) == [] and not tab.is_visible("Back to the jam")
}

test "the help explains calls, bookings and a new jam, and opens at its top on a small screen" {
  set_time_limit(3m)
  tab = open_tab("/")
  tab.resize(667, 375)
  tab.click("How it works")
  expect tab.texts(css("dialog h2")).map(title => title.lower_ascii()) == [
    "rules of the road",
    "calling a car",
    "what a tune or a loop lacks",
    "booking the band",
    "a new jam",
  ]
  expect is_on_screen(tab.bounding_boxes(css("dialog h2"))[0], 667, 375)
  tab.click("Back to the jam")
  expect tab.is_focused("How it works")
}

test "the street and all the keys fit in the window" {
  set_time_limit(3m)
  tab = open_tab("/")
  (width, height) = each((390, 800), (820, 1100), (1366, 650), (1920, 1000))
  tab.resize(width, height)
  expect not tab.overflows_horizontally(css("html"))
  last_key = tab.bounding_box("B4")
  expect tab.bounding_box(css(".stage")).y >= 0.0 and last_key.y + last_key.height <= F64(height)
}

fn is_on_screen(box: BoundingBox, width: Int, height: Int) -> Bool {
  box.x >= 0.0
    and box.y >= 0.0
    and box.x + box.width <= F64(width)
    and box.y + box.height <= F64(height)
}

test "a phone that's held sideways shows the street, the strip, the keys and the lights' button" {
  set_time_limit(3m)

  // The last is what a browser's bars leave of a small phone.
  (width, height) = each((844, 390), (667, 375), (568, 280))
  tab = open_touch_screen(width, height)
  expect not tab.overflows_horizontally(css("html"))

  stage = tab.bounding_box(css("#traffic"))
  lights = tab.bounding_box("Change the lights")
  (counts, keys) = (tab.bounding_boxes(css(".count")), tab.bounding_boxes(css(".key")))
  expect counts.size == 24 and keys.size == 24
  expect tab.bounding_boxes(css(".key:not(.black)")).all(key => key.width >= 36.0)
  expect is_on_screen(stage, width, height) and is_on_screen(lights, width, height)
  expect not stage.overlaps(lights) and (stage.width / stage.height - 1.8).abs() < 0.01
  for box in counts + keys + tab.bounding_boxes(css(".loss, #forecast")) {
    expect is_on_screen(box, width, height) and not box.overlaps(stage) and not box.overlaps(lights)
  }

  for note in ["C3", "B4"] {
    tab.tap(note)
    expect honking(tab) == [note]
    wait(200ms)
  }

  tab.finger_down(css(".stage"), stage.width - 1.0, 1.0)
  tab.finger_up()
  (x, y) = position(tab, "#pigeon")
  expect x >= 1070.0 and y <= 10.0
  tab.tap("Change the lights")
  expect tab.is_visible("Brass Avenue is creeping along.")
  expect tab.bounding_box(css("#traffic")) == stage
}

fn is_within(inner: BoundingBox, outer: BoundingBox) -> Bool {
  inner.x >= outer.x
    and inner.y >= outer.y - 1.0
    and inner.x + inner.width <= outer.x + outer.width
    and inner.y + inner.height <= outer.y + outer.height + 1.0
}

test "twelve calls and a refusal fit with all the rest, and move no key or cell" {
  set_time_limit(3m)
  (width, height) = each((844, 390), (667, 375), (568, 280), (1366, 700), (360, 800))
  tab = open_touch_screen(width, height)
  before = tab.bounding_boxes(css(".key, .strip li"))
  for _ in 0..13 { tab.press("shift+2") }
  expect tab.bounding_boxes(css(".key, .strip li")) == before
  expect not tab.overflows_horizontally(css("html"))

  texts = tab.bounding_boxes(css("#forecast, .calls p"))
  expect texts.all(text => is_within(text, tab.bounding_box(css(".bulletin"))))
  expect is_within(tab.bounding_box(css(".called")), tab.bounding_box(css("#stock-13")))
  expect tab.is_visible("Only 12 calls can wait.")

  var parts = texts + tab.bounding_boxes(css("#traffic, .strip, .keys, .calls button"))
  if height < 500 { parts += tab.bounding_boxes(css("#lights, aside .primary")) }
  for at, part in parts {
    expect is_on_screen(part, width, height) and not parts[..at].any(other => other.overlaps(part))
  }
}

test "“New jam” is beside its label, shows at 1366 by 700, and moves no key or cell" {
  set_time_limit(3m)
  tab = open_tab("/")
  (width, height) = each((1366, 700), (390, 800), (667, 375))
  tab.resize(width, height)
  (button, select) = (tab.bounding_box("New jam"), tab.bounding_box("New cars come from"))
  expect is_within(button, tab.bounding_box(css(".source"))) and not button.overlaps(select)
  if width == 1366 { expect is_on_screen(button, width, height) }

  tab.focus("New jam")
  (before, front) = (tab.bounding_boxes(css(".key, .strip li")), drawn_cars(tab)[0])
  tab.key_down("q")
  tab.click("New jam")
  expect tab.bounding_boxes(css(".key, .strip li")) == before
  tab.key_up("q")
  wait(300ms)
  expect tab.count(css("#{front.id}")) == 0
  expect tab.bounding_boxes(css(".key, .strip li")) == before
}

test "turning the phone keeps the jam and the loop" {
  set_time_limit(3m)
  tab = open_tab("/")
  tab.resize(390, 800)
  for key in ["p", "q", "p"] { tab.press(key) }
  cars = drawn_cars(tab)
  for (width, height) in [(844, 390), (390, 800)] {
    tab.resize(width, height)
    wait(100ms)
    expect drawn_cars(tab) == cars and tab.is_visible("Stop the loop")
    expect not tab.overflows_horizontally(css("html"))
  }
}

test "the page stands up to random use" {
  set_time_limit(5m)
  tab = open_tab("/")
  tab.set_frame_rate(10)
  tab.run_random_steps(40)
}
