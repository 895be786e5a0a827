import test_tabs { css, open_tab, wait }
import ./playing { open_in_the_suburbs }
import ./reading { by_distance, drawn_cars, honking, saved_loop }
import ./speaker { Eavesdropper, Speaker }

with test_tabs

test "each white computer key honks its own note, for as long as it's held" {
  set_time_limit(3m)
  tab = open_tab("/")
  names = "C3 D3 E3 F3 G3 A3 B3 C4 D4 E4 F4 G4 A4 B4".split(' ').list()
  for at, key in "z x c v b n m q w e r t y u".split(' ').list() {
    tab.key_down(key)
    wait(300ms)
    tab.key_repeat(key)
    expect honking(tab) == [names[at]] and tab.texts(css(".key.sounding span")) == [names[at]]
    tab.key_up(key)
    wait(50ms)
    expect honking(tab) == []
  }
}

test "a repeated note hops outward from car to car, then to the octave, and then runs out" {
  tab = open_tab("/")
  order = by_distance(tab, "E4", 540.0, 300.0) + by_distance(tab, "E3", 540.0, 300.0)
  expect order.size == 5
  for at, car in order {
    tab.press("e")
    expect tab.count(css("#{car.id}.honking")) == 1 and honking(tab).size == at + 1
    if at == 0 { expect tab.is_visible("A taxi takes the E4.") }
  }

  expect tab.is_visible("No rested E4, so a bus fills in with E3.")
  tab.press("e")
  expect honking(tab).size == 5 and tab.is_visible("Every E is honking or out of patience.")
  wait(300ms)
  tab.press("e")
  expect honking(tab) == [] and tab.count(css(".car.calming")) == 5
  wait(400ms)
  tab.press("e")
  expect drawn_cars(tab, only: ".honking") == [order[0]]
}

test "a note that no car has in either octave is greyed out, and says so" {
  tab = open_tab("/")
  expect tab.texts(css(".key.dead span")) == ["C♯3", "F♯3", "C♯4", "F♯4"]
  tab.press("2")
  expect honking(tab) == []
  expect tab.is_visible("Nobody here has C♯4 or C♯3. Call one on the strip, or by Shift+2.")
}

test "a car that's due to leave sits through the green until its honk is over" {
  tab = open_tab("/")
  tab.set_frame_rate(20)
  tab.press("t")
  tab.key_down("t")
  held = drawn_cars(tab, only: ".honking.leaving")
  expect held.size == 1
  tab.press("l")
  wait(3800ms)
  expect tab.is_visible("Brass Avenue is creeping along.")
  expect drawn_cars(tab, only: ".honking") == held
  wait(3s)
  expect tab.count(css("#{held[0].id}")) == 0
}

test "the mouse slides from key to key, and lets go when it leaves the keyboard" {
  tab = open_tab("/")
  tab.hover("B3")
  expect honking(tab) == []
  tab.pointer_down()
  tab.hover("C4")
  wait(200ms)
  expect honking(tab) == ["C4"]
  tab.hover(css("h1"))
  tab.pointer_up()
  tab.hover("F4")
  wait(200ms)
  expect honking(tab) == []
}

test "fingers and keys hold their own notes, and an interrupted touch lets go" {
  tab = open_tab("/")
  tab.key_down("q")
  tab.finger_down("C4", 20.0, 90.0)
  tab.finger_down("G4", 50.0, 90.0, finger: 2)
  expect honking(tab) == ["C4", "C4", "G4"]
  tab.finger_move("A4", 30.0, 90.0, finger: 2)
  tab.key_up("q")
  wait(200ms)
  expect honking(tab) == ["A4", "C4"]
  tab.cancel_touch()
  wait(200ms)
  expect honking(tab) == []
}

test "a click, a tap and Enter each honk just one car" {
  tab = open_tab("/")
  tab.click("C4")
  expect honking(tab) == ["C4"]
  wait(200ms)
  tab.tap("F4")
  expect honking(tab) == ["F4"]
  wait(200ms)
  tab.press_in("E4", "enter")
  expect honking(tab) == ["E4"]
  wait(400ms)
  expect honking(tab) == []
}

test "the browser's shortcuts don't honk, and leaving the page lets go of the keys" {
  tab = open_tab("/")
  tab.press("ctrl+c")
  expect honking(tab) == []
  tab.key_down("c")
  tab.hide()
  tab.show()
  wait(200ms)
  expect honking(tab) == []
}

test "leaving the page lets go of the mouse too" {
  tab = open_tab("/")
  tab.hover("B3")
  tab.pointer_down()
  expect honking(tab) == ["B3"]
  tab.hide()
  tab.show()
  wait(200ms)
  expect honking(tab) == []
}

test "a car that fills in lights the key that was pressed, and shows its patience draining" {
  tab = open_tab("/")
  tab.press("7")
  tab.key_down("7")
  wait(1s)
  expect honking(tab) == ["A♯3"] and tab.texts(css(".key.sounding span")) == ["A♯4"]
  expect tab.texts(css(".cry")) == ["AWOOGA"]
  expect tab.attribute(css(".patience"), "stroke-dasharray") == "0.75 1"
}

test "holding Enter on a piano key is one press" {
  tab = open_tab("/")
  tab.focus("E4")
  tab.key_down("enter")
  tab.key_repeat("enter")
  expect honking(tab) == ["E4"]
}

test "Enter that's held for a second is recorded as one toot" with Speaker = Eavesdropper {} {
  tab = open_in_the_suburbs()
  tab.press("p")
  tab.focus("E4")
  tab.key_down("enter")
  for _ in 0..10 {
    wait(100ms)
    tab.key_repeat("enter")
  }

  tab.key_up("enter")
  wait(1s)
  expect Speaker.start.calls.size == 1
  tab.press("p")
  expect saved_loop(tab).cues.map(cue => (notes.name(cue.note), cue.length)) == [("E4", 300)]
}

// Points of the upper octave, by the key that they're on. `gap` is between C4 and D4.
table Place | x: F64 | y: F64 | note: Note? {
  c         | 0.05   | 0.8    | 12
  top_of_c  | 0.03   | 0.1    | 12
  c_sharp   | 0.125  | 0.1    | 13
  d         | 0.2    | 0.8    | 14
  gap       | 0.1429 | 0.8    | none
  strip     | 0.03   | -0.2   | none
}

fn expect_one_press_for_each_key(route: [Place]) {
  tab = open_tab("/")
  keys = css(".octaves > :last-child .keys")
  box = tab.bounding_box(keys)
  tab.press("p")
  tab.point_at("C4", 20.0, 90.0)
  tab.pointer_down()

  var expected: List<Note> = [12]
  for place in route {
    tab.point_at(keys, place.x * box.width, place.y * box.height)
    if place.note is some(note) and expected.last() != note { expected.push(note) }
  }

  tab.pointer_up()
  tab.press("p")
  expect saved_loop(tab).cues.map(cue => cue.note) == expected
  wait(200ms)
  expect honking(tab) == []
}

test "wherever the mouse wanders, it presses a key just when it comes to another" {
  set_time_limit(5m)

  // From each key, it goes by way of every place to every place.
  from = each(Place.c, :c_sharp, :d)
  expect_one_press_for_each_key(Place.all.flat_map(way => Place.all.flat_map(to => [
    from,
    way,
    to,
  ])))
}

test "slipping off a key and back, over a gap or the strip, doesn't press it again" {
  set_time_limit(2m)
  expect_one_press_for_each_key([:gap, :top_of_c, :strip, :c, :c_sharp, :d, :gap, :d, :c])
}
