import test_tabs { becomes_true, css, open_tab, wait }
import ./playing { open_in_the_suburbs }
import ./reading { drawn_cars }
import ./speaker { Eavesdropper, Speaker }

with test_tabs, Speaker = Eavesdropper {}

test "the timer counts down, and gives each road its turn" {
  tab = open_tab("/")
  tab.set_frame_rate(10)
  wait(3500ms)
  expect tab.is_visible("Brass Avenue goes in 7 s.") and tab.count(css(".signal.green")) == 0
  wait(7s)
  expect tab.is_visible("Brass Avenue is creeping along.") and tab.is_disabled("Change the lights")
  expect tab.count(css("#signal-avenue.green")) == 1 and tab.count(css(".signal.green")) == 1
  expect becomes_true(12s, () => tab.is_visible("Reed Street goes in 10 s."))
  wait(10500ms)
  expect tab.count(css("#signal-street.green")) == 1 and tab.count(css(".signal.green")) == 1
}

test "with the timer off, the lights wait for the player" {
  tab = open_tab("/")
  tab.set_frame_rate(10)
  tab.click("Change them on a timer")
  wait(15s)
  expect tab.is_visible("Brass Avenue goes when you say.")
  tab.click("Change the lights")
  expect tab.is_visible("Brass Avenue is creeping along.") and tab.is_focused("Change the lights")
}

test "the timer stands still while it's off, and then carries on" {
  tab = open_in_the_suburbs()
  tab.click("Change them on a timer")
  tab.click("New jam")
  wait(3300ms)
  tab.click("Change them on a timer")
  wait(5s)
  expect tab.is_visible("Brass Avenue goes when you say.")
  tab.click("Change them on a timer")
  expect tab.is_visible("Brass Avenue goes in 7 s.")
}

test "presses during a green aren't saved up for the next" {
  tab = open_in_the_suburbs()
  tab.press("l")
  wait(1s)
  tab.press("l")
  tab.click("Change the lights")
  wait(15s)
  expect tab.is_visible("Reed Street goes when you say.")
}

test "cars from the jazz club bring only the blues scale" {
  tab = open_tab("/")
  tab.set_frame_rate(10)
  before = drawn_cars(tab).map(car => car.id)
  tab.type("New cars come from", "The jazz club (C blues)")
  tab.press("l")
  wait(10s)
  arrived = drawn_cars(tab).filter(car => not before.has(car.id))
  blues = "C3 D♯3 F3 F♯3 G3 A♯3 C4 D♯4 F4 F♯4 G4 A♯4".split(' ').list()
  expect arrived.size >= 4 and arrived.all(car => blues.has(car.note))
}

test "a wrong note doesn't change the district, and the arrows still do" {
  tab = open_tab("/")
  tab.type("New cars come from", "The jazz club (C blues)")
  tab.focus("New cars come from")
  for key in ["z", "s", "x", "a"] { tab.press(key) }
  expect tab.value("New cars come from") == "club" and Speaker.start.calls.size >= 2
  tab.press("down")
  expect tab.value("New cars come from") == "park"
}
