import test_tabs { BrowserTab, becomes_true, css, wait }
import ./playing { open_in_the_suburbs, reload, run_a_green }
import ./reading { drawn_cars, joined }
import ./speaker { Eavesdropper, Speaker }

with test_tabs, Speaker = Eavesdropper {}

fn lacks_in(tab: BrowserTab, panel: Str) -> Text { tab.texts(css("#{panel} .lacks")).join("") }

// The opening jam has no C♯3, F♯3 or D♯4, and two each of G♯3, F4 and G4. One G4 is marked.
test "the songbook says what its tune lacks, and follows the traffic but not the calls" {
  tab = open_in_the_suburbs()
  tab.type("Tune", "Beethoven's Fifth")
  expect lacks_in(tab, "songbook") == "Lacks G♯3, D♯4 ×3, F4 and G4."
  tab.click("Listen")
  wait(1s)
  expect lacks_in(tab, "songbook") == "Lacks G♯3, D♯4 ×3, F4 and G4."

  tab.type("Tune", "The Mountain King")
  for key in ["shift+s", "shift+g"] { tab.press(key) }
  expect lacks_in(tab, "songbook") == "Lacks C♯3 and F♯3 ×2."
  tab.press("l")
  expect becomes_true(12s, () => tab.is_visible("Reed Street goes when you say."))
  expect lacks_in(tab, "songbook") == "Lacks D♯3 and F♯3."
}

test "the pedal says what its loop lacks, playing, stopped or reloaded" {
  tab = open_in_the_suburbs()
  expect lacks_in(tab, "looper") == ""
  for key in ["p", "x", "g", "p"] { tab.press(key) }
  expect lacks_in(tab, "looper") == "Lacks D3 and F♯3 ×2."
  tab.press("p")
  expect lacks_in(tab, "looper") == "Lacks D3 and F♯3 ×2."

  for key in ["shift+p", "q"] { tab.press(key) }
  expect lacks_in(tab, "looper") == ""
  wait(1s)
  tab.press("p")
  expect lacks_in(tab, "looper") == "Everyone's here."
  reload(tab)
  expect lacks_in(tab, "looper") == "Everyone's here."
}

fn switch_in(panel: Str) -> Text { css("#{panel} [role=switch]") }

fn booked(tab: BrowserTab) -> Text {
  ["songbook", "looper"].filter(panel => tab.is_checked(switch_in(panel))).join(" and ")
}

test "the Fifth's band comes in two greens and plays it spot on, and then the district takes over" {
  set_time_limit(5m)
  tab = open_in_the_suburbs()
  tab.type("Tune", "Beethoven's Fifth")
  tab.click(switch_in("songbook"))
  expect tab.count(css(".called, #calls")) == 0
  for _ in 0..2 { run_a_green(tab) }
  expect lacks_in(tab, "songbook") == "Everyone's here."

  tab.set_frame_rate(20)
  tab.click("Listen")
  wait(12s)
  expect tab.is_visible("32 spot on, 0 an octave off, 0 lost in traffic.")
  expect booked(tab) == "songbook"

  // This tune is short of sharps, so a booking that stayed on would bring some.
  tab.set_frame_rate(10)
  tab.type("Tune", "The Mountain King")
  expect booked(tab) == "" and lacks_in(tab, "songbook").contains("F♯3 ×2")
  for _ in 0..2 { tab.click(switch_in("songbook")) }
  before = drawn_cars(tab)
  run_a_green(tab)
  expect joined(tab, before).size >= 4 and not joined(tab, before).any(name => name.contains("♯"))
}

test "a booked loop's notes come after the calls, even once the calls have been canceled" {
  tab = open_in_the_suburbs()
  for key in ["p", "s", "g", "g", "p", "p", "shift+7"] { tab.press(key) }
  tab.click(switch_in("looper"))
  tab.click("Cancel the calls")
  tab.press("shift+u")
  before = drawn_cars(tab)
  run_a_green(tab)
  expect joined(tab, before)[..5] == ["B4", "F♯3", "F♯3", "C♯3", "F♯3"]
}

test "one thing is booked at a time, until it's replaced or the page is reloaded" {
  tab = open_in_the_suburbs()
  expect tab.is_disabled(switch_in("looper"))
  tab.click(switch_in("songbook"))
  for key in ["p", "q", "p"] { tab.press(key) }
  expect booked(tab) == "songbook"
  tab.click(switch_in("looper"))
  expect booked(tab) == "looper"

  tab.click("Stop the loop")
  tab.type("Tune", "Ode to Joy")
  for key in ["shift+p", "e"] { tab.press(key) }
  tab.click("Cancel")
  expect booked(tab) == "looper"

  // This loop is just like the last, but it's new.
  for key in ["shift+p", "q", "p"] { tab.press(key) }
  expect booked(tab) == ""

  tab.click(switch_in("songbook"))
  tab.press("shift+p")
  for key in "zsxdcvgbhnjmq2w3er5t6y7up".chars { tab.press("{key}") }
  expect tab.is_visible("Can't be booked: it needs 48 cars, over 30.")
  expect tab.is_disabled(switch_in("looper"))
  tab.press_in(switch_in("looper"), "space")
  expect booked(tab) == "songbook"

  tab.press("shift+z")
  expect tab.count(css(".called, #calls")) == 2
  reload(tab)
  expect tab.is_visible("Play the loop") and tab.name_of(css(".roll")) == "A loop of 24 notes"
  expect tab.count(css(".called, #calls")) == 0 and booked(tab) == ""
}

test "a loop that closes itself ends the last loop's booking" {
  set_time_limit(2m)
  tab = open_in_the_suburbs()
  for key in ["p", "q", "p"] { tab.press(key) }
  tab.click(switch_in("looper"))
  for key in ["shift+p", "e"] { tab.press(key) }
  wait(19900ms)
  expect booked(tab) == "looper"
  wait(200ms)
  expect booked(tab) == ""
}

test "no key or cell moves as what's lacking changes, even with the page scrolled to its end" {
  set_time_limit(3m)
  tab = open_in_the_suburbs()
  (width, height) = each((1366, 700), (390, 800), (1000, 500))
  tab.resize(width, height)
  for key in "pzsxdcvgbhnjmq2w3er5t6y7upp".chars { tab.press("{key}") }
  expect tab.is_visible("Can't be booked: it needs 48 cars, over 30.")
  tab.scroll_by(css("h1"), 0.0, 2000.0)
  wait(500ms)
  before = tab.bounding_boxes(css(".key, .strip li"))
  for key in ["shift+p", "q", "p"] {
    tab.press(key)
    expect tab.bounding_boxes(css(".key, .strip li")) == before
  }

  expect lacks_in(tab, "looper") == "Everyone's here."
}
