// Taps on the controls, while other fingers are down.
import test_tabs { BrowserTab, css, wait }
import ./playing { open_touch_screen, reload }
import ./reading { honking, saved_loop }
import ./speaker { Eavesdropper, Speaker }

with test_tabs, Speaker = Eavesdropper {}

const timer = "Change them on a timer"

// The timer is turned off, unless its switch is out of sight.
fn open_for_taps(width: Int, height: Int) -> BrowserTab {
  tab = open_touch_screen(width, height)
  tab.set_frame_rate(10)
  if height > 500 { tab.tap(timer) }
  tab
}

fn tap_with_second_finger(tab: BrowserTab, target: Str) {
  tab.finger_down(target, 10.0, 10.0, finger: 2)
  tab.finger_up(finger: 2)
}

test "“Cancel” brings the old loop back while a key is held, and the key honks on" {
  set_time_limit(3m)
  tab = open_for_taps(1180, 820)
  for key in ["p", "z", "x", "c", "v", "p"] { tab.press(key) }
  saved = saved_loop(tab)
  tab.tap("Record a new loop")
  wait(500ms)
  tab.finger_down("D4", 20.0, 90.0)
  tap_with_second_finger(tab, "Cancel")
  wait(1s)
  expect tab.is_visible("Play the loop") and honking(tab) == ["D4"]
  tab.finger_up()
  wait(200ms)
  expect honking(tab) == []
  reload(tab)
  expect saved_loop(tab) == saved and tab.name_of(css(".roll")) == "A loop of 4 notes"
}

test "“Loop it” and the timer's switch each act once while a key is held" {
  set_time_limit(3m)
  tab = open_for_taps(1180, 820)
  tab.tap("Record a loop")
  tab.tap("C4")
  wait(1s)
  tab.finger_down("D4", 20.0, 90.0)
  wait(1s)
  tap_with_second_finger(tab, "Loop it")
  tab.finger_up()
  expect tab.is_visible("Stop the loop")
  expect saved_loop(tab).cues.map(cue => cue.note) == [12, 14]
  expect 1900 <= saved_loop(tab).length <= 2200

  tab.finger_down("E4", 20.0, 90.0)
  tap_with_second_finger(tab, timer)
  expect tab.is_checked(timer)
  tab.finger_up()
  tab.tap(timer)
  expect not tab.is_checked(timer)
}

test "two taps that overlap on a cell call two cars, and the lights change while a key is held" {
  set_time_limit(3m)
  tab = open_for_taps(844, 390)
  tab.finger_down("C4", 20.0, 80.0)
  tab.finger_down("Call C♯4", 8.0, 8.0, finger: 2)
  tab.finger_down("Call C♯4", 22.0, 26.0, finger: 3)
  expect tab.count(css("#calls")) == 0
  for finger in [2, 3] { tab.finger_up(finger: finger) }
  expect tab.texts(css("#calls")) == ["On their way: C♯4, C♯4."]
  tap_with_second_finger(tab, "Change the lights")
  expect tab.is_visible("Brass Avenue is creeping along.") and honking(tab) == ["C4"]
}

test "a finger that moves 20 pixels on a button isn't tapping it, and one that moves 10 is" {
  set_time_limit(3m)
  tab = open_for_taps(1180, 820)
  button = tab.bounding_box("Change the lights")
  (x, y) = (button.width / 2.0, button.height / 2.0)
  tab.finger_down("C4", 20.0, 90.0)
  for (moved, lights) in [(20.0, "goes when you say"), (10.0, "is creeping along")] {
    tab.finger_down("Change the lights", x, y, finger: 2)
    tab.finger_move("Change the lights", x + moved, y, finger: 2)
    tab.finger_up(finger: 2)
    expect tab.is_visible("Brass Avenue {lights}.")
  }
}

test "a held key sounds on under the help, until its finger lifts" {
  set_time_limit(3m)
  tab = open_for_taps(1180, 820)
  in_the_street = css("#traffic .honking .roundel")
  key = tab.bounding_box("D4")
  tab.finger_down("D4", 20.0, 90.0)
  tap_with_second_finger(tab, "How it works")
  help = tab.bounding_box(css("dialog"))
  tab.finger_move(css("dialog"), key.x + 22.0 - help.x, key.y + 91.0 - help.y)
  wait(1s)
  expect tab.texts(in_the_street) == ["D4"]
  tab.finger_up()
  wait(200ms)
  expect tab.texts(in_the_street) == [] and tab.is_visible("Back to the jam")
}

test "a finger can tap while another scrolls the page" {
  set_time_limit(3m)
  tab = open_for_taps(844, 390)
  before = tab.bounding_box("C4")
  tab.finger_down(css("#forecast"), 10.0, 10.0)
  tab.finger_move(css("#forecast"), 10.0, -20.0)
  expect tab.bounding_box("C4").y < before.y
  tap_with_second_finger(tab, "Call D3")
  tab.finger_up()
  expect tab.texts(css("#calls")) == ["On their way: D3."]
}
