import test_tabs { css, open_tab, wait }
import ./reading { Eavesdropper, honking }
import ./speaker { Speaker }

with test_tabs, Speaker = Eavesdropper {}

test "a riff is drawn, and goes round until it's cleared" {
  tab = open_tab("/")
  tab.set_frame_rate(20)
  tab.click("Record a loop")
  for key in ["q", "t"] {
    tab.press(key)
    wait(1s)
  }

  tab.press("p")
  expect tab.attribute(css(".roll .pitch-0"), "y") == "13"
  expect tab.attribute(css(".roll .pitch-7"), "y") == "6"
  expect tab.attribute(css(".roll .pitch-7"), "x") == "1000"
  expect tab.attribute(css(".roll .pitch-7"), "width") == "130"
  wait(100ms)
  for note in ["C4", "G4", "C4", "G4"] {
    expect honking(tab) == [note]
    wait(1s)
  }

  tab.press("z")
  expect tab.name_of(css(".roll")) == "A loop of 2 notes"
  tab.click("Clear the loop")
  heard = Speaker.start.calls.size
  wait(3s)
  expect Speaker.start.calls.size == heard and tab.is_visible("Record a loop")
}

test "the pedal doesn't record the songbook, and holding its key stomps only once" {
  tab = open_tab("/")
  tab.key_down("p")
  tab.key_repeat("p")
  tab.key_up("p")
  tab.click("Listen")
  wait(1s)
  tab.click("Cancel")
  expect tab.is_visible("Record a loop")
}
