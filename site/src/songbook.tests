import test_tabs { css, open_tab, wait }
import ./playing { open_in_the_suburbs }
import ./reading { honking }
import ./speaker { Eavesdropper, Speaker }

with test_tabs, Speaker = Eavesdropper {}

// The opening jam has no F♯ or C♯, and this tune has three of those among its 26 notes.
test "the jam plays what it can of a tune, and owns up to the rest" {
  tab = open_tab("/")
  tab.set_frame_rate(20)
  tab.type("Tune", "The Mountain King")
  tab.click("Listen")
  wait(8s)
  expect tab.texts(css("#review")) == ["23 spot on, 0 an octave off, 3 lost in traffic."]
  heard = Speaker.start.calls.map(call => call.args.blast.hertz.to_fixed(0))
  expect heard.size == 23 and heard[..5] == ["131", "147", "156", "175", "196"]
  expect tab.is_visible("Listen") and Speaker.stop.calls.size == 23
}

test "a tune ends at Stop, or when something else is chosen" {
  tab = open_tab("/")
  tab.click("Listen")
  wait(300ms)
  match each(0, 1, 2) {
    0 => tab.click("Stop")
    1 => tab.click("Teach me")
    else => tab.type("Tune", "Ode to Joy")
  }

  wait(1s)
  expect Speaker.start.calls.size == 2 and honking(tab) == []
}

test "a lesson waits for the marked key" {
  tab = open_tab("/")
  tab.type("Tune", "When the Saints")
  tab.click("Teach me")
  tab.press("z")
  expect tab.texts(css(".key.next span")) == ["C4"]
  tab.press("q")
  expect tab.texts(css(".key.next span")) == ["E4"]
  expect tab.is_visible("Press the marked key, E4. It's note 2 of 32.")
}

// Played all at once, each car can honk only once. So of the five D♯3s, say, two go to cars with
// that note, none to an octave, and three are lost.
test "a lesson gets past the notes that nobody has, and ends with a review" {
  tab = open_tab("/")
  tab.type("Tune", "The Mountain King")
  tab.click("Teach me")
  for key in "zxdvbdbgxgvsvzxdvbdbqjbdbj".chars { tab.press("{key}") }
  expect tab.count(css(".key.next")) == 0 and tab.is_visible("Teach me")
  expect tab.texts(css("#review")) == ["14 spot on, 5 an octave off, 7 lost in traffic."]
}

test "a lesson hears the player, and not the loop" {
  tab = open_in_the_suburbs()
  for key in ["p", "b"] { tab.press(key) }
  wait(1s)
  tab.press("p")
  tab.type("Tune", "La Cucaracha")
  tab.click("Teach me")
  for round in 1..=3 {
    wait(100ms)
    expect honking(tab) == ["G3"]
    wait(900ms)
    expect Speaker.start.calls.size == 1 + round
  }

  expect tab.is_visible("Press the marked key, G3. It's note 1 of 34.")
  tab.press("b")
  expect tab.has_text(css("#review"), "It's note 2 of 34.")
}

test "a wrong note doesn't change the tune or end its booking" {
  tab = open_tab("/")
  booking = css("#songbook [role=switch]")
  tab.type("Tune", "Beethoven's Fifth")
  tab.click(booking)
  tab.press_in("Tune", "o")
  expect tab.value("Tune") == "fifth" and tab.is_checked(booking)
}
