import test_tabs { BrowserTab, css, open_tab, wait }
import ./playing { reload, reload_with_loop }
import ./reading { honking, saved_text }
import ./speaker { Eavesdropper, Speaker }

with test_tabs, Speaker = Eavesdropper {}

const warning = "This browser won't save, so the loop won't survive a reload."

fn open_page() -> BrowserTab {
  tab = open_tab("/")
  tab.set_frame_rate(20)
  tab
}

// Records C4, and G4 a second later, and closes the loop a second after that.
fn record_two_notes(tab: BrowserTab) {
  tab.press("p")
  for key in ["q", "t"] {
    tab.press(key)
    wait(1s)
  }

  tab.press("p")
}

fn expect_stopped(tab: BrowserTab, drawn: Str) {
  heard = Speaker.start.calls.size
  wait(5s)
  expect Speaker.start.calls.size == heard
  expect tab.is_visible("Play the loop") and tab.name_of(css(".roll")) == drawn
}

// Presses P, and expects the first of these notes at once, and each of the rest a second later.
fn expect_to_play(tab: BrowserTab, names: [Str]) {
  heard = Speaker.start.calls.size
  tab.press("p")
  for at, name in names {
    wait(100ms)
    expect honking(tab) == [name]
    wait(850ms)
    expect Speaker.start.calls.size == heard + at + 1
    wait(50ms)
  }
}

test "a riff is drawn, and goes round until it's stopped" {
  tab = open_tab("/")
  tab.set_frame_rate(20)
  tab.click("Record a loop")
  for key in ["q", "t"] {
    tab.press(key)
    wait(1s)
  }

  tab.press("p")
  expect tab.attribute(css(".roll .pitch-0"), "y") == "13"
  expect tab.attribute(css(".roll .pitch-7"), "y") == "6"
  expect tab.attribute(css(".roll .pitch-7"), "x") == "1000"
  expect tab.attribute(css(".roll .pitch-7"), "width") == "130"
  wait(100ms)
  for note in ["C4", "G4", "C4", "G4"] {
    expect honking(tab) == [note]
    wait(1s)
  }

  tab.press("z")
  expect tab.name_of(css(".roll")) == "A loop of 2 notes"
  tab.click("Stop the loop")
  heard = Speaker.start.calls.size
  wait(3s)
  expect Speaker.start.calls.size == heard and tab.is_visible("Play the loop")
}

test "the pedal doesn't record the songbook, and holding its key stomps only once" {
  tab = open_tab("/")
  tab.key_down("p")
  tab.key_repeat("p")
  tab.key_up("p")
  tab.click("Listen")
  wait(1s)
  tab.click("Cancel")
  expect tab.is_visible("Record a loop")
}

test "a second press stops the loop that it has just closed, and a third plays it from the top" {
  tab = open_page()
  record_two_notes(tab)
  wait(100ms)
  tab.press("p")
  expect_stopped(tab, "A loop of 2 notes")
  expect_to_play(tab, ["C4", "G4", "C4"])
}

test "a press just after the twenty seconds only stops the loop" {
  set_time_limit(2m)
  tab = open_page()
  tab.press("p")
  tab.press("q")
  wait(20200ms)
  tab.press("p")
  expect_stopped(tab, "A loop of 1 note")
  expect_to_play(tab, ["C4"])
}

test "a honk that has begun runs its length when the loop is stopped" {
  tab = open_page()
  tab.press("p")
  tab.key_down("t")
  wait(3s)
  tab.key_up("t")
  wait(2s)
  tab.press("p")
  wait(1s)
  tab.press(each("p", "shift+p"))
  wait(1900ms)
  expect honking(tab) == ["G4"] and Speaker.stop.calls.size == 1
  wait(200ms)
  expect honking(tab) == []
  wait(5s)
  expect Speaker.start.calls.size == 2
}

test "canceling a new loop brings the old one back, stopped" {
  tab = open_page()
  record_two_notes(tab)
  wait(500ms)
  tab.press("shift+p")
  match each("by P", "before a note", "after a note") {
    "by P" => tab.press("p")
    "before a note" => tab.click("Cancel")
    else => {
      tab.press("e")
      tab.press("shift+p")
      expect tab.name_of(css(".roll")) == "A loop of 1 note" and tab.is_visible("Loop it")
      tab.click("Cancel")
    }
  }

  expect_stopped(tab, "A loop of 2 notes")
  expect_to_play(tab, ["C4", "G4", "C4"])
}

test "canceling the first loop brings back the empty pedal" {
  tab = open_page()
  tab.press(each("p", "shift+p"))
  tab.press("e")
  tab.click("Cancel")
  expect tab.is_focused("Record a loop") and tab.count(css(".roll")) == 0
  expect not tab.is_visible("Record a new loop")
}

test "a new loop replaces the old one when it closes" {
  tab = open_page()
  record_two_notes(tab)
  tab.click("Record a new loop")
  expect tab.is_focused("Cancel")
  tab.press("e")
  wait(1s)
  tab.click("Loop it")
  tab.click("Stop the loop")
  expect_stopped(tab, "A loop of 1 note")
  expect_to_play(tab, ["E4", "E4", "E4"])
}

test "a reload in the middle of a new recording brings back the last loop that was closed" {
  set_time_limit(2m)
  tab = open_page()
  record_two_notes(tab)
  tab.press("shift+p")
  tab.press("e")
  reload(tab)
  expect_stopped(tab, "A loop of 2 notes")
  expect_to_play(tab, ["C4", "G4", "C4"])

  tab.click("Record a new loop")
  tab.press("e")
  wait(1s)
  tab.press("p")
  reload(tab)
  expect_stopped(tab, "A loop of 1 note")
  expect_to_play(tab, ["E4", "E4", "E4"])
  expect not tab.is_visible(warning)
}

test "a loop that closes itself is saved, with each note's time and length" {
  set_time_limit(2m)
  tab = open_page()
  tab.press("p")
  tab.key_down("q")
  wait(700ms)
  tab.key_up("q")
  wait(18s)
  tab.key_down("t")
  wait(1500ms)
  reload(tab)
  expect tab.attribute(css(".roll"), "viewBox") == "0 0 20001 30"
  for (note, at, length) in [(".pitch-0", "0", "700"), (".pitch-7", "18700", "1300")] {
    expect tab.attribute(css(".roll {note}"), "x") == at
    expect tab.attribute(css(".roll {note}"), "width") == length
  }
}

test "the press that plays a saved loop also wakes the sound" {
  tab = open_page()
  record_two_notes(tab)
  reload(tab)
  woken = Speaker.wake.calls.size
  tab.press("p")
  expect Speaker.wake.calls.size == woken + 1
}

test "a damaged save is no loop, and a new one can be recorded" {
  tab = open_page()
  record_two_notes(tab)
  saved = saved_text(tab)
  damaged = each(
    "nonsense",
    "",
    "null",
    saved[..saved.size - 1],
    saved.replace(`"length":2001`, `"length":0`),
    saved.replace(`"note":19`, `"note":24`),
  )

  reload_with_loop(tab, damaged)
  expect tab.is_visible("Record a loop") and tab.count(css(".roll")) == 0
  record_two_notes(tab)
  reload(tab)
  expect tab.name_of(css(".roll")) == "A loop of 2 notes"
}

test "a browser that won't save still loops, and the pedal says so until a save works" {
  tab = open_page()
  tab.set_storage_full(true)
  record_two_notes(tab)
  wait(100ms)
  tab.press("p")
  expect_stopped(tab, "A loop of 2 notes")
  expect_to_play(tab, ["C4", "G4", "C4"])
  expect tab.is_visible(warning)

  tab.set_storage_full(false)
  for key in ["shift+p", "e", "p"] { tab.press(key) }
  expect not tab.is_visible(warning)
}

test "tabs keep their own loops, and a reload brings the last that any of them closed" {
  set_time_limit(2m)
  (playing, recording, closing) = (open_page(), open_page(), open_page())
  record_two_notes(playing)
  for key in ["p", "z", "x", "c"] { recording.press(key) }
  wait(500ms)
  for key in ["p", "e", "p"] { closing.press(key) }
  wait(600ms)
  expect honking(playing) == ["G4"] and playing.name_of(css(".roll")) == "A loop of 2 notes"
  expect recording.is_visible("Loop it") and recording.name_of(css(".roll")) == "A loop of 3 notes"

  // Stopping, playing and canceling save nothing.
  for key in ["p", "p", "shift+p", "q"] { playing.press(key) }
  playing.click("Cancel")
  expect playing.name_of(css(".roll")) == "A loop of 2 notes"
  reload(playing)
  expect playing.name_of(css(".roll")) == "A loop of 1 note"

  recording.press("p")
  reload(closing)
  expect closing.name_of(css(".roll")) == "A loop of 3 notes"
}
