import test_tabs { BrowserTab, becomes_true, css, open_tab, wait }
import ./playing { open_in_the_suburbs, open_touch_screen }
import ./reading { drawn_cars, expect_strip_matches_picture, honking, joined }
import ./speaker { Eavesdropper, Speaker }

with test_tabs, Speaker = Eavesdropper {}

test "the strip matches the picture all through a green on each road" {
  set_time_limit(5m)
  tab = open_tab("/")
  tab.set_frame_rate(10)
  tab.click("Change the lights")
  for _ in 0..50 {
    expect_strip_matches_picture(tab)
    wait(500ms)
  }
}

test "a green takes away just what the strip said it would" {
  tab = open_tab("/")
  tab.set_frame_rate(10)
  before = drawn_cars(tab)
  expect tab.name_of(css("#stock-0")) == "C3: 3 cars, 2 leaving"
  expect tab.texts(css("#forecast")) == ["The next green takes C3 ×2, D♯3, A3, G4 and A4."]
  tab.click("Change the lights")
  expect tab.texts(css("#forecast")) == ["This green takes C3 ×2, D♯3, A3, G4 and A4."]
  wait(4s)
  expect tab.is_visible("Brass Avenue is creeping along.")
  expect tab.texts(css("#forecast"))
    == ["The next green takes D3 (your last), F3, G3, A♯3, B3 and F4."]
  expect tab.count(css(".roundel", text: "D3")) == 1
    and tab.count(css(".roundel", text: "A♯3")) == 2
  wait(8s)

  after = drawn_cars(tab)
  gone = before.filter(car => not after.any(other => other.id == car.id))
  expect gone.map(car => car.note).sorted() == ["A3", "A4", "C3", "C3", "D♯3", "G4"]
  expect after.size > before.size - gone.size
}

fn plus_of(tab: BrowserTab, name: Str) -> Text {
  note = notes.parse(name) else panic("it isn't a note")
  tab.texts(css("#stock-{note} .called")).join("")
}

test "calls show on the strip and in the line, and each falls as its car is first counted" {
  set_time_limit(3m)
  tab = open_in_the_suburbs()
  (opening, figures) = (drawn_cars(tab), tab.texts(css(".count, .loss")))
  tab.press("shift+g")
  tab.click(css("#stock-12"))
  for key in ["shift", "g"] { tab.key_down(key) }
  for _ in 0..20 {
    wait(100ms)
    tab.key_repeat("g")
  }

  for key in ["g", "shift"] { tab.key_up(key) }
  expect Speaker.start.calls.size == 0 and tab.texts(css(".count, .loss")) == figures
  expect drawn_cars(tab) == opening and tab.is_visible("Brass Avenue goes when you say.")
  expect tab.texts(css(".called")) == ["+2", "+1"]
  expect tab.texts(css("#calls")) == ["On their way: F♯3, C4, F♯3."]
  expect tab.name_of(css("#stock-6")) == "F♯3: 0 cars, 0 leaving, 2 called"

  called: List<Text> = ["F♯3", "C4", "F♯3"]
  while joined(tab, opening).size < 4 {
    tab.press("l")
    wait(100ms)
    waiting = called[min(joined(tab, opening).size, 3)..]
    for name in ["F♯3", "C4"] {
      left = waiting.count(other => other == name)
      expect plus_of(tab, name) == (if left > 0 { "+{left}" } else { "" })
    }

    expect tab.texts(css("#stock-6 .count")) == ["{2 - waiting.count(name => name == "F♯3")}"]
  }

  expect joined(tab, opening)[..3] == called and not joined(tab, opening)[3].contains("♯")
  expect tab.count(css("#calls")) == 0
}

test "a thirteenth call is refused until there's room, and canceling drops only those that wait" {
  set_time_limit(3m)
  tab = open_in_the_suburbs()
  for _ in 0..12 { tab.press("shift+2") }
  expect not tab.is_visible("Only 12 calls can wait.")
  tab.press("shift+2")
  expect plus_of(tab, "C♯4") == "+12" and tab.is_visible("Only 12 calls can wait.")

  tab.press("l")
  expect becomes_true(10s, () => tab.count(css(".roundel", text: "C♯4")) > 0)
  came = tab.count(css(".roundel", text: "C♯4"))
  expect plus_of(tab, "C♯4") == "+{12 - came}" and not tab.is_visible("Only 12 calls can wait.")
  tab.press("shift+2")
  expect plus_of(tab, "C♯4") == "+{13 - came}" and not tab.is_visible("Only 12 calls can wait.")

  before = drawn_cars(tab)
  tab.click("Cancel the calls")
  expect tab.count(css(".called, #calls")) == 0 and tab.is_disabled("Cancel the calls")
  wait(10s)
  expect joined(tab, before).size >= 2 and tab.count(css(".roundel", text: "C♯4")) == came
}

test "neither the pedal nor a lesson hears a call, and Shift doesn't disturb a held note" {
  tab = open_in_the_suburbs()
  tab.press("p")
  tab.click("Teach me")
  tab.press("shift+b")
  expect plus_of(tab, "G3") == "+1" and tab.texts(css("#pedal")) == ["Cancel P"]
  expect tab.has_text(css("#review"), "G3. It's note 1 of")

  for key in ["q", "shift"] { tab.key_down(key) }
  for _ in 0..5 {
    wait(200ms)
    tab.key_repeat("q")
  }

  expect honking(tab) == ["C4"]
  tab.key_up("q")
  wait(100ms)
  expect honking(tab) == [] and Speaker.start.calls.size == 1
  expect tab.texts(css("#calls")) == ["On their way: G3."]
}

test "a calling key that outlasts its Shift doesn't honk, and a held Enter calls once" {
  tab = open_in_the_suburbs()
  for key in ["shift", "q"] { tab.key_down(key) }
  tab.key_up("shift")
  tab.key_repeat("q")
  tab.focus("Call D3")
  tab.key_down("enter")
  tab.key_repeat("enter")
  expect Speaker.start.calls.size == 0 and tab.texts(css("#calls")) == ["On their way: C4, D3."]
}

test "a touch calls once, even while a key is held, but not if it slides or scrolls" {
  set_time_limit(3m)
  tab = open_touch_screen(667, 375)
  tab.tap("Call C3")
  tab.finger_down("C4", 20.0, 80.0)
  tab.finger_down("Call D3", 10.0, 10.0, finger: 2)
  tab.finger_up(finger: 2)
  expect honking(tab) == ["C4"]
  tab.finger_move("Call C4", 10.0, 10.0)
  tab.finger_up()
  tab.finger_down("Call E3", 10.0, 10.0)
  tab.finger_move("Call E3", 10.0, -100.0)
  tab.finger_up()
  expect tab.texts(css("#calls")) == ["On their way: C3, D3."]
}
