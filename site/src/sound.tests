import test_tabs { css, open_tab, wait }
import ./reading { drawn_cars }
import ./speaker { Eavesdropper }

with test_tabs, Speaker = Eavesdropper {}

test "a key sounds one horn, at its pitch and on its car's side, until it's let go" {
  tab = open_tab("/")
  tab.key_down("y")
  wait(500ms)
  expect Speaker.start.calls.size == 1 and Speaker.stop.calls.size == 0
  heard = Speaker.start.calls[0].args
  seen = drawn_cars(tab, only: ".honking")[0]
  expect seen.id == "car-{heard.car}" and heard.blast.hertz == 440.0
  expect seen.x < 540.0 and heard.blast.pan < 0.0
  tab.key_up("y")
  wait(100ms)
  expect Speaker.stop.calls.map(call => call.args.car) == [heard.car]
}

test "a car that fills in sounds its own pitch, and a miss is silent" {
  tab = open_tab("/")
  for _ in 0..3 { tab.press("7") }
  expect Speaker.start.calls.map(call => call.args.blast.hertz.to_fixed(0)) == ["466", "233"]
}

test "a horn stops when its driver's patience runs out, though the key is still down" {
  tab = open_tab("/")
  tab.key_down("y")
  wait(3900ms)
  expect Speaker.stop.calls.size == 0
  wait(200ms)
  expect Speaker.stop.calls.size == 1
}

test "hiding the page silences it" {
  tab = open_tab("/")
  tab.key_down("y")
  tab.hide()
  expect Speaker.stop.calls.size == 1
}

test "a horn that hiding stopped doesn't sound again when the page returns" {
  tab = open_tab("/")
  tab.press("p")
  tab.key_down("t")
  wait(2s)
  tab.key_up("t")
  tab.press("p")
  wait(500ms)
  tab.hide()
  tab.show()
  wait(1s)
  expect drawn_cars(tab, only: ".honking").size == 1
  expect Speaker.start.calls.size == 2 and Speaker.stop.calls.size == 2
}

test "the volume slider reaches the speaker, and leaves the keys working" {
  tab = open_tab("/")
  tab.type("Volume", "50")
  expect Speaker.wake.calls.last()?.args.volume == 0.25
  tab.press("q")
  expect Speaker.start.calls.size == 1
}

test "with a tune, a loop and the player all at once, just the honking cars are heard" {
  set_time_limit(5m)
  tab = open_tab("/")
  tab.set_frame_rate(10)
  for key in ["p", "t", "z", "p", "l"] { tab.press(key) }
  tab.click("Listen")
  asks_for_new_jams = each(false, true)
  for round in 0..20 {
    tab.press("b")
    if asks_for_new_jams and round % 5 == 2 { tab.click("New jam") }
    wait(300ms)
    stopped = Speaker.stop.calls.map(call => call.args.car)
    var heard = Speaker.start.calls.map(call => call.args.car)
    for car in stopped {
      _ = heard.remove(heard.find(car) else panic("it never started"))
    }

    expect tab.count(css(".car.honking")) == heard.size
    for car in heard { expect tab.count(css("#car-{car}.honking")) == 1 }
  }

  expect Speaker.start.calls.size > 40
}

test "nothing else that the player does disturbs a held note, or one of the loop's" {
  tab = open_tab("/")
  tab.set_frame_rate(10)
  tab.press("p")
  tab.key_down("t")
  wait(3s)
  tab.key_up("t")
  wait(2s)
  if each(false, true) { tab.press("l") }
  tab.press("p")
  tab.key_down("y")
  wait(200ms)
  held = drawn_cars(tab, only: ".honking")
  expect held.map(car => car.note).sorted() == ["A4", "G4"]

  tab.press("z")
  tab.click("E4")
  tab.press("l")
  tab.click("Change them on a timer")
  tab.type("New cars come from", "The park (pentatonic)")
  tab.type("Tune", "Ode to Joy")
  tab.click("Teach me")
  tab.press("shift+z")
  tab.click("Call A4")
  tab.click(css("#looper [role=switch]"))
  tab.click("Cancel the calls")
  tab.type("Volume", "50")
  tab.press_in(css(".stage"), "left")
  wait(2s)
  expect drawn_cars(tab, only: ".honking") == held
  expect Speaker.start.calls.size - Speaker.stop.calls.size == 2
}
