// "New jam", as the player sees it.
import test_tabs { css, wait }
import ./notes
import ./playing { open_in_the_suburbs, reload, reload_with_loop, run_a_green }
import ./reading {
  drawn_cars, expect_strip_matches_picture, honking, joined, position, roofs, saved_text,
  still_here,
}
import ./speaker { Eavesdropper, Speaker }

with test_tabs, Speaker = Eavesdropper {}

const waiting = "The new jam comes as soon as nobody is honking."

fn are_all_among(names: [Text], letters: Str) -> Bool {
  names.all(name => letters.split(' ').list().has(name[..name.size - 1]))
}

test "each new jam is all new cars from the district, and the strip counts just those" {
  set_time_limit(2m)
  tab = open_in_the_suburbs()
  tab.type("New cars come from", "The park (pentatonic)")
  for _ in 0..2 {
    before = drawn_cars(tab)
    tab.click("New jam")
    cars = drawn_cars(tab)
    expect still_here(tab, before) == 0 and roofs(tab) != before.map(car => car.note)
    expect are_all_among(roofs(tab), "C D E G A")
    for y in [250.0, 300.0, 350.0] { expect cars.count(car => car.y == y) >= 7 }
    for x in [490.0, 540.0, 590.0] { expect cars.count(car => car.x == x) >= 3 }
    expect_strip_matches_picture(tab)
  }
}

test "a new jam begins with the avenue, whose next green takes just what its forecast says" {
  set_time_limit(2m)
  tab = open_in_the_suburbs()
  tab.type("New cars come from", "The jazz club (C blues)")
  run_a_green(tab)
  expect tab.is_visible("Reed Street goes when you say.")
  tab.click("New jam")
  expect are_all_among(roofs(tab), "C D♯ F F♯ G A♯")
  expect tab.is_visible("Brass Avenue goes when you say.")

  cars = drawn_cars(tab)
  front = [250.0, 300.0, 350.0].flat_map(
    y => cars.filter(car => car.y == y).sorted_by(car => -car.x)[..2]
  )
  expect drawn_cars(tab, only: ".leaving") == front
  listed = notes.all.map(notes.name).filter_map(name => match front.count(car => car.note == name) {
    0 => none
    1 => some(name)
    else => some("{name} ×{front.count(car => car.note == name)}")
  })

  forecast = tab.texts(css("#forecast"))[0].replace(" and ", ", ").replace(" (your last)", "")
  expect forecast == "The next green takes {listed.join(", ")}."
  run_a_green(tab)
  expect still_here(tab, front) == 0 and still_here(tab, cars) == cars.size - 6
}

test "a new jam ends a green, and the timer counts from ten seconds" {
  set_time_limit(2m)
  tab = open_in_the_suburbs()
  tab.click("Change them on a timer")
  wait(3s)
  if each(true, false) { tab.press("l") }
  wait(1s)
  tab.click("New jam")
  expect tab.count(css(".signal.green")) == 0 and tab.is_visible("Brass Avenue goes in 10 s.")
  cars = drawn_cars(tab)
  wait(9900ms)
  expect tab.count(css(".signal.green")) == 0 and drawn_cars(tab) == cars
  wait(100ms)
  expect tab.count(css("#signal-avenue.green")) == 1
}

test "a new jam brings a booked band at once, and without the booking it lacks the sharps" {
  set_time_limit(3m)
  tab = open_in_the_suburbs()
  (booking, lacks) = (css("#songbook [role=switch]"), css("#songbook .lacks"))
  tab.type("Tune", "Beethoven's Fifth")
  tab.click(booking)
  tab.click("New jam")
  expect tab.texts(lacks) == ["Everyone's here."] and tab.is_checked(booking)
  tab.set_frame_rate(20)
  tab.click("Listen")
  wait(12s)
  expect tab.is_visible("32 spot on, 0 an octave off, 0 lost in traffic.")

  tab.click(booking)
  tab.click("New jam")
  expect are_all_among(roofs(tab), "C D E F G A B")
  for lack in ["D♯3", "G♯3 ×3", "D♯4 ×3"] { expect tab.texts(lacks)[0].contains(lack) }
}

test "a new jam brings the cars that were called" {
  tab = open_in_the_suburbs()
  for key in ["shift+g", "shift+2", "shift+g"] { tab.press(key) }
  tab.click("New jam")
  expect roofs(tab)[..3] == ["F♯3", "C♯4", "F♯3"]
    and are_all_among(roofs(tab)[3..], "C D E F G A B")
  expect tab.count(css(".called, #calls")) == 0
}

test "a new jam takes all twelve calls, and their refusal doesn't come back with the next twelve" {
  tab = open_in_the_suburbs()
  refusal = "Only 12 calls can wait."
  for _ in 0..13 { tab.press("shift+2") }
  expect tab.texts(css(".calls p"))[0].ends_with(refusal)
  tab.click("New jam")
  expect tab.texts(css("#stock-13 .count")) == ["12"]
  expect tab.count(css(".called, #calls")) == 0 and not tab.is_visible(refusal)
  for _ in 0..12 { tab.press("shift+2") }
  expect tab.texts(css("#stock-13 .called")) == ["+12"] and not tab.is_visible(refusal)
}

test "a new jam leaves the lesson, the settings and a saved loop as they were" {
  set_time_limit(3m)
  tab = open_in_the_suburbs()
  for key in ["p", "q", "t", "p"] { tab.press(key) }
  saved = saved_text(tab)
  reload(tab)
  tab.click("Change them on a timer")
  tab.click("Teach me")
  for _ in 0..3 { tab.press("b") }
  for _ in 0..14 {
    for key in ["left", "up"] { tab.press_in(css(".stage"), key) }
  }

  tab.type("Volume", "20")
  tab.type("New cars come from", "The opera (C minor)")
  wait(300ms)
  (before, heard) = (drawn_cars(tab), Speaker.start.calls.size)
  tab.click("New jam")
  wait(2s)
  expect still_here(tab, before) == 0 and Speaker.start.calls.size == heard
  expect tab.has_text(css("#review"), "It's note 4 of") and position(tab, "#pigeon") == (0.0, 0.0)
  expect tab.value("Volume") == "20" and tab.value("New cars come from") == "opera"
  expect not tab.is_checked("Change them on a timer")
  for _ in 0..2 {
    expect tab.is_visible("Play the loop") and tab.name_of(css(".roll")) == "A loop of 2 notes"
    expect saved_text(tab) == saved
    reload(tab)
  }

  expect notes.all.all(note => notes.is_sharp(note) or roofs(tab).has(notes.name(note)))
}

test "a new jam waits for a held note, and comes once however often it was asked for" {
  tab = open_in_the_suburbs()
  before = drawn_cars(tab)
  tab.key_down("y")
  for key in ["shift+g", "shift+g"] { tab.press(key) }
  for _ in 0..2 { tab.click("New jam") }
  wait(1s)
  expect drawn_cars(tab) == before and honking(tab) == ["A4"] and Speaker.stop.calls.size == 0
  expect tab.is_visible(waiting)

  // The honk ends as the key is let go, or else at its four seconds.
  if each(true, false) { tab.key_up("y") } else { wait(2900ms) }
  wait(100ms)
  expect still_here(tab, before) == 0 and Speaker.stop.calls.size == 1
  expect not tab.is_visible(waiting) and tab.count(css(".honk, .calming")) == 0
  expect_strip_matches_picture(tab)
  wait(1s)
  expect tab.count(css(".roundel", text: "F♯3")) == 2
}

test "a new jam comes from the district that was chosen while it waited" {
  tab = open_in_the_suburbs()
  before = drawn_cars(tab)
  tab.key_down("q")
  tab.click("New jam")
  tab.type("New cars come from", "The jazz club (C blues)")
  expect tab.is_visible(waiting)
  tab.key_up("q")
  wait(200ms)
  expect still_here(tab, before) == 0 and are_all_among(roofs(tab), "C D♯ F F♯ G A♯")
}

test "a tune plays on through a new jam, in time and with no note lost" {
  set_time_limit(3m)
  tab = open_in_the_suburbs()
  tab.set_frame_rate(20)
  tab.type("Tune", "Beethoven's Fifth")
  tab.click(css("#songbook [role=switch]"))
  tab.click("New jam")
  before = drawn_cars(tab)
  tab.click("Listen")
  wait(1s)
  tab.click("New jam")
  expect tab.is_visible(waiting)
  wait(10800ms)
  expect still_here(tab, before) == 0 and tab.is_visible("Listen")
  expect tab.is_visible("32 spot on, 0 an octave off, 0 lost in traffic.")
}

// Each note of this loop lasts until after the next has begun: C4, G4 and E4, a second apart.
const loop_with_no_gap = `{"length":3000,"cues":[{"at":0,"note":12,"length":1500},`
  + `{"at":1000,"note":19,"length":2500},{"at":2000,"note":16,"length":130}]}`

test "a loop with no gap pauses after four seconds, and carries on in the new jam" {
  set_time_limit(3m)
  tab = open_in_the_suburbs()
  reload_with_loop(tab, loop_with_no_gap)
  tab.click("Change them on a timer")
  tab.click(css("#looper [role=switch]"))
  before = drawn_cars(tab)
  tab.press("p")
  wait(500ms)

  // The second click doesn't put off the pause.
  for _ in 0..2 {
    tab.click("New jam")
    wait(2s)
  }

  // The G4 that began at 4 seconds runs its length, and the E4 that's due at 5 waits for it.
  expect Speaker.start.calls.size == 5
  wait(2s)
  expect drawn_cars(tab) == before and honking(tab) == ["G4"] and Speaker.start.calls.size == 5
  wait(100ms)
  expect still_here(tab, before) == 0 and honking(tab) == []
  wait(600ms)
  expect honking(tab) == ["E4"] and Speaker.start.calls.size == 6
  expect tab.is_visible("Stop the loop") and saved_text(tab) == loop_with_no_gap
}

test "while the player keeps a new jam waiting, a tune pauses but keys and a recording don't" {
  set_time_limit(3m)
  tab = open_in_the_suburbs()
  before = drawn_cars(tab)
  tab.press("p")
  tab.key_down("m")
  tab.type("Tune", "The Mountain King")
  tab.click("Listen")
  tab.click("New jam")
  wait(3s)
  tab.key_down("u")
  wait(2s)
  review = tab.texts(css("#review"))
  tab.key_down("y")
  wait(1s)
  expect honking(tab) == ["A4", "B4"] and tab.texts(css("#review")) == review
  expect still_here(tab, before) == before.size

  for key in ["m", "u", "y"] { tab.key_up(key) }
  wait(1s)
  expect still_here(tab, before) == 0 and tab.texts(css("#review")) != review
  tab.click("Loop it")
  expect tab.attribute(css(".roll"), "viewBox") == "0 0 7001 30"
  expect tab.attribute(css(".roll .pitch-9"), "x") == "5000"
  expect tab.attribute(css(".roll .pitch-9"), "width") == "1000"
}

test "calls are kept for a new jam that has to wait, unless they're canceled" {
  set_time_limit(2m)
  tab = open_in_the_suburbs()
  tab.click("New jam")
  before = drawn_cars(tab)
  for key in ["shift+g", "shift+g"] { tab.press(key) }
  tab.key_down("q")
  tab.click("New jam")
  for key in ["l", "shift+2"] { tab.press(key) }
  wait(3s)
  expect not joined(tab, before).is_empty() and are_all_among(roofs(tab), "C D E F G A B")
  expect tab.texts(css("#calls")) == ["On their way: F♯3, F♯3, C♯4."]
  expect tab.texts(css(".called")) == ["+2", "+1"]

  is_canceled = each(false, true)
  if is_canceled { tab.click("Cancel the calls") }
  tab.key_up("q")
  wait(200ms)
  expect still_here(tab, before) == 0 and tab.count(css(".called, #calls")) == 0
  sharps: List<Text> = if is_canceled { [] } else { ["F♯3", "F♯3", "C♯4"] }
  expect roofs(tab).filter(name => name.contains("♯")) == sharps
}
