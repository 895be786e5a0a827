import test_tabs { BrowserTab, css, open_tab, wait }
import ./reading { Eavesdropper, drawn_cars }
import ./speaker { Speaker }

with test_tabs, Speaker = Eavesdropper {}

// Counts the roofs in the picture, and compares that with every figure on the strip.
fn expect_strip_matches_picture(tab: BrowserTab) {
  roofs = tab.texts(css(".car .roundel"))
  marked = tab.texts(css(".car.leaving .roundel"))
  for note in notes.all {
    present = roofs.count(roof => roof == notes.name(note))
    leaving = marked.count(roof => roof == notes.name(note))
    cell = "#stock-{note}"
    expect tab.texts(css("{cell} .count")) == ["{present}"]
    expect tab.texts(css("{cell} .loss")).join("") == (if leaving > 0 { "−{leaving}" } else { "" })
    expect tab.count(css("{cell} i")) == present and tab.count(css("{cell} i.leaving")) == leaving
    expect (tab.count(css("{cell}.last-call")) == 1) == (0 < leaving and leaving == present)
  }
}

test "the strip matches the picture all through a green on each road" {
  set_time_limit(5m)
  tab = open_tab("/")
  tab.set_frame_rate(10)
  tab.click("Change the lights")
  for _ in 0..50 {
    expect_strip_matches_picture(tab)
    wait(500ms)
  }
}

test "a green takes away just what the strip said it would" {
  tab = open_tab("/")
  tab.set_frame_rate(10)
  before = drawn_cars(tab)
  expect tab.name_of(css("#stock-0")) == "C3: 3 cars, 2 leaving"
  expect tab.texts(css("#forecast")) == ["The next green takes C3 ×2, D♯3, A3, G4 and A4."]
  tab.click("Change the lights")
  expect tab.texts(css("#forecast")) == ["This green takes C3 ×2, D♯3, A3, G4 and A4."]
  wait(4s)
  expect tab.is_visible("Brass Avenue is creeping along.")
  expect tab.texts(css("#forecast"))
    == ["The next green takes D3 (your last), F3, G3, A♯3, B3 and F4."]
  expect tab.count(css(".roundel", text: "D3")) == 1
    and tab.count(css(".roundel", text: "A♯3")) == 2
  wait(8s)

  after = drawn_cars(tab)
  gone = before.filter(car => not after.any(other => other.id == car.id))
  expect gone.map(car => car.note).sorted() == ["A3", "A4", "C3", "C3", "D♯3", "G4"]
  expect after.size > before.size - gone.size
}
