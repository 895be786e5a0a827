// Helpers that read the page back, as a player would see and hear it.
import test_tabs { BrowserTab, css, open_tab }
import ./horn { Blast }
import ./notes
import ./speaker { Speaker }

pub data DrawnCar { id: Text, note: Text, x: F64, y: F64 }

// Where an element is, given that its transform begins "translate(X Y)".
pub fn position(tab: BrowserTab, selector: Str) -> (F64, F64) {
  transform = tab.attribute(css(selector), "transform") else panic("it has no transform")
  numbers = transform.replace("translate(", "").cut(')').0.split(' ').list()
  [some(x), some(y)] = numbers.map(text => text.to_float()) else panic("it isn't a translation")
  (x, y)
}

// The cars in the picture. To narrow them down, pass a class, as in ".leaving".
pub fn drawn_cars(tab: BrowserTab, only: Str = "") -> List<DrawnCar> {
  var cars = List<DrawnCar>()
  for at, note in tab.texts(css(".car{only} .roundel")) {
    selector = ".car:nth-child({at + 1} of .car{only})"
    (x, y) = position(tab, selector)
    cars.push(DrawnCar { id: tab.attribute(css(selector), "id") else "", note, x, y })
  }

  cars
}

// The notes on the roofs of the cars that are honking, in alphabetical order.
pub fn honking(tab: BrowserTab) -> List<Text> { tab.texts(css(".car.honking .roundel")).sorted() }

// The cars that have a note, starting with the nearest to a point.
pub fn by_distance(tab: BrowserTab, note: Str, x: F64, y: F64) -> List<DrawnCar> {
  drawn_cars(tab).filter(car => car.note == note).sorted_by(car => (car.x - x).hypot(car.y - y))
}

// The notes of the cars that aren't among the first `opening`, in the order that they came.
pub fn joined(tab: BrowserTab, opening: [DrawnCar]) -> List<Text> {
  stayed = tab.count(css(opening.map(car => "#{car.id}").join(", ")))
  tab.texts(css(".car .roundel"))[stayed..]
}

// Counts the roofs in the picture, and compares that with every figure on the strip.
pub fn expect_strip_matches_picture(tab: BrowserTab) {
  roofs = tab.texts(css(".car .roundel"))
  marked = tab.texts(css(".car.leaving .roundel"))
  for note in notes.all {
    present = roofs.count(roof => roof == notes.name(note))
    leaving = marked.count(roof => roof == notes.name(note))
    cell = "#stock-{note}"
    expect tab.texts(css("{cell} .count")) == ["{present}"]
    expect tab.texts(css("{cell} .loss")).join("") == (if leaving > 0 { "−{leaving}" } else { "" })
    expect tab.count(css("{cell} i")) == present and tab.count(css("{cell} i.leaving")) == leaving
    expect (tab.count(css("{cell}.last-call")) == 1) == (0 < leaving and leaving == present)
  }
}

// Only C major comes, and only when the lights are changed by hand.
pub fn open_in_the_suburbs() -> BrowserTab {
  tab = open_tab("/")
  tab.set_frame_rate(10)
  tab.click("Change them on a timer")
  tab.type("New cars come from", "The suburbs (C major)")
  tab
}

// A page stops its horns as it unloads, and by then it can't reach the fake speaker. Hiding it
// first stops them while it can.
pub fn reload(tab: BrowserTab) {
  tab.hide()
  tab.reload()
  tab.show()
}

// A speaker that makes no sound. A test reads what it was asked for in `Speaker.start.calls`.
pub data Eavesdropper {}

pub Eavesdropper is Speaker {
  fn wake(self, _volume: F64) {}
  fn start(self, _car: Int, _blast: Blast) {}
  fn stop(self, _car: Int) {}
}
