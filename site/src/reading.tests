// Helpers that read the page back, and change nothing. Those that work it are in playing.tests.
import json
import test_tabs { BrowserTab, css }
import ./notes
import ./riff { Riff }

pub data DrawnCar { id: Text, note: Text, x: F64, y: F64 }

// Where an element is, given that its transform begins "translate(X Y)".
pub fn position(tab: BrowserTab, selector: Str) -> (F64, F64) {
  transform = tab.attribute(css(selector), "transform") else panic("it has no transform")
  numbers = transform.replace("translate(", "").cut(')').0.split(' ').list()
  [some(x), some(y)] = numbers.map(text => text.to_float()) else panic("it isn't a translation")
  (x, y)
}

// The cars in the picture. To narrow them down, pass a class, as in ".leaving".
pub fn drawn_cars(tab: BrowserTab, only: Str = "") -> List<DrawnCar> {
  var cars = List<DrawnCar>()
  for at, note in tab.texts(css(".car{only} .roundel")) {
    selector = ".car:nth-child({at + 1} of .car{only})"
    (x, y) = position(tab, selector)
    cars.push(DrawnCar { id: tab.attribute(css(selector), "id") else "", note, x, y })
  }

  cars
}

// The notes on the cars' roofs, in the order that the cars came.
pub fn roofs(tab: BrowserTab) -> List<Text> { tab.texts(css(".car .roundel")) }

// The notes on the roofs of the cars that are honking, in alphabetical order.
pub fn honking(tab: BrowserTab) -> List<Text> { tab.texts(css(".car.honking .roundel")).sorted() }

// The cars that have a note, starting with the nearest to a point.
pub fn by_distance(tab: BrowserTab, note: Str, x: F64, y: F64) -> List<DrawnCar> {
  drawn_cars(tab).filter(car => car.note == note).sorted_by(car => (car.x - x).hypot(car.y - y))
}

// How many of these cars are still in the picture.
pub fn still_here(tab: BrowserTab, cars: [DrawnCar]) -> Int {
  tab.count(css(cars.map(car => "#{car.id}").join(", ")))
}

// The notes of the cars that have come since `before` was read, in the order that they came.
pub fn joined(tab: BrowserTab, before: [DrawnCar]) -> List<Text> {
  roofs(tab)[still_here(tab, before)..]
}

// Counts the roofs in the picture, and compares that with every figure on the strip.
pub fn expect_strip_matches_picture(tab: BrowserTab) {
  all = roofs(tab)
  marked = tab.texts(css(".car.leaving .roundel"))
  for note in notes.all {
    present = all.count(roof => roof == notes.name(note))
    leaving = marked.count(roof => roof == notes.name(note))
    cell = "#stock-{note}"
    expect tab.texts(css("{cell} .count")) == ["{present}"]
    expect tab.texts(css("{cell} .loss")).join("") == (if leaving > 0 { "−{leaving}" } else { "" })
    expect tab.count(css("{cell} i")) == present and tab.count(css("{cell} i.leaving")) == leaving
    expect (tab.count(css("{cell}.losing-all")) == 1) == (0 < leaving and leaving == present)
  }
}

// The loop that the browser has saved, just as it was written.
pub fn saved_text(tab: BrowserTab) -> Text {
  tab.stored(:local, "loop") else panic("nothing was saved")
}

pub fn saved_loop(tab: BrowserTab) -> Riff { json.decode<Riff>(saved_text(tab)) }
