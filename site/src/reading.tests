// Helpers that read the picture back, as a player would see it.
import test_tabs { BrowserTab, css }

pub data DrawnCar { id: Text, note: Text, x: F64, y: F64 }

// Where an element is, given that its transform begins "translate(X Y)".
pub fn position(tab: BrowserTab, selector: Str) -> (F64, F64) {
  transform = tab.attribute(css(selector), "transform") else panic("it has no transform")
  numbers = transform.replace("translate(", "").cut(')').0.split(' ').list()
  [some(x), some(y)] = numbers.map(text => text.to_float()) else panic("it isn't a translation")
  (x, y)
}

// The cars in the picture. To narrow them down, pass a class, as in ".leaving".
pub fn drawn_cars(tab: BrowserTab, only: Str = "") -> List<DrawnCar> {
  var cars = List<DrawnCar>()
  for at, note in tab.texts(css(".car{only} .roundel")) {
    selector = ".car:nth-child({at + 1} of .car{only})"
    (x, y) = position(tab, selector)
    cars.push(DrawnCar { id: tab.attribute(css(selector), "id") else "", note, x, y })
  }

  cars
}
