import test_tabs { open_tab }
import ./reading { drawn_cars }

with test_tabs

test "the page opens on a full jam, with the front of the avenue marked to leave" {
  tab = open_tab("/")
  cars = drawn_cars(tab)
  expect cars.size > 30
  expect cars.all(car => [250.0, 300.0, 350.0].has(car.y) or [490.0, 540.0, 590.0].has(car.x))

  leavers = drawn_cars(tab, only: ".leaving")
  expect leavers.size == 6 and leavers.all(car => car.x > 850.0)
}
