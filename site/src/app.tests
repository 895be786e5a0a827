import test_tabs { css, open_tab, wait }
import ./reading { drawn_cars, honking }

with test_tabs

test "the page opens on a full jam, with the front of the avenue marked to leave" {
  tab = open_tab("/")
  cars = drawn_cars(tab)
  expect cars.size > 30
  expect cars.all(car => [250.0, 300.0, 350.0].has(car.y) or [490.0, 540.0, 590.0].has(car.x))

  leavers = drawn_cars(tab, only: ".leaving")
  expect leavers.size == 6 and leavers.all(car => car.x > 850.0)
}

test "a key that's let go while the help is open doesn't stick" {
  tab = open_tab("/")
  tab.key_down("q")
  tab.click("How it works")
  expect tab.is_visible("Back to the jam")
  tab.key_up("q")
  tab.click("Back to the jam")
  wait(200ms)
  expect honking(tab) == [] and not tab.is_visible("Back to the jam")
}

test "the street and all the keys fit in the window" {
  set_time_limit(3m)
  tab = open_tab("/")
  (width, height) = each((390, 800), (820, 1100), (1366, 650), (1920, 1000))
  tab.resize(width, height)
  expect not tab.overflows_horizontally(css("html"))
  last_key = tab.bounding_box("B4")
  expect tab.bounding_box(css(".stage")).y >= 0.0 and last_key.y + last_key.height <= F64(height)
}

test "the page stands up to random use" {
  set_time_limit(5m)
  tab = open_tab("/")
  tab.set_frame_rate(10)
  tab.run_random_steps(40)
}
