// Helpers that open the page and work it. Those that read it back are in reading.tests.
import test_tabs { BrowserTab, becomes_true, css, open_blank_tab, open_tab }

// Only C major comes, and only when the lights are changed by hand.
pub fn open_in_the_suburbs() -> BrowserTab {
  tab = open_tab("/")
  tab.set_frame_rate(10)
  tab.click("Change them on a timer")
  tab.type("New cars come from", "The suburbs (C major)")
  tab
}

// A touch screen has to be there before the page loads.
pub fn open_touch_screen(width: Int, height: Int) -> BrowserTab {
  tab = open_blank_tab()
  tab.add_touch_screen()
  tab.resize(width, height)
  tab.visit("/")
  tab
}

// A page stops its horns as it unloads, and by then it can't reach the fake speaker. Hiding it
// first stops them while it can.
pub fn reload(tab: BrowserTab) {
  tab.hide()
  tab.reload()
  tab.show()
}

// Reloads the page, with this text in place of the saved loop.
pub fn reload_with_loop(tab: BrowserTab, text: Str) {
  tab.store(:local, "loop", text)
  reload(tab)
}

// Changes the lights, and waits until they're red again.
pub fn run_a_green(tab: BrowserTab) {
  tab.press("l")
  expect becomes_true(15s, () => tab.count(css(".signal.green")) == 0)
}
