import test_tabs { BrowserTab, becomes_true, css, wait }
import ./reading { Eavesdropper, open_in_the_suburbs, reload }
import ./speaker { Speaker }

with test_tabs, Speaker = Eavesdropper {}

fn lacks_in(tab: BrowserTab, panel: Str) -> Text { tab.texts(css("#{panel} .lacks")).join("") }

// The opening jam has no C♯3, F♯3 or D♯4, and two each of G♯3, F4 and G4. One G4 is marked.
test "the songbook says what its tune lacks, and follows the traffic but not the calls" {
  tab = open_in_the_suburbs()
  tab.type("Tune", "Beethoven's Fifth")
  expect lacks_in(tab, "songbook") == "Lacks G♯3, D♯4 ×3, F4 and G4."
  tab.click("Listen")
  wait(1s)
  expect lacks_in(tab, "songbook") == "Lacks G♯3, D♯4 ×3, F4 and G4."

  tab.type("Tune", "The Mountain King")
  for key in ["shift+s", "shift+g"] { tab.press(key) }
  expect lacks_in(tab, "songbook") == "Lacks C♯3 and F♯3 ×2."
  tab.press("l")
  expect becomes_true(12s, () => tab.is_visible("Reed Street goes when you say."))
  expect lacks_in(tab, "songbook") == "Lacks D♯3 and F♯3."
}

test "the pedal says what its loop lacks, playing, stopped or reloaded" {
  tab = open_in_the_suburbs()
  expect lacks_in(tab, "looper") == ""
  for key in ["p", "x", "g", "p"] { tab.press(key) }
  expect lacks_in(tab, "looper") == "Lacks D3 and F♯3 ×2."
  tab.press("p")
  expect lacks_in(tab, "looper") == "Lacks D3 and F♯3 ×2."

  for key in ["shift+p", "q"] { tab.press(key) }
  expect lacks_in(tab, "looper") == ""
  wait(1s)
  tab.press("p")
  expect lacks_in(tab, "looper") == "Everyone's here."
  reload(tab)
  expect lacks_in(tab, "looper") == "Everyone's here."
}
