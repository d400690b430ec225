import test_tabs { BrowserTab, css, open_tab }
import ./helpers { word }

with test_tabs

// The numbers of the verses that have a cheat.
fn rigged(tab: BrowserTab) -> List<Text> { tab.texts(css(".verse:has(.cheat) .number")) }

test "a cheat in a tab that was left open doesn't erase those marked in another" {
  (busy, idle) = (open_tab("/?playtime=12"), open_tab("/?playtime=12"))
  busy.click(word(1, 0))
  busy.click(word(2, 0))
  idle.click(css("#trick-skip"))
  idle.click(word(4, 0))
  busy.reload()
  expect rigged(busy) == ["1", "2", "4"]
}

test "Undo doesn't erase the cheats that another tab has marked since" {
  first = open_tab("/?playtime=12")
  first.click(word(1, 0))
  second = open_tab("/?playtime=12")
  second.click(word(2, 0))
  first.press("ctrl+z")
  second.reload()
  expect rigged(second) == ["1", "2"]
}
