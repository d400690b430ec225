// Hint and the keys bring their word into sight.
import test_tabs { BrowserTab, css, open_blank_tab, wait }
import ./helpers { advice, outs, word }

with test_tabs

fn open_window(address: Str, width: Int, height: Int) -> BrowserTab {
  tab = open_blank_tab()
  tab.resize(width, height)
  tab.visit(address)
  tab
}

// Once the chart has settled, all of the first match is in the window, below the heads and clear of
// the tricks.
fn expect_in_sight(tab: BrowserTab, target: Str, height: Int) {
  wait(500ms)
  (box, heads) = (tab.bounding_boxes(target)[0], tab.bounding_box(css(".heads")))
  expect 0.0 <= heads.y and heads.y + heads.height <= box.y
  expect box.y + box.height <= F64(height) and not box.overlaps(tab.bounding_box(css(".dock")))
}

test "in a short window, the hint's word is in sight, and a click on it wins" {
  tab = open_window("/?playtime=1", 800, 300)
  tab.click("Hint")
  tab.click("Hint")
  expect_in_sight(tab, css("#verse-2-word-0.ringed"), 300)
  tab.click(word(2, 0))
  expect outs(tab) == "Eli Cleo Ben Fay Ada Dot" and advice(tab).starts_with("Rigged!")
}

test "in a short window, Down and Up keep the focus in sight" {
  tab = open_window("/?playtime=1", 640, 300)
  tab.focus(word(1, 0))
  for (key, verses) in [("down", [2, 3, 4, 5]), ("up", [4, 3, 2, 1])] {
    for verse in verses {
      tab.press(key)
      expect tab.is_focused(word(verse, 0))
      expect_in_sight(tab, word(verse, 0), 300)
    }
  }
}
