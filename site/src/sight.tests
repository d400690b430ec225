// Hint and the keys bring their word into sight.
import test_tabs { BrowserTab, css, wait }
import ./helpers { advice, is_won, link_to, open_window, outs, word }
import ./samples { tallest, widest }

with test_tabs

// Once the chart has settled, all of the target is in the window, below the heads and clear of
// the tricks.
fn expect_in_sight(tab: BrowserTab, target: Str, height: Int) {
  wait(500ms)
  (box, heads) = (tab.bounding_box(target), tab.bounding_box(css(".heads")))
  expect 0.0 <= heads.y and heads.y + heads.height <= box.y
  expect box.y + box.height <= F64(height) and not box.overlaps(tab.bounding_box(css(".dock")))
}

test "in a short window, the hint's word is in sight, and a click on it wins" {
  tab = open_window("/?playtime=1", (800, 300))
  tab.click("Hint")
  tab.click("Hint")
  expect_in_sight(tab, css("#verse-2-word-0.ringed"), 300)
  tab.click(word(2, 0))
  expect outs(tab) == "Eli Cleo Ben Fay Ada Dot" and is_won(tab)
}

test "in a short window, Down and Up keep the focus in sight" {
  tab = open_window("/?playtime=1", (640, 300))
  tab.focus(word(1, 0))
  for (key, verses) in [("down", [2, 3, 4, 5]), ("up", [4, 3, 2, 1])] {
    for verse in verses {
      tab.press(key)
      expect tab.is_focused(word(verse, 0))
      expect_in_sight(tab, word(verse, 0), 300)
    }
  }
}

// The least height, at each side of the widths where the layout changes, and some greater ones.
const windows = [
  (320, 300), (640, 300), (641, 300), (1008, 300), (1009, 300), (320, 415), (320, 416), (641, 368),
  (360, 568),
]

// Between them these have the tallest heads, the tallest advice and the tallest verses.
fn tall_puzzle() -> Text {
  each("/?playtime=12", link_to(widest("W")), link_to(tallest("W")))
}

// A skip that's to be taken back has a ring each time round.
const first_ringed = css(".ringed:not(.ringed ~ *)")

test "in any window, every key and every hint leaves its word wholly in sight" {
  set_time_limit(120s)
  (width, height) = windows[each(0..windows.size)]
  tab = open_window(tall_puzzle(), (width, height))
  tab.focus(word(1, 0))

  // Enter and Delete move the word, and Shift+Tab goes to its verse's button.
  for key in "end enter down left home delete up end delete enter shift+tab tab".words() {
    tab.press(key)
    expect_in_sight(tab, css(":focus"), height)
  }

  // The hints take that cheat back if it was a mistake, and lead to a win.
  while not is_won(tab) {
    tab.press("h")
    if not advice(tab).starts_with("Take back") { tab.press("h") }
    expect_in_sight(tab, first_ringed, height)
    tab.press_in(first_ringed, "enter")
  }

  for key in ["end", "down", "down", "up"] {
    tab.press(key)
    expect_in_sight(tab, css(":focus"), height)
  }
}

test "a short window still shows which wishes are met" {
  tab = open_window(link_to(widest("W")), (320, 300))
  tab.focus(word(8, 0))
  ticks = tab.bounding_boxes(css(".tally :is(.tick, .emblem)"))
  expect ticks.size == 10 and ticks.all(box => box.y >= 0.0 and box.x + box.width <= 320.0)
  expect not tab.overflows_horizontally(css("html"))
}
