// Where tooltips show.
import test_tabs { BrowserTab, css, open_tab, role, wait }
import ./helpers { ask, outs, word }

with test_tabs

fn expect_no_word_covered(tab: BrowserTab) {
  wait(1s)
  if not tab.is_visible(role(:tooltip)) { return }
  tip = tab.bounding_box(css(".floating-panel"))
  expect not tab.bounding_boxes(css(".word")).any(box => box.overlaps(tip))
}

test "a click on a word marks it, after the mouse has rested on its verse's button" {
  tab = open_tab("/?playtime=5")
  tab.resize(960, 800)
  tab.hover(ask(1))
  expect_no_word_covered(tab)
  tab.click(word(1, 0))
  expect outs(tab) == "Fay Eli Ada Cleo Dot Ben"
}

test "Tab to a verse's button on a phone covers no word, and the button keeps its name" {
  tab = open_tab("/?playtime=12")
  tab.resize(320, 800)
  for _ in 0..40 {
    if not tab.is_focused(ask(2)) { tab.press("tab") }
  }

  expect_no_word_covered(tab)
  expect tab.name_of(css(":focus")) == "Ask Miss Finch to watch verse 2"
}
