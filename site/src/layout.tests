import test_tabs { BrowserTab, css, wait }
import ./helpers { ask, open_window, word }

with test_tabs

// chart.css only changes its scroll margins there, and sight.tests tries those at both widths.
test "the page and its style sheets go to one column at the same width" {
  (width, is_narrow) = each((1008, true), (1009, false))
  tab = open_window("/?playtime=12", (width, 800))
  tab.click(word(3, 0))
  wait(1s)
  expect (tab.attribute(ask(1), "data-tip") is none) == is_narrow
  expect is_above(tab, ".chart", ".playground") == is_narrow
  expect is_above(tab, "h1", ".hopscotch") == is_narrow
  expect is_above(tab, ".toast", ".dock") == is_narrow
  expect tab.is_visible(css(".tally")) == is_narrow
}

fn is_above(tab: BrowserTab, upper: Str, lower: Str) -> Bool {
  box = tab.bounding_box(css(upper))
  box.y + box.height <= tab.bounding_box(css(lower)).y
}
