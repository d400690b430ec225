// Where tooltips show.
import test_tabs { BrowserTab, css, open_tab, role, wait }
import ./helpers { ask, outs, press_tab_until, word }

with test_tabs

fn expect_no_word_covered(tab: BrowserTab) {
  wait(1s)
  if not tab.is_visible(role(:tooltip)) { return }
  tip = tab.bounding_box(css(".floating-panel"))
  expect not tab.bounding_boxes(css(".word")).any(box => box.overlaps(tip))
}

test "a click on a word marks it, after the mouse has rested on its verse's button" {
  tab = open_tab("/?playtime=5")
  tab.resize(960, 800)
  tab.hover(ask(1))
  expect_no_word_covered(tab)
  tab.click(word(1, 0))
  expect outs(tab) == "Fay Eli Ada Cleo Dot Ben"
}

test "Tab to a verse's button on a phone covers no word, and the button keeps its name" {
  tab = open_tab("/?playtime=12")
  tab.resize(320, 800)
  press_tab_until(tab, ask(2))
  expect_no_word_covered(tab)
  expect tab.name_of(css(":focus")) == "Ask Miss Finch to watch verse 2"
}

// The first and last of each kind of thing that has a tooltip. Verses 3 and 8 have only an eye.
const tipped: List<Text> = [
  ".hopscotch > :first-child",
  ".hopscotch > :last-child",
  ".masthead > .icon",
  "#verse-1 .ask",
  "#verse-2 .ask > span",
  "#verse-3 .number > span",
  "#verse-7 .ask",
  "#verse-8 .number > span",
  ".stage .icon",  // A short, wide window only reaches this near the end of the page.
]

test "no tooltip covers a word in any window, whether the mouse or the keys brought it up" {
  set_time_limit(120s)
  (width, height) = each((320, 300), (641, 800), (1008, 400), (1009, 300), (1280, 800))
  tab = open_tab("/?playtime=12")
  tab.click(ask(2))
  tab.resize(width, height)
  expect tab.count(css("[data-tip]:not(.masthead *, .stage .icon, .number *)")) == 0
  for selector in tipped {
    tab.hover(css(selector))
    expect_no_word_covered(tab)
  }

  tab.focus("12. The last day of term")
  while not tab.is_focused(ask(7)) {
    tab.press("tab")
    expect_no_word_covered(tab)
  }
}

test "the chart has its tooltips wherever there's room beside it" {
  tab = open_tab("/?playtime=12")
  tab.resize(1008, 800)
  tab.resize(1009, 800)
  for (target, text) in [
    (ask(1), "Ask Miss Finch to watch verse 1"),
    (css("#verse-3 .number > span"), "Miss Finch is watching"),
  ] {
    tab.hover(target)
    wait(1s)
    expect tab.texts(role(:tooltip)) == [text]
  }
}

test "a tooltip that's showing covers no word when the window narrows" {
  tab = open_tab("/?playtime=12")
  tab.press_in(word(1, 0), "tab")
  wait(1s)
  expect tab.is_visible(role(:tooltip))
  tab.resize(960, 800)
  expect_no_word_covered(tab)
}
