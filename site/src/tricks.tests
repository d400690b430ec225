import test_tabs { css, open_tab }
import ./helpers { advice, mark, outs, word }

with test_tabs

const idle_skip = "The skip in verse 5 changes nobody’s fate."

test "the advice says that a cheat is idle, after a reload too, until there's a hint" {
  tab = open_tab("/?playtime=2")
  tab.click(word(5, 0))
  expect outs(tab) == "Ben Fay Eli Ada Dot Cleo" and advice(tab) == idle_skip
  tab.reload()
  expect advice(tab) == idle_skip
  tab.click("Hint")
  expect advice(tab) == "Take back the skip in verse 5."
}

test "a small phone has all of the advice about an idle cheat on its screen" {
  tab = open_tab("/?playtime=2")
  tab.resize(320, 640)
  tab.click(word(5, 0))
  expect tab.is_visible(idle_skip) and not tab.overflows_horizontally(css("html"))
  line = tab.bounding_box(css(".advice"))
  expect 0.0 <= line.y and line.y + line.height <= 640.0
}

test "an idle cheat is still spent and drawn, and another tab says that it's idle too" {
  (first, second) = (open_tab("/?playtime=2"), open_tab("/?playtime=2"))
  first.click(word(5, 0))
  for tab in [first, second] {
    expect advice(tab) == idle_skip and tab.texts(css("#trick-skip small")) == ["0 left"]

    // Two children are left, so Cleo is passed over at each of the eight words.
    expect tab.count(css("#verse-5 .cheat")) == 8
  }
}

test "the advice about an idle cheat goes when it moves to where it matters, until Undo" {
  tab = open_tab("/?playtime=2")
  tab.click(word(5, 0))
  tab.click(word(5, 1))
  expect outs(tab) == "Ben Fay Eli Ada Cleo Dot" and advice(tab).starts_with("None of those left.")
  tab.click("Undo")
  expect advice(tab) == idle_skip
}

test "a cheat that changes only a later verse isn't idle" {
  tab = open_tab("/?playtime=3")
  expect tab.texts(css(".outcome b"))[3..5] == ["Ben", "Dot"]
  tab.click(word(4, 2))
  expect tab.texts(css(".outcome b"))[3..5] == ["Ben", "Eli"]
  expect advice(tab).starts_with("None of those left.")
}

test "of two idle cheats, the one in the earlier verse is named" {
  tab = open_tab("/?playtime=7")
  mark(tab, :reverse, 6, 0)
  mark(tab, :skip, 5, 2)
  expect outs(tab) == "Ada Dot Fay Eli Ben Gus Cleo" and advice(tab) == idle_skip
  tab.click(word(5, 2))
  expect advice(tab) == "The turn in verse 6 changes nobody’s fate."
}
