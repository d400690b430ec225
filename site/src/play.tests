import test_tabs { css, open_tab }
import ./helpers { advice, ask, outs, rigged, word }

with test_tabs

const honest = "Eli Ben Ada Cleo Dot Fay"

test "the wishes say where the honest count leaves everyone" {
  tab = open_tab("/")
  expect tab.texts(css(".wish b")) == ["Cleo and Fay together", "To be left as captain"]
  expect tab.texts(css(".wish small")) == ["Cleo: Moons · Fay: captain", "Dot: Suns"]
  expect tab.count(css(".wish.met")) == 0
}

test "an extra word in the right verse redraws the chart and wins" {
  tab = open_tab("/")
  tab.click(word(2, 1))
  expect tab.texts(css("#verse-2 .word")) == ["Ip", "um", "dip", "sky", "blue"]
  expect outs(tab) == "Eli Cleo Ben Fay Ada Dot"
  expect tab.texts(css(".wish small")) == ["Cleo: Moons · Fay: Moons", "Dot: captain"]
  expect tab.count(css(".wish.met")) == 2
  expect helpers.is_won(tab)
}

test "it isn't enough for Dot to be captain" {
  tab = open_tab("/")
  tab.click(word(5, 0))
  expect outs(tab) == "Eli Ben Ada Cleo Fay Dot"
  expect tab.texts(css(".wish.met b")) == ["To be left as captain"]
  expect advice(tab).starts_with("None of those left.")
}

test "a cheat is taken back by picking it, or by picking its word again" {
  tab = open_tab("/")
  tab.click(word(3, 2))
  expect tab.texts(css("#trick-extra small")) == ["0 left"]
  tab.click(css("#verse-3-extra"))
  expect outs(tab) == honest and tab.texts(css("#trick-extra small")) == ["1 left"]
  tab.click(word(3, 2))
  tab.click(word(3, 2))
  expect outs(tab) == honest
}

test "with none left, picking another word moves the cheat" {
  tab = open_tab("/")
  tab.click(word(1, 0))
  tab.click(word(4, 3))
  expect tab.count(css(".cheat")) == 1 and tab.count(css("#verse-4 .cheat")) == 1
}

test "undo goes back a step at a time, even over rubbing everything out" {
  tab = open_tab("/")
  expect tab.is_disabled("Undo") and tab.is_disabled("Rub out")
  tab.click(word(5, 0))
  tab.click("Rub out")
  expect outs(tab) == honest
  tab.click("Undo")
  expect outs(tab) == "Eli Ben Ada Cleo Fay Dot"
  tab.click("Undo")
  expect outs(tab) == honest and tab.is_disabled("Undo")
}

test "a step that changes nothing leaves the hint, the recital and Undo as they were" {
  take_it_back = "Take back the extra word in verse 5."
  tab = open_tab("/?playtime=1")
  tab.click(word(5, 0))
  tab.click("Hint")
  tab.click("Count it out")
  tab.click(ask(2))
  expect advice(tab) == take_it_back and tab.is_visible("Stop")
  tab.press_in(word(3, 0), "delete")
  expect advice(tab) == take_it_back and tab.is_visible("Stop")
  tab.click("Undo")
  expect rigged(tab).is_empty() and tab.is_visible("Count it out") and tab.is_disabled("Undo")
}
