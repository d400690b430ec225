import test_tabs { css, open_tab, wait }
import ./helpers { caption, word }

with test_tabs

test "Dot says every word in turn, and each child walks to their side" {
  tab = open_tab("/")
  tab.click(word(1, 3))
  tab.click("Count it out")
  var heard = List<Text>()
  for _ in 0..48 {
    wait(100ms)
    if heard.last() != caption(tab) { heard.push(caption(tab)) }
  }

  expect heard[1..9] == [
    "Verse 1: “Ip” lands on Ada.",
    "Verse 1: “dip” lands on Ben.",
    "Verse 1: “sky” lands on Cleo.",
    "Verse 1: “um” lands on Eli.",
    "Verse 1: “blue” lands on Fay.",
    "Fay goes to the Suns.",
    "Verse 2: “Ip” lands on Dot.",
    "Verse 2: “dip” lands on Ada.",
  ]
}

test "the chart rings the word that the recital has reached" {
  tab = open_tab("/")
  tab.click("Count it out")
  wait(1100ms)
  expect tab.texts(css(".word.spoken")) == ["dip"] and tab.count(css("#verse-1 .spoken")) == 1
}

test "an honest count ends with the wrong captain, until the chart is pointed at again" {
  tab = open_tab("/")
  tab.click("Count it out")
  wait(20s)
  expect caption(tab) == "Fay is the last one standing, and is captain."
  expect tab.count(css(".confetti")) == 0 and tab.is_visible("Count it out")
  tab.hover(word(1, 0))
  expect caption(tab) == "Verse 1: “Ip” lands on Ada."
}

test "Stop brings everyone back to the circle" {
  tab = open_tab("/")
  tab.click("Count it out")
  wait(5s)
  expect tab.count(css(".kid.aside")) == 2
  tab.click("Stop")
  wait(5s)
  expect tab.count(css(".kid.aside")) == 0
}

test "undoing a cheat in the middle of its verse stops the recital" {
  tab = open_tab("/")
  tab.click(word(1, 0))
  tab.click("Count it out")
  wait(2600ms)
  expect caption(tab) == "Verse 1: “blue” lands on Fay."
  tab.click("Undo")
  wait(5s)
  expect tab.is_visible("Count it out") and tab.count(css(".kid.aside")) == 0
}

test "the sound stays off after a reload" {
  tab = open_tab("/")
  tab.click("Turn sound off")
  tab.reload()
  expect tab.is_visible("Turn sound on")
}

test "leaving for a smaller level stops a recital" {
  tab = open_tab("/?playtime=12")
  tab.click("Count it out")
  wait(25s)
  tab.click("1. One little um")
  wait(2s)
  expect tab.is_visible("Count it out") and tab.count(css(".kid.aside")) == 0
}
