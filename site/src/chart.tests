import test_tabs { BrowserTab, css, open_tab, wait }
import ./helpers { outs, word }

with test_tabs

test "the chart begins with the honest count" {
  tab = open_tab("/")
  expect tab.texts(css(".head")) == ["Ada", "Ben", "Cleo", "Eli", "Fay", "Dot"]
  expect outs(tab) == "Eli Ben Ada Cleo Dot Fay"
  expect tab.texts(css(".outcome small")) == ["Suns", "Moons", "Suns", "Moons", "Suns", "Captain"]
  expect tab.texts(css("#verse-2 .word")) == ["Ip", "dip", "sky", "blue"]
}

// The name at the top of the column that something is drawn in.
fn head_over(tab: BrowserTab, target: Str) -> Text {
  box = tab.bounding_box(target)
  for index, name in tab.texts(css(".head")) {
    head = tab.bounding_box(css(".head:nth-child({index + 1})"))
    if head.x <= box.x + box.width / 2.0 < head.x + head.width { return name }
  }

  "nobody"
}

// Each mark of a verse, with its column.
fn columns(tab: BrowserTab, verse: Int) -> Text {
  var found = List<Text>()
  for index, text in tab.texts(css("#verse-{verse} .word")) {
    found.push("{text}:{head_over(tab, css("#verse-{verse} .word:nth-of-type({index + 1})"))}")
  }

  found.join(" ")
}

test "a skip is drawn under the same child each time round" {
  tab = open_tab("/?playtime=2")
  tab.click(word(1, 1))
  wait(1s)
  expect columns(tab, 1)
    == "Each:Ada skip:Ben peach:Cleo pear:Eli plum:Fay out:Dot goes:Ada skip:Ben Tom:Cleo Thumb:Eli"
}

test "after a turn, the words run the other way in later verses too" {
  tab = open_tab("/?playtime=3")
  tab.click(word(1, 2))
  wait(1s)
  expect columns(tab, 1) == "Red:Ada white:Ben blue:Cleo out:Ben goes:Ada you:Fay"
  expect columns(tab, 2) == "Red:Dot white:Eli blue:Cleo out:Ben goes:Ada you:Dot"
}

test "no cheat can be marked while Miss Finch is watching" {
  tab = open_tab("/?playtime=6")
  expect tab.texts(css(".watched .number")) == ["6"]
  tab.hover(word(6, 0))
  expect tab.count(css(".teacher.watching")) == 1 and tab.count(css(".would-be")) == 0
  tab.click(word(6, 0))
  expect tab.is_visible("Not now! Miss Finch is watching verse 6.")
  expect tab.count(css(".cheat")) == 0 and tab.is_disabled("Undo")
}

test "a verse draws a line for each child who's still in, and the finger's route among them" {
  tab = open_tab("/")
  lines = List.filled_by(
    tab.count(css("#verse-3 .lifeline")),
    index => tab.attribute(css("#verse-3 .lifeline:nth-of-type({index + 1})"), "x1") else "",
  )
  expect lines == ["50", "250", "450", "550"]
  expect tab.attribute(css("#verse-3 .thread"), "d")
    == "M150 0Q150 50 200 50H250H450H550H600M0 150H50"
  expect tab.texts(css("#verse-3 .last")) == ["blue"]
}

test "the crown is in the column of the last one standing" {
  tab = open_tab("/")
  expect head_over(tab, css(".captain .word")) == "Fay"
}

test "the children in a wish share a badge" {
  tab = open_tab("/?playtime=7")
  expect tab.texts(css(".wish b"))[..3]
    == ["Cleo and Fay together", "Ada and Ben together", "Eli and Gus apart"]
  expect tab.texts(css(".head:has(.wears-heart)")) == ["Cleo", "Fay"]
  expect tab.texts(css(".head:has(.wears-star)")) == ["Ada", "Ben"]
  expect tab.texts(css(".head:has(.wears-bolt)")) == ["Eli", "Gus"]
}

test "a screen reader is told whom each word and each kind of cheat lands on" {
  tab = open_tab("/?playtime=1")
  tab.click(word(2, 0))
  expect tab.name_of(css("#verse-2-extra")) == "Extra word “um” on Fay"
  expect tab.name_of(word(2, 0)) == "“Ip” on Dot"
  tab.visit("/?playtime=2")
  tab.click(word(1, 1))
  expect tab.name_of(css("#verse-1-skipped-1")) == "Ben is skipped"
  tab.visit("/?playtime=3")
  tab.click(word(1, 2))
  expect tab.name_of(word(1, 2)) == "“blue” on Cleo, then turn round"
}
