import test_tabs { BrowserTab, css, open_tab, wait }
import ./helpers { outs, word }

with test_tabs

test "the chart begins with the honest count" {
  tab = open_tab("/")
  expect tab.texts(css(".head")) == ["Ada", "Ben", "Cleo", "Eli", "Fay", "Dot"]
  expect outs(tab) == "Eli Ben Ada Cleo Dot Fay"
  expect tab.texts(css(".outcome small")) == ["Suns", "Moons", "Suns", "Moons", "Suns", "Captain"]
  expect tab.texts(css("#verse-2 .word")) == ["Ip", "dip", "sky", "blue"]
}

// Each mark of a verse, with the column that it's drawn in.
fn columns(tab: BrowserTab, verse: Int) -> Text {
  marks = tab.texts(css("#verse-{verse} .word"))
  List
    .filled_by(marks.size, index => {
      target = css("#verse-{verse} .word:nth-of-type({index + 1})")
      box = tab.bounding_box(target)
      seat = List.filled_by(tab.count(css(".head")), at => at).min_by(at => {
        head = tab.bounding_box(css(".head:nth-child({at + 1})"))
        Int(((head.x + head.width / 2.0) - (box.x + box.width / 2.0)).abs().to_int() else 0)
      })

      "{marks[index]}:{tab.texts(css(".head"))[seat else 0]}"
    })
    .join(" ")
}

test "a skip is drawn under the same child each time round" {
  tab = open_tab("/?playtime=2")
  tab.click(word(1, 1))
  wait(1s)
  expect columns(tab, 1)
    == "Each:Ada skip:Ben peach:Cleo pear:Eli plum:Fay out:Dot goes:Ada skip:Ben Tom:Cleo Thumb:Eli"
}

test "after a turn, the words run the other way in later verses too" {
  tab = open_tab("/?playtime=3")
  tab.click(word(1, 2))
  wait(1s)
  expect columns(tab, 1) == "Red:Ada white:Ben blue:Cleo out:Ben goes:Ada you:Fay"
  expect columns(tab, 2) == "Red:Dot white:Eli blue:Cleo out:Ben goes:Ada you:Dot"
}

test "no cheat can be marked while Miss Finch is watching" {
  tab = open_tab("/?playtime=6")
  expect tab.texts(css(".watched .number")) == ["6"]
  tab.hover(word(6, 0))
  expect tab.count(css(".teacher.watching")) == 1 and tab.count(css(".would-be")) == 0
  tab.click(word(6, 0))
  expect tab.is_visible("Not now! Miss Finch is watching verse 6.")
  expect tab.count(css(".cheat")) == 0 and tab.is_disabled("Undo")
}
