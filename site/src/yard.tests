import test_tabs { BrowserTab, css, open_tab, wait }
import ./helpers { caption, word }

with test_tabs

// Where a child is drawn, as "X Y".
fn spot(tab: BrowserTab, name: Str) -> Text {
  style = tab.attribute(css("#kid-{name}"), "style") else ""
  style.replace("translate:", "").replace("px", "").replace(";", "").trim()
}

test "the playground shows the moment that's pointed at" {
  tab = open_tab("/")
  expect tab.count(css(".kid")) == 6 and tab.count(css(".kid.aside")) == 0
  tab.hover(word(3, 2))
  expect caption(tab) == "Verse 3: “sky” lands on Dot."
  expect tab.texts(css(".kid.pointed")) == ["Dot"] and tab.texts(css(".yard .spoken")) == ["sky"]
  expect tab.texts(css(".kid.aside")) == ["Ben", "Eli"]
  tab.hover(css("h1"))
  expect tab.count(css(".kid.aside")) == 0
}

test "pointing at a word shows who would go out instead" {
  tab = open_tab("/")
  tab.hover(word(2, 0))
  expect tab.texts(css(".would-be")) == ["Cleo", "Ben", "Fay", "Ada", "Dot"]
  expect tab.count(css("#verse-1 .would-be")) == 0 and tab.count(css(".cheat")) == 0
}

test "after a win the sides line up in order, with Dot crowned between them" {
  tab = open_tab("/")
  tab.click(word(2, 0))
  expect ["eli", "ben", "ada"].map(name => spot(tab, name)) == ["54 232", "54 315", "54 398"]
  expect ["cleo", "fay"].map(name => spot(tab, name)) == ["546 232", "546 315"]
  expect tab.texts(css(".kid.captain")) == ["Dot"] and tab.count(css(".confetti")) == 1
}

test "the children stand clockwise, and the arrow points at the one who's counted" {
  tab = open_tab("/")
  expect ["ada", "ben", "cleo", "fay"].map(name => spot(tab, name))
    == ["221 466", "142 336", "221 206", "458 336"]

  // Ben is three quarters of a turn from the back.
  tab.hover(word(1, 1))
  expect tab.attribute(css(".pointer"), "style") == "rotate: 0.75turn;"
}

test "a skipped child fades, and is named in the caption" {
  tab = open_tab("/?playtime=2")
  tab.click(word(1, 2))

  // The simulated browser has no layout, so it doesn't know that the word has left the pointer.
  tab.hover(css("h1"))
  wait(1s)
  tab.hover(word(1, 2))
  expect caption(tab) == "Verse 1: “pear” skips Cleo and lands on Eli."
  expect tab.texts(css(".kid.unseen")) == ["Cleo"]
}
