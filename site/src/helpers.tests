// How the page tests open the page, play it and read it back.
import test_tabs { BrowserTab, css, role }
import ./entries { Entries }
import ./verse { Trick }

// The names down the side of the chart: who goes out in each verse, and then the captain.
pub fn outs(tab: BrowserTab) -> Text { tab.texts(css(".outcome b")).join(" ") }

// Verses are numbered from 1, as on the page, and words from 0.
pub fn word(verse: Int, index: Int) -> Text { css("#verse-{verse}-word-{index}") }

pub fn advice(tab: BrowserTab) -> Text { tab.texts(css(".advice")).join(" ") }

pub fn caption(tab: BrowserTab) -> Text { tab.texts(css(".caption")).join(" ") }

pub fn link_to(entries: Entries) -> Text { "/?own#{entries.code()}" }

pub fn title(tab: BrowserTab) -> Text { tab.texts(css(".story h2")).join("") }

pub fn pocket(tab: BrowserTab) -> Text { tab.texts(css(".trick")).join(", ") }

pub fn mark(tab: BrowserTab, trick: Trick, verse: Int, index: Int) {
  tab.click(css("#trick-{trick.name}"))
  tab.click(word(verse, index))
}

// The button that asks Miss Finch to watch a verse, or to look away again.
pub fn ask(verse: Int) -> Text { role(:button, "Ask Miss Finch to watch verse {verse}") }

// The numbers of the verses that she's watching.
pub fn watched(tab: BrowserTab) -> List<Text> { tab.texts(css(".watched .number")) }

// The numbers of the verses that have a cheat.
pub fn rigged(tab: BrowserTab) -> List<Text> { tab.texts(css(".verse:has(.cheat) .number")) }

pub fn solved(tab: BrowserTab) -> List<Text> { tab.texts(css(".solved")) }

pub fn win_our_street(tab: BrowserTab) {
  mark(tab, :skip, 2, 0)
  mark(tab, :extra, 4, 0)
}
