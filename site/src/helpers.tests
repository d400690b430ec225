// What the page tests share.
import test_tabs { BrowserTab, css }

// The names down the side of the chart: who goes out in each verse, and then the captain.
pub fn outs(tab: BrowserTab) -> Text { tab.texts(css(".outcome b")).join(" ") }

// Verses are numbered from 1, as on the page, and words from 0.
pub fn word(verse: Int, index: Int) -> Text { css("#verse-{verse}-word-{index}") }

pub fn advice(tab: BrowserTab) -> Text { tab.texts(css(".advice")).join(" ") }

pub fn caption(tab: BrowserTab) -> Text { tab.texts(css(".caption")).join(" ") }
