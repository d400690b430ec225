// What the tests share.
import codec
import sha256
import test_tabs { BrowserTab, css }
import ./levels { Level }

// The names down the side of the chart: who goes out in each verse, and then the captain.
pub fn outs(tab: BrowserTab) -> Text { tab.texts(css(".outcome b")).join(" ") }

// Verses are numbered from 1, as on the page, and words from 0.
pub fn word(verse: Int, index: Int) -> Text { css("#verse-{verse}-word-{index}") }

pub fn advice(tab: BrowserTab) -> Text { tab.texts(css(".advice")).join(" ") }

pub fn caption(tab: BrowserTab) -> Text { tab.texts(css(".caption")).join(" ") }

// All that a level's address stands for, and that gives its saved cheats their meaning.
pub fn summary(level: Level) -> Text {
  setup = level.puzzle.setup
  wishes = setup.wishes.map(
    wish => wish.seats().map(seat => "{seat}").join(if wish is :friends(_) { "+" } else { "/" })
  )

  [
    "{level.key()}: {level.rhyme.text} ({setup.words})",
    "Dot {setup.smallest} of {setup.children}",
    wishes.join(" "),
    "pocket {setup.pocket.extra} {setup.pocket.skip} {setup.pocket.reverse}",
    "watched [{setup.watched.map(verse => "{verse}").join(" ")}]",
  ].join(", ")
}

pub fn fingerprint(levels: [Level]) -> Text {
  codec.hex(sha256.sha256(levels.map(summary).join("\n"))[..8])
}
