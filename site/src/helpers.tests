// How the page tests open the page, play it and read it back.
import json
import test_tabs { BrowserTab, css, in_row, open_blank_tab, role }
import ./entries { Entries }
import ./levels { Level }
import ./playtimes
import ./progress { Progress, key_of, read_progress }
import ./verse { Trick }
import ./wording { trick_title }

// A window's width and height.
pub type WindowSize = (Int, Int)

pub const phone = (390, 800)
pub const small_phone = (320, 568)

// The window has its size before the page loads.
pub fn open_window(address: Str, size: WindowSize, has_touch: Bool = false) -> BrowserTab {
  tab = open_blank_tab()
  if has_touch { tab.add_touch_screen() }
  tab.resize(size.0, size.1)
  tab.visit(address)
  tab
}

pub fn open_with_save(save: Str, address: Str, browser: Str = "tab") -> BrowserTab {
  tab = open_blank_tab(browser: browser)
  tab.store(:local, "progress", save)
  tab.visit(address)
  tab
}

// The browser has won this many playtimes, from the first on.
pub fn open_after_winning(wins: Int, address: Str, browser: Str = "tab") -> BrowserTab {
  keys = playtimes.all[..wins].map(level => key_of(level.id))
  open_with_save(`{"solved": ` + json.encode(keys) + "}", address, browser: browser)
}

// The names down the side of the chart: who goes out in each verse, and then the captain.
pub fn outs(tab: BrowserTab) -> Text { tab.texts(css(".outcome b")).join(" ") }

// Verses are numbered from 1, as on the page, and words from 0.
pub fn word(verse: Int, index: Int) -> Text { css("#verse-{verse}-word-{index}") }

pub fn advice(tab: BrowserTab) -> Text { tab.texts(css(".advice")).join(" ") }

pub fn is_won(tab: BrowserTab) -> Bool { advice(tab).starts_with("Rigged!") }

pub fn caption(tab: BrowserTab) -> Text { tab.texts(css(".caption")).join(" ") }

pub fn link_to(entries: Entries) -> Text { "/?own#{entries.code()}" }

pub fn title(tab: BrowserTab) -> Text { tab.texts(css(".story h2")).join("") }

pub fn pocket(tab: BrowserTab) -> Text { tab.texts(css(".trick")).join(", ") }

pub fn mark(tab: BrowserTab, trick: Trick, verse: Int, index: Int) {
  tab.click(css("#trick-{trick.name}"))
  tab.click(word(verse, index))
}

// The button that asks Miss Finch to watch a verse, or to look away again.
pub fn ask(verse: Int) -> Text { role(:button, "Ask Miss Finch to watch verse {verse}") }

// The numbers of the verses that she's watching.
pub fn watched(tab: BrowserTab) -> List<Text> { tab.texts(css(".watched .number")) }

// The numbers of the verses that have a cheat.
pub fn rigged(tab: BrowserTab) -> List<Text> { tab.texts(css(".verse:has(.cheat) .number")) }

pub fn solved(tab: BrowserTab) -> List<Text> { tab.texts(css(".solved")) }

pub fn win_our_street(tab: BrowserTab) {
  mark(tab, :skip, 2, 0)
  mark(tab, :extra, 4, 0)
}

pub fn mark_solution(tab: BrowserTab, level: Level) {
  for cheat in level.puzzle.solution { mark(tab, cheat.trick, cheat.verse + 1, cheat.word) }
}

// Asks for the very word, and picks it, by the keys.
pub fn follow_hint(tab: BrowserTab) {
  tab.press("h")
  tab.press("h")
  tab.press_in(css(".ringed"), "enter")
}

pub fn press_tab_until(tab: BrowserTab, target: Str) {
  for _ in 0..40 {
    if not tab.is_focused(target) { tab.press("tab") }
  }
}

pub fn says_link_is_broken(tab: BrowserTab) -> Bool {
  tab.is_visible("That link doesn’t lead to a puzzle.")
}

// Whether all of the target is in the window, below the chart's heads and clear of the tricks.
// Those are above the heads in two columns, and at the foot of the chart in one.
pub fn is_in_sight(tab: BrowserTab, target: Str, window: WindowSize) -> Bool {
  box = tab.bounding_box(target)
  (heads, dock) = (tab.bounding_box(css(".heads")), tab.bounding_box(css(".dock")))
  floor = if dock.y < heads.y and not dock.overlaps(box) { F64(window.1) } else { dock.y }
  0.0 <= heads.y
    and heads.y + heads.height <= box.y
    and box.y + box.height <= min(floor, F64(window.1))
}

pub fn go_to(tab: BrowserTab, playtime: Int) {
  tab.click(css(".hopscotch a:nth-child({playtime})"))
}

pub fn saved_by(tab: BrowserTab) -> Progress {
  read_progress(tab.stored(:local, "progress") else "\{}") else panic("unreadable")
}

// Opens the maker, and enters everything as a player would.
pub fn enter(tab: BrowserTab, entries: Entries) {
  tab.click("Make your own")
  tab.type("Title", entries.title)
  while tab.count(css(".group")) > 0 { tab.click("Remove wish 1") }
  while tab.count(css(".child")) > entries.names.size { tab.click("Remove child 1") }
  while tab.count(css(".child")) < entries.names.size { tab.click("Add a child") }
  for seat, name in entries.names { tab.type("Name {seat + 1}", name) }
  if entries.smallest is some(seat) { tab.click("Child {seat + 1} is the smallest") }
  tab.type("Rhyme", entries.rhyme)
  for index, wish in entries.wishes {
    tab.click("Add a wish")
    tab.type("Kind of wish {index + 1}", wish.bond.name)
    for seat in wish.seats { tab.click(in_row("Wish {index + 1}", entries.names[seat])) }
  }

  for verse in 0..entries.names.size - 1 {
    set_tick(tab, "Verse {verse + 1}", entries.watched.has(verse))
  }

  for trick in Trick.all {
    set_tick(tab, role(:checkbox, trick_title(trick)), entries.tricks.has(trick))
  }
}

fn set_tick(tab: BrowserTab, target: Str, is_ticked: Bool) {
  if tab.is_checked(target) != is_ticked { tab.click(target) }
}

pub fn make(tab: BrowserTab, entries: Entries) {
  enter(tab, entries)
  tab.click("Play it")
}
