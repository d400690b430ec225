// Where notices show.
import test_tabs { BrowserTab, css, open_blank_tab, wait }
import ./helpers { ask, rigged, word }

with test_tabs

// The toasts, and any message that Stet shows by itself.
const notices = css(".toast, #notices > *")

fn expect_clear_of_the_tricks(tab: BrowserTab) {
  dock = tab.bounding_box(css(".dock"))
  for notice in tab.bounding_boxes(notices) { expect not notice.overlaps(dock) }
}

fn open_phone(address: Str) -> BrowserTab {
  (width, height) = each((390, 800), (320, 568))
  tab = open_blank_tab()
  tab.add_touch_screen()
  tab.resize(width, height)
  tab.visit(address)
  tab
}

fn expect_undo_in_reach(tab: BrowserTab, notice: Str) {
  wait(1s)
  expect tab.has_text(notices, notice) and rigged(tab) == ["1"]
  expect_clear_of_the_tricks(tab)
  tab.tap("Undo")
  expect rigged(tab).is_empty()
}

test "on a phone, Miss Finch's refusal leaves Undo in reach" {
  tab = open_phone("/?playtime=1")
  tab.tap(word(1, 0))
  tab.tap(ask(2))
  expect_undo_in_reach(tab, "If Miss Finch watched verse 2")
}

test "so does her Not now" {
  tab = open_phone("/?playtime=6")
  tab.tap(word(1, 0))
  tab.press_in(word(6, 0), "enter")
  expect_undo_in_reach(tab, "Not now!")
}

test "so does the notice that storage is full" {
  tab = open_phone("/?playtime=1")
  tab.set_storage_full(true)
  tab.tap(word(1, 0))
  expect_undo_in_reach(tab, "Your changes couldn't be saved on this device.")
}
