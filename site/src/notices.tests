// Where notices show.
import test_tabs { BrowserTab, css, wait }
import ./helpers { ask, mark_solution, open_window, phone, rigged, small_phone, word }
import ./playtimes

with test_tabs

// The toasts, and any message that Stet shows by itself.
const notices = css(".toast, #notices > *")

fn expect_clear_of_the_tricks(tab: BrowserTab) {
  dock = tab.bounding_box(css(".dock"))
  for notice in tab.bounding_boxes(notices) { expect not notice.overlaps(dock) }
}

fn expect_undo_in_reach(tab: BrowserTab, notice: Str) {
  wait(1s)
  expect tab.has_text(notices, notice) and rigged(tab) == ["1"]
  expect_clear_of_the_tricks(tab)
  tab.tap("Undo")
  expect rigged(tab).is_empty()
}

test "on a phone, Miss Finch's refusal leaves Undo in reach" {
  tab = open_window("/?playtime=1", each(phone, small_phone), has_touch: true)
  tab.tap(word(1, 0))
  tab.tap(ask(2))
  expect_undo_in_reach(tab, "If Miss Finch watched verse 2")
}

test "on a phone, Miss Finch's Not now leaves Undo in reach" {
  tab = open_window("/?playtime=6", each(phone, small_phone), has_touch: true)
  tab.tap(word(1, 0))
  tab.press_in(word(6, 0), "enter")
  expect_undo_in_reach(tab, "Not now!")
}

test "on a phone, the notice that storage is full leaves Undo in reach" {
  tab = open_window("/?playtime=1", each(phone, small_phone), has_touch: true)
  tab.set_storage_full(true)
  tab.tap(word(1, 0))
  expect_undo_in_reach(tab, "Your changes couldn't be saved on this device.")
}

// In one column the tricks leave the foot of the window with the chart's end, and pass its top.
test "in any window, however it's scrolled, notices are in sight and clear of the tricks" {
  set_time_limit(120s)
  (width, height) = each((320, 300), (320, 568), (800, 300), (1008, 500), (1009, 300), (1280, 400))
  tab = open_window("/?playtime=12", (width, height))
  tab.set_storage_full(true)

  // A win has the tallest advice, and there are as many notices as can show at once.
  mark_solution(tab, playtimes.all[11])
  for verse in [8, 8, 3] { tab.press_in(word(verse, 0), "enter") }
  wait(1s)
  expect tab.count(notices) == 4
  tab.scroll_by(css("html"), 0.0, -9999.0)
  var top = 1.0
  while top != tab.bounding_box(css(".page")).y {
    top = tab.bounding_box(css(".page")).y
    expect_clear_of_the_tricks(tab)
    newest = tab.bounding_box(css(".toast", showing: "verse 3"))
    expect 0.0 <= newest.x and newest.x + newest.width <= F64(width)
    expect 0.0 <= newest.y and newest.y + newest.height <= F64(height)
    tab.scroll_by(css("html"), 0.0, 40.0)
  }

  expect top < 0.0
}

test "the notice that storage is full hides no other, and stays until it's dismissed" {
  tab = open_window("/?playtime=1", each(phone, small_phone), has_touch: true)
  tab.set_storage_full(true)
  tab.tap(word(1, 0))
  wait(1m)
  tab.tap(ask(2))
  wait(1s)
  boxes = tab.bounding_boxes(notices)
  expect boxes.size == 2 and not boxes[0].overlaps(boxes[1])
  wait(1m)
  tab.press("tab")
  tab.tap("Dismiss")
  tab.tap(word(1, 1))
  expect not tab.is_visible(notices)
}
