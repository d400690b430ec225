// Asking Miss Finch to watch a verse.
import test_tabs { BrowserTab, css, open_tab, wait }
import ./helpers {
  advice, ask, is_won, link_to, mark, open_window, outs, pocket, press_tab_until, rigged, solved,
  watched, word,
}
import ./samples { crowd }

with test_tabs

// Returns the hints that were given.
fn follow_two_hints(tab: BrowserTab) -> List<Text> {
  var given = List<Text>()
  for _ in 0..2 {
    tab.click("Hint")
    given.push(advice(tab).cut('.').0)
    tab.click("Hint")
    tab.click(css(".ringed"))
  }

  given
}

test "asking takes a cheat out of a win, which stays solved and can be won another way" {
  tab = open_tab("/?playtime=5")
  mark(tab, :extra, 2, 0)
  mark(tab, :skip, 4, 1)
  expect outs(tab) == "Eli Fay Ada Ben Cleo Dot" and is_won(tab)
  tab.click(ask(2))
  expect pocket(tab) == "Extra word 1 left, Skip a child 0 left" and rigged(tab) == ["4"]
  expect not is_won(tab) and solved(tab) == ["5"]
  mark(tab, :extra, 1, 0)
  mark(tab, :skip, 3, 0)
  expect outs(tab) == "Fay Eli Cleo Ada Ben Dot" and is_won(tab)
}

test "a win that has no cheat in the asked verse stands, and one that asking spoils stays solved" {
  tab = open_tab("/?playtime=5")
  mark(tab, :extra, 2, 0)
  mark(tab, :skip, 4, 1)
  tab.click(ask(5))
  expect watched(tab) == ["5"] and is_won(tab)
  tab.click(ask(2))
  tab.reload()
  expect rigged(tab) == ["4"] and solved(tab) == ["5"]
}

test "a verse that's asked for plays like any watched verse, and the hints go by it" {
  tab = open_tab("/?playtime=5")
  honest = outs(tab)
  expect tab.count(css(".teacher")) == 0 and tab.attribute(ask(2), "aria-pressed") == "false"
  tab.click(ask(2))
  expect outs(tab) == honest and watched(tab) == ["2"] and tab.count(css(".teacher")) == 1
  expect tab.attribute(ask(2), "aria-pressed") == "true"
  tab.hover(word(2, 0))
  expect tab.count(css(".teacher.watching")) == 1 and tab.count(css(".would-be")) == 0
  tab.click(word(2, 0))
  expect rigged(tab).is_empty() and tab.is_visible("Not now! Miss Finch is watching verse 2.")
  expect follow_two_hints(tab) == ["Try an extra word in verse 1", "Try a skip in verse 3"]
  expect is_won(tab) and solved(tab) == ["5"]
}

test "Miss Finch watches several verses beside the puzzle's own, and looks away from one at a time" {
  tab = open_tab("/?playtime=6")
  expect tab.texts(css(".ask")) == ["1", "2", "3", "4", "5"]
  tab.click(ask(2))
  tab.click(ask(3))
  expect watched(tab) == ["2", "3", "6"]
  expect follow_two_hints(tab) == ["Try a turn in verse 1", "Try an extra word in verse 4"]
  expect outs(tab) == "Ben Ada Fay Gus Eli Cleo Dot" and is_won(tab)
  tab.click(ask(3))
  mark(tab, :extra, 3, 0)
  mark(tab, :extra, 2, 0)
  expect watched(tab) == ["2", "6"] and rigged(tab) == ["1", "3"]
}

test "Undo takes back asking Miss Finch, and Rub out clears only the cheats" {
  tab = open_tab("/?playtime=5")
  mark(tab, :extra, 2, 0)
  tab.click(ask(2))
  tab.click("Undo")
  expect watched(tab).is_empty() and rigged(tab) == ["2"]
  expect rigged(open_tab("/?playtime=5")) == ["2"]
  tab.click(ask(2))
  mark(tab, :extra, 1, 0)
  tab.click("Rub out")
  expect watched(tab) == ["2"] and rigged(tab).is_empty()
  tab.click(ask(2))
  expect watched(tab).is_empty() and rigged(tab).is_empty() and tab.count(css(".teacher")) == 0
  tab.click("Undo")
  expect watched(tab) == ["2"]
}

test "a hint goes when Miss Finch is asked, looks away, or has either undone" {
  tab = open_tab("/?playtime=5")
  for target in [ask(2), ask(2), "Undo", "Undo"] {
    tab.click("Hint")
    expect tab.count(css(".hinted")) == 1
    tab.click(target)
    expect tab.count(css(".hinted")) == 0
  }
}

test "what's asked is no part of the address or the save, and ends with the visit" {
  tab = open_tab("/?playtime=5")
  tab.click(ask(2))
  expect tab.stored(:local, "progress") is none
  mark(tab, :extra, 1, 0)
  expect tab.address() == "/?playtime=5"
  expect tab.stored(:local, "progress")
    == `{"solved":[],"marked":{"playtime-5":[{"verse":0,"word":0,"trick":"extra"}]},"opened":[]}`
  tab.reload()
  expect rigged(tab) == ["1"] and watched(tab).is_empty()
  tab.click(ask(2))
  tab.click("6. Miss Finch looks up")
  expect watched(tab) == ["6"]
  tab.click("5. A pocketful")
  expect rigged(tab) == ["1"] and watched(tab).is_empty() and tab.is_disabled("Undo")
}

test "the maker starts with just the verses that a playtime has Miss Finch watch" {
  tab = open_tab("/?playtime=6")
  tab.click(ask(2))
  tab.click("Make your own")
  expect tab.texts(css("#maker-watched label:has(:checked)")) == ["Verse 6"]
}

test "Miss Finch won't watch the verse that every win needs, and nothing changes" {
  tab = open_tab("/?playtime=1")
  tab.click(word(2, 0))
  tab.click(ask(2))
  expect tab.is_visible("If Miss Finch watched verse 2, this puzzle couldn’t be won.")
  expect watched(tab).is_empty() and tab.attribute(ask(2), "aria-pressed") == "false"
  expect is_won(tab)
  tab.click("Undo")
  expect rigged(tab).is_empty() and tab.is_disabled("Undo")
}

test "Miss Finch won't watch two verses that leave no win, though she would watch either" {
  tab = open_tab("/?playtime=5")
  tab.click(ask(2))
  tab.click(ask(1))
  expect tab.is_visible("If Miss Finch watched verse 1 too, this puzzle couldn’t be won.")
  expect watched(tab) == ["2"]
  tab.click(ask(2))
  tab.click(ask(1))
  expect watched(tab) == ["1"]
}

test "the verses' buttons fit any screen, are big enough for a finger, and cover no word" {
  set_time_limit(120s)
  (address, numbers) = each(("/?playtime=12", "1 2 4 5 6 7"), (link_to(crowd), "1 2 3 4 5 6 7 8"))
  tab = open_tab(address)
  tab.click(ask(2))
  expect tab.texts(css(".ask")).join(" ") == numbers and watched(tab).has("2")
  for width in [320, 640, 641, 1009] {
    tab.resize(width, 640)
    wait(1s)
    expect not tab.overflows_horizontally(css("html"))
    words = tab.bounding_boxes(css(".word"))
    for button in tab.bounding_boxes(css(".ask")) {
      expect button.x >= 0.0 and button.width >= 24.0 and button.height >= 24.0
      expect not words.any(box => box.overlaps(button))
    }
  }
}

test "a tap asks Miss Finch, and another has her look away" {
  tab = open_window("/?playtime=12", (320, 640), has_touch: true)
  tab.tap(ask(2))
  expect watched(tab) == ["2", "3", "8"]
  tab.tap(ask(2))
  expect watched(tab) == ["3", "8"]
}

test "the keyboard alone asks Miss Finch, and has her look away" {
  tab = open_tab("/?playtime=12")
  tab.resize(320, 640)
  press_tab_until(tab, ask(2))
  tab.press("enter")
  expect watched(tab) == ["2", "3", "8"] and tab.is_focused(ask(2))
  tab.press("space")
  expect watched(tab) == ["3", "8"] and tab.is_focused(ask(2))
}
