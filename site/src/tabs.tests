// What one tab sees of another's play. saving.tests has what they do when storage is full.
import test_tabs { BrowserTab, css, open_tab }
import ./helpers {
  ask, go_to, is_won, link_to, mark, outs, pocket, rigged, saved_by, solved, watched, word,
}
import ./samples { street }
import ./verse { Trick }

with test_tabs

test "two tabs don't lose each other's wins" {
  (first, second) = (open_tab("/?playtime=1"), open_tab("/?playtime=3"))
  first.click(word(2, 0))
  second.click(word(2, 1))
  first.reload()
  expect first.texts(css(".solved")) == ["1", "3"]
}

test "a cheat in a tab that was left open doesn't erase those marked in another" {
  (busy, idle) = (open_tab("/?playtime=12"), open_tab("/?playtime=12"))
  busy.click(word(1, 0))
  busy.click(word(2, 0))
  idle.click(css("#trick-skip"))
  idle.click(word(4, 0))
  busy.reload()
  expect rigged(busy) == ["1", "2", "4"]
}

test "Undo doesn't erase the cheats that another tab has marked since" {
  first = open_tab("/?playtime=12")
  first.click(word(1, 0))
  second = open_tab("/?playtime=12")
  second.click(word(2, 0))
  first.press("ctrl+z")
  second.reload()
  expect rigged(second) == ["1", "2"]
}

test "Ctrl+Z with nothing to undo doesn't save over another tab's cheats" {
  (idle, busy) = (open_tab("/?playtime=1"), open_tab("/?playtime=1"))
  busy.click(word(5, 0))
  idle.press("ctrl+z")
  busy.reload()
  expect outs(busy) == "Eli Ben Ada Cleo Fay Dot"
}

test "play on another level leaves a tab its Undo and its hint" {
  (first, second) = (open_tab("/?playtime=12"), open_tab("/?playtime=1"))
  first.click(word(1, 0))
  first.click("Hint")
  second.click(word(2, 0))
  expect first.count(css(".hinted")) == 1 and not first.is_disabled("Undo")
}

test "two tabs on one own puzzle show the same cheats, and list it once" {
  (first, second) = (open_tab(link_to(street)), open_tab(link_to(street)))
  mark(first, :skip, 2, 0)
  mark(second, :extra, 4, 0)
  expect is_won(first) and saved_by(first).opened == [street.code()]
}

fn open_twice() -> (BrowserTab, BrowserTab) { (open_tab("/?playtime=5"), open_tab("/?playtime=5")) }

test "two tabs share their cheats, but not what they've asked" {
  (asker, other) = open_twice()
  mark(other, :extra, 2, 0)
  asker.click(ask(2))
  expect rigged(other).is_empty() and watched(other).is_empty()
  mark(other, :skip, 3, 0)
  expect rigged(asker) == ["3"] and watched(asker) == ["2"]
}

test "another tab's cheat in a verse that's asked for is left out here, and isn't lost" {
  (asker, other) = open_twice()
  asker.click(ask(2))
  asker.click(ask(4))
  mark(other, :extra, 2, 0)
  mark(other, :skip, 4, 1)
  expect rigged(asker).is_empty() and not is_won(asker) and solved(asker) == ["5"]
  expect watched(asker) == ["2", "4"] and asker.is_disabled("Undo")
  asker.click(ask(2))
  expect rigged(asker) == ["2"] and rigged(other) == ["2", "4"]
  asker.click("Undo")
  expect rigged(asker).is_empty() and rigged(other) == ["2", "4"]
  asker.click(ask(4))
  asker.click(ask(2))
  expect is_won(asker) and is_won(other)
}

test "a tab's next cheat replaces another tab's that it had left out" {
  (asker, other) = open_twice()
  asker.click(ask(2))
  mark(other, :extra, 2, 0)
  expect rigged(asker).is_empty()
  mark(asker, :skip, 3, 0)
  expect rigged(other) == ["3"] and pocket(other) == "Extra word 1 left, Skip a child 0 left"
  expect rigged(asker) == ["3"]
  asker.click(ask(2))
  expect watched(asker).is_empty() and rigged(asker) == ["3"]
}

test "another tab's change ends the hint, even in a verse that this one leaves out" {
  (asker, other) = open_twice()
  asker.click(ask(2))
  asker.click("Hint")
  expect asker.count(css(".hinted")) == 1
  mark(other, :extra, 2, 0)
  expect asker.count(css(".hinted")) == 0
}

test "while another tab's cheat is left out, play on another level still leaves a tab its Undo" {
  (asker, other) = open_twice()
  asker.click(ask(2))
  mark(other, :extra, 2, 0)
  asker.click(ask(5))
  open_tab("/?playtime=1").click(word(2, 0))
  expect solved(asker) == ["1"]
  asker.click("Undo")
  expect watched(asker) == ["2"] and rigged(other) == ["2"]
}

type Move = pick(verse: u8, trick: Trick) | rub_out | undo | press_ask(verse: u8) | switch_level
type MoveWithoutAsking = Move where it is not :press_ask(_)
type MoveOnOneLevel = Move where it != :switch_level

fn make_move(tab: BrowserTab, move: Move) {
  match move {
    :pick(verse, trick) => {
      tab.press("{Int(trick) + 1}")
      tab.press_in(word(1 + Int(verse) % 5, 0), "enter")
    }
    :rub_out => if not tab.is_disabled("Rub out") { tab.click("Rub out") }
    :undo => tab.press("ctrl+z")
    :press_ask(verse) => tab.click(ask(1 + Int(verse) % 5))
    :switch_level => go_to(tab, if tab.address() == "/?playtime=4" { 5 } else { 4 })
  }
}

test "whatever two tabs do, each shows the cheats that were last seen on its level" (
  moves: [(Bool, MoveWithoutAsking); 8],
) {
  set_time_limit(120s)
  tabs = [open_tab("/?playtime=4"), open_tab("/?playtime=4")]
  var open = [4, 4], last_seen = Map<Int, List<Text>>()
  for (is_second, move) in moves {
    mover = Int(is_second)
    make_move(tabs[mover], move)
    if move == :switch_level {
      open[mover] = if open[mover] == 4 { 5 } else { 4 }
    } else {
      last_seen[open[mover]] = rigged(tabs[mover])
    }

    for index, each_tab in tabs {
      expect rigged(each_tab) == (last_seen.get(open[index]) else [])
    }
  }
}

test "whatever two tabs do, each shows the saved cheats outside the verses that it asked for" (
  moves: [(Bool, MoveOnOneLevel); 10],
) {
  set_time_limit(240s)
  (first, second) = open_twice()
  for (is_second, move) in moves {
    (tab, other) = if is_second { (second, first) } else { (first, second) }
    (others_verses, wins) = (watched(other), solved(tab))
    make_move(tab, move)
    expect watched(other) == others_verses and wins.all(win => solved(tab).has(win))
    saved = saved_verses(tab)
    for each_tab in [tab, other] {
      expect rigged(each_tab) == saved.filter(verse => not watched(each_tab).has(verse))
    }
  }
}

// The numbers of the verses that have a cheat in the save.
fn saved_verses(tab: BrowserTab) -> List<Text> {
  save = tab.stored(:local, "progress") else ""
  [1, 2, 3, 4, 5].filter(verse => save.contains("\"verse\":{verse - 1}")).map(verse => "{verse}")
}
