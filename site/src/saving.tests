// What outlasts a reload, and what happens while storage is full.
import test_tabs { BrowserTab, css, open_blank_tab, open_tab }
import ./helpers {
  ask, go_to, is_won, link_to, mark, outs, rigged, saved_by, solved, title, win_our_street, word,
}
import ./samples { awkward, renamed, street }

with test_tabs

test "cheats are kept through a reload, and a visit to another level" {
  tab = open_tab("/?playtime=1")
  tab.click(word(5, 0))
  tab.click("12. The last day of term")
  expect tab.count(css(".cheat")) == 0 and tab.is_disabled("Undo")
  tab.back()
  expect outs(tab) == "Eli Ben Ada Cleo Fay Dot"
  tab.reload()
  expect outs(tab) == "Eli Ben Ada Cleo Fay Dot"
}

test "a level stays solved when it's rubbed out, and the next visit opens the one after" {
  tab = open_tab("/")
  tab.click(word(2, 0))
  tab.click("Rub out")
  expect title(tab) == "One little um" and tab.texts(css(".solved")) == ["1"]
  tab.reload()
  expect title(tab) == "One little um"
  tab.visit("/")
  expect title(tab) == "Didn’t see you there"
}

test "a playtime and a surprise with the same number keep their own cheats" {
  tab = open_tab("/?playtime=4")
  tab.click(word(1, 0))
  tab.visit("/?surprise=4")
  expect tab.count(css(".cheat")) == 0
  tab.click(word(2, 0))
  tab.visit("/?playtime=4")
  expect tab.count(css(".cheat")) == 1 and tab.count(css("#verse-1 .cheat")) == 1
  expect tab.count(css(".solved")) == 0
}

test "own puzzles that differ in anything share no cheats and no win" {
  other = each(
    Entries { ..street, title: "our street" },
    renamed(street, "Tom", "Tim"),
    Entries { ..street, rhyme: street.rhyme + "!" },
    Entries { ..street, wishes: street.wishes.reversed() },
    Entries { ..street, watched: [4] },
    Entries { ..street, tricks: [:extra, :skip] },
  )
  tab = open_tab(link_to(street))
  win_our_street(tab)
  tab.visit(link_to(other))
  expect tab.address() == link_to(other) and rigged(tab).is_empty()
  mark(tab, :skip, 1, 0)
  tab.visit(link_to(street))
  expect rigged(tab) == ["2", "4"] and is_won(tab)
  expect saved_by(tab).solved == [key_of(:own(street))]
  expect saved_by(tab).opened == [street.code(), other.code()]
}

test "a move lists its own puzzle again, if another tab has dropped the list" {
  tab = open_tab(link_to(street))
  tab.store(:local, "progress", `{"solved":["playtime-2"],"marked":{}}`)
  expect saved_by(tab).opened.is_empty()
  mark(tab, :skip, 2, 0)
  expect saved_by(tab).opened == [street.code()]
}

test "an open tab keeps its wins if the save is spoiled, but not if it's cleared" {
  tab = open_tab("/?playtime=1")
  tab.click(word(2, 0))
  tab.store(:local, "progress", "spoiled")
  tab.click(word(5, 0))
  tab.reload()
  expect solved(tab) == ["1"]
  tab.store(:local, "progress", none)
  expect solved(tab).is_empty() and rigged(tab).is_empty()
}

fn says_it_cannot_save(tab: BrowserTab) -> Bool {
  tab.has_text(css("body"), "Your changes couldn't be saved on this device.")
}

test "play on another level leaves a tab the cheats that it couldn't save" {
  (first, second) = (open_tab("/?playtime=12"), open_tab("/?playtime=1"))
  first.set_storage_full(true)
  first.click(word(1, 0))
  first.set_storage_full(false)
  second.click(word(2, 0))
  expect rigged(first) == ["1"]
}

test "once there's room, a tab saves its cheats again, though another has saved meanwhile" {
  (first, second) = (open_tab("/?playtime=12"), open_tab("/?playtime=1"))
  first.set_storage_full(true)
  first.click(word(1, 0))
  expect says_it_cannot_save(first)
  first.set_storage_full(false)
  second.click(word(2, 0))
  first.click(word(2, 0))
  expect not says_it_cannot_save(first)
  first.reload()
  expect rigged(first) == ["1", "2"] and solved(first) == ["1"]
}

test "a win that there was no room for is saved with the next change, on any level" {
  (first, second) = (open_tab("/?playtime=3"), open_tab("/?playtime=1"))
  first.set_storage_full(true)
  first.click(word(2, 1))
  first.set_storage_full(false)
  second.click(word(2, 0))
  go_to(first, 4)
  first.click(word(1, 0))
  first.reload()
  second.reload()
  expect solved(first) == ["1", "3"] and solved(second) == ["1", "3"]
  expect rigged(first) == ["1"]
}

test "asking loses no win that there was no room to save" {
  tab = open_tab("/?playtime=5")
  tab.set_storage_full(true)
  mark(tab, :extra, 2, 0)
  mark(tab, :skip, 4, 1)
  tab.set_storage_full(false)
  tab.click(ask(2))
  tab.reload()
  expect solved(tab) == ["5"] and rigged(tab) == ["4"]
}

test "an own puzzle that there was no room for is saved later, beside another tab's" {
  first = open_blank_tab()
  first.set_storage_full(true)
  first.visit(link_to(street))
  win_our_street(first)
  expect says_it_cannot_save(first)
  first.set_storage_full(false)
  second = open_tab(link_to(awkward))
  second.click(word(1, 1))
  go_to(first, 4)
  first.click(word(1, 0))
  expect saved_by(first).opened == [awkward.code(), street.code()]
  expect saved_by(first).solved == [awkward, street].map(entries => key_of(:own(entries)))
  second.visit(link_to(street))
  expect rigged(second) == ["2", "4"]
}

test "if two tabs change one level's cheats, the later save stands" {
  (first, second) = (open_tab("/?playtime=12"), open_tab("/?playtime=12"))
  first.set_storage_full(true)
  first.click(word(1, 0))
  first.set_storage_full(false)
  second.click(word(2, 0))
  expect rigged(first) == ["2"]
  first.click(word(4, 0))
  second.reload()
  expect rigged(second) == ["2", "4"]
}

test "a tab keeps a save that it never heard of, apart from the level that it then changes" {
  tab = open_tab("/?playtime=12")
  tab.set_storage_full(true)
  tab.click(word(1, 0))
  tab.set_storage_full(false)
  cheats = `[{"verse":3,"word":0,"trick":"extra"}]`
  marked = `"marked":{"playtime-4":` + cheats + `,"playtime-12":` + cheats + "}"
  tab.store(:local, "progress", `{"solved":["playtime-2"],` + marked + "}", is_heard: false)
  tab.click(word(2, 0))
  tab.reload()
  expect rigged(tab) == ["1", "2"] and solved(tab) == ["2"]
  go_to(tab, 4)
  expect rigged(tab) == ["4"]
}

// Playtimes 1 and 3 each have one cheat, and it wins on the second word of verse 2.
type Step = cheat_with_room(wins: Bool) | cheat_when_full(wins: Bool) | switch_level | reload

// Cheats and wins by playtime, either in the browser or waiting in a tab.
data Pile { cheats: Map<Int, List<Text>> = Map(), wins: List<Text> = [] }

fn Pile.holds(self, other: Pile) -> Bool {
  other.wins.all(win => @wins.has(win))
    and other.cheats.all((playtime, cheats) => @cheats.get(playtime) == cheats)
}

test "whenever storage is full, two tabs lose nothing, and save it all once there's room" (
  steps: [(Bool, Step); 10],
) {
  set_time_limit(240s)
  tabs = [open_tab("/?playtime=1"), open_tab("/?playtime=3")]
  var open = [1, 3], kept = Pile {}, waiting = [Pile {}, Pile {}]
  for (is_second, step) in steps {
    mover = Int(is_second)
    tab = tabs[mover]
    match step {
      :cheat_with_room(wins) | :cheat_when_full(wins) => {
        is_full = step is :cheat_when_full(_)
        tab.set_storage_full(is_full)
        tab.click(word(if wins { 2 } else { 5 }, 1))
        waiting[mover].cheats[open[mover]] = rigged(tab)
        if rigged(tab) == ["2"] { waiting[mover].wins.push("{open[mover]}") }

        // Saving just what the browser already holds needs no room.
        is_saved = not is_full or kept.holds(waiting[mover])
        expect says_it_cannot_save(tab) == not is_saved
        if is_saved {
          pile = replace(edit waiting[mover], Pile {})
          kept.wins += pile.wins
          for playtime, cheats in pile.cheats {
            if cheats != (kept.cheats.get(playtime) else []) {
              _ = waiting[1 - mover].cheats.swap_remove(playtime)
            }

            kept.cheats[playtime] = cheats
          }
        }
      }
      :switch_level => {
        open[mover] = 4 - open[mover]
        go_to(tab, open[mover])
      }
      :reload => {
        tab.reload()
        waiting[mover] = Pile {}
      }
    }

    for index, each_tab in tabs { expect_to_show(each_tab, open[index], kept, waiting[index]) }
  }

  for tab in tabs { tab.close() }
  for playtime in [1, 3] {
    expect_to_show(open_tab("/?playtime={playtime}"), playtime, kept, Pile {})
  }
}

fn expect_to_show(tab: BrowserTab, playtime: Int, kept: Pile, waiting: Pile) {
  expect rigged(tab) == (waiting.cheats.get(playtime) else kept.cheats.get(playtime) else [])
  expect Set.of(solved(tab)) == Set.of(kept.wins + waiting.wins)
}
