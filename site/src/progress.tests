import test_tabs { BrowserTab, css, open_blank_tab, open_tab }
import ./helpers {
  go_to, is_won, link_to, mark, open_with_save, rigged, saved_by, solved, win_our_street, word,
}
import ./samples { accented, awkward, renamed, street, widest }

with test_tabs

fn says_it_cannot_save(tab: BrowserTab) -> Bool {
  tab.has_text(css("body"), "Your changes couldn't be saved on this device.")
}

test "play on another level leaves a tab the cheats that it couldn't save" {
  (first, second) = (open_tab("/?playtime=12"), open_tab("/?playtime=1"))
  first.set_storage_full(true)
  first.click(word(1, 0))
  first.set_storage_full(false)
  second.click(word(2, 0))
  expect rigged(first) == ["1"]
}

test "once there's room, a tab saves its cheats again, though another has saved meanwhile" {
  (first, second) = (open_tab("/?playtime=12"), open_tab("/?playtime=1"))
  first.set_storage_full(true)
  first.click(word(1, 0))
  expect says_it_cannot_save(first)
  first.set_storage_full(false)
  second.click(word(2, 0))
  first.click(word(2, 0))
  expect not says_it_cannot_save(first)
  first.reload()
  expect rigged(first) == ["1", "2"] and solved(first) == ["1"]
}

test "a win that there was no room for is saved with the next change, on any level" {
  (first, second) = (open_tab("/?playtime=3"), open_tab("/?playtime=1"))
  first.set_storage_full(true)
  first.click(word(2, 1))
  first.set_storage_full(false)
  second.click(word(2, 0))
  go_to(first, 4)
  first.click(word(1, 0))
  first.reload()
  second.reload()
  expect solved(first) == ["1", "3"] and solved(second) == ["1", "3"]
  expect rigged(first) == ["1"]
}

test "if two tabs change one level's cheats, the later save stands" {
  (first, second) = (open_tab("/?playtime=12"), open_tab("/?playtime=12"))
  first.set_storage_full(true)
  first.click(word(1, 0))
  first.set_storage_full(false)
  second.click(word(2, 0))
  expect rigged(first) == ["2"]
  first.click(word(4, 0))
  second.reload()
  expect rigged(second) == ["2", "4"]
}

test "a tab keeps a save that it never heard of, apart from the level that it then changes" {
  tab = open_tab("/?playtime=12")
  tab.set_storage_full(true)
  tab.click(word(1, 0))
  tab.set_storage_full(false)
  cheats = `[{"verse":3,"word":0,"trick":"extra"}]`
  marked = `"marked":{"playtime-4":` + cheats + `,"playtime-12":` + cheats + "}"
  tab.store(:local, "progress", `{"solved":["playtime-2"],` + marked + "}", is_heard: false)
  tab.click(word(2, 0))
  tab.reload()
  expect rigged(tab) == ["1", "2"] and solved(tab) == ["2"]
  go_to(tab, 4)
  expect rigged(tab) == ["4"]
}

test "an open tab keeps its wins if the save is spoiled, but not if it's cleared" {
  tab = open_tab("/?playtime=1")
  tab.click(word(2, 0))
  tab.store(:local, "progress", "spoiled")
  tab.click(word(5, 0))
  tab.reload()
  expect solved(tab) == ["1"]
  tab.store(:local, "progress", none)
  expect solved(tab).is_empty() and rigged(tab).is_empty()
}

// Playtimes 1 and 3 each have one cheat, and it wins on the second word of verse 2.
type Step = cheat_with_room(wins: Bool) | cheat_when_full(wins: Bool) | switch_level | reload

// Cheats and wins by playtime, either in the browser or waiting in a tab.
data Pile { cheats: Map<Int, List<Text>> = Map(), wins: List<Text> = [] }

fn Pile.holds(self, other: Pile) -> Bool {
  other.wins.all(win => @wins.has(win))
    and other.cheats.all((playtime, cheats) => @cheats.get(playtime) == cheats)
}

test "whenever storage is full, two tabs lose nothing, and save it all once there's room" (
  steps: [(Bool, Step); 10],
) {
  set_time_limit(240s)
  tabs = [open_tab("/?playtime=1"), open_tab("/?playtime=3")]
  var open = [1, 3], kept = Pile {}, waiting = [Pile {}, Pile {}]
  for (is_second, step) in steps {
    mover = Int(is_second)
    tab = tabs[mover]
    match step {
      :cheat_with_room(wins) | :cheat_when_full(wins) => {
        is_full = step is :cheat_when_full(_)
        tab.set_storage_full(is_full)
        tab.click(word(if wins { 2 } else { 5 }, 1))
        waiting[mover].cheats[open[mover]] = rigged(tab)
        if rigged(tab) == ["2"] { waiting[mover].wins.push("{open[mover]}") }

        // Saving just what the browser already holds needs no room.
        is_saved = not is_full or kept.holds(waiting[mover])
        expect says_it_cannot_save(tab) == not is_saved
        if is_saved {
          pile = replace(edit waiting[mover], Pile {})
          kept.wins += pile.wins
          for playtime, cheats in pile.cheats {
            if cheats != (kept.cheats.get(playtime) else []) {
              _ = waiting[1 - mover].cheats.swap_remove(playtime)
            }

            kept.cheats[playtime] = cheats
          }
        }
      }
      :switch_level => {
        open[mover] = 4 - open[mover]
        go_to(tab, open[mover])
      }
      :reload => {
        tab.reload()
        waiting[mover] = Pile {}
      }
    }

    for index, each_tab in tabs { expect_to_show(each_tab, open[index], kept, waiting[index]) }
  }

  for tab in tabs { tab.close() }
  for playtime in [1, 3] {
    expect_to_show(open_tab("/?playtime={playtime}"), playtime, kept, Pile {})
  }
}

fn expect_to_show(tab: BrowserTab, playtime: Int, kept: Pile, waiting: Pile) {
  expect rigged(tab) == (waiting.cheats.get(playtime) else kept.cheats.get(playtime) else [])
  expect Set.of(solved(tab)) == Set.of(kept.wins + waiting.wins)
}

test "a trick that the page doesn't know costs only its own level's cheats" {
  tab = open_with_save(
    `{"solved":["playtime-1","playtime-2","playtime-5"],"marked":{`
      + `"playtime-4":[{"verse":0,"word":0,"trick":"extra"}],`
      + `"playtime-5":[{"verse":0,"word":0,"trick":"hop"}]}}`,
    "/?playtime=4",
  )
  expect rigged(tab) == ["1"] and solved(tab) == ["1", "2", "5"]
  tab.click(word(2, 0))
  tab.reload()
  expect rigged(tab) == ["1", "2"] and solved(tab) == ["1", "2", "5"]
  go_to(tab, 5)
  expect rigged(tab).is_empty()
}

test "a win or a level's cheats of the wrong type cost only themselves" {
  tab = open_with_save(
    `{"solved":["playtime-1",7,"playtime-2"],"marked":{"playtime-3":"oops",`
      + `"playtime-4":[{"verse":0,"word":0,"trick":"extra"}]}}`,
    "/?playtime=3",
  )
  expect rigged(tab).is_empty() and solved(tab) == ["1", "2"]
  go_to(tab, 4)
  expect rigged(tab) == ["1"]
}

const good_cheat = `{"verse":0,"word":0,"trick":"extra"}`

// Each of these is JSON, but none is a win or a list of cheats.
const junk: List<Text> = [
  "7",
  "null",
  "1e999",
  `"\ud800"`,
  "[7]",
  good_cheat,
  `{"twice":1,"twice":2}`,
  "[".repeat(200) + "]".repeat(200),
  `[{"verse":0,"trick":"extra"}]`,
  `[{"verse":99999999999999999999,"word":0,"trick":"extra"}]`,
  "[" + good_cheat + `,{"verse":1,"word":0,"trick":"hop"}]`,
  `[{"verse":1,"word":0,"trick":"hop"},` + good_cheat + "]",
]

type Entry = readable | unreadable(pick: u8)

fn Entry.text(self, if_readable: Str) -> Text {
  match self {
    :readable => Text(if_readable)
    :unreadable(pick) => junk[Int(pick) % junk.size]
  }
}

test "whatever can't be read in a save, all the rest is shown, and outlasts the next save" (
  wins: [Entry; 3],
  cheats: [Entry; 3],
  all_wins: Entry,
  all_cheats: Entry,
) {
  set_time_limit(120s)
  playtimes = [4, 5, 6]
  var win_texts = List<Text>(), cheat_texts = List<Text>(), shown = List<Text>()
  for index, playtime in playtimes {
    key = json.quote("playtime-{playtime}")
    win_texts.push(wins[index].text(key))
    cheat_texts.push("{key}:{cheats[index].text("[{good_cheat}]")}")
    if all_wins == :readable and wins[index] == :readable { shown.push("{playtime}") }
  }

  solved_text = all_wins.text("[{win_texts.join(",")}]")
  marked_text = all_cheats.text("\{{cheat_texts.join(",")}}")
  tab = open_with_save(
    `{"solved":` + solved_text + `,"marked":` + marked_text + "}",
    "/?playtime=1",
  )
  expect solved(tab) == shown
  tab.click(word(2, 0))
  tab.reload()
  expect solved(tab) == ["1"] + shown
  for index, playtime in playtimes {
    go_to(tab, playtime)
    has_cheat = all_cheats == :readable and cheats[index] == :readable
    expect rigged(tab) == (if has_cheat { ["1"] } else { [] })
  }
}

test "a save that the page wrote reads back as it was" (progress: Progress) {
  expect read_progress(json.encode(progress)) == progress
}

test "text that isn't a JSON object is no save" {
  expect read_progress(each("", "spoiled", "[]", "null", `{"solved":["playtime-1"]`)) is none
}

test "a bad entry that arrives while a tab is open costs only itself too" {
  tab = open_tab("/?playtime=4")
  tab.click(word(1, 0))
  tab.store(:local, "progress", `{"solved":[7,"playtime-2"],"marked":{"playtime-4":"oops"}}`)
  expect rigged(tab).is_empty() and solved(tab) == ["2"]
  tab.click(word(2, 0))
  tab.reload()
  expect rigged(tab) == ["2"] and solved(tab) == ["2"]
}

test "a save with every level in it loses nothing to a change" {
  set_time_limit(120s)
  cheats = List.filled_by(4, verse => Cheat { verse, word: 0, trick: :extra })
  keys = levels.all.map(level => level.key()) + List.filled_by(999, at => "surprise-{at + 1}")
  var full = Progress { solved: keys, marked: Map.of(keys, key => (key, cheats)) }
  tab = open_with_save(json.encode(full), "/?playtime=12")
  tab.click("Rub out")
  full.marked["playtime-12"] = []
  expect tab.stored(:local, "progress") == json.encode(full)
}

test "own puzzles that differ in anything share no cheats and no win" {
  other = each(
    Entries { ..street, title: "our street" },
    renamed(street, "Tom", "Tim"),
    Entries { ..street, rhyme: street.rhyme + "!" },
    Entries { ..street, wishes: street.wishes.reversed() },
    Entries { ..street, watched: [4] },
    Entries { ..street, tricks: [:extra, :skip] },
  )
  tab = open_tab(link_to(street))
  win_our_street(tab)
  tab.visit(link_to(other))
  expect tab.address() == link_to(other) and rigged(tab).is_empty()
  mark(tab, :skip, 1, 0)
  tab.visit(link_to(street))
  expect rigged(tab) == ["2", "4"] and is_won(tab)
  expect saved_by(tab).solved == [LevelId.own(street).key()]
  expect saved_by(tab).opened == [street.code(), other.code()]
}

test "an own puzzle that there was no room for is saved later, beside another tab's" {
  first = open_blank_tab()
  first.set_storage_full(true)
  first.visit(link_to(street))
  win_our_street(first)
  expect says_it_cannot_save(first)
  first.set_storage_full(false)
  second = open_tab(link_to(awkward))
  second.click(word(1, 1))
  go_to(first, 4)
  first.click(word(1, 0))
  expect saved_by(first).opened == [awkward.code(), street.code()]
  expect saved_by(first).solved == [awkward, street].map(entries => LevelId.own(entries).key())
  second.visit(link_to(street))
  expect rigged(second) == ["2", "4"]
}

test "opening an own puzzle keeps all of a save from before there were any" {
  tab = open_with_save(
    `{"solved":["playtime-2"],"marked":{"playtime-4":[` + good_cheat + "]}}",
    "/?playtime=4",
  )
  tab.visit(link_to(street))
  tab.visit("/?playtime=4")
  expect rigged(tab) == ["1"] and solved(tab) == ["2"]
}

test "junk in the list of own puzzles costs only itself" {
  for bad in junk {
    codes = [json.quote(street.code()), bad, json.quote(awkward.code())].join(",")
    save = read_progress(`{"solved":["playtime-2"],"opened":[` + codes + "]}") else panic("no save")
    expect save.solved == ["playtime-2"] and save.own_puzzles() == [awkward, street]
  }
}

// Every move reads and writes the whole save, so what's in it can slow any puzzle.
test "the largest own puzzle stays in the save, and a huge one from an older page doesn't" {
  set_time_limit(120s)
  four_bytes_each = "😀" + "\u{e0100}".repeat(31)
  kept = [street, widest(four_bytes_each)]
  huge = Entries { ..street, title: accented(100_001) }
  tab = open_with_save(json.encode(with_all_won([kept[0], huge, kept[1]])), "/?playtime=1")
  tab.click(word(1, 0))
  var expected = with_all_won(kept)
  expected.marked["playtime-1"] = [Cheat { verse: 0, word: 0, trick: :extra }]
  expect tab.stored(:local, "progress") == json.encode(expected)
  expect expected.own_puzzles() == kept.reversed()
}

fn with_all_won(puzzles: [Entries]) -> Progress {
  keys = puzzles.map(entries => LevelId.own(entries).key())
  Progress {
    solved: keys,
    marked: Map.of(keys, key => (key, [Cheat { verse: 1, word: 0, trick: :skip }])),
    opened: puzzles.map(entries => entries.code()),
  }
}

test "a move lists its own puzzle again, if another tab has dropped the list" {
  tab = open_tab(link_to(street))
  tab.store(:local, "progress", `{"solved":["playtime-2"],"marked":{}}`)
  expect saved_by(tab).opened.is_empty()
  mark(tab, :skip, 2, 0)
  expect saved_by(tab).opened == [street.code()]
}
