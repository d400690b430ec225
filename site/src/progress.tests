// Reading a save, which may be damaged, old or large.
import test_tabs { css, open_tab }
import ./helpers { go_to, link_to, open_with_save, outs, rigged, solved, word }
import ./playtimes
import ./samples { accented, awkward, street, widest }

with test_tabs

test "a damaged save doesn't stop a level from being played and won" {
  tab = open_with_save(`{"marked": {"playtime-1": [{"verse": "one"`, "/")
  tab.click(word(2, 0))
  tab.reload()
  expect tab.texts(css(".solved")) == ["1"]
}

test "saved cheats that the level doesn't allow are dropped" {
  cheats: List<Cheat> = [
    Cheat { verse: 1, word: 9, trick: :extra },
    Cheat { verse: 4, word: 0, trick: :extra },
    Cheat { verse: 0, word: 0, trick: :skip },
  ]
  tab = open_with_save(`{"marked": {"playtime-1": ` + json.encode(cheats) + "}}", "/")
  expect outs(tab) == "Eli Ben Ada Cleo Fay Dot"
}

test "a trick that the page doesn't know costs only its own level's cheats" {
  tab = open_with_save(
    `{"solved":["playtime-1","playtime-2","playtime-5"],"marked":{`
      + `"playtime-4":[{"verse":0,"word":0,"trick":"extra"}],`
      + `"playtime-5":[{"verse":0,"word":0,"trick":"hop"}]}}`,
    "/?playtime=4",
  )
  expect rigged(tab) == ["1"] and solved(tab) == ["1", "2", "5"]
  tab.click(word(2, 0))
  tab.reload()
  expect rigged(tab) == ["1", "2"] and solved(tab) == ["1", "2", "5"]
  go_to(tab, 5)
  expect rigged(tab).is_empty()
}

test "a win or a level's cheats of the wrong type cost only themselves" {
  tab = open_with_save(
    `{"solved":["playtime-1",7,"playtime-2"],"marked":{"playtime-3":"oops",`
      + `"playtime-4":[{"verse":0,"word":0,"trick":"extra"}]}}`,
    "/?playtime=3",
  )
  expect rigged(tab).is_empty() and solved(tab) == ["1", "2"]
  go_to(tab, 4)
  expect rigged(tab) == ["1"]
}

const good_cheat = `{"verse":0,"word":0,"trick":"extra"}`

// Each of these is JSON, but none is a win or a list of cheats.
const junk: List<Text> = [
  "7",
  "null",
  "1e999",
  `"\ud800"`,
  "[7]",
  good_cheat,
  `{"twice":1,"twice":2}`,
  "[".repeat(200) + "]".repeat(200),
  `[{"verse":0,"trick":"extra"}]`,
  `[{"verse":99999999999999999999,"word":0,"trick":"extra"}]`,
  "[" + good_cheat + `,{"verse":1,"word":0,"trick":"hop"}]`,
  `[{"verse":1,"word":0,"trick":"hop"},` + good_cheat + "]",
]

type Entry = readable | unreadable(pick: u8)

fn Entry.text(self, if_readable: Str) -> Text {
  match self {
    :readable => Text(if_readable)
    :unreadable(pick) => junk[Int(pick) % junk.size]
  }
}

test "whatever can't be read in a save, all the rest is shown, and outlasts the next save" (
  wins: [Entry; 3],
  cheats: [Entry; 3],
  all_wins: Entry,
  all_cheats: Entry,
) {
  set_time_limit(120s)
  numbers = [4, 5, 6]
  var win_texts = List<Text>(), cheat_texts = List<Text>(), shown = List<Text>()
  for index, playtime in numbers {
    key = json.quote("playtime-{playtime}")
    win_texts.push(wins[index].text(key))
    cheat_texts.push("{key}:{cheats[index].text("[{good_cheat}]")}")
    if all_wins == :readable and wins[index] == :readable { shown.push("{playtime}") }
  }

  solved_text = all_wins.text("[{win_texts.join(",")}]")
  marked_text = all_cheats.text("\{{cheat_texts.join(",")}}")
  tab = open_with_save(
    `{"solved":` + solved_text + `,"marked":` + marked_text + "}",
    "/?playtime=1",
  )
  expect solved(tab) == shown
  tab.click(word(2, 0))
  tab.reload()
  expect solved(tab) == ["1"] + shown
  for index, playtime in numbers {
    go_to(tab, playtime)
    has_cheat = all_cheats == :readable and cheats[index] == :readable
    expect rigged(tab) == (if has_cheat { ["1"] } else { [] })
  }
}

test "a save that the page wrote reads back as it was" (progress: Progress) {
  expect read_progress(json.encode(progress)) == progress
}

test "text that isn't a JSON object is no save" {
  expect read_progress(each("", "spoiled", "[]", "null", `{"solved":["playtime-1"]`)) is none
}

test "a bad entry that arrives while a tab is open costs only itself too" {
  tab = open_tab("/?playtime=4")
  tab.click(word(1, 0))
  tab.store(:local, "progress", `{"solved":[7,"playtime-2"],"marked":{"playtime-4":"oops"}}`)
  expect rigged(tab).is_empty() and solved(tab) == ["2"]
  tab.click(word(2, 0))
  tab.reload()
  expect rigged(tab) == ["2"] and solved(tab) == ["2"]
}

test "a save with every level in it loses nothing to a change" {
  set_time_limit(120s)
  cheats = List.filled_by(4, verse => Cheat { verse, word: 0, trick: :extra })
  keys =
    playtimes.all.map(level => key_of(level.id)) + List.filled_by(999, at => "surprise-{at + 1}")
  var full = Progress { solved: keys, marked: Map.of(keys, key => (key, cheats)) }
  tab = open_with_save(json.encode(full), "/?playtime=12")
  tab.click("Rub out")
  full.marked["playtime-12"] = []
  expect tab.stored(:local, "progress") == json.encode(full)
}

test "opening an own puzzle keeps all of a save from before there were any" {
  tab = open_with_save(
    `{"solved":["playtime-2"],"marked":{"playtime-4":[` + good_cheat + "]}}",
    "/?playtime=4",
  )
  tab.visit(link_to(street))
  tab.visit("/?playtime=4")
  expect rigged(tab) == ["1"] and solved(tab) == ["2"]
}

test "junk in the list of own puzzles costs only itself" {
  for bad in junk {
    codes = [json.quote(street.code()), bad, json.quote(awkward.code())].join(",")
    save = read_progress(`{"solved":["playtime-2"],"opened":[` + codes + "]}") else panic("no save")
    expect save.solved == ["playtime-2"] and save.own_puzzles() == [awkward, street]
  }
}

// Every move reads and writes the whole save, so what's in it can slow any puzzle.
test "the largest own puzzle stays in the save, and a huge one from an older page doesn't" {
  set_time_limit(120s)
  four_bytes_each = "😀" + "\u{e0100}".repeat(31)
  kept = [street, widest(four_bytes_each)]
  huge = Entries { ..street, title: accented(100_001) }
  tab = open_with_save(json.encode(with_all_won([kept[0], huge, kept[1]])), "/?playtime=1")
  tab.click(word(1, 0))
  var expected = with_all_won(kept)
  expected.marked["playtime-1"] = [Cheat { verse: 0, word: 0, trick: :extra }]
  expect tab.stored(:local, "progress") == json.encode(expected)
  expect expected.own_puzzles() == kept.reversed()
}

fn with_all_won(puzzles: [Entries]) -> Progress {
  keys = puzzles.map(entries => key_of(:own(entries)))
  Progress {
    solved: keys,
    marked: Map.of(keys, key => (key, [Cheat { verse: 1, word: 0, trick: :skip }])),
    opened: puzzles.map(entries => entries.code()),
  }
}
