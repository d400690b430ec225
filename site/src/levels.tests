import ./samples { some_level, street }

test "any playtime or surprise can be made into an own puzzle as it is" (pick: u16) {
  level = some_level(pick)
  own = Level.own(level.entries().tidied())
  expect own.title == level.title
    and own.names == level.names
    and own.rhyme.text == level.rhyme.text
  expect Setup { ..own.puzzle.setup, pocket: level.puzzle.setup.pocket } == level.puzzle.setup
  expect own.puzzle.solution.size <= level.puzzle.solution.size and own.entries() == level.entries()
}

test "any entries at all are made or refused, without a panic" (
  entries: Entries,
  wishes: List<Group>,
  watched: List<Int>,
) {
  for tried in [entries, Entries { ..street, wishes }, Entries { ..street, watched }] {
    level = Level.own(tried.tidied()) catch _ { continue }
    expect level.entries() == tried.tidied()
  }
}
