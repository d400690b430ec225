import ./helpers { fingerprint }

// Wins and cheats are saved under a playtime's number, so a new playtime goes at the end.
test "each playtime is the puzzle that its number has always meant" {
  expect fingerprint(all[..12]) == "07cef41dfac58002"
}

test "a level can't be won with a cheat to spare" {
  for level in all { expect solver.needs_every_cheat(level.puzzle.setup) }
}

// The page gives each child the color and the badge of their one wish.
test "no child is in two wishes, and the smallest is in none" {
  for level in all {
    setup = level.puzzle.setup
    named = setup.wishes.flat_map(wish => wish.seats()) + [setup.smallest]
    expect Set.of(named).size == named.size
  }
}

expect all.size == 12
expect Rhyme.spells_out.words() == ["O", "U", "T", "spells", "out"]
