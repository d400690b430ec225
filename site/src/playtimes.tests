import ./models { single_cheats }
import ./samples { fingerprint }
import ./verse { Cheat }

// Wins and cheats are saved under a playtime's number, so a new playtime goes at the end.
test "each playtime is the puzzle that its number has always meant" {
  expect fingerprint(all[..12]) == "07cef41dfac58002"
}

test "a playtime can't be won with a cheat to spare" {
  for level in all { expect solver.needs_every_cheat(level.puzzle.setup) }
}

// The page gives each child the color and the badge of their one wish.
test "no child is in two wishes, and the smallest is in none" {
  for level in all {
    setup = level.puzzle.setup
    named = setup.wishes.flat_map(wish => wish.seats()) + [setup.smallest]
    expect Set.of(named).size == named.size
  }
}

fn changes_nothing(setup: Setup, cheat: Cheat) -> Bool {
  setup.count([cheat]).verses.map(verse => verse.out())
    == setup.count([]).verses.map(verse => verse.out())
}

// This guards the rule that an idle cheat isn't refused. README.md gives these figures.
test "a cheat is allowed though it leaves the whole order as it was" {
  expect changes_nothing(all[1].puzzle.setup, Cheat { verse: 4, word: 0, trick: :skip })

  idle = all.flat_map(
    level => single_cheats(level.puzzle.setup)
      .map(cheat => changes_nothing(level.puzzle.setup, cheat))
  )
  expect idle.size == 806 and idle.count(is_idle => is_idle) == 47
}

// This guards README.md's rule that later verses are only counted afresh. Of the 724 single cheats
// that have a verse after them, 178 leave some later verse with the same child. The figures would
// fall if such a cheat were refused, or made to change "every later round".
test "a cheat is allowed though some later verse still sends out the same child" {
  var tried = 0, partly_idle = 0
  for level in all {
    setup = level.puzzle.setup
    honest = setup.count([]).verses
    for cheat in single_cheats(setup).filter(cheat => cheat.verse + 1 < honest.size) {
      rigged = setup.count([cheat]).verses
      is_partly_idle = any later in cheat.verse + 1..honest.size {
        rigged[later].out() == honest[later].out()
      }

      tried += 1
      partly_idle += Int(is_partly_idle)
    }
  }

  expect tried == 724 and partly_idle == 178
}

expect all.size == 12
expect Traditional.spells_out.rhyme().words() == ["O", "U", "T", "spells", "out"]
