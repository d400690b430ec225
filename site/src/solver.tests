import ./puzzle { Pocket }

const seven = Setup {
  children: 7,
  words: 3,
  smallest: 4,
  wishes: [:friends([2, 5]), :rivals(1, 3)],
  pocket: Pocket { extra: 1 },
}

test "a solution keeps the cheats that it's asked to" {
  nudge = Cheat { verse: 0, word: 2, trick: :extra }
  expect solve(seven, kept: [nudge]) == some([nudge])
  expect solve(seven, kept: [Cheat { ..nudge, verse: 3 }]) is none
}

test "a setup that can't be won, or needs no cheating, makes no puzzle" {
  expect puzzle_from(seven) is not none
  expect puzzle_from(Setup { ..seven, watched: [0, 1] }) is none
  expect puzzle_from(Setup { ..seven, smallest: 3, wishes: [] }) is none
}

test "a cheat to spare is noticed" {
  expect needs_every_cheat(seven)
  expect not needs_every_cheat(Setup { ..seven, pocket: Pocket { extra: 1, reverse: 1 } })
}

// Tries every allowed way to add cheats, from this verse on.
fn can_win(setup: Setup, cheats: List<Cheat>, verse: Int) -> Bool {
  if not setup.allows(cheats) { return false }
  if verse == setup.children - 1 { return setup.is_won_by(cheats) }
  for trick in Trick.all {
    for word in 0..setup.words {
      if can_win(setup, cheats + [Cheat { verse, word, trick }], verse + 1) { return true }
    }
  }

  can_win(setup, cheats, verse + 1)
}

test "the solver wins just when trying everything does" (
  turn: u8,
  length: u8,
  watched: u8,
  first: Trick,
  second: Trick,
) {
  seats = List.filled_by(5, index => (index * 2 + Int(turn)) % 5)
  setup = Setup {
    children: 5,
    words: 2 + Int(length) % 5,
    smallest: seats[0],
    wishes: [:friends([seats[1], seats[2]]), :rivals(seats[3], seats[1 + Int(turn) % 2 * 3])],
    pocket: Pocket {
      extra: u8([first, second].count(trick => trick == :extra)),
      skip: u8([first, second].count(trick => trick == :skip)),
      reverse: u8([first, second].count(trick => trick == :reverse)),
    },
    watched: [Int(watched) % 5],
  }

  found = solve(setup)
  expect (found is not none) == can_win(setup, [], 0)
  if found is some(cheats) { expect setup.is_won_by(cheats) }
}
