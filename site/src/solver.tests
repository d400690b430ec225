import ./models { can_win, single_cheats }
import ./playtimes
import ./puzzle { Pocket }
import ./samples { some_game }

const seven = Setup {
  children: 7,
  words: 3,
  smallest: 4,
  wishes: [:friends([2, 5]), :rivals(1, 3)],
  pocket: Pocket { extra: 1 },
}

test "a solution keeps the cheats that it's asked to" {
  nudge = Cheat { verse: 0, word: 2, trick: :extra }
  expect solve(seven, kept: [nudge]) == some([nudge])
  expect solve(seven, kept: [Cheat { ..nudge, verse: 3 }]) is none
}

test "a setup that can't be won, or needs no cheating, makes no puzzle" {
  expect puzzle_from(seven) is not none
  expect puzzle_from(Setup { ..seven, watched: [0, 1] }) is none
  expect puzzle_from(Setup { ..seven, smallest: 3, wishes: [] }) is none
}

test "a cheat to spare is noticed" {
  expect needs_every_cheat(seven)
  expect not needs_every_cheat(Setup { ..seven, pocket: Pocket { extra: 1, reverse: 1 } })
}

test "the solver wins just when trying everything does" (
  turn: u8,
  length: u8,
  watched: u8,
  first: Trick,
  second: Trick,
) {
  seats = List.filled_by(5, index => (index * 2 + Int(turn)) % 5)
  setup = Setup {
    children: 5,
    words: 2 + Int(length) % 5,
    smallest: seats[0],
    wishes: [:friends([seats[1], seats[2]]), :rivals(seats[3], seats[1 + Int(turn) % 2 * 3])],
    pocket: Pocket {
      extra: u8([first, second].count(trick => trick == :extra)),
      skip: u8([first, second].count(trick => trick == :skip)),
      reverse: u8([first, second].count(trick => trick == :reverse)),
    },
    watched: [Int(watched) % 5],
  }

  found = solve(setup)
  expect (found is not none) == can_win(setup, [], 0)
  if found is some(cheats) { expect setup.is_won_by(cheats) }
}

fn expect_solved_like_trying_everything(setup: Setup, kept: List<Cheat>) {
  found = solve(setup, kept: kept)
  expect (found is not none) == can_win(setup, kept, 0)
  if found is some(cheats) {
    expect setup.is_won_by(cheats) and cheats[..kept.size] == kept
  }
}

test "the solver agrees with trying everything on real puzzles, whichever cheats it keeps" (
  pick: u16,
  good: u8,
  others: List<(u8, u8, Trick)>,
) {
  set_time_limit(120s)
  game = some_game(pick, good, others)
  expect_solved_like_trying_everything(game.setup(), game.cheats)
}

test "the solver agrees with trying everything after each first cheat of each playtime" {
  set_time_limit(480s)
  for level in playtimes.all {
    setup = level.puzzle.setup
    for cheat in single_cheats(setup) { expect_solved_like_trying_everything(setup, [cheat]) }
  }
}
