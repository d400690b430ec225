// Counted honestly, the Suns are 2, 1 and 4, the Moons are 5, 6 and 0, and 3 is the captain.
// With `nudge`, the Suns are 2, 3 and 5, the Moons are 6, 0 and 1, and 4 is the captain.
const seven = Setup {
  children: 7,
  words: 3,
  smallest: 4,
  wishes: [:friends([2, 5]), :rivals(1, 3)],
  pocket: Pocket { extra: 2, skip: 1 },
  watched: [4],
}

const nudge = Cheat { verse: 1, word: 0, trick: :extra }

test "friends are together only if all of them are on one side" {
  count = seven.count([])
  expect Wish.friends([1, 2, 4]).is_met(count) and Wish.friends([0, 5]).is_met(count)
  expect not Wish.friends([1, 2, 5]).is_met(count)
}

test "rivals are apart only if they're on different sides" {
  count = seven.count([])
  expect Wish.rivals(2, 5).is_met(count)
  expect not Wish.rivals(5, 6).is_met(count)
}

test "a wish that names the captain isn't met" {
  count = seven.count([])
  expect not Wish.rivals(3, 5).is_met(count) and not Wish.friends([3, 5]).is_met(count)
}

test "the goal needs the smallest child as captain, and every wish" {
  expect seven.is_won_by([nudge])
  expect not Setup { ..seven, smallest: 3 }.is_won_by([nudge])
  expect not Setup { ..seven, wishes: [:friends([2, 5]), :friends([1, 3])] }.is_won_by([nudge])
}

test "cheats have to fit the rhyme, the pocket and the teacher" {
  expect seven.allows([nudge, Cheat { verse: 5, word: 2, trick: :extra }])
  expect not seven.allows([nudge, Cheat { ..nudge, trick: :skip }])
  expect not seven.allows([nudge, nudge])
  expect not seven.allows([nudge, Cheat { ..nudge, verse: 2 }, Cheat { ..nudge, verse: 3 }])
  expect not seven.allows([Cheat { ..nudge, trick: :reverse }])
  expect not seven.allows([Cheat { ..nudge, verse: 4 }])
  expect not seven.allows([Cheat { ..nudge, verse: 6 }])
  expect not seven.allows([Cheat { ..nudge, word: 3 }])
}

test "a setup isn't a puzzle if honesty wins it, or if its solution doesn't" {
  expect Puzzle.checked(seven, [nudge]) is not none
  expect Puzzle.checked(seven, [Cheat { ..nudge, verse: 3 }]) is none
  expect Puzzle.checked(Setup { ..seven, smallest: 3, wishes: [] }, []) is none
}
