import random
import ./models { is_granted, outs_by_queue }
import ./playtimes

// Mia, Noah, Zoë, Sam, Priya and Tom.
const street = Setup {
  children: 6,
  words: 7,
  smallest: 3,
  wishes: [:friends([0, 2]), :rivals(1, 5)],
  pocket: Pocket {},
}

fn best(setup: Setup, tricks: [Trick]) -> Pocket { with_best_pocket(setup, tricks).setup.pocket }

test "the pocket is the fewest cheats of the tricks that may be used" {
  expect best(street, Trick.all) == Pocket { extra: 1, skip: 1 }
  expect best(street, [:skip, :reverse]) == Pocket { skip: 2 }
  expect best(street, [:extra]) == Pocket { extra: 3 }
  expect best(playtimes.all[11].puzzle.setup, Trick.all) == Pocket { extra: 1, reverse: 2 }
}

test "there's no pocket if honesty wins, or if four cheats can't" {
  expect best(Setup { ..street, watched: [0, 1] }, Trick.all) fails Refusal.too_hard
  expect best(
    Setup { ..street, smallest: 4, wishes: [:friends([0, 5])] },
    Trick.all,
  ) fails Refusal.honest_count_wins
}

// The pocket of each win by the queue that adds `more` cheats, from this verse on.
fn winning_pockets(
  setup: Setup,
  tricks: [Trick],
  cheats: List<Cheat>,
  verse: Int,
  more: Int,
) -> List<Pocket> {
  if more == 0 {
    gone = outs_by_queue(setup.children, setup.words, cheats)
    if gone.has(setup.smallest) or not setup.wishes.all(wish => is_granted(wish, gone)) {
      return []
    }

    counts = Trick.all.map(trick => u8(cheats.count(cheat => cheat.trick == trick)))
    return [Pocket { extra: counts[0], skip: counts[1], reverse: counts[2] }]
  }

  var found = List<Pocket>()
  for next in verse..setup.children - 1 {
    if setup.watched.has(next) { continue }
    for trick in tricks {
      for word in 0..setup.words {
        found += winning_pockets(
          setup,
          tricks,
          cheats + [Cheat { verse: next, word, trick }],
          next + 1,
          more - 1,
        )
      }
    }
  }

  found
}

test "the pocket is the one that trying everything finds" (seed: u32) {
  set_time_limit(120s)
  var rng = random.new(seed)
  children = 4 + rng.below(4)
  var seats = List.filled_by(children, seat => seat)
  rng.shuffle(edit seats)
  var setup = Setup {
    children,
    words: 3 + rng.below(3),
    smallest: seats[0],
    wishes: [],
    pocket: Pocket {},
  }

  for at in 1..children - 1 by 2 {
    setup.wishes.push(
      if rng.below(2) == 0 {
        :friends(seats[at..at + 2])
      } else {
        :rivals(seats[at], seats[at + 1])
      }
    )
  }

  setup.watched = rng.sample(List.filled_by(children - 1, verse => verse), rng.below(3))
  tricks = rng.sample(Trick.all, 1 + rng.below(3))
  for size in 0..=4 {
    pocket =
      winning_pockets(setup, tricks, [], 0, size).max_by(it => (it.extra, it.skip)) else continue
    if size == 0 {
      expect best(setup, tricks) fails Refusal.honest_count_wins
    } else {
      expect best(setup, tricks) == pocket
    }

    return
  }

  expect best(setup, tricks) fails Refusal.too_hard
}
