import ./models { can_win, first_idle_by_queue, single_cheats }
import ./playtimes
import ./puzzle { Pocket, Puzzle }
import ./rhymes { Traditional }
import ./samples { some_game }

// With an extra word in verse 1, the Suns are 3, 6 and 0, and 2 is the captain.
const seven = Setup {
  children: 7,
  words: 4,
  smallest: 2,
  wishes: [:friends([0, 3])],
  pocket: Pocket { extra: 2, skip: 1 },
  watched: [4],
}

fn extra(verse: Int) -> Cheat { Cheat { verse, word: 1, trick: :extra } }

fn after(cheats: [Cheat]) -> Game {
  puzzle = Puzzle.checked(seven, [extra(1)]) else panic("that isn't a puzzle")
  Game.after_marking(Level(:playtime(1), "Seven", "", Traditional.ip_dip.rhyme(), puzzle), cheats)
}

test "the right cheat wins, and taking it back undoes that" {
  var game = after([extra(1)])
  expect game.is_won() and game.left(:extra) == 1
  game.take_back(1)
  expect not game.is_won() and game.left(:extra) == 2
}

test "a second cheat in a verse replaces the first" {
  skip = Cheat { verse: 1, word: 0, trick: :skip }
  expect after([extra(1), extra(2), skip]).cheats == [extra(2), skip]
}

test "when a trick has run out, the one that was marked last moves" {
  expect after([extra(3), extra(0), extra(5)]).cheats == [extra(3), extra(5)]
}

test "a cheat of another kind stays when one moves, even if it was marked later" {
  skip = Cheat { verse: 2, word: 0, trick: :skip }
  expect after([extra(3), extra(0), skip, extra(5)]).cheats == [extra(3), skip, extra(5)]
}

test "with none left, moving a cheat along its own verse disturbs no other" {
  moved = Cheat { ..extra(3), word: 2 }
  expect after([extra(3), extra(0), moved]).cheats == [extra(0), moved]
}

test "a cheat is refused while the teacher watches, or if the pocket never had it" {
  reverse = Cheat { verse: 1, word: 0, trick: :reverse }
  expect after([extra(1), extra(4), reverse]).cheats == [extra(1)]
}

test "a verse that's asked for gives up its cheat, and takes none until Miss Finch looks away" {
  skip = Cheat { verse: 2, word: 0, trick: :skip }
  var game = after([extra(3), extra(0), skip])
  expect game.ask_to_watch(0) and game.cheats == [extra(3), skip] and game.left(:extra) == 1
  expect not game.mark(extra(0)) and not game.ask_to_watch(0)
  game.look_away(0)
  expect game == after([extra(3), skip]) and game.mark(extra(0))
}

test "a verse that the puzzle has Miss Finch watch can't be asked for, or looked away from" {
  var game = after([])
  expect not game.ask_to_watch(4)
  game.look_away(4)
  expect game == after([]) and not game.mark(extra(4))
}

test "Miss Finch watches a verse just when trying everything still finds a win" (
  pick: u16,
  good: u8,
  others: List<(u8, u8, Trick)>,
  verses: [u8; 3],
) {
  set_time_limit(120s)
  var game = some_game(pick, good, others)
  var setup = game.level.puzzle.setup
  for drawn in verses {
    verse = Int(drawn) % (setup.children - 1)
    harder = Setup { ..copy setup, watched: setup.watched + [verse] }
    agrees = not setup.watched.has(verse) and can_win(harder, [], 0)
    kept = game.cheats.filter(cheat => not agrees or cheat.verse != verse)
    if agrees { setup = harder }
    expect game.ask_to_watch(verse) == agrees and game.setup() == setup and game.cheats == kept
  }

  for verse in 0..setup.children { game.look_away(verse) }
  expect game == Game.after_marking(game.level, game.cheats)
}

test "the first idle cheat is the one that the queue finds" (
  pick: u16,
  good: u8,
  others: List<(u8, u8, Trick)>,
) {
  game = some_game(pick, good, others)
  expect game.first_idle_cheat() == first_idle_by_queue(game.setup(), game.cheats)
}

// Drawn cheats are seldom idle, and pairs have those that are only idle beside another.
test "for every pair of cheats in playtime 7, the first idle one is the one that the queue finds" {
  set_time_limit(120s)
  level = playtimes.all[6]
  singles = single_cheats(level.puzzle.setup)
  for turn in singles.filter(cheat => cheat.trick == :reverse) {
    for skip in singles.filter(cheat => cheat.trick == :skip) {
      game = Game.after_marking(level, [turn, skip])
      expect game.first_idle_cheat() == first_idle_by_queue(game.setup(), game.cheats)
    }
  }
}
