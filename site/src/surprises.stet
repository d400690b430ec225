// Puzzles that are made up on the spot. The same number always gives the same one, so that it can
// be sent to a friend.
import random { Rng }
import ./count { Count, count_out }
import ./levels { Level }
import ./puzzle { Pocket, Puzzle, Setup, Wish, times_played }
import ./rhymes { Traditional }
import ./solver
import ./verse { Cheat, Trick }

pub const how_many = 999

const story = "A new day, and Dot has new ideas. It will take every cheat in her pocket. "
  + "Send this page’s address to a friend, and they’ll get the same puzzle."

pub fn numbered(number: Int) -> Level? {
  claim (result is not none) == (1 <= number <= how_many)
  claim if result is some(level) { level.id == :surprise(number) }
  claim if result is some(level) { level.puzzle.setup.takes_every_cheat() }

  if not (1 <= number <= how_many) { return none }

  // Only below, sample and shuffle are used, since Stet promises that their numbers won't change.
  var rng = random.new(number)
  rhyme = Traditional.all[rng.below(Traditional.all.size)].rhyme()
  children = 6 + rng.below(4)
  loop {
    puzzle = attempt(edit rng, children, rhyme.words().size) else continue
    return Level(:surprise(number), "Surprise no. {number}", story, rhyme, puzzle)
  }
}

// Cheats at random, and then makes the smallest child wish for just what came of it. That's no good
// if fewer cheats would have done.
fn attempt(edit rng: Rng, children: Int, words: Int) -> Puzzle? {
  claim if result is some(puzzle) {
    puzzle.setup.words == words and puzzle.setup.takes_every_cheat()
  }

  verses =
    rng.sample(List.filled_by(children - 1, verse => verse), if children < 8 { 3 } else { 4 })
  var cheats = List<Cheat>()
  for verse in verses[1..] {
    cheats.push(Cheat {
      verse,
      word: rng.below(words),
      trick: Trick.all[rng.below(Trick.all.size)],
    })
  }

  count = count_out(children, words, cheats)
  setup = Setup {
    children,
    words,
    smallest: count.captain,
    wishes: wishes_met_by(count, edit rng),
    pocket: pocket_for(cheats),
    watched: [verses[0]],
  }

  if solver.needs_every_cheat(setup) { Puzzle.checked(setup, cheats) } else { none }
}

fn pocket_for(cheats: [Cheat]) -> Pocket {
  Pocket {
    extra: u8(times_played(cheats, :extra)),
    skip: u8(times_played(cheats, :skip)),
    reverse: u8(times_played(cheats, :reverse)),
  }
}

// Each side is a group of friends. If the sides can spare a child each, those two are rivals.
fn wishes_met_by(count: Count, edit rng: Rng) -> List<Wish> {
  var suns = count.team(:suns), moons = count.team(:moons)
  rng.shuffle(edit suns)
  rng.shuffle(edit moons)
  if moons.size < 3 {
    return [:friends(suns[1..].sorted()), :friends(moons.sorted())]
  }

  rivals = Wish.rivals(min(suns[0], moons[0]), max(suns[0], moons[0]))
  [:friends(suns[1..].sorted()), :friends(moons[1..].sorted()), rivals]
}
