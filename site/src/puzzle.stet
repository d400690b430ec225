// What the smallest child wants, and which cheats she may use to get it.
import ./count { ChildCount, Count, count_out }
import ./verse { Cheat, Trick, WordCount }

// Friends want to be on one side, and rivals on different sides.
pub type Wish = friends(seats: List<Int>) | rivals(first: Int, second: Int)

pub fn Wish.seats(self) -> List<Int> {
  match self {
    :friends(seats) => seats
    :rivals(first, second) => [first, second]
  }
}

// The captain is on neither side, so a wish that names the captain is never met.
pub fn Wish.is_met(self, count: Count) -> Bool {
  match self {
    :friends(seats) => seats.all(seat => count.side_of(seat) == :suns)
      or seats.all(seat => count.side_of(seat) == :moons)
    :rivals(first, second) =>
      count.side_of(first) is some(one) and count.side_of(second) is some(other) and one != other
  }
}

// How many times each trick may be played.
pub data Pocket { extra: u8 = 0, skip: u8 = 0, reverse: u8 = 0 }

pub fn Pocket.holds(self, trick: Trick) -> Int {
  match trick {
    :extra => @extra
    :skip => @skip
    :reverse => @reverse
  }
}

pub fn Pocket.without_one(self, trick: Trick) -> Pocket {
  require @holds(trick) > 0

  match trick {
    :extra => Pocket { ..self, extra: @extra - 1 }
    :skip => Pocket { ..self, skip: @skip - 1 }
    :reverse => Pocket { ..self, reverse: @reverse - 1 }
  }
}

pub fn times_played(cheats: [Cheat], trick: Trick) -> Int {
  cheats.count(cheat => cheat.trick == trick)
}

pub data Setup {
  children: ChildCount,
  words: WordCount,
  smallest: Int,  // The seat of the child who counts.
  wishes: List<Wish>,
  pocket: Pocket,
  watched: List<Int> = [],  // The verses in which the teacher is looking.
}

pub fn Setup.count(self, cheats: [Cheat]) -> Count { count_out(@children, @words, cheats) }

pub fn Setup.is_goal_met(self, count: Count) -> Bool {
  count.captain == @smallest and @wishes.all(wish => wish.is_met(count))
}

// Whether a child gets what Dot wants for them, which is none if she doesn't mind where they go.
pub fn Setup.is_well_placed(self, count: Count, seat: Int) -> Bool? {
  if seat == @smallest { return count.captain == seat }
  (try @wishes.first_where(wish => wish.seats().has(seat))).is_met(count)
}

// Whether the cheat is on a word that's really said, at a time when the teacher isn't looking.
pub fn Setup.has_moment_for(self, cheat: Cheat) -> Bool {
  0 <= cheat.verse < @children - 1 and 0 <= cheat.word < @words and not @watched.has(cheat.verse)
}

// A verse has room for one cheat, and no trick is played more often than the pocket allows.
pub fn Setup.allows(self, cheats: [Cheat]) -> Bool {
  cheats.all(cheat => @has_moment_for(cheat))
    and cheats.all(cheat => cheats.all(other => other.verse != cheat.verse or other == cheat))
    and times_played(cheats, :extra) <= @pocket.extra
    and times_played(cheats, :skip) <= @pocket.skip
    and times_played(cheats, :reverse) <= @pocket.reverse
}

pub fn Setup.is_won_by(self, cheats: [Cheat]) -> Bool {
  @allows(cheats) and @is_goal_met(@count(cheats))
}

// A setup that's fit to play. No other file can build one, so every puzzle keeps these rules.
pub type Puzzle { pub readonly setup: Setup, pub readonly solution: List<Cheat> }
  // An honest count never meets the goal, and the allowed cheats always can.
  claim not @setup.is_goal_met(@setup.count([]))
  claim @setup.is_won_by(@solution)

pub fn Puzzle.checked(take setup: Setup, take solution: List<Cheat>) -> Puzzle? {
  claim (result is not none) == (setup.is_won_by(solution) and not setup.is_won_by([]))
  claim if result is some(puzzle) { puzzle.setup == setup }

  if setup.is_goal_met(setup.count([])) or not setup.is_won_by(solution) { return none }
  Puzzle { setup, solution }
}

// Whatever else a win means, it never sends Dot out, parts two friends or puts rivals together.
pub proof fn a_win_lets_nobody_down(setup: Setup, cheats: [Cheat]) {
  require setup.is_won_by(cheats)

  spec count = setup.count(cheats)
  claim every verse in count.verses { verse.out() != setup.smallest }
  claim every wish in setup.wishes {
    match wish {
      :friends(seats) => every one in seats {
        every other in seats { count.side_of(one) == count.side_of(other) }
      }
      :rivals(first, second) => count.side_of(first) != count.side_of(second)
    }
  }
}
