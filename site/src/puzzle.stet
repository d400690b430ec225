// What the smallest child wants, and which cheats may be used to get it.
import ./count { ChildCount, Count, count_out, times_out }
import ./verse { Cheat, Trick, WordCount }

// Friends want to be on one side, and rivals on different sides.
pub type Wish = friends(seats: List<Int>) | rivals(first: Int, second: Int)

pub fn Wish.seats(self) -> List<Int> {
  match self {
    :friends(seats) => seats
    :rivals(first, second) => [first, second]
  }
}

// The captain is on neither side, so a wish that names the captain is never met.
pub fn Wish.is_met(self, count: Count) -> Bool {
  match self {
    :friends(seats) => seats.all(seat => count.side_of(seat) == :suns)
      or seats.all(seat => count.side_of(seat) == :moons)
    :rivals(first, second) =>
      count.side_of(first) is some(one) and count.side_of(second) is some(other) and one != other
  }
}

// How many times each trick may be played.
pub data Pocket { extra: u8 = 0, skip: u8 = 0, reverse: u8 = 0 }

pub fn Pocket.holds(self, trick: Trick) -> Int {
  match trick {
    :extra => @extra
    :skip => @skip
    :reverse => @reverse
  }
}

// The tricks that it has any of, in the order that the page shows them.
pub fn Pocket.tricks(self) -> List<Trick> { Trick.all.filter(trick => @holds(trick) > 0) }

pub fn Pocket.without_one(self, trick: Trick) -> Pocket {
  require @holds(trick) > 0

  match trick {
    :extra => Pocket { ..self, extra: @extra - 1 }
    :skip => Pocket { ..self, skip: @skip - 1 }
    :reverse => Pocket { ..self, reverse: @reverse - 1 }
  }
}

pub fn times_played(cheats: [Cheat], trick: Trick) -> Int {
  cheats.count(cheat => cheat.trick == trick)
}

pub data Setup {
  children: ChildCount,
  words: WordCount,
  smallest: Int,  // The seat of the child who counts.
  wishes: List<Wish>,
  pocket: Pocket,
  watched: List<Int> = [],  // The verses in which the teacher is looking.
}

pub fn Setup.also_watching(self, verses: [Int]) -> Setup {
  Setup { ..self, watched: @watched + verses }
}

pub fn Setup.count(self, cheats: [Cheat]) -> Count { count_out(@children, @words, cheats) }

pub fn Setup.is_goal_met(self, count: Count) -> Bool {
  count.captain == @smallest and @wishes.all(wish => wish.is_met(count))
}

// Whether a child ends up where the smallest wants them, which is none if anywhere will do.
pub fn Setup.is_well_placed(self, count: Count, seat: Int) -> Bool? {
  if seat == @smallest { return count.captain == seat }
  (try @wishes.first_where(wish => wish.seats().has(seat))).is_met(count)
}

// Whether the cheat is on a word that's really said, at a time when the teacher isn't looking.
pub fn Setup.has_moment_for(self, cheat: Cheat) -> Bool {
  0 <= cheat.verse < @children - 1 and 0 <= cheat.word < @words and not @watched.has(cheat.verse)
}

// A verse has room for one cheat, and no trick is played more often than the pocket allows.
pub fn Setup.allows(self, cheats: [Cheat]) -> Bool {
  cheats.all(cheat => @has_moment_for(cheat))
    and are_in_different_verses(cheats)
    and times_played(cheats, :extra) <= @pocket.extra
    and times_played(cheats, :skip) <= @pocket.skip
    and times_played(cheats, :reverse) <= @pocket.reverse
}

fn are_in_different_verses(cheats: [Cheat]) -> Bool {
  every later in 0..cheats.size {
    every earlier in 0..later { cheats[earlier].verse != cheats[later].verse }
  }
}

pub fn Setup.is_won_by(self, cheats: [Cheat]) -> Bool {
  @allows(cheats) and @is_goal_met(@count(cheats))
}

// Whether there's a win that needs none of `kept` to be taken back.
pub spec fn Setup.can_be_won_from(self, kept: [Cheat]) -> Bool {
  any win: List<Cheat> { win.starts_with(kept) and @is_won_by(win) }
}

// Whether every win empties the pocket.
pub spec fn Setup.takes_every_cheat(self) -> Bool {
  every win: List<Cheat> {
    if @is_won_by(win) {
      every trick: Trick { times_played(win, trick) == @pocket.holds(trick) }
    }
  }
}

// The smallest child is in the circle, and the wishes are about other children who are in it.
pub spec fn Setup.makes_sense(self) -> Bool {
  0 <= @smallest < @children and every wish in @wishes {
    every seat in wish.seats() { 0 <= seat < @children and seat != @smallest }
  }
}

// A setup that's fit to play. No other file can build one, so every puzzle keeps these rules.
pub type Puzzle { pub readonly setup: Setup, pub readonly solution: List<Cheat> }
  // An honest count never meets the goal, and the allowed cheats always can.
  claim not @setup.is_goal_met(@setup.count([]))
  claim @setup.is_won_by(@solution)
  claim @setup.makes_sense()

pub fn Puzzle.checked(take setup: Setup, take solution: List<Cheat>) -> Puzzle? {
  claim (result is not none) == (setup.is_won_by(solution) and not setup.is_won_by([]))
  claim if result is some(puzzle) { puzzle.setup == setup }

  if setup.is_goal_met(setup.count([])) or not setup.is_won_by(solution) { return none }
  Puzzle { setup, solution }
}

// Allowed cheats win just when they give the smallest child all that's wanted. This goes by the
// order in which the children go out, and shares nothing with the code that puts them on sides and
// judges wishes.
pub proof fn a_win_is_all_that_is_wanted(setup: Setup, cheats: [Cheat]) {
  require setup.allows(cheats)

  spec count = setup.count(cheats)
  claim setup.is_won_by(cheats)
    == (is_left_standing(setup.smallest, setup.children, count)
      and every wish in setup.wishes { comes_true(wish, count) })

  prove (times_out(count.verses, setup.smallest) == 0)
    == every verse in count.verses { verse.out() != setup.smallest }
  prove every wish in setup.wishes { wish.is_met(count) == comes_true(wish, count) } by {
    a_wish_is_met_when_it_comes_true(setup, cheats, wish)
  }
}

// A wish is ticked off just when it has come true.
pub proof fn a_wish_is_met_when_it_comes_true(setup: Setup, cheats: [Cheat], wish: Wish) {
  spec count = setup.count(cheats)
  claim wish.is_met(count) == comes_true(wish, count)

  // The first child out is a Sun, the second is a Moon, and so on.
  prove every seat: Int {
    (count.side_of(seat) == :suns) == goes_out_on(0, seat, count)
      and (count.side_of(seat) == :moons) == goes_out_on(1, seat, count)
  }
}

spec fn is_left_standing(seat: Int, children: Int, count: Count) -> Bool {
  0 <= seat < children and every verse in count.verses { verse.out() != seat }
}

spec fn comes_true(wish: Wish, count: Count) -> Bool {
  match wish {
    :friends(seats) => (every seat in seats { goes_out_on(0, seat, count) })
      or (every seat in seats { goes_out_on(1, seat, count) })
    :rivals(first, second) => (goes_out_on(0, first, count) and goes_out_on(1, second, count))
      or (goes_out_on(1, first, count) and goes_out_on(0, second, count))
  }
}

// Whether a child goes out in an even verse (0) or an odd one (1).
spec fn goes_out_on(parity: Int, seat: Int, count: Count) -> Bool {
  any index, verse in count.verses { verse.out() == seat and index % 2 == parity }
}

// Whatever else a win means, it never sends the smallest out, parts two friends or puts rivals
// together. This follows from `a_win_is_all_that_is_wanted`, but the solver's proof rests on it:
// `every_win_is_a_choice` uses it to show that no win is passed over, and has a longer search with
// the general one.
pub proof fn a_win_lets_nobody_down(setup: Setup, cheats: [Cheat]) {
  require setup.is_won_by(cheats)

  spec count = setup.count(cheats)
  claim every verse in count.verses { verse.out() != setup.smallest }
  claim every wish in setup.wishes {
    match wish {
      :friends(seats) => every one in seats {
        every other in seats { count.side_of(one) == count.side_of(other) }
      }
      :rivals(first, second) => count.side_of(first) != count.side_of(second)
    }
  }

  a_win_is_all_that_is_wanted(setup, cheats)
}
