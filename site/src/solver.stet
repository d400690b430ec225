// Searches for cheats that win. It finds a win if there is one, and never anything else.
import ./circle { Circle }
import ./count { Count, Side, cheat_in, first_finger, side_after }
import ./puzzle { Puzzle, Setup, Wish, a_win_lets_nobody_down, times_played }
import ./verse { Cheat, Finger, Trick, say_verse }

// A count that's part of the way through. `sides` has an entry for each seat.
data Position { circle: Circle, finger: Finger, sides: List<Side?>, cheats: List<Cheat> }

// Returns a winning set of cheats that begins with those in `kept`, if there is one.
pub fn solve(setup: Setup, kept: [Cheat] = []) -> List<Cheat>? {
  claim if result is none { not setup.can_be_won_from(kept) }
  claim if result is some(win) and setup.makes_sense() and setup.allows(kept) {
    win.starts_with(kept) and setup.is_won_by(win)
  }

  start = Position {
    circle: Circle(setup.children),
    finger: first_finger(setup.children),
    sides: List.filled(setup.children, none),
    cheats: kept,
  }

  prove every win: List<Cheat> {
    if win.starts_with(kept) and setup.is_won_by(win) { start.leads_to(win, setup, 0) }
  } by {
    starts_on_the_way(setup, start, win)
  }

  search(setup, start, 0)
}

// Returns none if the setup can't be won, or can be won honestly.
pub fn puzzle_from(setup: Setup) -> Puzzle? {
  claim if result is some(puzzle) { puzzle.setup == setup }

  Puzzle.checked(setup, try solve(setup))
}

// Whether it's impossible to win with any cheat left in the pocket.
pub fn needs_every_cheat(setup: Setup) -> Bool {
  claim if result { setup.takes_every_cheat() }
  claim if not result and setup.makes_sense() { not setup.takes_every_cheat() }

  Trick.all.all(
    trick => setup.pocket.holds(trick) == 0
      or solve(Setup { ..copy setup, pocket: setup.pocket.without_one(trick) }) is none
  )
}

fn search(setup: Setup, position: Position, verse: Int) -> List<Cheat>? {
  claim if result is none {
    every win: List<Cheat> { not position.leads_to(win, setup, verse) }
  }

  claim if result is some(found) { position.is_finished_by(found, setup, verse) }

  if position.circle.seats.size == 1 {
    proof wins_at_the_end(setup, position, verse)
    return position.cheats
  }

  // Cheats of one kind that leave the finger in the same place lead to the same later verses.
  var tried = List<(Trick?, Finger)>()
  all = choices(setup, position.cheats, verse)
  proof every_win_is_a_choice(setup, position, verse)
  for index, cheat in all {
    // No win makes a move that has been tried, or a choice that has been passed over.
    invariant every win: List<Cheat> {
      if position.leads_to(win, setup, verse) {
        not tried.has(move_of(win, setup, verse)) and not all[..index].has(cheat_in(win, verse))
      }
    }

    end = say_verse(position.circle, position.finger, setup.words, cheat).end
    if end.seat == setup.smallest or tried.has((cheat?.trick, end)) { continue }
    tried.push((cheat?.trick, end))

    next = position.after(verse, cheat, end)
    proof every_win_goes_on(setup, position, next, verse, cheat)
    if setup.wishes.any(wish => is_spoiled(wish, next.sides)) { continue }
    if search(setup, next, verse + 1) is some(cheats) {
      proof wins_from_a_verse_earlier(setup, position, next, verse, cheat, cheats)
      return cheats
    }
  }

  none
}

// What may be done in a verse, with honesty first.
fn choices(setup: Setup, cheats: [Cheat], verse: Int) -> List<Cheat?> {
  claim every choice: Cheat? {
    result.has(choice) == is_choice(choice, setup, cheats, verse)
  }

  if cheat_in(cheats, verse) is some(kept) { return [kept] }

  var found: List<Cheat?> = [none]
  if setup.watched.has(verse) { return found }
  for index, trick in Trick.all {
    invariant every choice: Cheat? {
      found.has(choice)
        == (is_choice(choice, setup, cheats, verse)
          and if choice is some(cheat) { Trick.all[..index].has(cheat.trick) })
    }

    if times_played(cheats, trick) >= setup.pocket.holds(trick) { continue }
    spec before = found
    for word in 0..setup.words {
      invariant every choice: Cheat? {
        found.has(choice)
          == (before.has(choice)
            or (choice is some(cheat)
              and cheat.verse == verse
              and cheat.trick == trick
              and 0 <= cheat.word < word))
      }

      found.push(Cheat { verse, word, trick })
    }
  }

  found
}

fn Position.after(self, verse: Int, cheat: Cheat?, end: Finger) -> Position {
  claim result.finger == end and result.is_after(self, verse, cheat)

  // allow(slow-guard): The check looks at no more than a circle of children.
  var next = Position { ..self, circle: @circle.without(end.seat), finger: end }
  next.sides[end.seat] = side_after(verse)
  if cheat is some(played) and not @cheats.has(played) { next.cheats.push(played) }
  next
}

// Whether the children who have gone out so far already rule a wish out.
fn is_spoiled(wish: Wish, sides: [Side?]) -> Bool {
  claim result == is_ruled_out(wish, sides)

  match wish {
    :friends(seats) =>
      seats.any(seat => sides[seat] == :suns) and seats.any(seat => sides[seat] == :moons)
    :rivals(first, second) => sides[first] is not none and sides[first] == sides[second]
  }
}

// The rest of this file is the proof. No win is missed, since a position that `leads_to` one always
// has a next position that does too. And what's found does win, since its count passes through each
// position that the search did, which is what `is_finished_by` says.

spec fn is_choice(choice: Cheat?, setup: Setup, cheats: [Cheat], verse: Int) -> Bool {
  if cheat_in(cheats, verse) is some(kept) { return choice == kept }
  cheat = choice else return true
  cheat.verse == verse
    and 0 <= cheat.word < setup.words
    and not setup.watched.has(verse)
    and times_played(cheats, cheat.trick) < setup.pocket.holds(cheat.trick)
}

// What `is_spoiled` works out, in a form that has an answer for any seat.
spec fn is_ruled_out(wish: Wish, sides: [Side?]) -> Bool {
  match wish {
    :friends(seats) => (any seat in seats { is_on(:suns, seat, sides) })
      and (any seat in seats { is_on(:moons, seat, sides) })
    :rivals(first, second) => (is_on(:suns, first, sides) and is_on(:suns, second, sides))
      or (is_on(:moons, first, sides) and is_on(:moons, second, sides))
  }
}

spec fn is_on(side: Side, seat: Int, sides: [Side?]) -> Bool {
  0 <= seat < sides.size and sides[seat] == side
}

spec fn Position.is_after(self, before: Position, verse: Int, cheat: Cheat?) -> Bool {
  out = @finger.seat
  added = if cheat is some(played) and not before.cheats.has(played) { [played] } else { [] }
  before.circle.seats.size >= 2
    and before.circle.seats.has(out)
    and 0 <= out < before.sides.size
    and @circle == before.circle.without(out)
    and @sides == before.sides.with_item_at(out, side_after(verse))
    and @cheats == before.cheats + added
}

// Whether a whole count passes through this position, just before a verse.
spec fn Position.is_reached_in(self, count: Count, verse: Int) -> Bool {
  0 <= verse <= count.verses.size
    and @circle.seats.size == count.verses.size + 1 - verse
    and (if count.verses.get(verse) is some(next) {
      next.circle == @circle and next.start == @finger
    })
    and @sides.size == count.verses.size + 1
    and every seat in 0..@sides.size { @sides[seat] == side_before(verse, seat, count) }
}

spec fn side_before(verse: Int, seat: Int, count: Count) -> Side? {
  if count.verse_of(seat) is some(out) and out < verse { side_after(out) } else { none }
}

// Whether the search could finish from here as `win` does. It may have come by other cheats, as
// long as those left enough in the pocket.
spec fn Position.leads_to(self, win: [Cheat], setup: Setup, verse: Int) -> Bool {
  opaque
  setup.is_won_by(win)
    and @is_reached_in(setup.count(win), verse)
    and (every kept in @cheats { kept.verse < verse or win.has(kept) })
    and every trick: Trick {
      times_played(@cheats, trick) + still_to_add(win, @cheats, verse, trick)
        <= setup.pocket.holds(trick)
    }
}

spec fn still_to_add(win: [Cheat], cheats: [Cheat], verse: Int, trick: Trick) -> Int {
  win.count(cheat => cheat.trick == trick and cheat.verse >= verse and not cheats.has(cheat))
}

// What the search remembers of a verse: the kind of cheat, and where the finger ended.
spec fn move_of(win: [Cheat], setup: Setup, verse: Int) -> (Trick?, Finger) {
  (cheat_in(win, verse)?.trick, setup.count(win).verses[verse].end)
}

proof fn starts_on_the_way(setup: Setup, start: Position, win: [Cheat]) {
  require win.starts_with(start.cheats) and setup.is_won_by(win)
  require start.circle == Circle(setup.children) and start.finger == first_finger(setup.children)
  require start.sides.size == setup.children and every side in start.sides { side is none }
  claim start.leads_to(win, setup, 0)

  spec kept = start.cheats
  spec more = win[kept.size..]
  prove win == kept + more
  prove every trick: Trick {
    times_played(kept, trick) + still_to_add(win, kept, 0, trick) <= times_played(win, trick)
  }
}

// A win's next cheat is one that the search tries, and the search doesn't stop at it for sending
// the smallest child out.
proof fn every_win_is_a_choice(setup: Setup, position: Position, verse: Int) {
  require position.circle.seats.size > 1
  claim every win: List<Cheat> {
    if position.leads_to(win, setup, verse) {
      cheat = cheat_in(win, verse)
      (_, end) = move_of(win, setup, verse)
      is_choice(cheat, setup, position.cheats, verse)
        and end == say_verse(position.circle, position.finger, setup.words, cheat).end
        and end.seat != setup.smallest
    }
  } by {
    a_win_lets_nobody_down(setup, win)
  }
}

// Any cheat that makes the same move as a win will do as well, so only one of them need be tried.
proof fn every_win_goes_on(
  setup: Setup,
  position: Position,
  next: Position,
  verse: Int,
  cheat: Cheat?,
) {
  require is_choice(cheat, setup, position.cheats, verse) and next.is_after(position, verse, cheat)
  claim every win: List<Cheat> {
    if position.leads_to(win, setup, verse)
        and move_of(win, setup, verse) == (cheat?.trick, next.finger) {
      next.leads_to(win, setup, verse + 1)
        and every wish in setup.wishes { not is_ruled_out(wish, next.sides) }
    }
  } by {
    stays_on_the_way(setup, position, next, verse, win, cheat)
    spoils_nothing(setup, next, verse + 1, win)
  }
}

proof fn stays_on_the_way(
  setup: Setup,
  position: Position,
  next: Position,
  verse: Int,
  win: [Cheat],
  cheat: Cheat?,
) {
  require position.leads_to(win, setup, verse) and position.circle.seats.size > 1
  require is_choice(cheat, setup, position.cheats, verse) and next.is_after(position, verse, cheat)
  require move_of(win, setup, verse) == (cheat?.trick, next.finger)
  claim next.leads_to(win, setup, verse + 1)

  follows_the_count(setup, position, next, verse, win, cheat)
  prove every trick: Trick {
    times_played(next.cheats, trick) + still_to_add(win, next.cheats, verse + 1, trick)
      <= times_played(position.cheats, trick) + still_to_add(win, position.cheats, verse, trick)
  }
}

proof fn follows_the_count(
  setup: Setup,
  position: Position,
  next: Position,
  verse: Int,
  cheats: [Cheat],
  cheat: Cheat?,
) {
  spec count = setup.count(cheats)

  require position.is_reached_in(count, verse) and position.circle.seats.size > 1
  require next.is_after(position, verse, cheat) and next.finger == count.verses[verse].end

  claim next.is_reached_in(count, verse + 1)
}

proof fn spoils_nothing(setup: Setup, position: Position, verse: Int, win: [Cheat]) {
  require position.leads_to(win, setup, verse)
  claim every wish in setup.wishes { not is_ruled_out(wish, position.sides) }
}

// Whether `found` only adds cheats from this verse on, and wins if its count comes this way.
spec fn Position.is_finished_by(self, found: [Cheat], setup: Setup, verse: Int) -> Bool {
  opaque
  count = setup.count(found)
  found.starts_with(@cheats)
    and (every index in @cheats.size..found.size { found[index].verse >= verse })
    and if setup.allows(@cheats) and verse >= 0 and @circle.seats.size == setup.children - verse {
      setup.allows(found)
        and if setup.makes_sense() and @is_reached_in(count, verse) and @is_hopeful(setup) {
          setup.is_goal_met(count)
        }
    }
}

spec fn Position.is_hopeful(self, setup: Setup) -> Bool {
  @sides[setup.smallest] is none and every wish in setup.wishes { not is_ruled_out(wish, @sides) }
}

proof fn wins_at_the_end(setup: Setup, position: Position, verse: Int) {
  require position.circle.seats.size == 1
  claim position.is_finished_by(position.cheats, setup, verse)

  spec count = setup.count(position.cheats)
  if setup.makes_sense() and position.is_reached_in(count, verse) and position.is_hopeful(setup) {
    prove every seat in 0..setup.children { position.sides[seat] == count.side_of(seat) }

    // The smallest child is on neither side, and so is the one who is left.
    prove count.captain == setup.smallest
    prove every seat in 0..setup.children {
      seat == setup.smallest or count.side_of(seat) is not none
    }

    prove every wish in setup.wishes { wish.is_met(count) }
  }
}

proof fn wins_from_a_verse_earlier(
  setup: Setup,
  position: Position,
  next: Position,
  verse: Int,
  cheat: Cheat?,
  found: [Cheat],
) {
  require is_choice(cheat, setup, position.cheats, verse) and next.is_after(position, verse, cheat)
  require next.finger == say_verse(position.circle, position.finger, setup.words, cheat).end
  require next.finger.seat != setup.smallest
    and every wish in setup.wishes { not is_ruled_out(wish, next.sides) }
  require next.is_finished_by(found, setup, verse + 1)
  claim position.is_finished_by(found, setup, verse)

  spec count = setup.count(found)
  if setup.allows(position.cheats)
      and verse >= 0
      and position.circle.seats.size == setup.children - verse {
    prove setup.allows(next.cheats)
    prove cheat_in(found, verse) == cheat
    if position.is_reached_in(count, verse) {
      prove next.finger == count.verses[verse].end
      follows_the_count(setup, position, next, verse, found, cheat)
    }
  }
}
