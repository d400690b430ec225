// Searches for cheats that win. The search isn't proved, so `Puzzle.checked` checks what it finds
// before a puzzle relies on it.
import ./circle { Circle }
import ./count { Side, cheat_in, first_finger, side_after }
import ./puzzle { Puzzle, Setup, Wish, times_played }
import ./verse { Cheat, Finger, Trick, say_verse }

// A count that's part of the way through. `sides` has an entry for each seat.
data Position { circle: Circle, finger: Finger, sides: List<Side?>, cheats: List<Cheat> }

// Returns a winning set of cheats that begins with those in `kept`, if there is one.
pub fn solve(setup: Setup, kept: [Cheat] = []) -> List<Cheat>? {
  start = Position {
    circle: Circle(setup.children),
    finger: first_finger(setup.children),
    sides: List.filled(setup.children, none),
    cheats: kept,
  }

  search(setup, start, 0)
}

// Returns none if the setup can't be won, or can be won honestly.
pub fn puzzle_from(setup: Setup) -> Puzzle? {
  claim if result is some(puzzle) { puzzle.setup == setup }

  Puzzle.checked(setup, try solve(setup))
}

// Whether it's impossible to win with any cheat left in the pocket.
pub fn needs_every_cheat(setup: Setup) -> Bool {
  Trick.all.all(
    trick => setup.pocket.holds(trick) == 0
      or solve(Setup { ..copy setup, pocket: setup.pocket.without_one(trick) }) is none
  )
}

fn search(setup: Setup, position: Position, verse: Int) -> List<Cheat>? {
  if position.circle.seats.size == 1 { return position.cheats }

  // Cheats of one kind that leave the finger in the same place lead to the same later verses.
  var tried = List<(Trick?, Finger)>()
  for cheat in choices(setup, position.cheats, verse) {
    end = say_verse(position.circle, position.finger, setup.words, cheat).end
    if end.seat == setup.smallest or tried.has((cheat?.trick, end)) { continue }
    tried.push((cheat?.trick, end))

    next = position.after(verse, cheat, end)
    if setup.wishes.any(wish => is_spoiled(wish, next.sides)) { continue }
    if search(setup, next, verse + 1) is some(cheats) { return cheats }
  }

  none
}

// What may be done in a verse, with honesty first.
fn choices(setup: Setup, cheats: [Cheat], verse: Int) -> List<Cheat?> {
  if cheat_in(cheats, verse) is some(kept) { return [kept] }

  var found: List<Cheat?> = [none]
  if setup.watched.has(verse) { return found }
  for trick in Trick.all {
    if times_played(cheats, trick) >= setup.pocket.holds(trick) { continue }
    for word in 0..setup.words { found.push(Cheat { verse, word, trick }) }
  }

  found
}

fn Position.after(self, verse: Int, cheat: Cheat?, end: Finger) -> Position {
  // allow(slow-guard): The check looks at no more than a circle of children.
  var next = Position { ..self, circle: @circle.without(end.seat), finger: end }
  next.sides[end.seat] = side_after(verse)
  if cheat is some(played) and not @cheats.has(played) { next.cheats.push(played) }
  next
}

// Whether the children who have gone out so far already rule a wish out.
fn is_spoiled(wish: Wish, sides: [Side?]) -> Bool {
  match wish {
    :friends(seats) => Side.all.all(side => seats.any(seat => sides[seat] == side))
    :rivals(first, second) => sides[first] is not none and sides[first] == sides[second]
  }
}
