// The whole count: verse follows verse until one child is left.
import ./circle { Circle }
import ./verse { Cheat, Finger, Verse, WordCount, say_verse }

pub type ChildCount = Int where 2 <= it <= 100

pub table Side | title: Str {
  suns         | "Suns"
  moons        | "Moons"
}

pub data Count { verses: List<Verse>, captain: Int }

// The finger starts on the last seat, so that the first word lands on seat 0.
pub fn first_finger(children: ChildCount) -> Finger {
  Finger { seat: children - 1, direction: :clockwise }
}

pub fn cheat_in(cheats: [Cheat], verse: Int) -> Cheat? {
  claim if result is some(cheat) { cheats.has(cheat) and cheat.verse == verse }
  claim if result is none {
    every cheat in cheats { cheat.verse != verse }
  }

  cheats.first_where(cheat => cheat.verse == verse)
}

pub fn count_out(children: ChildCount, words: WordCount, cheats: [Cheat]) -> Count {
  // Every child goes out exactly once, apart from the last one standing.
  claim result.verses.size == children - 1 and 0 <= result.captain < children
  claim every seat in 0..children {
    times_out(result.verses, seat) == (if seat == result.captain { 0 } else { 1 })
  }

  // So no two verses send out the same child.
  claim every later, verse in result.verses {
    every earlier in 0..later { result.verses[earlier].out() != verse.out() }
  }

  // Each verse keeps the rules, with the cheat that was marked for it and no other.
  claim every index, verse in result.verses {
    verse.is_by_the_rules(words) and verse.cheat == cheat_in(cheats, index)
  }

  claim every index in 0..result.verses.size { carries_on(result.verses, index, children) }

  // It's all worked out a verse at a time, so the solver can retrace it.
  claim every index in 0..result.verses.size {
    is_said_in_turn(result.verses, index, children, words)
  }

  var circle = Circle(children), finger = first_finger(children)
  var verses = List<Verse>()
  for index in 0..children - 1 {
    invariant verses.size == index and circle.seats.size == children - index
    invariant finger == (if index == 0 { first_finger(children) } else { verses[index - 1].end })
    invariant is_left_after(circle, verses, children)
    invariant every seat: Int { times_out(verses, seat) <= 1 }

    // Every verse so far has resumed from the one before it.
    invariant every done in 0..index { carries_on(verses, done, children) }
    invariant every done in 0..index { is_said_in_turn(verses, done, children, words) }
    invariant circle == circle_after(verses, children)

    verse = say_verse(circle, finger, words, cheat_in(cheats, index))
    circle = circle.without(verse.out())
    finger = verse.end
    verses.push(verse)
  }

  Count { verses, captain: circle.seats[0] }
}

pub spec fn times_out(verses: [Verse], seat: Int) -> Int {
  verses.count(verse => verse.out() == seat)
}

// A verse resumes where the one before it ended, among just the children who haven't gone out.
spec fn carries_on(verses: [Verse], index: Int, children: ChildCount) -> Bool {
  verse = verses.get(index) else return false
  verse.start == (if index == 0 { first_finger(children) } else { verses[index - 1].end })
    and is_left_after(verse.circle, verses[..index], children)
}

// A verse is just what `say_verse` makes of the circle that the one before it left.
spec fn is_said_in_turn(
  verses: [Verse],
  index: Int,
  children: ChildCount,
  words: WordCount,
) -> Bool {
  verse = verses.get(index) else return false
  verse.circle.seats.size == children - index
    and verse.circle == circle_after(verses[..index], children)
    and verse == say_verse(verse.circle, verse.start, words, verse.cheat)
}

spec fn circle_after(verses: [Verse], children: ChildCount) -> Circle {
  last = verses.last() else return Circle(children)
  last.circle.without(last.out())
}

spec fn is_left_after(circle: Circle, verses: [Verse], children: Int) -> Bool {
  every seat: Int {
    circle.seats.has(seat) == (0 <= seat < children and times_out(verses, seat) == 0)
  }
}

// The side that a verse sends its child to.
pub fn side_after(verse: Int) -> Side {
  if verse % 2 == 0 { :suns } else { :moons }
}

pub proof fn sides_alternate(verse: Size) {
  claim side_after(0) == :suns and side_after(verse) != side_after(verse + 1)
}

// The verse in which a child goes out, which is none for the captain.
pub fn Count.verse_of(self, seat: Int) -> Int? { @verses.find_where(verse => verse.out() == seat) }

// The captain isn't on either side.
pub fn Count.side_of(self, seat: Int) -> Side? {
  claim every index, verse in @verses {
    if verse.out() == seat and times_out(@verses[..index], seat) == 0 {
      result == side_after(index)
    }
  }

  claim (result is none) == (times_out(@verses, seat) == 0)

  side_after(try @verse_of(seat))
}

// Whether each verse sends out the same child in both counts, and the same captain is left.
pub fn Count.has_same_order_as(self, other: Count) -> Bool {
  @captain == other.captain
    and @verses.size == other.verses.size
    and every index, verse in @verses { verse.out() == other.verses[index].out() }
}

// A side's children, in the order that they go out.
pub fn Count.team(self, side: Side) -> List<Int> {
  @verses.map(verse => verse.out()).filter(seat => @side_of(seat) == side)
}
