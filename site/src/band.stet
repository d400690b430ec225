// Lays out one verse as a band of the chart. The chart is the circle cut open and laid flat, with a
// column for each seat. Each word is written in the column of the child that it lands on, and a new
// line begins whenever the finger goes off an edge or turns round.
import ./circle { Direction }
import ./verse { Finger, Verse, word_of }

// The width of a column and the height of a line, in the units of the band's drawing.
pub const cell = 100

pub type Kind = word(Int) | extra | skipped

pub data Mark { kind: Kind, beat: Int, seat: Int, line: Int, direction: Direction, is_cheat: Bool }

// A word keeps its id when a cheat moves it, so that it can slide to its new place.
pub fn Mark.id(self) -> Text {
  match @kind {
    :word(word) => word_id(word)
    :extra => "extra"
    :skipped => "skipped-{@beat}"
  }
}

pub fn word_id(word: Int) -> Text { "word-{word}" }

// The word of the rhyme that a mark shows, or else the one that comes straight after it.
pub fn Mark.word(self) -> Int {
  if @kind is :word(word) { word } else { @beat }
}

pub data Band { marks: List<Mark> }

pub fn Band.new(verse: Verse) -> Band {
  // Every beat is written once, in order, under the child that it lands on.
  spec spoken = result.marks.filter(mark => mark.kind != :skipped)
  claim spoken.size == verse.beats.size
  claim every index, mark in spoken { is_written_for(index, mark, verse) }

  // A child is shown as skipped just where the finger passed over them.
  claim result.marks.filter(mark => mark.kind == :skipped).map(mark => mark.seat)
    == verse.beats.filter_map(beat => beat.skipped)

  // No cheat passes for an honest word, and no honest word for a cheat.
  claim every mark in result.marks { mark.is_cheat == shows_a_cheat(mark, verse) }

  // No mark hides another.
  claim every later, mark in result.marks {
    every earlier in result.marks[..later] {
      earlier.seat != mark.seat or earlier.line != mark.line
    }
  }

  var band = Band { marks: [] }
  for index, beat in verse.beats {
    invariant are_in_reading_order(band.marks)
    invariant every mark in band.marks { mark.is_cheat == shows_a_cheat(mark, verse) }
    invariant band.marks.filter(mark => mark.kind != :skipped).size == index
    invariant every done, mark in band.marks.filter(mark => mark.kind != :skipped) {
      is_written_for(done, mark, verse)
    }

    invariant band.marks.filter(mark => mark.kind == :skipped).map(mark => mark.seat)
      == verse.beats[..index].filter_map(beat => beat.skipped)

    if beat.skipped is some(seat) { band.add(:skipped, index, seat, beat.direction, true) }
    if verse.word_on(index) is some(word) {
      turns = word_of(verse.cheat, :reverse) == word
      band.add(:word(word), index, beat.child, beat.direction, turns)
    } else {
      band.add(:extra, index, beat.child, beat.direction, true)
    }
  }

  band
}

// The rhyme's words come in order, with any extra one just before the word that was picked.
spec fn is_written_for(index: Int, mark: Mark, verse: Verse) -> Bool {
  beat = verse.beats.get(index) else return false
  kind: Kind = match verse.cheat {
    some(cheat) if cheat.trick == :extra and cheat.word == index => :extra
    some(cheat) if cheat.trick == :extra and cheat.word < index => :word(index - 1)
    else => :word(index)
  }

  mark.kind == kind and mark.beat == index and mark.seat == beat.child
}

spec fn shows_a_cheat(mark: Mark, verse: Verse) -> Bool {
  :word(word) = mark.kind else return true
  verse.cheat is some(cheat) and cheat.trick == :reverse and cheat.word == word
}

spec fn are_in_reading_order(marks: [Mark]) -> Bool {
  every later in 0..marks.size {
    every earlier in 0..later { is_read_before(marks[earlier], marks[later]) }
  }
}

// Lines are read from the top, and each in the direction that the finger goes along it.
spec fn is_read_before(first: Mark, second: Mark) -> Bool {
  if first.line != second.line { return first.line < second.line }
  first.direction == second.direction
    and if first.direction == :clockwise {
      first.seat < second.seat
    } else {
      first.seat > second.seat
    }
}

fn Band.add(edit self, kind: Kind, beat: Int, seat: Int, direction: Direction, is_cheat: Bool) {
  line = match @marks.last() {
    none => 0
    some(last) if last.direction != direction or wraps(last.seat, seat, direction) => last.line + 1
    some(last) => last.line
  }

  @marks.push(Mark { kind, beat, seat, line, direction, is_cheat })
}

pub fn Band.lines(self) -> Int { (@marks.last()?.line else 0) + 1 }

// Whether the finger crosses the place where the circle was cut.
fn wraps(from: Int, to: Int, direction: Direction) -> Bool {
  if direction == :clockwise { to <= from } else { to >= from }
}

// The middle of a column or a line.
pub fn middle(index: Int) -> Int { index * cell + cell / 2 }

// The finger's route as an SVG path. It drops in from the child who went out before, and where it
// leaves by one edge it comes back by the other.
pub fn Band.thread(self, start: Finger, children: Int) -> Text {
  var path = "", from = (middle(start.seat), 0), seat = start.seat
  for index, mark in @marks {
    (x, y) = (middle(mark.seat), middle(mark.line))
    (entry, exit) = if mark.direction == :clockwise {
      (0, children * cell)
    } else {
      (children * cell, 0)
    }

    if wraps(seat, mark.seat, mark.direction) {
      if index > 0 { path.add("H{exit}") }
      path.add("M{entry} {y}")
    } else if from.1 != y {
      ahead = if x > from.0 { from.0 + cell / 2 } else { from.0 - cell / 2 }
      path.add("M{from.0} {from.1}Q{from.0} {y} {ahead} {y}")
    }

    path.add("H{x}")
    from = (x, y)
    seat = mark.seat
  }

  path
}
