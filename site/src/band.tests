import ./circle { Circle }
import ./verse { Cheat, Trick, say_verse }

const start = Finger { seat: 0, direction: :clockwise }

// Four words round three children, beginning on seat 1.
fn band_with(cheat: Cheat?) -> Band { Band(say_verse(Circle(3), start, 4, cheat)) }

fn places(band: Band) -> List<Text> {
  band.marks.map(
    mark => "{mark.id()} {mark.seat},{mark.line}{if mark.is_cheat { "!" } else { "" }}"
  )
}

test "a new line begins where the finger goes off the edge" {
  band = band_with(none)
  expect places(band) == ["word-0 1,0", "word-1 2,0", "word-2 0,1", "word-3 1,1"]
  expect band.lines() == 2
  expect band.thread(start, 3) == "M50 0Q50 50 100 50H150H250H300M0 150H50H150"
}

test "a new line begins where the finger turns round" {
  band = band_with(Cheat { verse: 0, word: 1, trick: :reverse })
  expect places(band) == ["word-0 1,0", "word-1 2,0!", "word-2 1,1", "word-3 0,1"]
  expect band.thread(start, 3) == "M50 0Q50 50 100 50H150H250M250 50Q250 150 200 150H150H50"
}

test "every pass over a skipped child is marked" {
  expect places(band_with(Cheat { verse: 0, word: 0, trick: :skip }))
    == ["skipped-0 1,0!", "word-0 2,0", "word-1 0,1", "skipped-2 1,1!", "word-2 2,1", "word-3 0,2"]
}

// That's what lets a second click in the same place take a cheat back.
test "a cheat appears where its word was, and no two marks share a place" (pick: u8, trick: Trick) {
  word = Int(pick) % 4
  was = band_with(none).marks[word]
  band = band_with(Cheat { verse: 0, word, trick })
  cheat = band.marks.first_where(mark => mark.is_cheat) else panic("no cheat is marked")
  expect (cheat.seat, cheat.line) == (was.seat, was.line)
  expect Set.of(band.marks.map(mark => (mark.seat, mark.line))).size == band.marks.size
}
