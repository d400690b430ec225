// Says a verse round five children, starting on seat 0.
fn round_five(words: WordCount, cheat: Cheat?) -> Verse {
  say_verse(Circle(5), Finger { seat: 4, direction: :clockwise }, words, cheat)
}

fn children(verse: Verse) -> List<Int> { verse.beats.map(beat => beat.child) }

test "an honest verse goes round one child at a time" {
  verse = round_five(7, none)
  expect children(verse) == [0, 1, 2, 3, 4, 0, 1]
  expect verse.out() == 1
}

test "children who have gone out aren't counted" {
  circle = Circle(5).without(0).without(3)
  verse = say_verse(circle, Finger { seat: 3, direction: :anticlockwise }, 4, none)
  expect children(verse) == [2, 1, 4, 2]
}

test "an extra word takes the count one child further" {
  expect children(round_five(4, Cheat { verse: 0, word: 2, trick: :extra })) == [0, 1, 2, 3, 4]
}

test "a skipped child is passed over each time that the verse comes round" {
  verse = round_five(7, Cheat { verse: 0, word: 1, trick: :skip })
  expect children(verse) == [0, 2, 3, 4, 0, 2, 3]
  expect verse.beats.map(beat => beat.skipped) == [none, 1, none, none, none, 1, none]
}

test "with two children left, a skip puts every later word on the other" {
  skip = Cheat { verse: 0, word: 1, trick: :skip }
  verse = say_verse(Circle(2), Finger { seat: 1, direction: :clockwise }, 4, skip)
  expect children(verse) == [0, 0, 0, 0]
}

test "a reverse turns the finger round after its word" {
  verse = round_five(6, Cheat { verse: 0, word: 2, trick: :reverse })
  expect children(verse) == [0, 1, 2, 1, 0, 4]
  expect verse.end.direction == :anticlockwise
}

test "a reverse on the last word only turns the verses that follow" {
  verse = round_five(3, Cheat { verse: 0, word: 2, trick: :reverse })
  expect verse.end == Finger { seat: 2, direction: :anticlockwise }
}

test "an extra word pushes the rest of the rhyme a beat later" {
  verse = round_five(3, Cheat { verse: 0, word: 1, trick: :extra })
  expect List.filled_by(4, beat => verse.word_on(beat)) == [0, none, 1, 2]
}
