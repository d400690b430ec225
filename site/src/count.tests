import ./models { outs_by_queue }
import ./verse { Trick }

fn outs(count: Count) -> List<Int> { count.verses.map(verse => verse.out()) }

test "an honest count is the Josephus problem" {
  count = count_out(7, 3, [])
  expect outs(count) == [2, 5, 1, 6, 4, 0]
  expect count.captain == 3
  expect count_out(41, 3, []).captain == 30
}

test "children go to alternate sides, and the captain to neither" {
  count = count_out(7, 3, [])
  expect count.team(:suns) == [2, 1, 4]
  expect count.team(:moons) == [5, 6, 0]
  expect count.side_of(3) is none
}

test "one extra word changes who goes out in the verses after it" {
  count = count_out(7, 3, [Cheat { verse: 1, word: 0, trick: :extra }])
  expect outs(count) == [2, 6, 3, 0, 5, 1]
  expect count.captain == 4
}

test "the count stays turned round after a reverse" {
  count = count_out(5, 3, [Cheat { verse: 0, word: 2, trick: :reverse }])
  expect outs(count) == [2, 4, 0, 3]
}

test "the count agrees with one that's done in a queue" (
  size: u8,
  length: u8,
  picks: List<(u8, u8, Trick)>,
) {
  children = 2 + Int(size) % 9
  words = 1 + Int(length) % 10
  cheats = picks.map(((verse, word, trick)) => Cheat {
    verse: Int(verse) % children,
    word: Int(word) % words,
    trick,
  })

  expect outs(count_out(children, words, cheats)) == outs_by_queue(children, words, cheats)
}
