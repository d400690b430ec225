import test_tabs { css, open_tab }
import ./helpers { is_won, mark_solution, outs }
import ./samples { fingerprint, summary }

fn surprise(number: Int) -> Level { numbered(number) else panic("no such surprise") }

// Nothing proves that the search for a puzzle ends, so every number is tried.
test "every surprise can be made, is the one that was shared, and gives no child two wishes" {
  set_time_limit(120s)
  all = List.filled_by(how_many, index => surprise(index + 1))

  // If this differs, shared addresses and saved cheats now mean other puzzles. So undo the change,
  // and give new puzzles new numbers.
  expect fingerprint(all[..999]) == "7c49d303280db682"
  for level in all {
    setup = level.puzzle.setup
    named = setup.wishes.flat_map(wish => wish.seats()) + [setup.smallest]
    expect Set.of(named).size == named.size
    expect setup.wishes.all(wish => wish.seats().size >= 2)
  }
}

// These show what has moved, when the fingerprint differs.
test "the first and the last surprise are as they were shared" {
  expect summary(surprise(1))
    == "surprise-1: Ibble obble black bobble ibble obble out (7), "
      + "Dot 1 of 8, 2+3+4 5+7 0/6, pocket 0 2 1, watched [4]"
  expect summary(surprise(999))
    == "surprise-999: Ip dip sky blue (4), " + "Dot 4 of 7, 3+6 1+5 0/2, pocket 2 0 0, watched [1]"
}

expect numbered(0) is none and numbered(how_many + 1) is none

test "a shared address opens the puzzle that it always has" with test_tabs {
  tab = open_tab("/?surprise=4")
  expect tab.texts(css(".head")).join(" ") == "Ada Ben Cleo Dot Eli Fay Gus Hana Ivo"
  expect tab.texts(css("#verse-1 .word")).join(" ") == "O U T spells out"
  expect tab.texts(css(".wish b"))[..3]
    == ["Fay, Gus and Ivo together", "Ada, Ben and Eli together", "Cleo and Hana apart"]
  expect tab.texts(css(".trick")) == ["Skip a child 2 left", "Turn round 1 left"]
  expect tab.texts(css(".watched .number")) == ["5"]
}

test "a friend who's sent the address gets the same puzzle" with test_tabs {
  tab = open_tab("/")
  tab.click("Surprise me")
  expect tab.address().starts_with("/?surprise=")
  friend = open_tab(tab.address(), browser: "friend")
  expect outs(friend) == outs(tab) and friend.texts(css(".wish")) == tab.texts(css(".wish"))
}

test "winning a surprise leads to another, and solves no playtime" with test_tabs {
  tab = open_tab("/?surprise=3")
  mark_solution(tab, surprise(3))
  expect is_won(tab) and tab.count(css(".solved")) == 0
  tab.click("Try a surprise")
  expect tab.address() != "/?surprise=3" and tab.count(css(".cheat")) == 0
}
