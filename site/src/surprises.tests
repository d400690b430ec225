import test_tabs { css, open_tab }
import ./helpers { advice, outs, word }

// Nothing proves that the search for a puzzle ends, so every number is tried.
test "every surprise can be made, and gives no child two wishes" {
  set_time_limit(120s)
  for number in 1..=how_many {
    setup = (numbered(number) else panic("no such surprise")).puzzle.setup
    named = setup.wishes.flat_map(wish => wish.seats()) + [setup.smallest]
    expect Set.of(named).size == named.size
    expect setup.wishes.all(wish => wish.seats().size >= 2)
  }
}

expect numbered(0) is none and numbered(how_many + 1) is none

test "a friend who's sent the address gets the same puzzle" with test_tabs {
  tab = open_tab("/")
  tab.click("Surprise me")
  expect tab.address().starts_with("/?surprise=")
  friend = open_tab(tab.address(), browser: "friend")
  expect outs(friend) == outs(tab) and friend.texts(css(".wish")) == tab.texts(css(".wish"))
}

test "winning a surprise leads to another, and solves no playtime" with test_tabs {
  tab = open_tab("/?surprise=3")
  for cheat in (numbered(3) else panic("no such surprise")).puzzle.solution {
    tab.click(css("#trick-{cheat.trick.name}"))
    tab.click(word(cheat.verse + 1, cheat.word))
  }

  expect advice(tab).starts_with("Rigged!") and tab.count(css(".solved")) == 0
  tab.click("Try a surprise")
  expect tab.address() != "/?surprise=3" and tab.count(css(".cheat")) == 0
}
