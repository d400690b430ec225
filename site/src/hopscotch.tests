import test_tabs { css, open_tab, wait }
import ./helpers {
  is_won, link_to, mark_solution, open_after_winning, outs, says_link_is_broken, title,
  win_our_street, word,
}
import ./samples { street }

with test_tabs

test "every level starts unsolved, and is won by marking its solution" {
  tab = open_tab("/")
  for index, level in playtimes.all {
    expect title(tab) == level.title and not is_won(tab)
    mark_solution(tab, level)
    expect is_won(tab) and tab.count(css(".wish:not(.met)")) == 0
    expect tab.count(css(".solved")) == index + 1
    if index + 1 < 12 { tab.click("Next playtime") }
  }
}

test "another level brings its own rhyme, children and pocket, and Undo can't lead back" {
  tab = open_tab("/?playtime=1")
  tab.click(word(5, 0))
  tab.click("8. There and back again")
  tab.press("ctrl+z")
  expect title(tab) == "There and back again" and tab.count(css(".cheat")) == 0
  expect tab.texts(css("#verse-7 .word")) == ["Pig", "snout", "walk", "out"]
  expect outs(tab) == "Cleo Hana Eli Dot Ada Ben Gus Fay"
  expect tab.texts(css(`.trick[aria-pressed="true"]`)) == ["Turn round 2 left"]
}

test "an address that names no level opens the first" {
  for query in ["0", "13", "-1", "two", "99999999999999999999"] {
    expect title(open_tab("/?playtime={query}")) == "One little um"
  }

  for query in ["0", "1000", "-1", "two"] {
    expect title(open_tab("/?surprise={query}")) == "One little um"
  }
}

test "Back returns to the playtime that was just won, even if it was opened with no address" {
  tab = open_tab("/")
  tab.click(word(2, 0))
  tab.click("Next playtime")
  tab.back()
  expect title(tab) == "One little um" and is_won(tab)
}

test "however a level was opened, its address opens it for someone with other wins" {
  wins = each(0, 1, 11, 12)
  query = each("", "?playtime=3", "?playtime=13", "?surprise=7", "?surprise=0", "?from=friend")
  tab = open_after_winning(wins, "/{query}")
  friend = open_after_winning(5, tab.address(), browser: "friend")
  expect title(friend) == title(tab)
}

test "an address that asks for a puzzle and names none says so, until another level is opened" {
  query = each("?surprise=1000", "?playtime=13", "?playtime=", "?own", "?own#", "?own#junk!")
  tab = open_tab("/{query}")
  wait(1m)
  expect title(tab) == "One little um"
    and says_link_is_broken(tab)
    and tab.address() == "/?playtime=1"
  tab.click("2. Didn’t see you there")
  expect not says_link_is_broken(tab)
}

test "an address that names a level, or asks for none, isn't called a broken link" {
  query = each("", "?from=friend", "#top", "?playtime=1", "?playtime=13&surprise=7")
  expect not says_link_is_broken(open_tab("/{query}"))
}

test "a win on the last playtime or an own puzzle offers a surprise, and no next playtime" {
  (last, own) = (open_tab("/?playtime=12"), open_tab(link_to(street)))
  mark_solution(last, playtimes.all[11])
  win_our_street(own)
  for tab in [last, own] {
    expect tab.is_visible("Try a surprise") and not tab.is_visible("Next playtime")
  }
}

test "with every playtime solved, an address that names no level opens the first" {
  expect open_after_winning(12, "/").address() == "/?playtime=1"
}
