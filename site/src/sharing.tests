// Copy link, and the list of "Your puzzles".
import json
import test_tabs { BrowserTab, css, open_tab }
import ./entries { Entries }
import ./helpers {
  ask, is_won, link_to, make, mark, open_with_save, outs, pocket, saved_by, says_link_is_broken,
  watched, win_our_street, word,
}
import ./samples { accented, renamed, street, twins }

with test_tabs

const with_tom = "Our street Mia, Noah, Zoë, Sam, Priya, Tom"
const with_tim = "Our street Mia, Noah, Zoë, Sam, Priya, Tim"

// The rows of the maker's list.
fn listed(tab: BrowserTab) -> List<Text> {
  tab.click("Make your own")
  rows = tab.texts(css(".shelf li"))
  tab.click("Cancel")
  rows
}

test "a copied link opens the same puzzle in another browser, with no cheats and no win" {
  tab = open_tab(link_to(street).replace("?own", "?from=chat&own="))
  win_our_street(tab)
  tab.click("Copy link")
  link = tab.copied() else ""
  expect tab.is_visible("Link copied.")
    and link.starts_with("http")
    and link.ends_with(link_to(street))
  friend = open_tab("/", browser: "friend")
  expect listed(friend).is_empty() and not friend.is_visible("Copy link")
  friend.visit(link[(link.find_bytes("/?own") else 0)..])
  expect outs(friend) == "Mia Zoë Tom Noah Sam Priya" and friend.count(css(".cheat")) == 0
  expect listed(friend) == [with_tom]
}

test "the maker lists each own puzzle once, newest first, and each keeps its cheats and win" {
  tab = open_tab("/")
  make(tab, street)
  win_our_street(tab)
  tab.click("Make your own")
  tab.type("Name 6", "Tim")
  tab.click("Play it")
  expect tab.address() != link_to(street) and tab.count(css(".cheat")) == 0
  expect listed(tab) == [with_tim, "{with_tom} Solved"]
  make(tab, street)
  expect tab.address() == link_to(street) and is_won(tab)
  expect pocket(tab) == "Extra word 0 left, Skip a child 0 left"
  tab.reload()
  expect listed(tab) == [with_tim, "{with_tom} Solved"]
  tab.click("Make your own")
  tab.click(css(".shelf li:first-child a"))
  expect not tab.is_visible(css(".maker")) and tab.texts(css(".head")).last() == "Tim"
  tab.back()
  expect tab.texts(css(".head")).last() == "Tom"
}

test "a puzzle that's refused isn't listed, whether it came by the maker or by an address" {
  too_hard = Entries { ..street, watched: [0, 1] }
  tab = open_tab(link_to(too_hard))
  make(tab, too_hard)
  tab.click("Cancel")
  expect listed(tab).is_empty()
}

test "a link opens with a character of 32 code points, and not with a larger one" {
  code_points = each(32, 33, 100_001)
  tab = open_tab(link_to(Entries { ..street, title: accented(code_points) }))
  expect says_link_is_broken(tab) == (code_points > 32)
  expect listed(tab).size == Int(code_points == 32)
}

test "a listed puzzle that's now refused is left out, and the others keep their wins" {
  codes = [
    street,
    Entries { ..street, title: accented(100_001) },
    renamed(street, "Noah", "\u{200b}"),
  ].map(entries => entries.code())
  tab = open_with_save(
    `{"solved":["own-` + codes[0] + `"],"opened":` + json.encode(codes) + "}",
    "/?playtime=1",
  )
  expect listed(tab) == ["{with_tom} Solved"]
}

test "a solved puzzle that's now refused is left out of the list, but stays in the save" {
  code = twins.code()
  tab = open_with_save(`{"solved":["own-` + code + `"],"opened":["` + code + `"]}`, "/?playtime=1")
  tab.click(word(2, 0))
  tab.click("Make your own")
  expect not tab.is_visible("Your puzzles")
  expect saved_by(tab).solved == ["own-{code}", "playtime-1"] and saved_by(tab).opened == [code]
}

test "asking Miss Finch leaves an own puzzle its link, its entries and its one place in the list" {
  tab = open_tab(link_to(street))
  tab.click("Copy link")
  link = tab.copied() else panic("nothing was copied")
  tab.set_clipboard("")
  tab.click(ask(2))
  mark(tab, :skip, 1, 0)
  mark(tab, :extra, 4, 0)
  expect outs(tab) == "Zoë Priya Noah Tom Mia Sam" and is_won(tab) and watched(tab) == ["2"]
  tab.click("Copy link")
  expect tab.copied() == link
  tab.click("Make your own")
  expect tab.texts(css(".shelf a")) == ["Our street"]
  expect tab.texts(css(".shelf .badge")) == ["Solved"]
  expect tab.count(css("#maker-watched input")) == 5
  expect tab.count(css("#maker-watched :checked")) == 0
}
