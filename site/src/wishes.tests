import test_tabs { BrowserTab, css, wait }
import ./helpers { link_to, mark, mark_solution, open_window, phone, word }
import ./levels
import ./samples { crowd, tallest, widest }

with test_tabs

// Whether all of it is between the heads of the chart and the tricks.
fn is_in_view(tab: BrowserTab, target: Str) -> Bool {
  (box, heads) = (tab.bounding_box(target), tab.bounding_box(css(".heads")))
  0.0 <= heads.y
    and heads.y + heads.height <= box.y + 0.5
    and box.y + box.height <= min(tab.bounding_box(css(".dock")).y, 800.0)
}

test "a phone opens every playtime on its first verse, even after a broken link" {
  set_time_limit(120s)
  tab = open_window("/?surprise=4", phone)
  expect is_in_view(tab, css("#verse-1"))
  for number in 1..=13 {
    tab.visit("/?playtime={number}")
    expect is_in_view(tab, css("#verse-1"))
  }
}

test "so it does with the longest title, the most wishes or the tallest verse" {
  character = each("W", "😀")
  for entries in [widest(character), tallest(character)] {
    tab = open_window(link_to(entries), phone)
    expect tab.address() == link_to(entries) and is_in_view(tab, css("#verse-1"))
    mark(tab, :skip, 1, 0)
    tab.reload()
    expect is_in_view(tab, css("#verse-1"))
  }
}

test "which wishes are met stays in sight down to the last verse, and follows the cheats" {
  tab = open_window("/?playtime=12", phone)
  tab.focus(word(8, 7))
  expect is_in_view(tab, css("#verse-8")) and tab.bounding_box(css("h1")).y < 0.0
  expect tab.texts(css(".tally li")) == [
    "Eli, Fay and Gus together",
    "Ada, Ben and Cleo together",
    "Hana and Ivo apart",
    "Dot as captain",
  ]
  expect tab.texts(css(".tally .met")) == ["Eli, Fay and Gus together"]
  mark_solution(tab, levels.all[11])
  expect tab.count(css(".tally .met")) == 4
  tab.resize(1280, 800)
  expect not tab.is_visible(css(".tally"))
}

test "the arrows and the hints never leave their word under the wishes" {
  set_time_limit(120s)
  tab = open_window(link_to(crowd), phone)
  tab.focus(word(8, 15))
  for verse in reverse 1..8 {
    tab.press("up")
    expect is_in_view(tab, word(verse, 15))
  }

  tab.press("h")
  tab.press("h")
  wait(1s)
  expect is_in_view(tab, css(".ringed"))
}
