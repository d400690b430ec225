// A puzzle opens on its first verse, and Hint and the keys bring their word into sight.
import test_tabs { css, open_tab, wait }
import ./helpers { advice, ask, is_in_sight, is_won, link_to, mark, open_window, outs, phone, word }
import ./samples { crowd, tallest, widest }

with test_tabs

// Long enough for the words to slide to their places, and for the page to follow them.
const settling = 500ms

test "in a short window, the hint's word is in sight, and a click on it wins" {
  size = (800, 300)
  tab = open_window("/?playtime=1", size)
  tab.click("Hint")
  tab.click("Hint")
  wait(settling)
  expect is_in_sight(tab, css("#verse-2-word-0.ringed"), size)
  tab.click(word(2, 0))
  expect outs(tab) == "Eli Cleo Ben Fay Ada Dot" and is_won(tab)
}

test "in a short window, Down and Up keep the focus in sight" {
  size = (640, 300)
  tab = open_window("/?playtime=1", size)
  tab.focus(word(1, 0))
  for (key, verses) in [("down", [2, 3, 4, 5]), ("up", [4, 3, 2, 1])] {
    for verse in verses {
      tab.press(key)
      expect tab.is_focused(word(verse, 0))
      wait(settling)
      expect is_in_sight(tab, word(verse, 0), size)
    }
  }
}

// The least height, at each side of the widths where the layout changes, and some greater ones.
const windows = [
  (320, 300), (640, 300), (641, 300), (1008, 300), (1009, 300), (320, 415), (320, 416), (641, 368),
  (360, 568),
]

// Between them these have the tallest heads, the tallest advice and the tallest verses.
fn tall_puzzle() -> Text {
  each("/?playtime=12", link_to(widest("W")), link_to(tallest("W")))
}

// A skip that's to be taken back has a ring each time round.
const first_ringed = css(".ringed:not(.ringed ~ *)")

test "in any window, every key and every hint leaves its word wholly in sight" {
  set_time_limit(120s)
  size = windows[each(0..windows.size)]
  tab = open_window(tall_puzzle(), size)
  tab.focus(word(1, 0))

  // Enter and Delete move the word, and Shift+Tab goes to its verse's button.
  for key in "end enter down left home delete up end delete enter shift+tab tab".words() {
    tab.press(key)
    wait(settling)
    expect is_in_sight(tab, css(":focus"), size)
  }

  // The hints take that cheat back if it was a mistake, and lead to a win.
  while not is_won(tab) {
    tab.press("h")
    if not advice(tab).starts_with("Take back") { tab.press("h") }
    wait(settling)
    expect is_in_sight(tab, first_ringed, size)
    tab.press_in(first_ringed, "enter")
  }

  for key in ["end", "down", "down", "up"] {
    tab.press(key)
    wait(settling)
    expect is_in_sight(tab, css(":focus"), size)
  }
}

test "Tab never leaves a verse's button under the heads or the tricks" {
  tab = open_tab("/?playtime=12")
  tab.resize(320, 640)
  tab.focus(ask(2))
  for (key, verses) in [("tab", [4, 5, 6, 7]), ("shift+tab", [6, 5, 4, 2])] {
    for verse in verses {
      tab.press(key)
      expect tab.is_focused(ask(verse)) and is_in_sight(tab, ask(verse), (320, 640))
    }
  }
}

test "the arrows and the hints never leave their word under the wishes" {
  set_time_limit(120s)
  tab = open_window(link_to(crowd), phone)
  tab.focus(word(8, 15))
  for verse in reverse 1..8 {
    tab.press("up")
    expect is_in_sight(tab, word(verse, 15), phone)
  }

  tab.press("h")
  tab.press("h")
  wait(1s)
  expect is_in_sight(tab, css(".ringed"), phone)
}

test "a phone opens every playtime on its first verse, even after a broken link" {
  set_time_limit(120s)
  tab = open_window("/?surprise=4", phone)
  expect is_in_sight(tab, css("#verse-1"), phone)
  for number in 1..=13 {
    tab.visit("/?playtime={number}")
    expect is_in_sight(tab, css("#verse-1"), phone)
  }
}

test "a phone opens on the first verse, with the longest title, most wishes or tallest verse" {
  character = each("W", "😀")
  for entries in [widest(character), tallest(character)] {
    tab = open_window(link_to(entries), phone)
    expect tab.address() == link_to(entries) and is_in_sight(tab, css("#verse-1"), phone)
    mark(tab, :skip, 1, 0)
    tab.reload()
    expect is_in_sight(tab, css("#verse-1"), phone)
  }
}
