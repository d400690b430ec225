import test_tabs { css, open_tab, wait }
import ./helpers { caption, is_won, outs, word }

with test_tabs

test "a level can be won with the keyboard alone" {
  tab = open_tab("/?playtime=5")
  tab.press_in(word(1, 0), "enter")
  tab.press("2")
  for key in ["down", "down", "right", "left", "left"] { tab.press(key) }
  expect tab.is_focused(word(3, 0))
  tab.press("enter")
  expect is_won(tab)
}

test "Tab stops at one word of the chart, which is the last one visited" {
  tab = open_tab("/")
  tab.press_in(word(1, 0), "end")
  tab.press("down")
  expect tab.count(css(`.word[tabindex="0"]`)) == 1
  expect tab.attribute(word(2, 3), "tabindex") == "0"
  expect caption(tab) == "Verse 2: “blue” lands on Ben."
}

test "Delete takes back a verse's cheat, and Ctrl+Z brings it back" {
  tab = open_tab("/")
  tab.press_in(word(5, 0), "enter")
  tab.press("right")
  tab.press("delete")
  expect outs(tab) == "Eli Ben Ada Cleo Dot Fay"
  tab.press("ctrl+z")
  expect outs(tab) == "Eli Ben Ada Cleo Fay Dot"
}

test "the focus stays on the chart when the cheat that had it is taken back" {
  tab = open_tab("/")
  tab.click(word(3, 1))
  tab.press_in(css("#verse-3-extra"), "enter")
  expect tab.is_focused(word(3, 1))
}

// The last word was on a beat that the verse no longer has.
test "taking back an extra word from the last word of its verse leaves that word pointed at" {
  tab = open_tab("/")
  tab.press_in(word(1, 3), "enter")
  tab.press_in(css("#verse-1-extra"), "delete")
  expect tab.is_focused(word(1, 3)) and caption(tab) == "Verse 1: “blue” lands on Eli."
}

test "C counts it out and stops again, and H has nothing to say after a win" {
  tab = open_tab("/")
  tab.press("c")
  expect tab.is_visible("Stop")
  tab.press("c")
  expect not tab.is_visible("Stop")
  tab.click(word(2, 0))
  tab.press("h")
  expect is_won(tab) and tab.count(css(".hinted")) == 0
}

test "a number for a trick that isn't in the pocket does nothing" {
  tab = open_tab("/")
  tab.press("2")
  expect tab.attribute(css("#trick-extra"), "aria-pressed") == "true"
}

test "a pointer that's left on the chart doesn't take the playground from the arrows" {
  tab = open_tab("/?playtime=12")
  tab.resize(1280, 620)
  tab.hover(word(2, 2))
  tab.focus(word(1, 2))
  for _ in 0..4 {
    tab.press("down")
    wait(1s)
  }

  expect tab.bounding_box(css("h1")).y < 0.0  // The chart has scrolled under the pointer.
  expect tab.is_focused(word(5, 2)) and caption(tab).starts_with("Verse 5: “sky”")
}

test "the word that's shown is the one last gone to, whether by the pointer or the arrows" {
  set_time_limit(120s)
  tab = open_tab("/?playtime=12")
  tab.resize(1280, 620)
  tab.focus(word(1, 2))
  var verse = 1
  for (resting, key, step) in [(each(1, 2, 3), "down", 1), (7, "up", -1)] {
    tab.hover(word(resting, 3))
    expect caption(tab).starts_with("Verse {resting}: “blue”")
    for _ in 0..7 {
      tab.press(key)
      wait(1s)
      verse += step
      expect caption(tab).starts_with("Verse {verse}: “sky”")
    }
  }

  tab.hover(css("h2"))
  expect caption(tab).starts_with("Verse 1: “sky”")
}

test "Backspace takes back a cheat, and neither that nor an arrow with Alt or Ctrl moves the focus" {
  tab = open_tab("/?playtime=1")
  tab.press_in(word(5, 0), "enter")
  expect outs(tab) == "Eli Ben Ada Cleo Fay Dot"
  for key in ["alt+right", "ctrl+up", "backspace"] {
    tab.press(key)
    expect tab.is_focused(word(5, 0))
  }

  expect outs(tab) == "Eli Ben Ada Cleo Dot Fay"
}
