import test_tabs { css, open_tab }
import ./helpers { advice, is_won, word }
import ./models { can_win }
import ./samples { some_game }
import ./verse { Trick }

test "following the hints wins from wherever the player has got to, and wastes no good cheat" (
  pick: u16,
  good: u8,
  others: List<(u8, u8, Trick)>,
  asked: List<u8>,
) {
  set_time_limit(120s)
  var game = some_game(pick, good, others)
  for verse in asked { game.ask_to_watch(Int(verse) % (game.setup().children - 1)) }

  // At worst, four cheats are taken back and four are marked.
  for _ in 0..8 {
    match hint_for(game) {
      some(:take_back(cheat)) => {
        expect game.cheats.has(cheat) and not can_win(game.setup(), game.cheats, 0)
        game.take_back(cheat.verse)
      }
      some(:mark(cheat)) => {
        expect can_win(game.setup(), game.cheats + [cheat], 0)
        game.mark(cheat)
      }
      none => break
    }
  }

  expect game.is_won() and hint_for(game) is none
}

test "a hint names a verse, and then rings a word" with test_tabs {
  tab = open_tab("/?playtime=3")
  tab.click("Hint")
  expect advice(tab) == "Try a turn in verse 2. Ask again for the very word."
  expect tab.texts(css(".hinted .number")) == ["2"] and tab.count(css(".ringed")) == 0
  tab.click("Hint")
  expect advice(tab) == "Try a turn in verse 2, on the ringed “white”."
  tab.click(css(".ringed"))
  expect is_won(tab) and tab.is_disabled("Hint")
}

test "a hint rings a cheat that's in the way, and goes once that's taken back" with test_tabs {
  tab = open_tab("/")
  tab.click(word(4, 0))
  tab.click("Hint")
  expect advice(tab) == "Take back the extra word in verse 4."
  tab.click(css(".ringed"))
  expect tab.count(css(".hinted, .cheat")) == 0
}

test "a hint picks up the trick that it suggests" with test_tabs {
  tab = open_tab("/?playtime=12")
  tab.click("Hint")
  expect tab.attribute(css("#trick-reverse"), "aria-pressed") == "true"
}

test "the hints win a surprise, once a cheat that's in the way has gone" with test_tabs {
  tab = open_tab("/?surprise=4")
  tab.click(word(8, 0))
  tab.click("Hint")
  expect advice(tab) == "Take back the skip in verse 8."
  tab.click(css("#verse-8-skipped-0"))
  for _ in 0..3 {
    tab.press("h")
    tab.press("h")
    tab.click(css(".ringed"))
  }

  expect is_won(tab)
}
