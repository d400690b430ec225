import json
import test_tabs { css, open_tab }
import ./helpers { advice, follow_hint, is_won, open_with_save, outs, word }
import ./models { first_idle_by_queue, is_granted, outs_by_queue }
import ./progress { key_of }
import ./samples { some_game }
import ./verse { Trick }

with test_tabs

test "the largest level fits a phone and a tablet, with the tricks in reach" {
  tab = open_tab("/?playtime=12")
  for width in [360, 768, 1024] {
    tab.resize(width, 740)
    tab.click(word(5, 0))
    expect not tab.overflows_horizontally(css("html"))
    tricks = tab.bounding_box(css(".tricks"))
    expect 0.0 <= tricks.y and tricks.y + tricks.height <= 740.0
  }
}

test "Rub out is on the screen of a small phone, beside all three tricks" {
  tab = open_tab("/?playtime=12")
  tab.resize(320, 640)
  button = tab.bounding_box("Rub out")
  expect button.x + button.width <= 320.0
}

test "no width from 320 up scrolls sideways or covers Hint, whatever the advice says" {
  set_time_limit(120s)
  tab = open_tab("/?playtime=12")
  for _ in 0..each(0, 1, 4) { follow_hint(tab) }
  tab.press("h")

  // The narrowest screen, and each side of every width at which the layout changes.
  for width in [320, 359, 360, 640, 641, 768, 769, 1008, 1009] {
    tab.resize(width, 640)
    expect not tab.overflows_horizontally(css("html"))
    last_trick = tab.bounding_box(css("#trick-reverse"))
    expect last_trick.x + last_trick.width <= tab.bounding_box("Hint").x
  }
}

test "the heads of the chart show whose wishes are met" {
  tab = open_tab("/")
  expect tab.count(css(".head .glum")) == 3 and tab.count(css(".head.content")) == 0
  tab.click(word(5, 0))
  expect tab.texts(css(".head.content")) == ["Dot"] and tab.count(css(".head .glum")) == 2
}

test "random play breaks nothing" {
  set_time_limit(120s)
  open_tab("/?playtime=10").run_random_steps(80)
}

test "on a small laptop, the playground stays clear of the chart" {
  tab = open_tab("/?playtime=12")
  tab.resize(1024, 700)
  wishes = tab.bounding_box(css(".wishes"))
  expect wishes.x + wishes.width < tab.bounding_box(css(".chart")).x
}

test "any level, with any saved cheats, is shown and judged as the queue counts it" (
  pick: u16,
  good: u8,
  others: List<(u8, u8, Trick)>,
) {
  set_time_limit(120s)
  game = some_game(pick, good, others)
  setup = game.setup()
  tab = open_with_save(
    `{"marked": {"` + key_of(game.level.id) + `": ` + json.encode(game.cheats) + "}}",
    "/?{key_of(game.level.id).replace("-", "=")}",
  )

  rhyme = game.level.rhyme.text
  for verse in 1..setup.children {
    expect tab.texts(css(`[id^="verse-` + "{verse}" + `-word"]`)).join(" ") == rhyme
  }

  var names: List<Text> = ["Ada", "Ben", "Cleo", "Eli", "Fay", "Gus", "Hana", "Ivo"]
  names.insert(setup.smallest, "Dot")
  gone = outs_by_queue(setup.children, rhyme.split(' ').list().size, game.cheats)
  standing = List.filled_by(setup.children, seat => seat).filter(seat => not gone.has(seat))
  expect outs(tab) == (gone + standing).map(seat => names[seat]).join(" ")

  ticks = setup.wishes.map(wish => is_granted(wish, gone)) + [standing == [setup.smallest]]
  for index, is_met in ticks {
    expect tab.count(css(".wish.met:nth-child({index + 1})")) == Int(is_met)
  }

  expect is_won(tab) == not ticks.has(false)
  if ticks.has(false) and first_idle_by_queue(setup, game.cheats) is some(idle) {
    noun = ["extra word", "skip", "turn"][Int(idle.trick)]
    expect advice(tab) == "The {noun} in verse {idle.verse + 1} changes nobody’s fate."
  } else {
    expect not advice(tab).contains("nobody’s fate")
  }
}
