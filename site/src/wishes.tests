import test_tabs { css }
import ./helpers { is_in_sight, link_to, mark_solution, open_window, phone, word }
import ./playtimes
import ./samples { widest }

with test_tabs

test "which wishes are met stays in sight down to the last verse, and follows the cheats" {
  tab = open_window("/?playtime=12", phone)
  tab.focus(word(8, 7))
  expect is_in_sight(tab, css("#verse-8"), phone) and tab.bounding_box(css("h1")).y < 0.0
  expect tab.texts(css(".tally li")) == [
    "Eli, Fay and Gus together",
    "Ada, Ben and Cleo together",
    "Hana and Ivo apart",
    "Dot as captain",
  ]
  expect tab.texts(css(".tally .met")) == ["Eli, Fay and Gus together"]
  mark_solution(tab, playtimes.all[11])
  expect tab.count(css(".tally .met")) == 4
  tab.resize(1280, 800)
  expect not tab.is_visible(css(".tally"))
}

test "a short window still shows which wishes are met" {
  tab = open_window(link_to(widest("W")), (320, 300))
  tab.focus(word(8, 0))
  ticks = tab.bounding_boxes(css(".tally :is(.tick, .emblem)"))
  expect ticks.size == 10 and ticks.all(box => box.y >= 0.0 and box.x + box.width <= 320.0)
  expect not tab.overflows_horizontally(css("html"))
}
