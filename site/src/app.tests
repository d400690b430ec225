import test_tabs { css, open_tab }
import ./helpers { word }

with test_tabs

test "the largest level fits a phone and a tablet, with the tricks in reach" {
  tab = open_tab("/?playtime=12")
  for width in [360, 768, 1024] {
    tab.resize(width, 740)
    tab.click(word(5, 0))
    expect not tab.overflows_horizontally(css("html"))
    tricks = tab.bounding_box(css(".tricks"))
    expect 0.0 <= tricks.y and tricks.y + tricks.height <= 740.0
  }
}

test "the heads of the chart show whose wishes are met" {
  tab = open_tab("/")
  expect tab.count(css(".head .glum")) == 3 and tab.count(css(".head.content")) == 0
  tab.click(word(5, 0))
  expect tab.texts(css(".head.content")) == ["Dot"] and tab.count(css(".head .glum")) == 2
}

test "random play breaks nothing" {
  set_time_limit(120s)
  open_tab("/?playtime=10").run_random_steps(80)
}

test "on a small laptop, the playground stays clear of the chart" {
  tab = open_tab("/?playtime=12")
  tab.resize(1024, 700)
  wishes = tab.bounding_box(css(".wishes"))
  expect wishes.x + wishes.width < tab.bounding_box(css(".chart")).x
}
