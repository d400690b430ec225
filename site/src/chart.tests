import test_tabs { css, open_tab }
import ./helpers { outs }

with test_tabs

test "the chart begins with the honest count" {
  tab = open_tab("/")
  expect tab.texts(css(".head")) == ["Ada", "Ben", "Cleo", "Eli", "Fay", "Dot"]
  expect outs(tab) == "Eli Ben Ada Cleo Dot Fay"
  expect tab.texts(css(".outcome small")) == ["Suns", "Moons", "Suns", "Moons", "Suns", "Captain"]
  expect tab.texts(css("#verse-2 .word")) == ["Ip", "dip", "sky", "blue"]
}
