import test_tabs { css, open_tab, role }

with test_tabs

test "the rules open by button or by key, and close again" {
  tab = open_tab("/")
  tab.click("How to play")
  expect tab.is_visible(role(:dialog))
  tab.click("Back to the playground")
  expect not tab.is_visible(role(:dialog))
  tab.press("?")
  expect tab.is_visible(role(:dialog))
}

test "How to play explains the buttons that ask Miss Finch" {
  tab = open_tab("/")
  tab.click("How to play")
  expect tab.has_text(css(".help"), "press the button at a verse’s number and she watches")
}
