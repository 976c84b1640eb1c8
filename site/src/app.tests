import test_tabs { css, open_tab }

with test_tabs

test "the page fits a phone" {
  tab = open_tab("/")
  tab.resize(340, 700)
  expect tab.title() == "The Line of Best Fit"
  expect not tab.overflows_horizontally(css("html"))
}
