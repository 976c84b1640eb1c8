import test_tabs { BrowserTab, css, open_tab, wait }
import ./helpers { ends_of, readings, verdict }

with test_tabs

// Where February's dot is on the screen, as it would be read off the axes, in tenths.
fn february(tab: BrowserTab) -> (F64, F64) {
  plot = tab.bounding_box(css("#swap .plot"))
  dot = tab.bounding_box(css("#swap .dot:nth-of-type(2)"))
  across = (dot.x + dot.width / 2.0 - plot.x) / plot.width
  down = (dot.y + dot.height / 2.0 - plot.y) / plot.height
  ((across * 180.0).round(), (180.0 - down * 180.0).round())
}

test "swapping the axes gives a second line, which tells a different story" {
  tab = open_tab("/")
  expect readings(tab, "#swap") == ["$0.62", "?"] and tab.count(css("#swap .trend")) == 1
  tab.click("Swap the axes")
  wait(1200ms)
  expect tab.texts(css("#swap .title")) == ["↑ Ad spending ($ thousands)", "Sales ($ thousands) →"]
  expect readings(tab, "#swap") == ["$0.62", "$1.13"]
  expect ends_of(tab, "#swap .trend.swapped") == [530, -1]
  expect verdict(tab, "#swap").starts_with("One line says")

  expect tab.count(css("#swap .swapped .square")) == 11 and tab.count(css("#swap .square")) == 11
  tab.click("Misses in sales")
  expect tab.count(css("#swap .best .square")) == 11 and tab.count(css("#swap .square")) == 11
}

test "the dots trade their coordinates, at once for someone who wants less motion" {
  tab = open_tab("/")
  tab.set_reduced_motion(true)
  tab.click("Swap the axes")
  expect february(tab) == (24.0, 56.0)
  tab.click("Swap the axes")
  expect february(tab) == (56.0, 24.0)

  // The swapped line's miss now runs sideways, for 13.8 of the chart's 180 steps.
  miss = tab.bounding_box(css("#swap .swapped .square:nth-of-type(2)"))
  plot = tab.bounding_box(css("#swap .plot"))
  expect ((miss.x - plot.x) / plot.width * 180.0).round() == 42.0
  expect (miss.width / plot.width * 180.0).round() == 14.0
}

test "swapping again in the middle of the turn goes back" {
  tab = open_tab("/")
  tab.click("Swap the axes")
  wait(700ms)
  tab.click("Swap the axes")
  wait(1200ms)
  expect tab.texts(css("#swap .title.up")) == ["↑ Sales ($ thousands)"]
}

test "with no scatter, the two lines agree" {
  tab = open_tab("/")
  tab.click("Swap the axes")
  tab.type("How scattered the dots are", "0")
  expect readings(tab, "#swap") == ["$0.62", "$0.62"]
  expect verdict(tab, "#swap").starts_with("The tighter the dots")
}
