import test_tabs { css, open_tab }
import ./helpers { box_of, ends_of, measure, readings }

with test_tabs

test "each month has a square that reaches from its dot to the line" {
  tab = open_tab("/")
  expect tab.count(css("#by-hand .dot")) == 11 and tab.count(css("#by-hand .square")) == 11
  expect ends_of(tab, "#by-hand .trend.yours") == [206, 244]
  expect measure(tab, "#by-hand .dot:nth-of-type(2)", ["cx", "cy"]) == [168, 408]
  expect box_of(tab, "#by-hand .square:nth-of-type(2)") == [168, 217, 191, 191]
  expect readings(tab, "#by-hand")[0] == "155.32"
}
