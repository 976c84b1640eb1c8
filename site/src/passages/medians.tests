import test_tabs { css, open_tab, wait }
import ./helpers { ends_of, handle_of, measure, push_left, readings, verdict }

with test_tabs

test "the median line resists a flop that halves the least-squares slope" {
  tab = open_tab("/")
  expect readings(tab, "#medians") == ["$0.62", "$0.30"]
  expect ends_of(tab, "#medians .trend.median") == [442, 71]
  expect ends_of(tab, "#medians .trend.best") == [381, 201]
  expect tab.count(css(".threads line")) == 66 and tab.count(css(".threads .middle")) == 2
  expect measure(tab, ".threads line:first-child", ["x1", "y1", "x2", "y2"]) == [503, 111, 555, 462]
  expect tab.count(css(".ballot rect")) == 66 and tab.count(css(".ballot .middle")) == 2
  expect measure(tab, ".ballot .middle:nth-of-type(33)", ["y", "height"]) == [-17, 17]
}

test "the two agree without flops, and four flops win the vote" {
  tab = open_tab("/")
  tab.click("0 flops")
  wait(1s)
  expect readings(tab, "#medians") == ["$0.63", "$0.63"]
  tab.click("4 flops")
  wait(1s)
  expect readings(tab, "#medians") == ["−$0.12", "−$0.16"]
}

test "with every month pushed into one column, both lines give way to the reason" {
  set_time_limit(3m)
  tab = open_tab("/")
  for name in month_names { push_left(tab, handle_of("#medians", name)) }
  expect readings(tab, "#medians") == ["None", "None"] and tab.count(css("#medians .trend")) == 0
  expect verdict(tab, "#medians").contains("Every point has the same horizontal position, 0.")
}
