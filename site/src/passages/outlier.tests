import test_tabs { css, open_tab, wait }
import ./helpers { box_of, drag_to, ends_of, handle_of, readings, verdict }

with test_tabs

test "a distant flop reverses the slope, and leaves the old line to compare with" {
  tab = open_tab("/")
  tab.click("A big campaign flops")
  wait(1s)
  expect readings(tab, "#outlier") == ["−$0.05", "$0.62"]
  expect ends_of(tab, "#outlier .trend.best") == [352, 380]
  expect ends_of(tab, "#outlier .trend.ghost") == [441, 71]
  expect tab.count(css("#outlier .square")) == 12
  expect box_of(tab, "#outlier .square:last-of-type") == [482, 377, 73, 73]
  expect verdict(tab, "#outlier").starts_with("One month has overruled eleven")
  expect verdict(tab, "#outlier").ends_with("would rise by $793.")
}

test "a large miss in the middle has little pull" {
  tab = open_tab("/")
  tab.click("A windfall")
  wait(1s)
  expect readings(tab, "#outlier") == ["$0.65", "$0.62"]
  expect verdict(tab, "#outlier").starts_with("From here, December hardly turns the line.")
  expect verdict(tab, "#outlier").ends_with("would rise by $84.")
}

test "December can be dragged anywhere in the chart, and no further" {
  tab = open_tab("/")
  drag_to(tab, handle_of("#outlier", "December"), "#outlier", 450.0, 420.0)
  expect readings(tab, "#outlier")[0] == "$0.07"
  expect verdict(tab, "#outlier").starts_with("December makes the ads look worse.")
  drag_to(tab, handle_of("#outlier", "December"), "#outlier", 300.0, -20.0)
  expect readings(tab, "#outlier")[0] == "$1.16"
  expect verdict(tab, "#outlier").starts_with("December flatters the ads.")
}

test "moving December stops a glide, and a second choice replaces the first" {
  tab = open_tab("/")
  tab.click("A big campaign flops")
  wait(300ms)
  tab.press_in(handle_of("#outlier", "December"), "left")
  stopped_at = readings(tab, "#outlier")
  wait(1s)
  expect readings(tab, "#outlier") == stopped_at and stopped_at[0] != "−$0.05"

  tab.click("A big campaign flops")
  wait(300ms)
  tab.click("A windfall")
  wait(1s)
  expect tab.texts(css("#outlier [aria-pressed=true]")) == ["A windfall"]
}
