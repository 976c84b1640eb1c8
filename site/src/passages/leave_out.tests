import test_tabs { css, open_tab, wait }
import ./helpers {
  box_of, drag_to, ends_of, grabbed_at, handle_of, measure, orange_among, push_left, verdict,
}

with test_tabs

test "the table has the slope without each month, and December is named" {
  tab = open_tab("/")
  expect tab.texts(css("#leave-out tbody tr")) == [
    "January −$0.08 −$0.04",
    "February −$0.09 −$0.05",
    "March −$0.06 −$0.01",
    "April −$0.03 +$0.02",
    "May −$0.06 −$0.02",
    "June −$0.05 under 1¢",
    "July −$0.04 under 1¢",
    "August −$0.06 −$0.01",
    "September −$0.05 under 1¢",
    "October −$0.05 −$0.01",
    "November −$0.09 −$0.04",
    "December $0.62 +$0.66",
  ]
  expect verdict(tab, "#leave-out")
    == "The conclusion depends most on December. Without it, the slope reverses from −$0.05 to $0.62."
  expect tab.texts(css("#leave-out .change.yours")) == ["+$0.66"]
  expect tab.attribute(css("#leave-out tr:has([aria-label$=February]) .bar"), "style")
    == "width: 7%;"
  expect tab.count(css("#leave-out .fan line")) == 12
  expect ends_of(tab, "#leave-out .fan line:last-of-type") == [441, 71]
}

test "the tour leaves out one month at a time, and keeps all the others" {
  tab = open_tab("/")
  tab.click("Leave out each in turn")
  wait(300ms)
  all = [45, 84, 66, 123, 105, 162, 144, 201, 183, 222, 255, 555]
  for missing in all {
    expect measure(tab, "#leave-out .left-out", ["cx"]) == [missing]
    expect tab.count(css("#leave-out .dot")) == 11 and tab.count(css("#leave-out .square")) == 11
    drawn = List.filled_by(11, i => measure(tab, "#leave-out .dot:nth-of-type({i + 2})", ["cx"])[0])
    expect drawn == all.filter(x => x != missing)
    wait(650ms)
  }

  expect tab.is_visible("Without December") and tab.is_visible("Leave out each in turn")
  expect ends_of(tab, "#leave-out .trend.best") == [441, 71]
  expect box_of(tab, "#leave-out .square:nth-of-type(2)") == [84, 390, 54, 54]
  expect ends_of(tab, "#leave-out .trend.ghost") == [352, 380]
}

test "choosing a month stops the tour, and choosing it again puts it back" {
  tab = open_tab("/")
  tab.click("Leave out each in turn")
  tab.click("Leave out May")
  wait(10s)
  expect tab.texts(css("#leave-out .tag")) == ["Without May"]
  tab.click("Leave out May")
  expect tab.count(css("#leave-out .dot")) == 12 and tab.count(css("#leave-out .tag")) == 0
}

test "once December is back in the crowd, another month matters most" {
  tab = open_tab("/")
  drag_to(tab, handle_of("#leave-out", "December"), "#leave-out", 180.0, 315.0)
  expect verdict(tab, "#leave-out")
    == "The conclusion depends most on February. Without it, the slope moves from $0.63 to $0.54."
  tab.click("Put every month back")
  wait(1s)
  expect verdict(tab, "#leave-out").contains("most on December.")
}

test "a month that stands alone beside a column holds the whole slope" {
  set_time_limit(3m)
  tab = open_tab("/")
  for name in month_names[1..] { push_left(tab, handle_of("#leave-out", name)) }
  expect verdict(tab, "#leave-out").contains("on January. Without it, the rest all have the same")
  expect tab.texts(css("#leave-out tbody tr"))[0] == "January None Lost"
  tab.click("Leave out January")
  expect tab.count(css("#leave-out .trend.best")) == 0

  push_left(tab, handle_of("#leave-out", "January"))
  expect verdict(tab, "#leave-out").starts_with("No slope can be fitted. Every point has the same")
  expect tab.count(css("#leave-out .trend, #leave-out .fan line, #leave-out tr")) == 0
}

test "on a phone, pressing January doesn't take hold of March" {
  tab = open_tab("/")
  tab.resize(360, 800)
  expect grabbed_at(tab, "#leave-out", "January") == "Move January"
}

test "the month that the verdict names is orange and named on the chart, even during a drag" {
  tab = open_tab("/")
  tab.resize(1280, 8000)
  expect orange_among(tab, "#leave-out", month_names) == ["December"]
  expect tab.texts(css("#leave-out .plot .name")) == ["December"]

  tab.hover(handle_of("#leave-out", "December"))
  tab.pointer_down()
  tab.point_at(css("#leave-out .plot > svg"), 180.0, 315.0)
  expect verdict(tab, "#leave-out").contains("most on February.")
  expect orange_among(tab, "#leave-out", month_names) == ["February"]
  expect tab.texts(css("#leave-out .plot .name")) == ["February"]
}

test "whichever month is left out, December alone is orange, and is named once" {
  set_time_limit(2m)
  tab = open_tab("/")
  for (month, words) in [("May", "December, Without May"), ("December", "Without December")] {
    tab.click("Leave out {month}")
    expect orange_among(tab, "#leave-out", month_names) == ["December"]
    expect tab.texts(css("#leave-out .plot > span")).join(", ") == words
  }
}
