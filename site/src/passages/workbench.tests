import test_tabs { css, open_tab, wait }
import ./helpers {
  dot_tips, drag_to, ends_of, half_year, handle_of, number_cell, orange_among, plot, plot_rows,
  readings, verdict,
}

with test_tabs

test "Anscombe's four charts share a line, but not a verdict" {
  set_time_limit(2m)
  tab = open_tab("/")
  for (label, median, finding) in [
    ("A curve", "0.500", "and equally, on Point 6 and Point 8."),
    ("One stray", "0.346", "Point 3. Without it, the slope moves from 0.500 to 0.345."),
    ("One far point", "0.503", "Point 8. Without it, the rest all have the same"),
    ("A cloud", "0.502", "Point 3. Without it, the slope moves from 0.500 to 0.592."),
  ] {
    tab.click(label)
    wait(1s)
    expect readings(tab, "#workbench") == ["0.500", "3.00", median]
    expect ends_of(tab, "#workbench .trend.best") == [390, 90]
    expect verdict(tab, "#workbench").contains(finding)
  }
}

test "one of Anscombe's buttons shows as pressed only while its dots are all in place" {
  tab = open_tab("/")
  pressed = css("#workbench .choices [aria-pressed=true]")
  tab.click("A curve")
  wait(1s)
  tab.press_in(handle_of("#workbench", "Point 1"), "up")
  expect tab.count(pressed) == 0 and tab.count(css("#workbench :is(.moved, .note)")) == 0
  tab.press_in(handle_of("#workbench", "Point 1"), "down")
  expect tab.texts(pressed) == ["A curve"]
}

test "pasted cells are fitted in their own units, with or without a point" {
  tab = open_tab("/")
  plot(tab, "Shop\tStaff\tProfit\nLeeds\t1\t1.5\nYork\t2\t2.25\nHull\t3\t3\nBath\t10\t0.5")
  expect tab.texts(css("#workbench .title")) == ["↑ Profit", "Staff →"]
  expect tab.texts(css("#workbench .ticks.across span")) == ["0", "2", "4", "6", "8", "10", "12"]
  expect readings(tab, "#workbench") == ["−0.180", "2.53", "0.319"]
  expect verdict(tab, "#workbench")
    .ends_with("Bath. Without it, the slope reverses from −0.180 to 0.750.")
  expect tab.texts(css("#workbench tbody tr")).last() == "Bath 0.750 +0.930"

  tab.click("Leave out Bath")
  expect readings(tab, "#workbench") == ["0.750", "0.750", "0.750"]
  expect ends_of(tab, "#workbench .trend.median") == [377, -857]
}

test "a slope that moves only a little is given enough places to show it" {
  tab = open_tab("/")
  plot(tab, "10, 20.01\n20, 40\n30, 60.02\n40, 79.99\n50, 100.05")

  // The slopes are 2.0007 and 1.9996.
  expect verdict(tab, "#workbench").ends_with("the slope moves from 2.001 to 2.000.")
}

test "fewer points can be pasted during a glide, and while a later one is left out" {
  tab = open_tab("/")
  tab.click("A curve")
  tab.click("Leave out Point 11")
  plot(tab, "1, 1\n2, 3")
  wait(1s)
  expect tab.count(css("#workbench .dot")) == 2
  expect readings(tab, "#workbench") == ["2.00", "−1.00", "2.00"]
  expect verdict(tab, "#workbench").contains("and equally, on Point 1 and Point 2.")
}

test "moving one point just after a paste leaves the others where they were pasted" {
  tab = open_tab("/")
  plot(tab, "0, 0\n50, 50\n100, 100")
  plot(tab, "0, 100\n50, 50\n100, 0")
  tab.press_in(handle_of("#workbench", "Point 2"), "up")
  expect dot_tips(tab, "#workbench")
    == ["Point 1: 0 across, 100 up", "Point 2: 50 across, 51 up", "Point 3: 100 across, 0 up"]
  expect readings(tab, "#workbench")[0] == "−1.00"
}

test "one point, a column and a perfect line each get their own explanation" {
  tab = open_tab("/")
  plot(tab, "0, 0")
  expect verdict(tab, "#workbench").contains("It takes at least two points")
  plot(tab, "2.5, 1\n2.5, 4\n2.50, 9")
  expect verdict(tab, "#workbench").contains("Every point has the same horizontal position, 2.5.")
  expect readings(tab, "#workbench") == ["None", "None", "None"]
  expect tab.count(css("#workbench circle.yours")) == 0
  plot(tab, "0.1, 0.3\n0.2, 0.6\n0.7, 2.1")
  expect verdict(tab, "#workbench").starts_with("No one point matters.")
}

test "leaving out one of two points loses the slope, and the page says why" {
  tab = open_tab("/")
  plot(tab, "1, 1\n2, 3")
  tab.click("Leave out Point 1")
  expect readings(tab, "#workbench") == ["None", "None", "None"]
  expect verdict(tab, "#workbench").ends_with("only one point is left, so no slope can be fitted.")
}

test "whichever points share a column, a refit never loses its slope without a reason" {
  set_time_limit(3m)
  tab = open_tab("/")
  for columns in ["12", "112", "121", "123", "1122", "2111"] {
    xs = columns.chars.list()
    plot(tab, List.filled_by(xs.size, i => "{xs[i]}, {i * i}").join("\n"))
    wait(1s)
    for at in 0..xs.size {
      tab.click("Leave out Point {at + 1}")
      is_lost = Set.of(xs[..at] + xs[at + 1..]).size == 1
      expect (readings(tab, "#workbench")[0] == "None") == is_lost
      if is_lost {
        expect verdict(tab, "#workbench").contains("no slope can be fitted")
      }
    }
  }
}

test "the most rows, of the largest numbers, are fitted and can be moved" {
  set_time_limit(2m)
  tab = open_tab("/")
  rows = List.filled_by(100, i => "{999_999_999 - i * 20_202_020}\t{i * i * 204_060 - 999_999_999}")
  plot(tab, rows.join("\n"))
  expect readings(tab, "#workbench") == ["−1.000", "−329,968,980", "−1.000"]
  for _ in 0..5 { tab.press_in(handle_of("#workbench", "Point 1"), "shift+up") }
  expect verdict(tab, "#workbench").contains("depends most on Point 1.")
}

test "the most rows, with nine decimal places, can be dragged to all four corners" {
  set_time_limit(3m)
  is_x_tiny = each(true, false)
  tab = open_tab("/")
  rows = List.filled_by(100, i => {
    (x, y) = (999_999_999 - i * 20_202_020, i * i * 204_060 - 999_999_999)
    "{number_cell(x, is_x_tiny)}\t{number_cell(y, not is_x_tiny)}"
  })

  plot(tab, rows.join("\n"))

  // Each is dragged a little past its corner, where it has to stop.
  for i, (x, y) in [(620.0, -20.0), (620.0, 500.0), (-20.0, 500.0), (-20.0, -20.0)] {
    drag_to(tab, handle_of("#workbench", "Point {100 - i}"), "#workbench", x, y)
  }

  (slope, height, median, without) = if is_x_tiny {
    ("−740,040,310", "−338,868,407", "−939,390,219", "−857,879,335")
  } else {
    ("−0.000000000740", "−0.339", "−0.000000000939", "−0.000000000858")
  }

  expect readings(tab, "#workbench") == [slope, height, median]
  expect verdict(tab, "#workbench")
    .ends_with("Point 100. Without it, the slope moves from {slope} to {without}.")
}

test "the steepest and the flattest slopes are shown in full, even on a phone" {
  set_time_limit(2m)
  tab = open_tab("/")
  tab.resize(340, 700)
  plot(tab, "0.999999998, -999999999\n0.999999999, 999999999\n0.999999999, 999999999")
  expect readings(tab, "#workbench")
    == ["1,999,999,998,000,000,000", "−1,999,999,995,000,000,003", "1,999,999,998,000,000,000"]
  expect not tab.overflows_horizontally(css("html"))

  plot(tab, "-999999999, 0\n999999999, 0.000000001\n999999999, 0")
  expect readings(tab, "#workbench")[0] == "0.000000000000000000250"
  expect not tab.overflows_horizontally(css("html"))
}

test "long names and numbers still fit a phone" {
  tab = open_tab("/")
  tab.resize(340, 700)
  name = "Llanfairpwllgwyngyll".repeat(4)
  plot(
    tab,
    "A, 100000000, 5\nB, 200000000, 900000000\nC, 300000000, 7\n{name}, 900000000, -900000000",
  )
  tab.click("Leave out {name}")
  expect not tab.overflows_horizontally(css("html"))
}

test "a currency's sign may be on one row alone, beside a column of percentages" {
  tab = open_tab("/")
  plot(tab, "$1\t50%\n2\t60%\n3\t70%")
  expect readings(tab, "#workbench") == ["10.0", "40.0", "10.0"]
  expect tab.count(css("#workbench .note, #workbench circle.yours, #workbench .plot .name")) == 0
}

test "with time across, slopes are per month, and there's no height at zero" {
  tab = open_tab("/")
  expect tab.is_visible("Its height at zero")
  plot_rows(tab, half_year)
  expect readings(tab, "#workbench")[..2] == ["−5.97 per month", "7.50 per month"]
  expect not tab.is_visible("Its height at zero")
  expect verdict(tab, "#workbench")
    .ends_with("Jun 2026. Without it, the slope reverses from −5.97 to 9.10 per month.")
  expect orange_among(tab, "#workbench", ["Jun 2026"]) == ["Jun 2026"]
}

test "with time across, a dot moves only up and down" {
  tab = open_tab("/")
  plot_rows(tab, half_year)
  june = handle_of("#workbench", "Jun 2026")
  for key in ["left", "shift+right", "up"] { tab.press_in(june, key) }
  expect tab.attribute(june, "data-tip") == "Jun 2026: Jun 2026 across, 61 up"
  drag_to(tab, june, "#workbench", 10.0, -20.0)
  expect tab.attribute(june, "data-tip") == "Jun 2026: Jun 2026 across, 180 up"
}
