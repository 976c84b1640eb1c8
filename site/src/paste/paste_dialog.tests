import test_tabs { css, open_tab, wait }
import ../passages/helpers { cells_field, forecasts, handle_of, plot, plot_rows, readings }

with test_tabs

test "a mistake keeps the dialog, the text and the chart" {
  tab = open_tab("/")
  plot(tab, "1, 2\n3, four")
  expect tab.has_text(css("dialog .alert"), "“four” isn’t a number")
  tab.click("Cancel")
  expect tab.count(css("#workbench .dot")) == 11
  tab.click("Paste your own…")
  expect tab.value(cells_field) == "1, 2\n3, four"
}

test "the dialog says that a period marks decimals, and reads it so" {
  tab = open_tab("/")
  plot(tab, "0\t0\n1\t1.200")
  expect readings(tab, "#workbench")[0] == "1.20"
  tab.click("Paste your own…")
  expect tab.has_text(css("dialog"), "A period marks decimals")
}

test "the reader is asked about a doubtful first row, each time, and is believed" {
  tab = open_tab("/")
  cells = "Shop\t2026\t2027\nLeeds\t12\t15\nYork\t14\t11"
  for (answer, slope, count) in [("They’re headings", "−2.00", 2), ("They’re a point", "1.00", 3)] {
    plot(tab, cells)
    expect tab.texts(css("dialog .alert"))
      == ["Are “2026” and “2027” headings, or your first point?"]
    wait(1s)
    tab.click(answer)
    expect readings(tab, "#workbench")[0] == slope and tab.count(css("#workbench .dot")) == count
  }

  plot(tab, "R12\tR30\n1\t2")
  wait(1s)
  tab.click("They’re a point")
  expect tab.has_text(css("dialog .alert"), "“R12” isn’t a number")
}

test "a shop whose figures are both TBD doesn't vanish into the headings" {
  tab = open_tab("/")
  plot(tab, "Leeds\tTBD\tTBD\nYork\t1\t2\nHull\t2\t5\nBath\t4\t4")
  expect tab.texts(css("dialog .alert")) == ["Are “TBD” and “TBD” headings, or your first point?"]
  wait(1s)
  tab.click("They’re a point")
  expect tab.has_text(css("dialog .alert"), "“TBD” isn’t a number")

  wait(1s)
  tab.click("Plot them")
  wait(1s)
  tab.click("They’re headings")
  expect readings(tab, "#workbench")[0] == "0.500" and tab.count(css("#workbench .dot")) == 3
}

test "the same slashes are months one way round, and days the other" {
  tab = open_tab("/")
  for (order, slope, time) in [
    ("Day first", "15.0 per month", "Apr 2026"),
    ("Month first", "15.0 per day", "4 Jan 2026"),
  ] {
    plot_rows(tab, "1/1/2026|10 / 1/2/2026|20 / 1/3/2026|40")
    wait(1s)
    tab.click(order)
    expect readings(tab, "#workbench")[0] == slope and forecasts(tab)[..2] == [time, "53.3"]
  }
}

test "both questions can be asked of one sheet, and both answers are believed" {
  tab = open_tab("/")
  for (order, time) in [("Day first", "Mar 2026"), ("Month first", "3 Jan 2026")] {
    plot(tab, "FY26\t2026 sales\n1/1/2026\t10\n1/2/2026\t20\n1/3/2026\t40")
    expect tab.has_text(css("dialog"), "put one kind of time across")
    wait(1s)
    tab.click("They’re headings")
    expect tab.texts(css("dialog .alert"))
      == ["Does “1/2/2026” have its day first, or its month first?"]
    wait(1s)
    tab.click(order)
    expect tab.count(css("#workbench .dot")) == 3
    expect tab.attribute(handle_of("#workbench", "1/3/2026"), "data-tip")
      == "1/3/2026: {time} across, 40 up"
  }
}
