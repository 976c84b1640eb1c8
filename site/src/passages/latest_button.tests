import test_tabs { BrowserTab, css, open_tab, wait }
import ../quartet { Quartet }
import ./helpers {
  drag_to, five_shops, forecasts, half_year, handle_of, middle_of, plot, plot_rows, range, readings,
  verdict,
}

with test_tabs

const latest_month = "Leave out the latest month"
const shuffled_quarters = "Q4 2025|14 / Q2 2026|6 / Q3 2025|10 / Q1 2026|19"

fn slopes(tab: BrowserTab) -> List<Text> { readings(tab, "#workbench")[..2] }

fn reasons(tab: BrowserTab) -> List<Text> { tab.texts(css("#workbench .latest small")) }

// Reads back what the button, the table and the chart each say is left out.
fn expect_left_out(tab: BrowserTab, name: Str, is_latest: Bool) {
  expect tab.attribute(css("#workbench .latest button"), "aria-pressed") == "{is_latest}"
  expect tab.texts(css("#workbench td [aria-pressed=true]")) == [name]
  expect tab.texts(css("#workbench .tag")) == ["Without {name}"]
  ring = middle_of(tab.bounding_box(css("#workbench .left-out")))
  (x, y) = middle_of(tab.bounding_box(handle_of("#workbench", name)))
  expect (ring.0 - x).hypot(ring.1 - y) < 1.0
}

fn expect_all_in(tab: BrowserTab) {
  expect tab.attribute(css("#workbench .latest button"), "aria-pressed") == "false"
  expect tab.count(css("#workbench :is(td [aria-pressed=true], .tag, .left-out)")) == 0
}

// What doesn't depend on which point is left out.
fn findings(tab: BrowserTab) -> List<Text> {
  tab.texts(css("#workbench tbody tr")) + [verdict(tab, "#workbench"), range(tab)]
}

test "one press takes the latest month out of both lines, and a second puts it back" {
  tab = open_tab("/")
  plot_rows(tab, half_year)
  before = findings(tab)
  tab.click(latest_month)
  expect_left_out(tab, "Jun 2026", true)
  expect slopes(tab) == ["9.10 per month", "8.75 per month"]
  expect forecasts(tab) == ["Jul 2026", "175", "176"]
  expect findings(tab) == before and range(tab).contains("from 76.6 without May 2026 to 175 ")

  tab.type("Months ahead", "6")
  expect_left_out(tab, "Jun 2026", true)
  expect forecasts(tab) == ["Dec 2026", "220", "219"]
  tab.click(latest_month)
  expect_all_in(tab)
  expect slopes(tab)[0] == "−5.97 per month"
}

test "the button and the table follow each other, and a paste puts everything in" {
  tab = open_tab("/")
  plot_rows(tab, half_year)
  tab.click("Leave out Jan 2026")
  expect_left_out(tab, "Jan 2026", false)
  expect slopes(tab)[0] == "−12.0 per month"
  tab.click(latest_month)
  expect_left_out(tab, "Jun 2026", true)
  expect slopes(tab)[0] == "9.10 per month"
  tab.click("Leave out Jun 2026")
  expect_all_in(tab)
  tab.click("Leave out Jun 2026")
  expect_left_out(tab, "Jun 2026", true)
  plot_rows(tab, half_year)
  expect_all_in(tab)
}

test "the latest of each kind of time goes by the calendar, and not by the rows" {
  set_time_limit(2m)
  tab = open_tab("/")
  for (rows, noun, name, slope, time, height) in [
    (shuffled_quarters, "quarter", "Q2 2026", "4.50", "Q3 2026", "27.8"),
    ("Nov|10 / Dec|14 / Jan|15 / Feb|21", "month", "Feb", "2.50", "Mar", "20.5"),
    (
      "2 Jan 2026|1 / 30 Dec 2025|4 / 31 Dec 2025|7",
      "day",
      "2 Jan 2026",
      "3.00",
      "3 Jan 2026",
      "16.0",
    ),
    ("Year|Sales / 2025|9 / 2026|1 / 2023|5", "year", "2026", "2.00", "2027", "13.0"),
  ] {
    plot_rows(tab, rows)
    wait(1s)
    tab.click("Leave out the latest {noun}")
    expect_left_out(tab, name, true)
    expect slopes(tab)[0] == "{slope} per {noun}" and forecasts(tab)[..2] == [time, height]
  }
}

test "quarters in any order all count until the button is pressed" {
  tab = open_tab("/")
  plot_rows(tab, shuffled_quarters)
  expect_all_in(tab)
  expect slopes(tab)[0] == "−0.700 per quarter"
}

test "leaving out the later of two months loses the slope, and can be undone" {
  tab = open_tab("/")
  plot_rows(tab, "Jan 2026|5 / Feb 2026|7")
  tab.click(latest_month)
  expect_left_out(tab, "Feb 2026", true)
  expect slopes(tab) == ["None", "None"] and forecasts(tab) == ["Mar 2026", "None", "None"]
  expect reasons(tab).is_empty()
  tab.click(latest_month)
  expect slopes(tab)[0] == "2.00 per month"
}

test "with no slope the button is disabled, and says why" {
  tab = open_tab("/")
  for rows in ["Jan 2026|5", "Leeds|Jan 2026|5 / York|Jan 2026|7"] {
    plot_rows(tab, rows)
    expect tab.is_disabled(latest_month) and reasons(tab) == ["There’s no slope to test."]
    expect_all_in(tab)
  }
}

test "a latest month that's shared can't be left out, though an earlier one may be shared" {
  tab = open_tab("/")
  tab.resize(360, 900)
  plot_rows(tab, "York|Feb-26|7 / Leeds|Jan 2026|5 / Hull|2026-02|9")
  expect tab.is_disabled(latest_month) and not tab.overflows_horizontally(css("html"))
  expect reasons(tab)
    == ["2 points share Feb 2026, and only one can be left out at a time. Use the table."]
  for name in ["York", "Hull"] {
    tab.click("Leave out {name}")
    expect_left_out(tab, name, false)
  }

  plot_rows(tab, "Leeds|Jan 2026|5 / Hull|Feb 2026|9 / York|Jan 2026|7")
  wait(1s)
  tab.click(latest_month)
  expect_left_out(tab, "Hull", true)
}

test "with plain numbers across, there's no button" {
  tab = open_tab("/")
  plot_rows(tab, half_year)
  expect tab.count(css(".latest")) == 1
  plot(tab, five_shops)
  expect tab.count(css(".latest")) == 0
  for member in Quartet.all {
    tab.click(member.label)
    expect tab.count(css(".latest")) == 0
  }
}

test "the button works with no forecast, and stays pressed through a drag and a sort" {
  tab = open_tab("/")
  plot_rows(tab, half_year)
  tab.type("Months ahead", "0")
  tab.click(latest_month)
  drag_to(tab, handle_of("#workbench", "Jun 2026"), "#workbench", 10.0, -20.0)
  tab.click(css("#workbench th button", text: "Left out"))
  expect_left_out(tab, "Jun 2026", true)
  expect readings(tab, "#workbench") == ["9.10 per month", "8.75 per month"]
}

test "in the longest table, the latest month is left out before its row is scrolled to" {
  set_time_limit(2m)
  tab = open_tab("/")
  tab.resize(1280, 1000)
  rows = List.filled_by(100, i => "{2018 + i / 12}-{(i % 12 + 1).zero_pad(2)}|{i % 99 * 3}")
  plot_rows(tab, rows.join(" / "))
  expect not tab.is_visible("Leave out 2026-04")
  tab.click(latest_month)
  expect slopes(tab)[0] == "3.00 per month" and forecasts(tab) == ["May 2026", "300", "300"]
  tab.scroll_by(css("#workbench .refits"), 0.0, 5000.0)
  wait(100ms)
  expect tab.is_visible("Leave out 2026-04")
  expect_left_out(tab, "2026-04", true)
}
