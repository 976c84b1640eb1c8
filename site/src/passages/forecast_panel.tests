import test_tabs { BrowserTab, css, open_tab, wait }
import ./helpers {
  drag_to, forecasts, half_year, handle_of, middle_of, plot_rows, range, readings, verdict,
}

with test_tabs

// The shapes that mark a forecast on the chart.
fn marks(tab: BrowserTab) -> List<Str> {
  ["diamond", "above", "below"].filter(shape => tab.count(css("#workbench .forecast.{shape}")) > 0)
}

test "the forecast is for as many months ahead as are asked for, and isn't a point" {
  tab = open_tab("/")
  plot_rows(tab, half_year)
  expect forecasts(tab) == ["Jul 2026", "104", "169"]
  tab.type("Months ahead", "6")
  expect forecasts(tab) == ["Dec 2026", "74.4", "206"]
  tab.type("Months ahead", "100")
  expect forecasts(tab) == ["Oct 2034", "−487", "911"]
  expect tab.count(css("#workbench tbody tr")) == 6 and tab.count(css("#workbench .dot")) == 6
  expect readings(tab, "#workbench")[0] == "−5.97 per month"
}

test "anything but a whole number from 1 to 100 gets a reason, until the next paste" {
  set_time_limit(2m)
  tab = open_tab("/")
  plot_rows(tab, half_year)
  for typed in ["0", "101", "1.5", "-1", "", "six", "99999999999999999999"] {
    tab.type("Months ahead", typed)
    tab.press("tab")
    expect tab.texts(css("#workbench .alert"))
      == ["For a forecast, give a whole number from 1 to 100."]
    expect forecasts(tab).is_empty() and marks(tab).is_empty() and range(tab) == ""
  }

  plot_rows(tab, half_year)
  expect tab.value("Months ahead") == "1" and tab.count(css("#workbench .alert")) == 0
}

test "the forecasts follow a point that's left out or dragged, and keep their time" {
  tab = open_tab("/")
  plot_rows(tab, half_year)
  tab.click("Leave out Jun 2026")
  expect forecasts(tab) == ["Jul 2026", "175", "176"]
  wait(1s)
  tab.click("Leave out Jun 2026")
  drag_to(tab, handle_of("#workbench", "Jun 2026"), "#workbench", 10.0, -20.0)
  expect forecasts(tab) == ["Jul 2026", "184", "186"]
}

test "each kind of time has its own slope, field and forecast" {
  set_time_limit(2m)
  tab = open_tab("/")
  for (rows, field, slope, time, height) in [
    (
      "|Sales / Mar-26|150 / 2026-01|130 / DECEMBER 2025|120 / Nov 2025|110",
      "Months",
      "10.0 per month",
      "Apr 2026",
      "160",
    ),
    ("Nov|10 / Dec|14 / Jan|15 / Feb|21", "Months", "3.40 per month", "Mar", "23.5"),
    ("Q3 2025|10 / 2025 Q4|14 / Q2 2026|19", "Quarters", "2.93 per quarter", "Q3 2026", "22.1"),
    ("Q3|0.25 / Q4|0.5", "Quarters", "0.250 per quarter", "Q1", "0.750"),
    ("2028-02-27|10 / Feb 28, 2028|12 / 1-Mar-28|16", "Days", "2.00 per day", "2 Mar 2028", "18.0"),
    ("1/31/26|120 / 2/28/26|135 / 3/31/26|128", "Months", "4.00 per month", "Apr 2026", "136"),
  ] {
    plot_rows(tab, rows)
    expect tab.value("{field} ahead") == "1" and readings(tab, "#workbench")[0] == slope
    expect forecasts(tab)[..2] == [time, height]
  }
}

test "the forecasts and the range keep their column's decimals" {
  tab = open_tab("/")
  plot_rows(tab, "Jan 2026|100.1 / Feb 2026|100.2 / Mar 2026|100.3")
  expect readings(tab, "#workbench")[0] == "0.100 per month"
  expect forecasts(tab) == ["Apr 2026", "100.4", "100.4"]

  plot_rows(tab, "Jan 2026|1.0851 / Feb 2026|1.0862 / Mar 2026|1.0870 / Apr 2026|1.0881")
  expect forecasts(tab) == ["May 2026", "1.0891", "1.0890"]
  expect range(tab).contains("from 1.0890 without Apr 2026 to 1.0891 without Mar 2026.")
}

// Both forecasts, and then the range's ends.
fn all_forecasts(tab: BrowserTab) -> List<Text> {
  ends = range(tab).split_text(" without ").list()[..2]
  forecasts(tab)[1..] + ends.map(end => "{end.cut_last(' ').1 else ""}")
}

test "every forecast has its column's decimals, at any size, or more to make three digits" {
  set_time_limit(3m)
  tab = open_tab("/")
  for (first, second, third, expected) in [
    ("1", "2", "4", 2),
    ("0.01", "0.02", "0.04", 4),
    ("-20.125", "-21", "-23.5", 3),
    ("500.00", "510.00", "530.00", 0),
    ("9,000,000.25", "9,000,001", "9,000,003", 2),
    ("0.500000001", "0.6", "0.65", 9),
    ("100.333333333333", "101", "103", 6),
  ] {
    plot_rows(tab, "Jan|{first} / Feb|{second} / Mar|{third}")
    expect all_forecasts(tab).map(shown => shown.cut('.').1?.size else 0) == [expected; 4]
  }
}

test "numbers that are nearly years are plotted as plain numbers" {
  tab = open_tab("/")
  plot_rows(tab, "Shop|1899|2100 / Leeds|1|2 / York|2|5")
  expect readings(tab, "#workbench")[0] == "1.10" and tab.count(css("#workbench .dot")) == 3
  plot_rows(tab, "Year|Sales / +2025|2 / +2026|5")
  expect readings(tab, "#workbench")[0] == "3.00" and forecasts(tab).is_empty()
}

test "years get a forecast under the heading Year, and are plain numbers under another" {
  tab = open_tab("/")
  rows = "2019|1,200 / 2020|400 / 2021|1,350 / 2022|1,500"
  plot_rows(tab, "Year|Sales / {rows}")
  expect readings(tab, "#workbench")[0] == "185 per year" and tab.is_visible("Years ahead")
  expect verdict(tab, "#workbench").contains("depends most on 2019.")
  expect forecasts(tab)[..2] == ["2023", "1,575"]

  plot_rows(tab, "Ads|Sales / {rows}")
  expect readings(tab, "#workbench")[0] == "185" and not tab.is_visible("Years ahead")
  expect verdict(tab, "#workbench").contains("depends most on Point 1.")
  expect forecasts(tab).is_empty()
}

test "points that share one time get the explanation, and no forecast" {
  tab = open_tab("/")
  plot_rows(tab, "Leeds|Jan 2026|5 / York|Jan 2026|7")
  expect verdict(tab, "#workbench").contains("the same horizontal position, Jan 2026.")
  expect readings(tab, "#workbench") == ["None", "None"]
  expect forecasts(tab).is_empty() and marks(tab).is_empty() and range(tab) == ""

  plot_rows(tab, "Leeds|Jan 2026|5 / York|Jan 2026|7 / Hull|Feb 2026|9")
  expect readings(tab, "#workbench")[0] == "3.00 per month"
  expect forecasts(tab) == ["Mar 2026", "12.0", "12.0"]
  tab.click("Leave out Hull")
  expect forecasts(tab) == ["Mar 2026", "None", "None"] and marks(tab).is_empty()
}

test "the diamond is at the forecast's time and height, on the scale of the dots" {
  tab = open_tab("/")
  plot_rows(tab, half_year)
  for (ahead, height, is_june_in) in [(6, 74.41, true), (1, 104.27, true), (1, 174.6, false)] {
    tab.type("Months ahead", "{ahead}")
    if not is_june_in { tab.click("Leave out Jun 2026") }
    dots = tab.bounding_boxes(css("#workbench .dot")).map(middle_of)
    (january, may) = (dots[0], dots[4])
    (x, y) = middle_of(tab.bounding_box(css("#workbench .forecast.diamond")))
    expect (4.0 * (x - january.0) / (may.0 - january.0) - F64(5 + ahead)).abs() < 0.02
    expect (120.0 + 38.0 * (y - january.1) / (may.1 - january.1) - height).abs() < 0.2
  }
}

test "a forecast that's too high or low is an arrow at that edge, but not one just on it" {
  tab = open_tab("/")
  for (rows, shape, share) in [(half_year, "below", 1.0), ("Jan|110 / Feb|150", "above", 0.0)] {
    plot_rows(tab, rows)
    tab.type("Months ahead", "100")
    expect marks(tab) == [shape]
    plot = tab.bounding_box(css("#workbench .plot"))
    (x, y) = middle_of(tab.bounding_box(css("#workbench .forecast")))
    expect plot.x < x < plot.x + plot.width and plot.y < y < plot.y + plot.height
    expect (y - plot.y - share * plot.height).abs() < 20.0
  }

  plot_rows(tab, "Jan|2 / Feb|1")
  expect tab.texts(css("#workbench .ticks.up span"))[0] == "0" and marks(tab) == ["diamond"]
}

test "the range names whose absence gives each end, whichever point is left out" {
  tab = open_tab("/")
  plot_rows(tab, half_year)
  sentence = range(tab)
  expect sentence.ends_with(
    "from 76.6 without May 2026 to 175 without Jun 2026. This shows how much one point matters, and isn’t a margin of error."
  )
  tab.click("Leave out Jun 2026")
  expect range(tab) == sentence
  tab.type("Months ahead", "6")
  expect range(tab).contains("from 21.3 without May 2026 to 220 without Jun 2026.")
  tab.type("Months ahead", "100")
  expect range(tab).contains("from −1,098 without Jan 2026 to 1,076 without Jun 2026.")

  tab.type("Months ahead", "1")
  drag_to(tab, handle_of("#workbench", "Jun 2026"), "#workbench", 10.0, -20.0)
  expect range(tab).contains("from 175 without Jun 2026 to 187 without May 2026.")
}

test "in a tie for either end of the range, the earliest row is named" {
  tab = open_tab("/")
  plot_rows(
    tab,
    "York|Feb-26|1 / Hull|Feb-26|1 / Leeds|Feb-26|7 / Bath|Feb-26|7 / Ely|Jan-26|2 / Rye|Jan-26|2",
  )
  expect range(tab).contains("from 4.00 without Leeds to 8.00 without York.")
}

test "there's no range if the refits agree, or if one has no slope" {
  tab = open_tab("/")
  plot_rows(tab, "|Sales / Mar-26|150 / 2026-01|130 / DECEMBER 2025|120 / Nov 2025|110")
  expect verdict(tab, "#workbench").starts_with("No one point matters.")
  expect range(tab).starts_with("All the refits agree.")
  plot_rows(tab, "Leeds|Jan 2026|5 / York|Jan 2026|7 / Hull|Feb 2026|9")
  expect range(tab)
    == "There’s no range. Without Hull, no slope can be fitted, and so there’s no forecast."
  plot_rows(tab, "Jan|5 / Feb|7")
  expect range(tab).starts_with("There’s no range. Without Jan or without Feb,")

  plot_rows(tab, "Jan|100 / Feb|200 / Mar|300.01")
  expect range(tab).contains("from 400.00 without Mar to 400.02 without Jan.")

  // These differ by less than the digits that are shown. They're 699.9 and 700.2.
  plot_rows(tab, "Jan|100 / Feb|200 / Mar|301 / Apr|400 / May|500 / Jun|600")
  expect range(tab).contains("from 700 without Jan to 700 without Jun.")
}

test "the most rows, over two centuries and with the largest numbers, get a forecast" {
  set_time_limit(2m)
  tab = open_tab("/")
  rows = List.filled_by(100, i => "{1901 + 2 * i}-12-30|{i * i * 204_060 - 999_999_999}")
  plot_rows(tab, rows.join(" / "))
  tab.type("Days ahead", "100")
  expect forecasts(tab) == ["9 Apr 2100", "672,785,828", "630,341,035"]
  expect range(tab)
    .contains("from 659,221,779 without 2099-12-30 to 679,479,448 without 1901-12-30.")
}
