import test_tabs { css, open_tab }
import ../chart/axis_labels { label_at }
import ../passages/helpers { handle_of, mostly_leeds, orange_among, plot_rows, range, verdict }
import ./paste_helpers { sheet_text }
import ./sheet { read_sheet }

fn names_in(rows: Str) -> List<Text> { read_sheet(sheet_text(rows)).names.map(name => name.full()) }

test "a point with no name is named by its time, as it was pasted" {
  found = read_sheet("Leeds\tMar-26\t1\n\tDECEMBER 2025\t2")
  expect found.names.map(name => name.full()) == ["Leeds", "DECEMBER 2025"]
  expect found.points.map(point => label_at(found.frame.across, point.x))
    == ["Mar 2026", "Dec 2025"]
  expect read_sheet("Year, Sales\n2019, 5").names.map(name => name.full()) == ["2019"]
  expect read_sheet("Ads, Sales\n2019, 5").names.map(name => name.full()) == ["Point 1"]
}

test "a shared name gets its time as the page writes it, and not as it was pasted" {
  expect names_in("A|2026 q1|1 / B|Q1 2026|2 / A|Q4 2025|3") == ["A, Q1 2026", "B", "A, Q4 2025"]
  expect names_in("A|2026-01-30|1 / A|31/1/26|2") == ["A, 30 Jan 2026", "A, 31 Jan 2026"]
  expect names_in("A|2026-01-01|1 / A|2026-02-01|2") == ["A, Jan 2026", "A, Feb 2026"]
  expect names_in("A|December|1 / A|January|2") == ["A, Dec", "A, Jan"]
  expect names_in("Shop|Year|Sales / A|2025|1 / A|2026|2") == ["A, 2025", "A, 2026"]
}

test "a place counts the points, and not the headings or blank rows" {
  expect names_in("Shop|Ads|Sales / B|1|1 / A|2025|1 / || / A|2026|2")
    == ["B", "A, point 2", "A, point 3"]
}

test "just the points whose time doesn't help get their place" {
  expect names_in("A|Jan-26|1 / A|Feb-26|2 / B|Feb-26|2 / A|2026-01|1")
    == ["A, point 1", "A, Feb 2026", "B", "A, point 4"]
  expect names_in("A|Jan-26|1 / A|Feb-26|2 / A, Feb 2026|Mar-26|3")
    == ["A, Jan 2026", "A, point 2", "A, Feb 2026"]
}

test "the names that the page gives can be shared too" {
  expect names_in("Jan-26|1 / Feb-26|2 / Jan-26|3 / 2026-01|4")
    == ["Jan-26, point 1", "Feb-26", "Jan-26, point 3", "2026-01"]
  expect names_in("Point 2|1|1 / |2|2") == ["Point 2, point 1", "Point 2, point 2"]
}

test "capitals and spacing don't make another name, but an accent does" {
  expect names_in("Old Town|1|1 / OLD  TOWN|2|2 / Oldtown|3|3")
    == ["Old Town, point 1", "OLD  TOWN, point 2", "Oldtown"]
  expect names_in("Café|1|1 / Cafe\u{301}|2|2 / Cafe|3|3")
    == ["Café, point 1", "Cafe\u{301}, point 2", "Cafe"]
}

data Sale { shop: u8, month: u8, amount: i16 }
type Sales = List<Sale> where 1 <= it.size <= 100

test "no two points read alike, and the figures are those of the sheet with no names" (
  sales: Sales,
  has_times: Bool,
) {
  figures =
    sales.map(sale => "{if has_times { "2026-0" } else { "" }}{sale.month % 9 + 1}\t{sale.amount}")
  shops = sales.map(sale => ["Leeds", "York", "Hull", ""][sale.shop % 4])
  named = read_sheet(List.filled_by(sales.size, at => "{shops[at]}\t{figures[at]}").join("\n"))
  plain = read_sheet(figures.join("\n"))
  expect Set.of(named.names.map(name => name.full())).size == sales.size
  expect named.points == plain.points and named.frame == plain.frame
}

test "points that share a name have their times added wherever they're named" with test_tabs {
  tab = open_tab("/")
  plot_rows(tab, mostly_leeds)
  names = tab.texts(css("#workbench td button"))
  expect names == ["Leeds, Jan 2026", "York", "Leeds, Mar 2026", "Leeds, Apr 2026"]
  expect verdict(tab, "#workbench").contains("depends most on Leeds, Apr 2026.")
  expect orange_among(tab, "#workbench", names) == ["Leeds, Apr 2026"]
  expect tab.texts(css("#workbench .plot .name")) == ["Leeds, Apr 2026"]
  expect range(tab).contains("from 16.2 without Leeds, Apr 2026 to 36.3 without Leeds, Jan 2026.")
  expect tab.attribute(handle_of("#workbench", "Leeds, Mar 2026"), "data-tip")
    == "Leeds, Mar 2026: Mar 2026 across, 13 up"
  tab.click("Leave out Leeds, Mar 2026")
  expect tab.texts(css("#workbench .tag")) == ["Without Leeds, Mar 2026"]

  plot_rows(tab, "Leeds|Jan|5 / Leeds|Feb|7")
  expect verdict(tab, "#workbench").contains("equally, on Leeds, Jan and Leeds, Feb.")
  expect range(tab).contains("Without Leeds, Jan or without Leeds, Feb,")
}

test "with no times, points that share a name have their places added" with test_tabs {
  tab = open_tab("/")
  plot_rows(tab, "Leeds|1|1 / York|2|5 / Leeds|9|3")
  expect tab.texts(css("#workbench td button")) == ["Leeds, point 1", "York", "Leeds, point 3"]
  expect verdict(tab, "#workbench")
    .ends_with("on Leeds, point 3. Without it, the slope moves from 0.0526 to 4.00.")
}
