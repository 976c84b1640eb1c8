import test_tabs { BrowserTab, css, open_tab, wait }
import ../passages/helpers { mostly_leeds, plot_rows }

with test_tabs

const market = "Leeds Kirkgate Market, north entrance"

// The given name is cut short, and what was added to it shows whole, inside the same box.
fn expect_shortened(tab: BrowserTab, holder: Str, added: Str) {
  (given, part) = (css("{holder} .given"), css("{holder} .added"))
  expect tab.overflows_horizontally(given) and tab.bounding_box(given).width >= 32.0
  expect tab.texts(part) == [added] and not tab.overflows_horizontally(part)
  (outer, inner) = (tab.bounding_box(css(holder)), tab.bounding_box(part))
  expect outer.x <= inner.x and inner.x + inner.width <= outer.x + outer.width
  expect outer.y <= inner.y and inner.y + inner.height <= outer.y + outer.height
}

fn name_cell_selector(added: Str) -> Text {
  "#workbench td:has([aria-label='Leave out {market}, {added}'])"
}

test "on a phone, a shortened name keeps its month, in the table and on the chart" {
  set_time_limit(2m)
  tab = open_tab("/")
  tab.resize(360, 900)
  plot_rows(tab, mostly_leeds.replace("Leeds", market))
  tab.click("Leave out {market}, Mar 2026")
  for month in ["Jan 2026", "Mar 2026", "Apr 2026"] {
    expect_shortened(tab, name_cell_selector(month), month)
  }

  expect_shortened(tab, "#workbench .plot .name", "Apr 2026")
  expect_shortened(tab, "#workbench .tag", "Mar 2026")
  expect not tab.overflows_horizontally(css("html"))
}

test "a day or a place shows too, beside the longest figures" {
  set_time_limit(2m)
  tab = open_tab("/")
  tab.resize(360, 900)
  plot_rows(
    tab,
    "@|20-May-26|-999999999 / @|28-May-26|999999999 / @|28-May-26|5".replace("@", market),
  )
  tab.click("Leave out {market}, point 3")
  for added in ["20 May 2026", "point 2", "point 3"] {
    expect_shortened(tab, name_cell_selector(added), added)
  }

  expect_shortened(tab, "#workbench .plot .name", "20 May 2026")
  for box in ["html", "#workbench .refits"] { expect not tab.overflows_horizontally(css(box)) }
}

test "the tag doesn't cover a name of two lines, even from the same height" {
  tab = open_tab("/")
  tab.resize(360, 900)
  plot_rows(tab, "@|50|0 / @|52|50 / @|54|100 / @|60|50".replace("@", market))
  tab.click("Leave out {market}, point 2")
  tag = tab.bounding_box(css("#workbench .tag"))
  expect tag.y + tag.height < tab.bounding_box(css("#workbench .plot .name")).y
}

test "scrolling reaches every row of the longest table, though only some have two lines" {
  set_time_limit(3m)
  tab = open_tab("/")
  tab.resize(360, 900)
  given = List.filled_by(100, i => if i < 30 or i % 3 == 1 { "Shop{i}" } else { "{market}" })
  names =
    List.filled_by(100, i => if given[i] == market { "{market}, point {i + 1}" } else { given[i] })
  plot_rows(tab, List.filled_by(100, i => "{given[i]}|{i}|{i * i}").join(" / "))

  var reached = Set<Text>()
  for _ in 0..12 {
    for name in tab.texts(css("#workbench td button")) { _ = reached.add(name) }
    tab.scroll_by(css("#workbench .refits"), 0.0, 400.0)
    wait(100ms)
  }

  expect reached == Set.of(names)
  (box, last) = (
    tab.bounding_box(css("#workbench .refits")),
    tab.bounding_box(css(name_cell_selector("point 100"))),
  )
  expect (box.y + box.height - last.y - last.height).abs() < 2.0
}
