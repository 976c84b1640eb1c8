import test_tabs { BrowserTab, css, open_tab, wait }
import ../passages/helpers { five_shops, middle_of, number_in, plot, plot_rows }

with test_tabs

const labels = css("#workbench .ticks.across span")

// There are three labels or more across, which are evenly spaced, apart and on the screen.
fn expect_tidy_labels(tab: BrowserTab, screen: Int) {
  boxes = tab.bounding_boxes(labels)
  middles = boxes.map(box => middle_of(box).0)
  expect boxes.size >= 3 and boxes.all(box => 0.0 <= box.x and box.x + box.width <= F64(screen))
  for at in 1..boxes.size {
    expect boxes[at].x - boxes[at - 1].x - boxes[at - 1].width >= 4.0
    expect (middles[at] - middles[at - 1] - (middles[1] - middles[0])).abs() < 1.0
  }
}

test "spending of 1,000 to 30,000 gets an axis from zero, which a phone labels in full" {
  tab = open_tab("/")
  tab.resize(each(360, 1280), 900)
  plot(tab, five_shops)
  expect tab.texts(labels) == ["0", "10,000", "20,000", "30,000", "40,000"]
  expect tab.texts(css("#workbench .ticks.up span"))
    == ["4,000", "6,000", "8,000", "10,000", "12,000"]
}

test "however long an axis's labels are, they're evenly spaced, apart and on the screen" {
  set_time_limit(3m)
  (tab, screen) = (open_tab("/"), each(360, 1280))
  tab.resize(screen, 900)
  for (least, most) in [
    ("2020", "2025"),
    ("10000", "18000"),
    ("100000", "600000"),
    ("12000000", "23000000"),
    ("120000000", "230000000"),
    ("-999999999", "700000000"),
    ("-0.999999999", "-0.999999996"),
  ] {
    plot(tab, "{least}\t-999999999\n{most}\t999999999")
    wait(1s)
    expect_tidy_labels(tab, screen)
    values = tab.texts(labels).map(text => number_in(text))
    for at in 1..values.size {
      expect ((values[at] - values[at - 1]) / (values[1] - values[0]) - 1.0).abs() < 0.001
    }
  }
}

test "times on an axis are three or more, evenly spaced and apart, on a page that fits a phone" {
  set_time_limit(3m)
  tab = open_tab("/")
  tab.resize(360, 900)
  for (first, last, field) in [
    ("20 May 2026", "22 May 2026", "Days"),
    ("20 Mar 2026", "29 Nov 2026", "Days"),
    ("2 Jan 1900", "31 Dec 2099", "Days"),
    ("Mar 2026", "Jul 2026", "Months"),
    ("Q1 2026", "Q1 2027", "Quarters"),
    ("1900", "2099", "Years"),
    ("Dec", "Jan", "Months"),
  ] {
    plot_rows(tab, "Year|Sales / {first}|-999999999 / {last}|999999999")
    for ahead in ["1", "100"] {
      tab.type("{field} ahead", ahead)
      expect_tidy_labels(tab, 360)
      expect not tab.overflows_horizontally(css("html"))
    }
  }
}
