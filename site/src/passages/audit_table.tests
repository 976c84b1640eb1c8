import test_tabs { BrowserTab, css, in_row, open_tab, wait }
import ../dataset { Dataset }
import ../rules/line { Point }
import ../story { month_names, wide_frame }
import ./helpers { drag_to, five_shops, handle_of, plot, plot_rows, readings }

with test_tabs

// The slope through these three is exactly zero, and is still zero without the middle one.
fn changes_in_money(peak: Int) -> List<Text?> {
  points = [Point { x: 0, y: 0 }, Point { x: 1000, y: peak }, Point { x: 2000, y: 0 }]
  audit = Audit(Dataset { frame: wide_frame, points, names: [], is_money: true })
  List.filled_by(3, at => change_text(audit, at))
}

expect changes_in_money(4) == ["under 1¢", "$0.00", "under 1¢"]
expect changes_in_money(5) == ["−$0.01", "$0.00", "+$0.01"]

data Shop { name: Text, x: Int, y: Int }

// Each has its own x, by which its dot is known. Neither their names nor their xs are in order.
fn shops_of(count: Size) -> List<Shop> {
  List.filled_by(count, i => Shop {
    name: "Shop{100 + i * 37 % 101}",
    x: i * 53 % 101,
    y: i * i * 7 % 89,
  })
}

fn plot_shops(tab: BrowserTab, shops: [Shop]) {
  tab.resize(1280, 1000)
  plot(tab, shops.map(shop => "{shop.name}\t{shop.x}\t{shop.y}").join("\n"))
}

// The textbook's formula in floats, which shares nothing with the page's.
fn plain_slope(shops: [Shop]) -> F64 {
  mean_x = F64(shops.sum(shop => shop.x)) / F64(shops.size)
  shops.sum(shop => (F64(shop.x) - mean_x) * F64(shop.y))
    / shops.sum(shop => (F64(shop.x) - mean_x) * (F64(shop.x) - mean_x))
}

fn slope_without(shop: Shop, shops: [Shop]) -> F64 {
  plain_slope(shops.filter(other => other != shop))
}

fn change_without(shop: Shop, shops: [Shop]) -> F64 {
  slope_without(shop, shops) - plain_slope(shops)
}

fn three_digits(number: F64) -> Text {
  var places = 0
  while number.abs() * F64(10.pow(places)) < 100.0 { places += 1 }
  number.to_fixed(places).replace("-", "−")
}

fn row_text(shop: Shop, shops: [Shop]) -> Text {
  change = change_without(shop, shops)
  plus = if change > 0.0 { "+" } else { "" }
  "{shop.name} {three_digits(slope_without(shop, shops))} {plus}{three_digits(change)}"
}

fn in_order_of(heading: Str, shops: [Shop]) -> List<Shop> {
  match heading {
    "Left out" => shops.sorted_by(shop => shop.name[..])
    "Slope" => shops.sorted_by(shop => slope_without(shop, shops))
    else => shops.sorted_by(shop => change_without(shop, shops).abs())
  }
}

fn sort(tab: BrowserTab, heading: Str, passage: Str = "#workbench") {
  tab.click(css("{passage} th button", text: heading))
}

fn drawn_rows(tab: BrowserTab, passage: Str = "#workbench") -> List<Text> {
  tab.texts(css("{passage} tbody tr"))
}

// Presses the shop's row, and then presses it again to put the shop back.
fn expect_row_leaves_out(tab: BrowserTab, shop: Shop, shops: [Shop]) {
  at = shops.find(shop) else panic("the shop was plotted")
  all_dots = dot_places(tab)
  expect all_dots.size == shops.size

  tab.click("Leave out {shop.name}")
  expect dot_places(tab) == all_dots[..at] + all_dots[at + 1..]
  expect tab.texts(css("#workbench .tag")) == ["Without {shop.name}"]
  expect tab.texts(css("#workbench td [aria-pressed=true]")) == [shop.name]
  expect readings(tab, "#workbench")[0] == three_digits(slope_without(shop, shops))
  tab.click("Leave out {shop.name}")
}

fn dot_places(tab: BrowserTab) -> List<F64> {
  tab.bounding_boxes(css("#workbench .dot")).map(box => box.x)
}

test "however it's sorted, each point has one row, which leaves out the point that it names" {
  set_time_limit(3m)
  heading = each("Left out", "Slope", "Change")
  (tab, shops) = (open_tab("/"), shops_of(6))
  plot_shops(tab, shops)
  rising = in_order_of(heading, shops)
  for order in [rising, rising.reversed()] {
    sort(tab, heading)
    expect order != shops
    expect drawn_rows(tab) == order.map(shop => row_text(shop, shops))
    for shop in order { expect_row_leaves_out(tab, shop, shops) }
  }
}

test "scrolling a long table reaches each point's one row, whether or not it's sorted" {
  set_time_limit(3m)
  is_sorted = each(false, true)
  (tab, shops) = (open_tab("/"), shops_of(100))
  plot_shops(tab, shops)
  if is_sorted { sort(tab, "Change") }
  order = if is_sorted { in_order_of("Change", shops) } else { shops }
  rows = order.map(shop => row_text(shop, shops))
  expect drawn_rows(tab).size < rows.size

  var reached = 0
  while reached < rows.size {
    drawn = drawn_rows(tab)
    first = rows.find(drawn[0]) else panic("the first row is no point's")
    expect first <= reached < first + drawn.size
    expect drawn == rows[first..first + drawn.size]
    reached = first + drawn.size
    expect_row_leaves_out(tab, order[first + drawn.size / 2], shops)

    // A row that has the focus stays drawn when it's scrolled away.
    tab.focus("Paste your own…")
    tab.scroll_by(css("#workbench .refits"), 0.0, 700.0)
    wait(100ms)
  }
}

test "fewer points all get their rows after a long table was sorted and scrolled to its end" {
  set_time_limit(3m)
  (tab, few) = (open_tab("/"), shops_of(6))
  plot_shops(tab, shops_of(100))
  sort(tab, "Slope")
  tab.scroll_by(css("#workbench .refits"), 0.0, 5000.0)
  wait(100ms)
  plot_shops(tab, few)
  wait(100ms)
  expect drawn_rows(tab) == in_order_of("Slope", few).map(shop => row_text(shop, few))
}

test "points that share a name have a row each, and a lost slope sorts as the largest change" {
  tab = open_tab("/")
  plot(tab, "Leeds, 5, 9\nLeeds, 1, 1\nLeeds, 1, 2\nLeeds, 1, 6")
  sort(tab, "Change")
  expect drawn_rows(tab) == [
    "Leeds, point 3 1.38 −0.125",
    "Leeds, point 2 1.25 −0.250",
    "Leeds, point 4 1.88 +0.375",
    "Leeds, point 1 None Lost",
  ]
  tab.click(in_row("1.88", "Leave out Leeds, point 4"))
  expect readings(tab, "#workbench")[0] == "1.88" and tab.count(css("#workbench .dot")) == 3

  sort(tab, "Slope")
  expect drawn_rows(tab) == [
    "Leeds, point 2 1.25 −0.250",
    "Leeds, point 3 1.38 −0.125",
    "Leeds, point 4 1.88 +0.375",
    "Leeds, point 1 None Lost",
  ]
  expect tab.texts(css("#workbench tr:has([aria-pressed=true])")) == ["Leeds, point 4 1.88 +0.375"]
}

test "a sorted table follows a dragged month, and the same month stays left out" {
  set_time_limit(3m)
  tab = open_tab("/")
  sort(tab, "Change", passage: "#leave-out")
  expect drawn_rows(tab, passage: "#leave-out").last() == "December $0.62 +$0.66"
  tab.click("Leave out February")
  drag_to(tab, handle_of("#leave-out", "December"), "#leave-out", 180.0, 315.0)
  names = tab.texts(css("#leave-out td button"))
  expect names.sorted() == month_names.sorted() and names.last() == "February"
  expect tab.texts(css("#leave-out td [aria-pressed=true]")) == ["February"]
  expect tab.texts(css("#leave-out .tag")) == ["Without February"]
}

test "on a phone, the table's last column isn't cut off" {
  tab = open_tab("/")
  tab.resize(360, 800)
  expect not tab.overflows_horizontally(css("#leave-out .refits"))
}

// Only a name may be shortened, and some of it has to be left.
fn expect_whole_table(tab: BrowserTab, passage: Str) {
  expect not tab.overflows_horizontally(css("{passage} .refits"))
  box = tab.bounding_box(css("{passage} .refits"))
  for label in ["Left out", "Slope", "Change"] {
    heading = css("{passage} th button", text: label)
    place = tab.bounding_box(heading)
    expect box.x <= place.x and place.x + place.width <= box.x + box.width
    expect not tab.overflows_horizontally(heading)
  }

  row = "{passage} tr:has(.yours)"
  for cell in ["td:nth-child(2)", "td:nth-child(3)", ".change"] {
    expect not tab.overflows_horizontally(css("{row} {cell}"))
  }

  expect tab.bounding_box(css("{row} .bar")).width >= 32.0
  expect tab.bounding_box(css("{row} button")).width >= 32.0
}

test "all three columns show whole at any width, however long the names and figures are" {
  set_time_limit(3m)
  tab = open_tab("/")
  tab.resize(each(340, 360, 900, 1280), 900)
  expect_whole_table(tab, "#leave-out")
  expect_whole_table(tab, "#workbench")
  for cells in [
    "{five_shops}",
    five_shops.replace("London", "Llanfairpwllgwyngyll".repeat(4)),
    "0.000000001, -999999999\n0.000000002, 999999999\n0.000000009, 0",
    "-999999999, 0\n1, 0.000000001\n5000, 0",
  ] {
    plot(tab, cells)
    wait(1s)
    expect_whole_table(tab, "#workbench")
    expect not tab.overflows_horizontally(css("html"))
  }
}

test "a row whose name is shortened can still be pressed at its far end" {
  tab = open_tab("/")
  tab.resize(360, 800)
  plot(tab, five_shops.replace("London", "London and the Home Counties"))
  wait(1s)
  tab.point_at(css("#workbench tr:has(.yours)"), 320.0, 15.0)
  tab.pointer_down()
  tab.pointer_up()
  expect tab.texts(css("#workbench .tag")) == ["Without London and the Home Counties"]
}

// The names once the rows are sorted by them. Sorting again has to give just the reverse.
fn sorted_names(tab: BrowserTab, rows: Str) -> List<Text> {
  plot_rows(tab, rows)
  sort(tab, "Left out")
  names = tab.texts(css("#workbench td button"))
  sort(tab, "Left out")
  expect tab.texts(css("#workbench td button")) == names.reversed()
  sort(tab, "Left out")
  names
}

test "times sort by the calendar, and so do points that share a name" {
  tab = open_tab("/")
  expect sorted_names(tab, "Jan-26|3 / Nov-25|1 / Feb-26|3 / Dec-25|5")
    == ["Nov-25", "Dec-25", "Jan-26", "Feb-26"]
  expect sorted_names(tab, "York|Oct-25|2 / Leeds|Jan-26|3 / Leeds|Nov-25|1 / Leeds|Feb-26|3")
    == ["Leeds, Nov 2025", "Leeds, Jan 2026", "Leeds, Feb 2026", "York"]
}

test "every kind of time sorts by the calendar, however it's written and whatever it's called" {
  set_time_limit(3m)
  name = each("", "Leeds")
  tab = open_tab("/")

  // Each list is in the calendar's order, and is pasted with its first time last.
  for times in [
    ["Sept 2025", "2025-12", "APRIL 2026", "Aug-26"],
    ["Q3 2025", "2025 Q4", "Q1 2026", "2026 Q2"],
    ["31/12/25", "9 Jan 2026", "Jan 10, 2026", "1-Feb-26"],
    ["1999", "2000", "2010", "2011"],
  ] {
    rows = (times[1..] + times[..1]).map(time => "{name}|{time}|{time.size}")
    plot_rows(tab, "Shop|Year|Sales / {rows.join(" / ")}")
    pasted = tab.texts(css("#workbench td button"))
    expect sorted_names(tab, "Shop|Year|Sales / {rows.join(" / ")}") == pasted[3..] + pasted[..3]
  }

  expect sorted_names(tab, "{name}|Nov|1 / {name}|Dec|5 / {name}|Jan|3")
    == ["Nov", "Dec", "Jan"].map(time => if name == "" { "{time}" } else { "{name}, {time}" })
}

test "among other names, times and shared names keep to the calendar and the rest to the alphabet" {
  set_time_limit(3m)
  tab = open_tab("/")
  for (rows, names) in [
    (
      "Hull|Jan-26|1 / |Apr-26|2 / bath|May-26|4 / |Mar-26|3 / Évora|Jan-25|9",
      ["Mar-26", "Apr-26", "bath", "Évora", "Hull"],
    ),
    (
      "Leeds|Feb-26|1 / Leeds North|Jun-26|2 / LEEDS|Jan-26|4 / Leeds|Feb-26|3 / leeds|Mar-26|9",
      ["Leeds North", "LEEDS, Jan 2026", "Leeds, point 1", "Leeds, point 4", "leeds, Mar 2026"],
    ),
    (
      "|Feb-26|1 / |Jan-26|2 / Jan-26|Nov-25|4 / |Feb-26|3",
      ["Jan-26, Nov 2025", "Jan-26, Jan 2026", "Feb-26, point 1", "Feb-26, point 4"],
    ),
    (
      "Jan-26|1|1 / Leeds|9|2 / Feb-26|2|4 / Leeds|3|3",
      ["Feb-26", "Jan-26", "Leeds, point 2", "Leeds, point 4"],
    ),
  ] {
    expect sorted_names(tab, rows) == names.map(name => "{name}")
  }
}

test "a name sorts as a time only if it's its own point's, and numbers in names go by size" {
  tab = open_tab("/")
  expect sorted_names(tab, "Feb-26|Feb-26|5 / Bath|Mar-26|4 / Jan-26|Jan-26|1 / Apr 2026|Apr-26|6")
    == ["Jan-26", "Feb-26", "Apr 2026", "Bath"]
  expect sorted_names(tab, "Shop 10|Jan-26|1 / Shop 9|Feb-26|5 / shop 2|Mar-26|4")
    == ["shop 2", "Shop 9", "Shop 10"]
}
