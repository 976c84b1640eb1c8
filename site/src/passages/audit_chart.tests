import test_tabs { css, open_tab }
import ../story { wide_frame }
import ./helpers { five_shops, number_in, orange_among, plot, plot_rows, readings, verdict }

test "the two slopes in a verdict have their true signs, and are in their true order" (
  rise: i32,
  change: i8,
  is_money: Bool,
) {
  if change == 0 { return }
  run = each(1, 200, 7_000_003, 1_000_000_000_000)
  (line, without) = (Line { rise, base: 0, run }, Line { rise: i128(rise) + change, base: 0, run })
  notation = Notation { across: wide_frame.across, up: wide_frame.up, is_money }
  sentence = consequence(notation, line, Refit { kept: [], line: without })
  words = sentence.split(' ').list()
  (from, to) = (number_in(words[4]), number_in(words[6]))
  expect from != to and (from < to) == (change > 0)
  for (shown, fitted) in [(from, line), (to, without)] {
    expect (shown < 0.0, shown > 0.0) == (fitted.rise < 0, fitted.rise > 0)
  }
}

test "London alone is orange, with its name beside it" with test_tabs {
  tab = open_tab("/")
  tab.resize(each(360, 1280), 900)
  plot(tab, five_shops)
  expect verdict(tab, "#workbench")
    .ends_with("London. Without it, the slope moves from 0.0150 to 1.35.")
  expect orange_among(tab, "#workbench", ["Leeds", "Bath", "York", "Hull", "London"]) == ["London"]
  expect tab.texts(css("#workbench .plot .name")) == ["London"]
  (name, dot) =
    (tab.bounding_box(css("#workbench .plot .name")), tab.bounding_box(css("#workbench .leader")))
  expect 0.0 < dot.x - name.x - name.width < 16.0 and (dot.y - name.y).abs() < 8.0
}

test "points that tie are all orange, and none is named on the chart" with test_tabs {
  tab = open_tab("/")
  plot(tab, "1\t1\n2\t5\n3\t3")
  expect readings(tab, "#workbench")[0] == "1.00"
  expect tab.texts(css("#workbench .change.yours")) == ["−3.00", "+3.00"]
  expect orange_among(tab, "#workbench", ["Point 1", "Point 2", "Point 3"])
    == ["Point 1", "Point 3"]
  expect tab.count(css("#workbench .plot .name")) == 0

  tab.click("Leave out Point 1")
  expect orange_among(tab, "#workbench", ["Point 1", "Point 2", "Point 3"])
    == ["Point 1", "Point 3"]
  expect tab.count(css("#workbench .plot .name")) == 0
}

test "a very steep refit is drawn through its points" with test_tabs {
  tab = open_tab("/")
  tab.resize(1280, 900)
  plot(tab, "1, 1\n2, 5\n3, 7\n999999999, 3")
  tab.click("Leave out Point 4")

  // Each line rises from corner to corner of its box. This is where the browser really put it.
  dot = tab.bounding_boxes(css("#workbench .dot"))[1]
  for line in [".trend.best", ".trend.median", ".fan line:last-of-type"] {
    box = tab.bounding_box(css("#workbench {line}"))
    crossing = box.x + box.width * (box.y + box.height - dot.y) / box.height
    expect dot.x < crossing < dot.x + dot.width
  }
}

test "the tag on a point that's left out doesn't cover the name" with test_tabs {
  set_time_limit(2m)
  tab = open_tab("/")
  tab.resize(360, 800)
  plot(tab, "50, 0\n51, 40\n52, 50\n53, 60\n54, 100\n60, 50")
  for number in 1..=5 {
    tab.click("Leave out Point {number}")
    (name, tag) =
      (tab.bounding_box(css("#workbench .plot .name")), tab.bounding_box(css("#workbench .tag")))
    expect tag.y + tag.height < name.y or name.y + name.height < tag.y
  }
}

test "the tag on a point that's left out keeps clear of the forecast, and inside the chart"
    with test_tabs {
  tab = open_tab("/")
  tab.resize(360, 900)
  long_name = "Llanfairpwllgwyngyll".repeat(3)
  plot_rows(tab, "{long_name}|Jan|10 / |Feb|21 / |Mar|29 / |Apr|42 / |May|48")
  for name in ["May", "Mar", long_name] {
    tab.click(css("#workbench [aria-label='Leave out {name}']"))
    (plot, tag) =
      (tab.bounding_box(css("#workbench .plot")), tab.bounding_box(css("#workbench .tag")))
    expect plot.x - 1.0 < tag.x
      and tag.x + tag.width < tab.bounding_box(css("#workbench .forecast")).x
  }
}
