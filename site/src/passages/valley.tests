import test_tabs { css, open_tab }
import ./helpers { drag_to, ends_of, measure, readings }

with test_tabs

test "the map doesn't give the answer away until it's revealed" {
  tab = open_tab("/")
  expect tab.count(css("#valley polygon, #valley .lowest, #valley .trend.best")) == 0
  tab.click("Reveal the bowl")
  expect tab.count(css("#valley polygon")) == 8
  inner_ring = tab.attribute(css("#valley polygon:last-of-type"), "points") else ""
  expect inner_ring.starts_with("209.3,87.0 ")
  expect tab.texts(css("#valley text"))[7..] == ["75", "63.08"]
  expect measure(tab, "#valley .lowest", ["cx", "cy"]) == [143, 87]
  expect readings(tab, "#by-hand")[1] == "63.08"
}

test "the trail follows the line, and goes when the reader starts over" {
  tab = open_tab("/")
  tab.press_in("Right end of your line", "shift+up")
  expect tab.attribute(css(".trail"), "points") == "337.5,300.0 337.5,262.5"
  tab.click("Reveal the bowl")
  tab.click("Hide it and start over")
  expect tab.attribute(css(".trail"), "points") == "337.5,300.0"
}

test "moving on the map swings the line" {
  tab = open_tab("/")
  drag_to(tab, "Your spot on the map", "#valley", 150.0, 150.0)
  expect readings(tab, "#valley") == ["71.21"]
  expect ends_of(tab, "#by-hand .trend.yours") == [390, 90]
}
