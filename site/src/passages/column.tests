import test_tabs { css, open_tab, wait }
import ./helpers { ends_of, readings, verdict }

with test_tabs

const slider = "How alike the budgets are"

test "a column has no slope, the page says why, and every tilt ties" {
  tab = open_tab("/")
  expect readings(tab, "#column") == ["$0.62"] and tab.count(css("#column .trend.best")) == 1
  tab.click("Fix the budget")
  wait(2s)
  expect readings(tab, "#column") == ["None", "$0.62", "139.14"]
  expect tab.count(css("#column .trend.best")) == 0
  expect verdict(tab, "#column")
    .contains("the same horizontal position, 10. A slope is rise divided by run")

  tab.type("Try any tilt", "-200")
  expect readings(tab, "#column") == ["None", "−$2.00", "139.14"]
  expect ends_of(tab, "#column .trend.yours") == [-376, 824]

  tab.click("Let the budget vary")
  wait(2s)
  expect readings(tab, "#column") == ["$0.62"] and verdict(tab, "#column") == ""
}

test "nearly a column still has a slope, and the slider interrupts the squeeze" {
  tab = open_tab("/")
  tab.click("Fix the budget")
  wait(500ms)
  tab.type(slider, "99")
  wait(2s)

  // The slope is exactly 35.125.
  expect readings(tab, "#column") == ["$35.13"] and verdict(tab, "#column") == ""
}
