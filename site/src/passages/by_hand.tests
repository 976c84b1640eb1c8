import test_tabs { css, open_tab }
import ./helpers { box_of, drag_to, ends_of, measure, readings }

with test_tabs

const left_end = "Left end of your line"
const right_end = "Right end of your line"
const plot = "#by-hand .plot > svg"

test "each month has a square that reaches from its dot to the line" {
  tab = open_tab("/")
  expect tab.count(css("#by-hand .dot")) == 11 and tab.count(css("#by-hand .square")) == 11
  expect ends_of(tab, "#by-hand .trend.yours") == [206, 244]
  expect measure(tab, "#by-hand .dot:nth-of-type(2)", ["cx", "cy"]) == [168, 408]
  expect box_of(tab, "#by-hand .square:nth-of-type(2)") == [168, 217, 191, 191]
  expect readings(tab, "#by-hand")[0] == "155.32"
}

test "dragging one end swings the line about the other, and the smallest total is remembered" {
  tab = open_tab("/")
  drag_to(tab, left_end, "#by-hand", 200.0, 360.0)
  expect readings(tab, "#by-hand") == ["164.88", "155.32"]
  drag_to(tab, right_end, "#by-hand", 540.0, 120.0)
  expect readings(tab, "#by-hand") == ["71.21", "71.21"]
  expect ends_of(tab, "#by-hand .trend.yours") == [390, 90]

  // It has been let go, so the pointer can pass over it.
  tab.point_at(css(".knob:focus"), 18.0, 30.0)
  expect readings(tab, "#by-hand") == ["71.21", "71.21"]
}

test "the whole line lifts without turning, and stops at the top" {
  tab = open_tab("/")
  tab.press_in("Your whole line", "shift+up")
  expect readings(tab, "#by-hand")[0] == "166.42"
  drag_to(tab, "Your whole line", "#by-hand", 300.0, -40.0)
  expect readings(tab, "#by-hand")[0] == "695.02"
}

test "a touch that's interrupted leaves the line where it was, ready for the next" {
  tab = open_tab("/")
  tab.finger_down(left_end, 18.0, 18.0)
  tab.finger_move(css(plot), 60.0, 360.0)
  expect tab.count(css(".held")) == 1
  tab.cancel_touch()
  expect tab.count(css(".held")) == 0 and readings(tab, "#by-hand")[0] == "164.88"
}

test "two fingers can hold an end each" {
  tab = open_tab("/")
  tab.finger_down(left_end, 18.0, 18.0)
  tab.finger_down(right_end, 18.0, 18.0, finger: 2)
  tab.finger_move(css(plot), 60.0, 330.0)
  tab.finger_move(css(plot), 540.0, 30.0, finger: 2)
  expect readings(tab, "#by-hand")[0] == "80.41"
}
