import test_tabs { css, open_tab, wait }
import ./helpers { box_of, drag_to, ends_of, measure, readings }

with test_tabs

const left_end = "Left end of your line"
const right_end = "Right end of your line"
const plot = "#by-hand .plot > svg"

test "each month has a square that reaches from its dot to the line" {
  tab = open_tab("/")
  expect tab.count(css("#by-hand .dot")) == 11 and tab.count(css("#by-hand .square")) == 11
  expect ends_of(tab, "#by-hand .trend.yours") == [206, 244]
  expect measure(tab, "#by-hand .dot:nth-of-type(2)", ["cx", "cy"]) == [168, 408]
  expect box_of(tab, "#by-hand .square:nth-of-type(2)") == [168, 217, 191, 191]
  expect readings(tab, "#by-hand")[0] == "155.32"
}

test "dragging one end swings the line about the other, and the smallest total is remembered" {
  tab = open_tab("/")
  drag_to(tab, left_end, "#by-hand", 200.0, 360.0)
  expect readings(tab, "#by-hand") == ["164.88", "155.32"]
  drag_to(tab, right_end, "#by-hand", 540.0, 120.0)
  expect readings(tab, "#by-hand") == ["71.21", "71.21"]
  expect ends_of(tab, "#by-hand .trend.yours") == [390, 90]

  // It has been let go, so the pointer can pass over it.
  tab.point_at(css(".knob:focus"), 18.0, 30.0)
  expect readings(tab, "#by-hand") == ["71.21", "71.21"]
}

test "a handle that's held off center doesn't jump to the pointer" {
  tab = open_tab("/")
  tab.point_at(left_end, 18.0, 30.0)
  tab.pointer_down()
  tab.point_at(css(plot), 60.0, 372.0)
  expect readings(tab, "#by-hand")[0] == "164.88"
}

test "the whole line lifts without turning, and stops at the top" {
  tab = open_tab("/")
  tab.press_in("Your whole line", "shift+up")
  expect readings(tab, "#by-hand")[0] == "166.42"
  drag_to(tab, "Your whole line", "#by-hand", 300.0, -40.0)
  expect readings(tab, "#by-hand")[0] == "695.02"
}

test "a touch that's interrupted leaves the line where it was, ready for the next" {
  tab = open_tab("/")
  tab.finger_down(left_end, 18.0, 18.0)
  tab.finger_move(css(plot), 60.0, 360.0)
  expect tab.count(css(".held")) == 1
  tab.cancel_touch()
  expect tab.count(css(".held")) == 0 and readings(tab, "#by-hand")[0] == "164.88"
}

test "two fingers can hold an end each" {
  tab = open_tab("/")
  tab.finger_down(left_end, 18.0, 18.0)
  tab.finger_down(right_end, 18.0, 18.0, finger: 2)
  tab.finger_move(css(plot), 60.0, 330.0)
  tab.finger_move(css(plot), 540.0, 30.0, finger: 2)
  expect readings(tab, "#by-hand")[0] == "80.41"
}

test "the best line is hidden until it's asked for" {
  tab = open_tab("/")
  expect tab.count(css("#by-hand .trend.best")) == 0
  tab.click("Reveal the best line")
  wait(1s)
  expect readings(tab, "#by-hand") == ["155.32", "63.08"]
  expect ends_of(tab, "#by-hand .trend.best") == [403, 33]
  expect box_of(tab, "#by-hand .best .square:nth-of-type(2)") == [168, 299, 109, 109]
  expect measure(tab, ".pool.yours", ["width"]) == [93]
  expect measure(tab, ".pool.best", ["width"]) == [59]
  expect tab.has_text(css("#by-hand .verdict"), "than they need be, by 146.2%.")
}

test "the closest line that a hand can draw looks like a tie, and is told that it isn't" {
  tab = open_tab("/")
  tab.click("Reveal the best line")
  drag_to(tab, left_end, "#by-hand", 60.0, 366.0)
  drag_to(tab, right_end, "#by-hand", 540.0, 69.0)
  expect readings(tab, "#by-hand") == ["63.08", "63.08"]
  expect tab.has_text(css("#by-hand .verdict"), "than they need be, by less than 0.1%.")
}

test "a double click on Reveal doesn't throw the attempt away" {
  tab = open_tab("/")
  tab.press_in("Your whole line", "shift+up")
  tab.double_click("Reveal the best line")
  expect readings(tab, "#by-hand") == ["166.42", "63.08"]
}

test "starting over in the middle of the reveal forgets everything" {
  tab = open_tab("/")
  tab.press_in(right_end, "shift+up")
  tab.click("Reveal the best line")
  wait(600ms)
  tab.click("Hide it and start over")
  expect readings(tab, "#by-hand") == ["155.32", "155.32"]
  expect tab.count(css("#by-hand .trend.best")) == 0
  tab.click("Reveal the best line")
  expect tab.count(css("#by-hand .trend.best")) == 1
}
