// The made-up business that the essay follows. Its amounts are in tenths of a thousand dollars.
import ./chart/axis { Axis }
import ./chart/frame { Frame, areas_keep_order }
import ./rules/ends { Ends }
import ./rules/fraction { Fraction, is_less, rounding_keeps_order }
import ./rules/least_squares { best_line }
import ./rules/line { Line, Point }

// Ad spending and sales, from January to November.
pub const months: List<Point> = [
  Point { x: 30, y: 52 },
  Point { x: 56, y: 24 },
  Point { x: 44, y: 70 },
  Point { x: 82, y: 114 },
  Point { x: 70, y: 54 },
  Point { x: 108, y: 67 },
  Point { x: 96, y: 95 },
  Point { x: 134, y: 145 },
  Point { x: 122, y: 81 },
  Point { x: 148, y: 96 },
  Point { x: 170, y: 139 },
]

pub const month_names: List<Text> = [
  "January", "February", "March", "April", "May", "June", "July", "August", "September", "October",
  "November", "December",
]

// Two ways that December's big campaign could go.
pub const hit = Point { x: 370, y: 258 }
pub const flop = Point { x: 370, y: 20 }

pub const months_line: Line = best_line(months) else panic("the months differ in their spending")

const ads = "Ad spending ($ thousands)"
const sales = "Sales ($ thousands)"

pub const close_frame = Frame {
  across: Axis { title: ads, high: 200, step: 20 },
  up: Axis { title: sales, high: 160, step: 20 },
}

pub const wide_frame = Frame {
  across: Axis { title: ads, high: 400, step: 40 },
  up: Axis { title: sales, high: 320, step: 40 },
}

// The total that's shown for the revealed line.
pub fn revealed_area() -> Fraction {
  claim best_line(months) == months_line and result == close_frame.area(months_line, months)

  close_frame.area(months_line, months)
}

// The total that's shown for the reader's line.
pub fn area_of(drawn: Ends) -> Fraction {
  claim result == close_frame.area(drawn.line(), months)

  // The reader never beats the revealed line, and never seems to once the totals are rounded.
  claim not is_less(result, revealed_area())
  claim result.rounded(2).value() >= revealed_area().rounded(2).value()

  area = close_frame.area(drawn.line(), months)
  proof areas_keep_order(close_frame, drawn.line(), months_line, months)
  proof rounding_keeps_order(area, revealed_area(), 2)
  area
}

pub fn dollars(amount: Fraction, places: Size = 2) -> Text {
  number = amount.to_fixed(places)
  if number.strip_prefix("−") is some(size) { "−${size}" } else { "${number}" }
}

pub fn slope_in_dollars(fitted: Line?) -> Text { dollars(fitted?.slope() else return "None") }
