// Reads back what a passage shows. The figures that the passages' tests expect were worked out
// separately, with exact fractions and the textbook formulas.
import test_tabs { BoundingBox, BrowserTab, css }
import ../paste/paste_helpers { sheet_text }

pub fn readings(tab: BrowserTab, passage: Str) -> List<Text> { tab.texts(css("{passage} dd")) }

pub fn verdict(tab: BrowserTab, passage: Str) -> Text {
  tab.texts(css("{passage} .verdict")).join(" ")
}

// The time that both forecasts name, and then the least-squares one and the median one.
pub fn forecasts(tab: BrowserTab) -> List<Text> {
  times = tab.texts(css("#workbench dt"))
    .filter_map(label => label.cut_text(" forecast for ").1.map(time => "{time}"))
  if times.is_empty() { return [] }
  expect times.size == 2 and times[0] == times[1]
  times[..1] + readings(tab, "#workbench")[2..]
}

pub fn range(tab: BrowserTab) -> Text { tab.texts(css("#workbench .range")).join(" ") }

// Some attributes of one shape, each to the nearest drawing unit.
pub fn measure(tab: BrowserTab, selector: Str, names: [Str]) -> List<Int> {
  names.map(name => {
    text = tab.attribute(css(selector), name) else panic("the shape has no such attribute")
    number = text.to_float() else panic("the attribute isn't a number")
    number.round().to_int() else panic("the attribute isn't finite")
  })
}

// The y of each end of a line.
pub fn ends_of(tab: BrowserTab, selector: Str) -> List<Int> { measure(tab, selector, ["y1", "y2"]) }

pub fn box_of(tab: BrowserTab, selector: Str) -> List<Int> {
  measure(tab, selector, ["x", "y", "width", "height"])
}

// Drags a handle to a spot in the passage's chart, in a window that's tall enough to show both.
pub fn drag_to(tab: BrowserTab, handle: Str, passage: Str, x: F64, y: F64) {
  tab.resize(1280, 8000)
  tab.hover(handle)
  tab.pointer_down()
  tab.point_at(css("{passage} .plot > svg"), x, y)
  tab.pointer_up()
}

pub fn handle_of(passage: Str, name: Str) -> Text { css("{passage} [aria-label='Move {name}']") }

// Where each dot is, as its tooltip says.
pub fn dot_tips(tab: BrowserTab, passage: Str) -> List<Text> {
  List.filled_by(tab.count(css("{passage} .handle")), i => {
    tip = tab.attribute(css("{passage} .layer:nth-of-type({i + 1}) .handle"), "data-tip")
    tip else panic("every dot has a tooltip")
  })
}

// The points whose handles have an orange mark at their middle. There mustn't be any other mark.
pub fn orange_among(tab: BrowserTab, passage: Str, names: [Text]) -> List<Text> {
  marks = tab.bounding_boxes(css("{passage} circle.yours")).map(middle_of)
  found = names.filter(name => {
    (x, y) = middle_of(tab.bounding_box(handle_of(passage, name)))
    marks.any(mark => (mark.0 - x).hypot(mark.1 - y) < 1.0)
  })

  expect found.size == marks.size
  found
}

pub fn middle_of(box: BoundingBox) -> (F64, F64) {
  (box.x + box.width / 2.0, box.y + box.height / 2.0)
}

// Moves a handle to the left edge of its chart, by the keyboard.
pub fn push_left(tab: BrowserTab, handle: Str) {
  while not (tab.attribute(handle, "style") else "").contains("left: 0%") {
    tab.press_in(handle, "shift+left")
  }
}

pub const cells_field = "Cells from a spreadsheet"

pub fn plot(tab: BrowserTab, cells: Str) {
  tab.click("Paste your own…")
  tab.type(cells_field, "")
  tab.paste(cells_field, cells)
  tab.click("Plot them")
}

pub fn plot_rows(tab: BrowserTab, rows: Str) { plot(tab, sheet_text(rows)) }

// June is only half over.
pub const half_year = "Month|Sales / Jan 2026|120 / Feb 2026|135 / Mar 2026|128 / Apr 2026|150 / May 2026|158 / Jun 2026|60"

// One shop has three of the months.
pub const mostly_leeds = "Leeds|Jan-26|10 / York|Feb-26|12 / Leeds|Mar-26|13 / Leeds|Apr-26|30"

// London spends far more than the rest, and sells no more for it.
pub const five_shops = """
  Shop\tAds\tSales
  Leeds\t1,000\t5,200
  Bath\t2,500\t7,100
  York\t4,000\t9,900
  Hull\t5,500\t11,000
  London\t30,000\t8,000
  """

// Up to nine digits, as a whole number or as nine decimal places.
pub fn number_cell(digits: Int, is_tiny: Bool) -> Text {
  if is_tiny {
    "{if digits < 0 { "-" } else { "" }}0.{digits.abs().zero_pad(9)}"
  } else {
    "{digits}"
  }
}

// Presses the middle of a point's dot, and returns the label of the handle that this takes hold of.
pub fn grabbed_at(tab: BrowserTab, passage: Str, name: Str) -> Text? {
  chart = css("{passage} .plot")
  (corner, box) = (tab.bounding_box(chart), tab.bounding_box(handle_of(passage, name)))
  tab.point_at(chart, box.x + box.width / 2.0 - corner.x, box.y + box.height / 2.0 - corner.y)
  tab.pointer_down()
  label = tab.attribute(css(".held"), "aria-label")
  tab.pointer_up()
  label
}

pub fn number_in(text: Str) -> F64 {
  plain = text.replace("$", "").replace(",", "").replace("−", "-")
  plain.to_float() else panic("a number is shown")
}
