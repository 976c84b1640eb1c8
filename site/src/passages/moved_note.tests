import test_tabs { BrowserTab, css, open_tab, wait }
import ./helpers { drag_to, five_shops, forecasts, half_year, handle_of, plot, plot_rows, readings }

with test_tabs

const put_back = "Put my figures back"
const june = handle_of("#workbench", "Jun 2026")

fn has_note(tab: BrowserTab) -> Bool {
  notes = tab.texts(css("#workbench .moved p"))
  expect notes.all(note => note == "A dot has moved, so these aren’t the figures that you pasted.")
  expect tab.is_visible(put_back) == (notes.size == 1)
  notes.size == 1
}

test "a press that slips gets a note, until the figures are put back or pasted again" {
  set_time_limit(2m)
  tab = open_tab("/")
  tab.resize(1280, 1000)
  plot_rows(tab, half_year)
  expect not has_note(tab) and forecasts(tab) == ["Jul 2026", "104", "169"]
  tab.click("Leave out Jan 2026")
  tab.type("Months ahead", "6")
  expect not has_note(tab)

  tab.point_at(june, 18.0, 18.0)
  tab.pointer_down()
  tab.point_at(june, 18.0, 16.0)
  tab.pointer_up()
  expect readings(tab, "#workbench")[0] != "−12.0 per month"
  expect has_note(tab)

  tab.click(put_back)
  expect not has_note(tab)
  expect tab.texts(css("#workbench .tag")) == ["Without Jan 2026"]
  expect readings(tab, "#workbench")[0] == "−12.0 per month"
  expect forecasts(tab)[..2] == ["Dec 2026", "30.2"]

  tab.press_in(june, "up")
  expect has_note(tab)
  plot_rows(tab, half_year)
  expect not has_note(tab)
}

test "a swipe on a phone gets a note that fits, just under the chart" {
  tab = open_tab("/")
  tab.resize(360, 800)
  plot_rows(tab, half_year)
  tab.finger_down(june, 18.0, 18.0)
  tab.finger_move(css("#workbench .plot"), 200.0, 20.0)
  tab.finger_up()
  expect has_note(tab)

  (chart, note) = (tab.bounding_box(css("#workbench .chart")), tab.bounding_box(css(".moved")))
  expect 0.0 <= note.y - chart.y - chart.height <= 20.0
  expect 0.0 <= note.x and note.x + note.width <= 360.0
  expect not tab.overflows_horizontally(css(".moved"))
    and not tab.overflows_horizontally(css("html"))
}
