import test_tabs { BrowserTab, css, open_tab, wait }
import ./helpers { dot_tips, drag_to, forecasts, half_year, handle_of, plot, plot_rows, readings }

with test_tabs

const put_back = "Put my figures back"
const june = handle_of("#workbench", "Jun 2026")

fn has_note(tab: BrowserTab) -> Bool {
  notes = tab.texts(css("#workbench .moved p"))
  expect notes.all(note => note == "A dot has moved, so these aren’t your pasted figures.")
  expect tab.is_visible(put_back) == (notes.size == 1)
  notes.size == 1
}

test "a press that slips gets a note, until the figures are put back or pasted again" {
  set_time_limit(2m)
  tab = open_tab("/")
  tab.resize(1280, 1000)
  plot_rows(tab, half_year)
  expect not has_note(tab) and forecasts(tab) == ["Jul 2026", "104", "169"]
  tab.click("Leave out Jan 2026")
  tab.type("Months ahead", "6")
  expect not has_note(tab)

  tab.point_at(june, 18.0, 18.0)
  tab.pointer_down()
  tab.point_at(june, 18.0, 16.0)
  tab.pointer_up()
  expect readings(tab, "#workbench")[0] != "−12.0 per month"
  expect has_note(tab)

  tab.click(put_back)
  expect not has_note(tab) and tab.is_focused(css("#workbench div:has(> .chart)"))
  expect tab.texts(css("#workbench .tag")) == ["Without Jan 2026"]
  expect readings(tab, "#workbench")[0] == "−12.0 per month"
  expect forecasts(tab)[..2] == ["Dec 2026", "30.2"]

  tab.press_in(june, "up")
  expect has_note(tab)
  plot_rows(tab, half_year)
  expect not has_note(tab)
}

test "a swipe on a phone gets a note that fits, just under the chart" {
  tab = open_tab("/")
  tab.resize(360, 800)
  plot_rows(tab, half_year)
  tab.finger_down(june, 18.0, 18.0)
  tab.finger_move(css("#workbench .plot"), 200.0, 20.0)
  tab.finger_up()
  expect has_note(tab)

  (chart, note) = (tab.bounding_box(css("#workbench .chart")), tab.bounding_box(css(".moved")))
  expect 0.0 <= note.y - chart.y - chart.height <= 20.0
  expect 0.0 <= note.x and note.x + note.width <= 360.0
  expect not tab.overflows_horizontally(css(".moved"))
    and not tab.overflows_horizontally(css("html"))
}

test "putting the figures back leaves the note about a rounded column" {
  tab = open_tab("/")
  rounding: List<Text> = ["The column “Rate” was rounded to 8 decimals."]
  plot_rows(tab, "Ads|Rate / 1|1.333333333333 / 2|2.666666666667 / 4|3")
  tab.press_in(handle_of("#workbench", "Point 1"), "right")
  expect has_note(tab) and tab.texts(css("#workbench .note")) == rounding
  tab.click(put_back)
  expect not has_note(tab) and tab.texts(css("#workbench .note")) == rounding
  expect readings(tab, "#workbench") == ["0.500", "1.17", "0.556"]
}

test "a paste that's refused leaves a moved dot where it is, with its note" {
  tab = open_tab("/")
  plot_rows(tab, half_year)
  tab.press_in(june, "up")
  plot_rows(tab, "1|2 / 3|x")
  expect tab.has_text(css("dialog .alert"), "“x” isn’t a number")
  tab.click("Cancel")
  expect has_note(tab) and readings(tab, "#workbench")[0] == "−5.83 per month"
  expect forecasts(tab) == ["Jul 2026", "105", "169"]
}

type Step =
  | paste_rising
  | paste_falling
  | key_up
  | key_down
  | drag
  | leave_out
  | put_back
  | anscombe

// Takes a step, and keeps in `pasted` where the dots belong, or none for one of Anscombe's charts.
// The two sheets have the same axes, so that dots could glide from one to the other.
fn take_step(tab: BrowserTab, step: Step, edit pasted: List<Text>?) {
  match step {
    :paste_rising | :paste_falling => {
      ys = if step == :paste_rising { [10, 60, 90] } else { [90, 60, 10] }
      plot(tab, List.filled_by(3, i => "{i}\t{ys[i]}").join("\n"))
      pasted = List.filled_by(3, i => "Point {i + 1}: {i} across, {ys[i]} up")
    }
    :key_up => tab.press_in(handle_of("#workbench", "Point 1"), "up")
    :key_down => tab.press_in(handle_of("#workbench", "Point 1"), "down")
    :drag => drag_to(tab, handle_of("#workbench", "Point 3"), "#workbench", 590.0, 240.0)
    :leave_out => tab.click("Leave out Point 1")
    :put_back => if has_note(tab) {
      tab.click(put_back)
      expect dot_tips(tab, "#workbench") == pasted
    }
    :anscombe => {
      tab.click("A curve")
      pasted = none
    }
  }
}

test "after any two steps, the chart shows the pasted figures or says that it doesn't" {
  set_time_limit(3m)
  first = each(Step.all)
  tab = open_tab("/")
  tab.resize(1280, 8000)
  var pasted: List<Text>? = none
  for second in Step.all {
    for step in [Step.paste_rising, first, second] {
      take_step(tab, step, edit pasted)
      is_moved = pasted is some(figures) and dot_tips(tab, "#workbench") != figures
      expect (second, step, has_note(tab)) == (second, step, is_moved)
      if step is :paste_rising | :paste_falling { expect not is_moved }
    }
  }
}

test "the note doesn't push the chart from under the pointer, however far the page is scrolled" {
  set_time_limit(3m)
  tab = open_tab("/")
  tab.resize(each(360, 900, 1280), 700)
  plot_rows(tab, half_year)
  for distance in [0.0, 150.0, 150.0] {
    tab.scroll_by(june, 0.0, distance)
    wait(100ms)
    tab.point_at(june, 18.0, 18.0)
    before = tab.bounding_box(css("#workbench .plot"))
    tab.pointer_down()
    tab.point_at(june, 18.0, 16.0)
    expect has_note(tab) and tab.bounding_box(css("#workbench .plot")) == before
    tab.pointer_up()
    tab.click(put_back)
  }
}
