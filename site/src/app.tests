import test_tabs { css, open_tab, wait }
import ./passages/helpers { dot_tips, grabbed_at, handle_of, orange_among, plot, readings, verdict }
import ./story { month_names }

with test_tabs

test "the page fits a phone" {
  tab = open_tab("/")
  tab.resize(340, 700)
  expect tab.title() == "The Line of Best Fit"
  expect not tab.overflows_horizontally(css("html"))
}

const readme: Str = embed "../../README.md"

test "README.md's example runs as shown" {
  tab = open_tab("/")
  cells = readme.cut_text("```csv\n").1?.cut_text("```").0 else panic("it has an example")
  plot(tab, cells)
  expect readme.contains("\n> {verdict(tab, "#workbench")}\n")
  expect orange_among(tab, "#workbench", ["Jun 2026"]) == ["Jun 2026"]

  (labels, as_pasted) = (tab.texts(css("#workbench dt")), readings(tab, "#workbench"))
  tab.click("Leave out the latest month")
  without_june = readings(tab, "#workbench")
  rows = List.filled_by(4, at => "| {labels[at]} | {as_pasted[at]} | {without_june[at]} |\n")
  expect readme.contains(rows.join(""))
}

test "each takeaway links to the passage that showed it" {
  tab = open_tab("/")
  titles = List.filled_by(4, i => {
    target = tab.attribute(css("footer li:nth-child({i + 1}) a"), "href") else ""
    tab.texts(css("{target} h2")).join("")
  })

  expect titles == ["Draw it yourself", "Turn it on its side", "Put it to a vote", "Leave one out"]
}

test "pressing any dot takes hold of its own point, on a narrow screen or a wide one" {
  set_time_limit(3m)
  tab = open_tab("/")
  tab.resize(each(340, 1280), 900)
  numbered = List.filled_by(11, i => "Point {i + 1}")
  for (passage, names) in [
    ("#medians", month_names),
    ("#leave-out", month_names),
    ("#workbench", numbered),
  ] {
    for name in names { expect grabbed_at(tab, passage, name) == "Move {name}" }
  }
}

test "whenever a glide is interrupted, the points that weren't moved end where it was taking them" {
  set_time_limit(3m)
  (passage, first, there, back) = each(
    ("#medians", "January", "5 flops", "0 flops"),
    ("#workbench", "Point 1", "One far point", "A curve"),
  )
  tab = open_tab("/")
  tab.set_frame_rate(10)
  tab.click(there)
  wait(1s)
  arrived = dot_tips(tab, passage)
  for delay in [0ms, 300ms, 600ms, 1s] {
    tab.click(back)
    wait(1s)
    tab.click(there)
    wait(delay)
    tab.press_in(handle_of(passage, first), "shift+up")
    wait(1s)
    expect dot_tips(tab, passage)[0] != arrived[0]
    expect dot_tips(tab, passage)[1..] == arrived[1..]
  }
}

test "nothing that a reader presses makes the page panic" {
  set_time_limit(3m)
  open_tab("/").run_random_steps(60)
}
