import test_tabs { css, open_tab }

with test_tabs

test "the page fits a phone" {
  tab = open_tab("/")
  tab.resize(340, 700)
  expect tab.title() == "The Line of Best Fit"
  expect not tab.overflows_horizontally(css("html"))
}

test "each takeaway links to the passage that showed it" {
  tab = open_tab("/")
  titles = List.filled_by(4, i => {
    target = tab.attribute(css("footer li:nth-child({i + 1}) a"), "href") else ""
    tab.texts(css("{target} h2")).join("")
  })

  expect titles == ["Draw it yourself", "Turn it on its side", "Put it to a vote", "Leave one out"]
}

test "nothing that a reader presses makes the page panic" {
  set_time_limit(3m)
  open_tab("/").run_random_steps(60)
}
