import test_tabs { css, open_tab }
import ./helpers { handle_of, plot, readings }

with test_tabs

test "a note names a rounded column for as long as its points are shown" {
  tab = open_tab("/")
  note = css("#workbench .note")
  plot(tab, "Ads\tRate\n1\t1.333333333333\n2\t2.666666666667\n4\t3")
  expect tab.texts(note) == ["The column “Rate” was rounded to 8 decimals."]
  expect readings(tab, "#workbench") == ["0.500", "1.17", "0.556"]
  expect tab.attribute(handle_of("#workbench", "Point 2"), "data-tip")
    == "Point 2: 2 across, 2.66666667 up"

  tab.press_in(handle_of("#workbench", "Point 1"), "up")
  tab.click("Leave out Point 2")
  plot(tab, "1\t999999999.5\n2\t5\n3\t7")
  tab.click("Cancel")
  expect tab.texts(note) == ["The column “Rate” was rounded to 8 decimals."]

  tab.click("A cloud")
  expect tab.count(note) == 0
}

test "the note gives each rounded column its own decimals" {
  tab = open_tab("/")
  plot(tab, "1.25\t999999999.4\n2\t5\n30000000\t7")
  expect tab.texts(css("#workbench .note")) == [
    "The column “Across” was rounded to 1 decimal. The column “Up” was rounded to whole numbers.",
  ]
}
