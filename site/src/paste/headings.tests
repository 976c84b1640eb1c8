import ./drawn_sheet { DrawnRows, Layout, Mistake, Year }
import ./paste_helpers { refusal, sheet_text }
import ./sheet { read_sheet }

test "a heading in any alphabet may have a number in it" {
  heading = each("Продажи 2026", "2026年の売上", "Έτος 1")
  expect read_sheet("{heading}\tProfit\n1\t2").frame.across.title == heading
}

expect refusal("Q1, Q2\n3, 4", :headings) == ""
expect refusal("1st test, 2nd test\n3, 4", :headings) == ""
expect refusal("6 months, 12 months\n3, 4", :headings) == ""
expect refusal("Baseline, 12 months\n3, 4", none) == ""
expect refusal("12 kg, 30cm\n3, 4").starts_with("“12 kg” isn’t a number")
expect refusal("May\t$ -\t$ -\nJune\t$1\t$2").starts_with("“$ -” isn’t a number")
expect refusal("May\t\t\nJune\t1\t2").starts_with("A cell is empty")
expect refusal("#DIV/0!\tn/a\n3\t4").starts_with("“#DIV/0!” isn’t a number")

test "a first row that could be a point or headings isn't guessed at" {
  top = each("Hull\tR12\tR30", "Hull\tUS$12\t30 km/h", "Hull\t2000 kg\t30 cm", "Shop\t2026\t2027")
  expect read_sheet("{top}\nLeeds\t12\t15\nYork\t14\t11") fails Unsure { .. }
}

test "the same word twice on top is asked about in any case, and two different words aren't" {
  top = each("pending\tPending", "НЕТ\t нет")
  expect read_sheet("Leeds\t{top}\nYork\t1\t2") fails Unsure { .. }
  expect read_sheet("Leeds\tTBD\tpending\nYork\t1\t2").frame.up.title == "pending"
  expect read_sheet("Leeds\t5\t5\nYork\t1\t2").points.size == 2
}

test "two years on top are asked about even with a plus sign, but only from 1900 to 2099" {
  expect read_sheet(sheet_text("Shop|+2026|+2027 / Leeds|1|2 / York|2|5")) fails Unsure {
    question: "Are “+2026” and “+2027” headings, or your first point?",
  }

  expect read_sheet(sheet_text("Shop|1899|2100 / Leeds|1|2 / York|2|5")).points.size == 3
}

test "above a column of times, a first row with a time across is never headings" {
  answer: FirstRow? = each(none, some(FirstRow.headings))
  expect refusal("Jan\tpending\nFeb\t2\nMar\t4", answer).starts_with("“pending”")
  expect refusal("Q1\t#N/A\nQ2\t2", answer).starts_with("“#N/A”")
  expect refusal("Jan 2026\t\nFeb 2026\t2", answer).starts_with("A cell is empty")
  expect refusal("30 Feb 2026\tpending\n1 Mar 2026\t2", answer).starts_with("“30 Feb 2026”")
}

test "times may still be the headings of plain numbers" {
  across = read_sheet("Jan\tFeb\n1\t2\n3\t4").frame.across
  expect across.title == "Jan" and across.period is none
}

fn titles(text: Str) -> (Text, Text) {
  frame = read_sheet(text).frame
  (frame.across.title, frame.up.title)
}

test "a heading may be empty, but only above times" {
  expect titles("\tSales\nJan\t1") == ("Across", "Sales")
  expect titles(",2026 sales\nJan,1") == ("Across", "2026 sales")
  expect titles("Year\t\n2026\t1") == ("Year", "Up")
  expect refusal("\tSales\n1\t2").starts_with("A cell is empty")
}

test "a first row with something missing isn't lost as empty headings" {
  expect refusal("\t120\nFeb 2026\t135", none).starts_with("A cell is empty")
  expect read_sheet("Leeds\t\t\nYork\tJan\t1") fails Unsure {
    question: "Are “Leeds” and the rest of its row headings, or your first point?",
  }
}

test "a first row of two mistakes is refused, and isn't lost as headings" (layout: Layout) {
  wordless = Mistake.all.filter(mistake => mistake != :word)
  for across in wordless {
    for up in wordless {
      is_blank_row = across == :empty and up == :empty and not layout.has_names
      text = layout.row("Hull", across.text, up.text) + layout.row("York", "1", "2")
      expect (refusal(text) == "") == is_blank_row
      if not is_blank_row { expect read_sheet(text) fails _ }
    }
  }
}

test "two years at the top of a sheet are never taken for a point unasked" (
  layout: Layout,
  rows: DrawnRows,
  years: (Year, Year),
) {
  text = layout.row("Shop", "{years.0}", "{years.1}") + layout.body(rows, 0, 2)
  expect read_sheet(text) fails Unsure { .. }
  if rows.size == 100 {
    expect refusal(text, :point).contains("101 rows")
  } else if layout.x_unit == :percent or layout.y_unit == :percent {
    expect refusal(text, :point).contains("mixes units")
  } else {
    expect read_sheet(text, :point).points.size == rows.size + 1
  }

  headed = read_sheet(text, :headings)
  expect headed.points.size == rows.size and headed.frame.up.title == "{years.1}"
}
