fn read_back(cell: Str) -> Text {
  found = read_time(cell, :day_first) else return "no time"
  found.period.written(found.period.coordinate(found.date() else return "impossible"))
}

test read_back {
  "Jan 2026"       => "Jan 2026"
  "DECEMBER 1900"  => "Dec 1900"
  "sept\u{a0}2099" => "Sep 2099"
  "June-99"        => "Jun 2099"
  "2026-01"        => "Jan 2026"
  "q3 2025"        => "Q3 2025"
  "2025 Q4"        => "Q4 2025"
  "May"            => "May"
  "Q2"             => "Q2"
  "2028-02-29"     => "29 Feb 2028"
  "01 March 2026"  => "1 Mar 2026"
  "Jan 31, 2026"   => "31 Jan 2026"
  "1-Mar-00"       => "1 Mar 2000"
  "2/1/26"         => "2 Jan 2026"
  "31/01/1999"     => "31 Jan 1999"
}

expect read_time("2/1/26", :month_first)?.date() == Date.parse("2026-02-01")

test "a time has to exist, in the years 1900 to 2099" {
  cell = each("2027-02-29", "29 Feb 1900", "0/1/26", "1/13/26", "2026-13", "Dec 1899", "Q1 2100")
  expect read_back(cell) == "impossible"
}

test "no other form is a time" {
  for cell in [
    "", "2026", "-26", "Jan 12", "12 Jan", "12-Jan", "1/2", "1/2/026", "2026/01/31", "31.1.2026",
    "26-01-31", "2026-1", "Janu 2026", "Q5 2026", "Q1 26", "2026 Jan", "+1/2/26",
    "2026-01-31 09:00",
  ] {
    expect (cell, read_back(cell)) == (cell, "no time")
  }
}

test "a year has just four digits" {
  expect read_year("2026") == Date.parse("2026-01-01")
  expect read_year(each("26", "2,026", "+2026", "2026.0", "1899", "2100")) is none
}
