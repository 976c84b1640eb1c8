fn hundredths(cell: Str) -> Coordinate? { (try read_number(cell)).coordinate(2) }

expect hundredths(" -$1,234.50 ") == -123_450
expect hundredths("−.5") == -50
expect hundredths("12 %") == 1200
expect hundredths("7.2500000000000000000000") == 725
expect hundredths("9,999,999.99") == 999_999_999
expect hundredths("10,000,000") is none
expect hundredths("99999999999999999999999") is none

test "what could be misread is refused" {
  cell =
    each("", "-", ".", "$", "1,5", "0,125", "1234,567", "1.234,5", "1.2.3", "1e3", "--1", "n/a")
  expect read_number(cell) is none
}

test "any amount reads back as it was written" (whole: u16, cents: u8) {
  written = "{Int(whole).with_commas()}.{Int(cents % 100).zero_pad(2)}"
  expect hundredths(written) == Coordinate.of(Int(whole) * 100 + cents % 100)
}
