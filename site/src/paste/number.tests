fn hundredths(cell: Str) -> Int? {
  number = (try read_number(cell)).value
  if number.is_exact_to(2) { number.rounded(2).to_int() } else { none }
}

expect hundredths(" -$1,234.50 ") == -123_450
expect hundredths("−.5") == -50
expect hundredths("12 %") == 1200
expect hundredths("7.2500000000000000000000") == 725
expect hundredths("9,999,999.99") == 999_999_999

test "what could be misread is refused" {
  cell =
    each("", "-", ".", "$", "1,5", "0,125", "1234,567", "1.234,5", "1.2.3", "1e3", "--1", "n/a")
  expect read_number(cell) is none
}

test "any amount reads back as it was written" (whole: u16, cents: u8) {
  written = "{Int(whole).with_commas()}.{Int(cents % 100).zero_pad(2)}"
  expect hundredths(written) == Int(whole) * 100 + cents % 100
}
