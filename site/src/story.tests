import ./rules/ends { Ends, max_height }

// The proof is about exact totals. This covers the rounded ones that the reader sees.
test "no line that a hand can draw shows a smaller total than the revealed one" {
  expect close_frame.area(months_line, months).to_fixed(2) == "63.08"
  for left in 0..=max_height {
    for right in 0..=max_height {
      shown = close_frame.area(Ends { left, right }.line(), months).to_fixed(2)
      expect (shown.replace(",", "").to_float() else 0.0) >= 63.08
    }
  }
}
