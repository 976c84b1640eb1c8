import ./rules/ends { max_height }

// The proofs stop at the rounded totals. This covers the text that the reader sees.
test "no line that a hand can draw shows a smaller total than the revealed one" {
  expect revealed_area().to_fixed(2) == "63.08"
  for left in 0..=max_height {
    for right in 0..=max_height {
      shown = area_of(Ends { left, right }).to_fixed(2)
      expect (shown.replace(",", "").to_float() else 0.0) >= 63.08
    }
  }
}
