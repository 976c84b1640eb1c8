// Why one pass finds the ends of the range: heights can be put in order.
part of forecast

// Whether none of the first `count` heights is below this one, and all before it are above it.
spec fn is_first_lowest(heights: [Fraction], at: Size, count: Size) -> Bool {
  at < heights.size
    and (every i in 0..count { not is_less(heights[i], heights[at]) })
    and every i in 0..at { is_less(heights[at], heights[i]) }
}

spec fn is_first_highest(heights: [Fraction], at: Size, count: Size) -> Bool {
  at < heights.size
    and (every i in 0..count { not is_less(heights[at], heights[i]) })
    and every i in 0..at { is_less(heights[i], heights[at]) }
}

proof fn each_takes_a_side(heights: [Fraction], low: Fraction, high: Fraction) {
  claim every height in heights {
    if is_less(low, high) { is_less(low, height) or is_less(height, high) }
  }

  prove every height in heights {
    if is_less(low, high) { is_less(low, height) or is_less(height, high) }
  } by {
    order_has_no_gap(
      low.top(),
      low.bottom(),
      height.top(),
      height.bottom(),
      high.top(),
      high.bottom(),
    )
  }
}
