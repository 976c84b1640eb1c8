// Why `most_influential` names a point whenever one changes the slope: changes can be put in order,
// so one of them is the largest.
part of influence

proof fn changes_are_ordered(line: Line, first: Line?, second: Line?, third: Line?) {
  claim if changes_more(line, first, third) {
    changes_more(line, first, second) or changes_more(line, second, third)
  }

  if (first, second, third) is (some(a), some(b), some(c)) {
    order_has_no_gap(
      scaled_swing(line, c),
      c.run * line.run,
      scaled_swing(line, b),
      b.run * line.run,
      scaled_swing(line, a),
      a.run * line.run,
    )
  }
}

spec fn largest_change(line: Line, refits: [Refit]) -> Int {
  require refits.size > 0
  claim 0 <= result < refits.size

  last = refits.size - 1
  if last == 0 { return 0 }
  earlier = largest_change(line, refits[..last])
  if changes_more(line, refits[last].line, refits[earlier].line) { last } else { earlier }
}

proof fn nothing_outweighs_the_largest(line: Line, refits: [Refit]) {
  require refits.size > 0

  spec largest = refits[largest_change(line, refits)].line
  claim every other in refits { not changes_more(line, other.line, largest) }

  rest = refits[..refits.size - 1]
  if rest.size > 0 {
    nothing_outweighs_the_largest(line, rest)
    prove every other in rest { not changes_more(line, other.line, largest) } by {
      changes_are_ordered(line, other.line, rest[largest_change(line, rest)].line, largest)
    }
  }
}

proof fn any_change_has_a_leader(line: Line, refits: [Refit]) {
  claim (every refit in refits { keeps_slope(line, refit.line) }) or any leader in refits {
    changes_more(line, leader.line, line)
      and every other in refits { not changes_more(line, other.line, leader.line) }
  }

  if refits.first_where(refit => not keeps_slope(line, refit.line)) is some(changed) {
    nothing_outweighs_the_largest(line, refits)

    // This refit changes the slope, so the largest change can't be nothing.
    prove changes_more(line, changed.line, line)
  }
}
