// The signs that a number may have, and which of them can share a column.
pub table Unit | sign: Str {
  dollar       | "$"
  euro         | "€"
  pound        | "£"
  percent      | "%"
}

// Accounts give their currency on only some rows, but 0.6 below 50% is on another scale.
table can_share(first: Unit?, second: Unit?) -> Bool {
  none           | some(:percent) => false
  some(:percent) | none           => false
  some(_)        | some(_)        => first == second
  _              | _              => true
}

spec fn is_mixed(units: [Unit?]) -> Bool {
  has_two_signs = any a in units {
    any b in units { a is not none and b is not none and a != b }
  }

  has_two_signs or (units.has(:percent) and any unit in units { unit != :percent })
}

// The positions of two numbers whose units disagree, if the column has any.
pub fn find_clash(units: [Unit?]) -> (Size, Size)? {
  claim (result is not none) == is_mixed(units)
  claim if result is some((a, b)) { a < b < units.size and is_mixed([units[a], units[b]]) }

  for later, unit in units {
    if units[..later].find_where(other => not can_share(other, unit)) is some(earlier) {
      return (earlier, later)
    }
  }

  none
}
