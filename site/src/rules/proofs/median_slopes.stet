// Why the middle of the sorted votes is their median.
part of median_slopes

proof fn slopes_are_ordered(pairs: [Pair]) {
  claim is_strict_weak_order(pairs, climbs_slower)

  prove every a in pairs {
    every b in pairs {
      every c in pairs {
        not climbs_slower(a, c) or climbs_slower(a, b) or climbs_slower(b, c)
      }
    }
  } by {
    order_has_no_gap(a.rise(), a.run(), b.rise(), b.run(), c.rise(), c.run())
  }
}

proof fn mean_is_between(a: Pair, b: Pair, line: Line) {
  require not climbs_slower(b, a)
  require line.rise == 2 * (a.rise() * b.run() + b.rise() * a.run())
  require line.run == 4 * a.run() * b.run()
  claim lean(a, line) <= 0 <= lean(b, line)

  scaling_keeps_order(a.rise() * b.run(), b.rise() * a.run(), a.run())
  scaling_keeps_order(a.rise() * b.run(), b.rise() * a.run(), b.run())
}

// A test that's failed by all of one half of a list, with its middle, is passed by at most half.
proof fn at_most_half<T: Exact>(items: [T], passes: fn(T) -> Bool) {
  require (every at in 0..(items.size + 1) / 2 { not passes(items[at]) })
    or every at in items.size / 2..items.size { not passes(items[at]) }
  claim 2 * items.count(passes) <= items.size

  count_join(items[..(items.size + 1) / 2], items[(items.size + 1) / 2..], passes)
  count_join(items[..items.size / 2], items[items.size / 2..], passes)
  count_range(items[..(items.size + 1) / 2], passes)
  count_range(items[items.size / 2..], passes)
}

proof fn middle_splits_the_votes(votes: [Pair], line: Line) {
  require votes.size > 0 and votes.sorted(climbs_slower)

  spec low = votes[(votes.size - 1) / 2]
  spec high = votes[votes.size / 2]

  require lean(low, line) <= 0 <= lean(high, line)

  claim 2 * votes.count(pair => lean(pair, line) > 0) <= votes.size
  claim 2 * votes.count(pair => lean(pair, line) < 0) <= votes.size

  prove every at in 0..(votes.size + 1) / 2 { lean(votes[at], line) <= 0 } by {
    prove not climbs_slower(low, votes[at])
    order_has_no_gap(line.rise, line.run, low.rise(), low.run(), votes[at].rise(), votes[at].run())
  }

  prove every at in votes.size / 2..votes.size { lean(votes[at], line) >= 0 } by {
    prove not climbs_slower(votes[at], high)
    order_has_no_gap(
      votes[at].rise(),
      votes[at].run(),
      high.rise(),
      high.run(),
      line.rise,
      line.run,
    )
  }

  at_most_half(votes, pair => lean(pair, line) > 0)
  at_most_half(votes, pair => lean(pair, line) < 0)
}
