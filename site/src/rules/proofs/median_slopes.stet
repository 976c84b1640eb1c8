// Why the middle of the sorted votes is their median.
part of median_slopes

// A test that's failed by all of one half of a list, with its middle, is passed by at most half.
proof fn at_most_half<T: Exact>(items: [T], passes: fn(T) -> Bool) {
  require (every at in 0..(items.size + 1) / 2 { not passes(items[at]) })
    or every at in items.size / 2..items.size { not passes(items[at]) }
  claim 2 * items.count(passes) <= items.size

  count_join(items[..(items.size + 1) / 2], items[(items.size + 1) / 2..], passes)
  count_join(items[..items.size / 2], items[items.size / 2..], passes)
}

proof fn middle_splits_the_votes(votes: [Pair], line: Line) {
  require votes.size > 0 and votes.sorted(climbs_slower)

  spec low = votes[(votes.size - 1) / 2]
  spec high = votes[votes.size / 2]

  require lean(low, line) <= 0 <= lean(high, line)

  claim 2 * votes.count(pair => lean(pair, line) > 0) <= votes.size
  claim 2 * votes.count(pair => lean(pair, line) < 0) <= votes.size

  prove every at in 0..(votes.size + 1) / 2 { lean(votes[at], line) <= 0 } by {
    order_has_no_gap(line.rise, line.run, low.rise(), low.run(), votes[at].rise(), votes[at].run())
  }

  prove every at in votes.size / 2..votes.size { lean(votes[at], line) >= 0 } by {
    order_has_no_gap(
      votes[at].rise(),
      votes[at].run(),
      high.rise(),
      high.run(),
      line.rise,
      line.run,
    )
  }

  at_most_half(votes, pair => lean(pair, line) > 0)
  at_most_half(votes, pair => lean(pair, line) < 0)
}
