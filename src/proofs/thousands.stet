// Why a table can always be rounded so that it adds up, both across and down.

part of thousands

spec fn down(cents: Int) -> Int {
  if cents < 0 { -((99_999 - cents) / 100_000) } else { cents / 100_000 }
}

spec fn up(cents: Int) -> Int { -down(-cents) }

spec fn sum_down(parts: [Amounts], column: Column) -> Int {
  parts.sum(part => down(part.of(column)))
}

spec fn sum_up(parts: [Amounts], column: Column) -> Int { parts.sum(part => up(part.of(column))) }

spec fn sum_nearest(parts: [Amounts], column: Column) -> Int {
  parts.sum(part => nearest(part.of(column)))
}

// Whether the parts' nearest figures add up, across each and down to `whole`.
spec fn nearest_make(parts: [Amounts], whole: Amounts) -> Bool {
  (every part in parts { nearest_adds_across(part) })
    and every column: Column { sum_nearest(parts, column) == whole.of(column) }
}

spec fn leaves(figures: Amounts, left: Amounts, least: Amounts, most: Amounts) -> Bool {
  every column: Column {
    least.of(column) <= left.of(column) - figures.of(column) <= most.of(column)
  }
}

// Whether each column can be at either of its limits, in a row that adds across and keeps to them
// all.
spec fn is_reachable(least: Amounts, most: Amounts) -> Bool {
  (every column: Column { least.of(column) <= most.of(column) })
    and least.amount <= min(least.against + most.change, most.against + least.change)
    and most.amount >= max(least.against + most.change, most.against + least.change)
    and least.amount >= least.against + least.change
    and most.amount <= most.against + most.change
}

proof fn sums_are_bounded(parts: [Amounts]) {
  require every part in parts { part.adds_across() }
  claim every column: Column {
    100_000 * sum_down(parts, column) <= sum_of(parts, column) <= 100_000 * sum_up(parts, column)
      and sum_down(parts, column) <= sum_nearest(parts, column) <= sum_up(parts, column)
  }

  claim sum_down(parts, :amount)
    <= sum_down(parts, :against) + sum_up(parts, :change)
    <= sum_up(parts, :amount)
  claim sum_down(parts, :amount)
    <= sum_up(parts, :against) + sum_down(parts, :change)
    <= sum_up(parts, :amount)
  claim sum_down(parts, :amount) >= sum_down(parts, :against) + sum_down(parts, :change)
  claim sum_up(parts, :amount) <= sum_up(parts, :against) + sum_up(parts, :change)
  decreases parts.size

  if parts.size > 0 { sums_are_bounded(parts[1..]) }
}

spec fn are_close(figures: [Amounts], rows: [Row]) -> Bool {
  figures.size == rows.size and every at, row in rows {
    figures[at].is_close_to(row.cents) and figures[at].adds_across()
  }
}

// No row is just under two others.
proof fn earlier_sum_stays(
  before: [Amounts],
  after: [Amounts],
  rows: [Row],
  done: Int,
  above: Int,
) {
  require 0 <= done < above < rows.size, before.size == rows.size, after.size == rows.size
  require every at in 0..rows.size { is_just_under(rows, above, at) or after[at] == before[at] }
  require adds_down(before, rows, done)
  claim adds_down(after, rows, done)

  spec under = positions_under(rows, done)
  prove every column: Column {
    under.sum(at => figure(after, at, column)) == under.sum(at => figure(before, at, column))
  } by {
    sum_same(under, at => figure(after, at, column), at => figure(before, at, column))
  }
}

spec fn exact_error(figures: Amounts, cents: Amounts) -> Int {
  distance(figures.amount, cents.amount)
    + distance(figures.against, cents.against)
    + distance(figures.change, cents.change)
}

spec fn distance(figure: Int, cents: Int) -> Int {
  max(100_000 * figure - cents, cents - 100_000 * figure)
}

// One rounding of a part that leaves the later parts something that they can be rounded to.
spec fn fitting_figures(cents: Amounts, left: Amounts, least: Amounts, most: Amounts) -> Amounts {
  require cents.adds_across(), left.adds_across(), is_reachable(least, most)
  require every column: Column {
    least.of(column) + down(cents.of(column))
      <= left.of(column)
      <= most.of(column) + up(cents.of(column))
  }

  claim result.is_close_to(cents) and result.adds_across() and leaves(result, left, least, most)

  low_against = max(down(cents.against), left.against - most.against)
  low_change = max(down(cents.change), left.change - most.change)
  high_change = min(up(cents.change), left.change - least.change)
  amount = max(max(down(cents.amount), left.amount - most.amount), low_against + low_change)
  against = max(low_against, amount - high_change)
  Amounts { amount, against, change: amount - against }
}

proof fn first_is_taken_off(parts: [Amounts], at: Int) {
  require 0 <= at < parts.size
  claim every column: Column {
    sum_down(parts[at..], column) == down(parts[at].of(column)) + sum_down(parts[at + 1..], column)
      and sum_up(parts[at..], column) == up(parts[at].of(column)) + sum_up(parts[at + 1..], column)
      and sum_nearest(parts[at..], column)
        == nearest(parts[at].of(column)) + sum_nearest(parts[at + 1..], column)
  }
}

proof fn order_is_ignored(under: [Size], rows: [Row], above: Int) {
  require is_permutation(under, positions_under(rows, above))
  claim every at in under { is_just_under(rows, above, at) }
  claim under.all_distinct(at => at)
}

proof fn sum_is_carried(
  figures: [Amounts],
  rows: [Row],
  above: Int,
  under: [Size],
  parts: [Amounts],
) {
  require 0 <= above < rows.size,
    under.size > 0,
    is_permutation(under, positions_under(rows, above))
  require parts.size == under.size,
    every place, at in under { at < rows.size and parts[place] == rows[at].cents }
  require every row in rows { row.cents.adds_across() }, are_close(figures, rows)
  claim if are_nearest(figures, rows) and adds_down(figures, rows, above) {
    nearest_make(parts, figures[above])
  }

  if are_nearest(figures, rows) and adds_down(figures, rows, above) {
    prove every column: Column { sum_nearest(parts, column) == figures[above].of(column) } by {
      permutation_sum(under, positions_under(rows, above), at => figure(figures, at, column))
      prove under.map(at => figure(figures, at, column))
        == parts.map(part => nearest(part.of(column)))
    }
  }
}

proof fn shares_are_placed(
  figures: [Amounts],
  rows: [Row],
  above: Int,
  under: [Size],
  shares: [Amounts],
) {
  require 0 <= above < figures.size, is_permutation(under, positions_under(rows, above))
  require shares.size == under.size,
    every place, at in under { at < figures.size and figures[at] == shares[place] }
  require every column: Column { sum_of(shares, column) == figures[above].of(column) }
  claim adds_down(figures, rows, above)

  prove every column: Column {
    positions_under(rows, above).sum(at => figure(figures, at, column)) == sum_of(shares, column)
  } by {
    permutation_sum(under, positions_under(rows, above), at => figure(figures, at, column))
    prove under.map(at => figure(figures, at, column)) == shares.map(share => share.of(column))
  }
}
