// Rounds a table's amounts to whole thousands, so that it still adds up.

part proofs/thousands

const cents_per_thousand = 100_000

// A row's three columns of money, in cents or in thousands. Unless periods are compared, `against`
// is zero and `change` is the amount.
pub data Amounts { amount: Int = 0, against: Int = 0, change: Int = 0 }

// Claims say the same of each of them.
pub spec type Column = amount | against | change

pub spec fn Amounts.of(self, column: Column) -> Int {
  match column {
    :amount => @amount
    :against => @against
    :change => @change
  }
}

spec fn Amounts.adds_across(self) -> Bool { @change == @amount - @against }

// Whether each figure is less than a thousand from its amount. So a whole thousand stays as it is.
pub spec fn Amounts.is_close_to(self, cents: Amounts) -> Bool {
  every column: Column {
    -100_000 < 100_000 * @of(column) - cents.of(column) < 100_000
  }
}

spec fn nearest(cents: Int) -> Int {
  if cents < 0 { -((50_000 - cents) / 100_000) } else { (cents + 50_000) / 100_000 }
}

spec fn Amounts.is_nearest_to(self, cents: Amounts) -> Bool {
  every column: Column { @of(column) == nearest(cents.of(column)) }
}

spec fn nearest_adds_across(cents: Amounts) -> Bool {
  nearest(cents.change) == nearest(cents.amount) - nearest(cents.against)
}

fn Amounts.plus(self, other: Amounts) -> Amounts {
  Amounts {
    amount: @amount + other.amount,
    against: @against + other.against,
    change: @change + other.change,
  }
}

fn Amounts.minus(self, other: Amounts) -> Amounts {
  Amounts {
    amount: @amount - other.amount,
    against: @against - other.against,
    change: @change - other.change,
  }
}

fn Amounts.is_between(self, low: Amounts, high: Amounts) -> Bool {
  low.amount <= @amount <= high.amount
    and low.against <= @against <= high.against
    and low.change <= @change <= high.change
}

fn Amounts.rounded(self, way: Round) -> Amounts {
  Amounts {
    amount: to_thousands(@amount, way),
    against: to_thousands(@against, way),
    change: to_thousands(@change, way),
  }
}

fn to_thousands(cents: Int, way: Round) -> Int {
  claim if way is :floor { result == down(cents) }
  claim if way is :ceiling { result == up(cents) }
  claim if way is :half_up { result == nearest(cents) }

  cents.mul_div(1, cents_per_thousand, way) else panic("a quotient is no larger than its dividend")
}

// Returns the ways to round each of a row's figures up or down that keep its change the difference
// of the other two. Those with the nearest amount come first, and then the nearest against.
fn roundings(cents: Amounts) -> List<Amounts> {
  proved require cents.adds_across()
  claim every figures in result { figures.is_close_to(cents) and figures.adds_across() }
  claim every figures: Amounts {
    if figures.is_close_to(cents) and figures.adds_across() { result.has(figures) }
  }

  claim result.size > 0 and result[0].amount == nearest(cents.amount)
  claim if nearest_adds_across(cents) { result[0].is_nearest_to(cents) }

  (low, high) = (cents.rounded(:floor), cents.rounded(:ceiling))
  near = cents.rounded(:half_up)
  far = low.plus(high).minus(near)
  [(near, near), (near, far), (far, near), (far, far)]
    .map(((a, b)) => Amounts { amount: a.amount, against: b.against, change: a.amount - b.against })
    .filter(figures => figures.is_between(low, high))
}

// How many cents a row's figures are off by, in all.
fn error(figures: Amounts, cents: Amounts) -> i128 {
  claim result == exact_error(figures, cents)

  (i128(figures.amount) * cents_per_thousand - cents.amount).abs()
    + (i128(figures.against) * cents_per_thousand - cents.against).abs()
    + (i128(figures.change) * cents_per_thousand - cents.change).abs()
}

// Returns a part's closest figures that leave between `least` and `most` for the later parts.
fn closest(cents: Amounts, left: Amounts, least: Amounts, most: Amounts) -> Amounts {
  proved require cents.adds_across(), left.adds_across(), is_reachable(least, most)
  proved require every column: Column {
    least.of(column) + down(cents.of(column))
      <= left.of(column)
      <= most.of(column) + up(cents.of(column))
  }

  claim result.is_close_to(cents) and result.adds_across() and leaves(result, left, least, most)
  claim every near: Amounts {
    if near.is_nearest_to(cents) and near.adds_across() and leaves(near, left, least, most) {
      result == near
    }
  }

  fitting = roundings(cents).filter(figures => left.minus(figures).is_between(least, most))

  // This proves that the panic below is never reached.
  spec witness = fitting_figures(cents, left, least, most)
  prove fitting.has(witness)
  prove every near: Amounts {
    if near.is_nearest_to(cents) and near.adds_across() and leaves(near, left, least, most) {
      fitting[0] == near
        and every other in fitting { exact_error(near, cents) <= exact_error(other, cents) }
    }
  }

  fitting.min_by(figures => error(figures, cents)) else panic("one of them always fits")
}

// Rounds parts so that they add up to `whole`, which is a rounding of their sum. Each in turn takes
// its closest figures that leave something which the later parts can still be rounded to.
fn share_out(whole: Amounts, parts: [Amounts]) -> List<Amounts> {
  proved require whole.adds_across(), every part in parts { part.adds_across() }
  proved require every column: Column {
    -100_000 < 100_000 * whole.of(column) - sum_of(parts, column) < 100_000
  }

  claim result.size == parts.size
  claim every at, share in result { share.is_close_to(parts[at]) and share.adds_across() }
  claim every column: Column { sum_of(result, column) == whole.of(column) }
  claim if nearest_make(parts, whole) {
    every at, share in result { share.is_nearest_to(parts[at]) }
  }

  var least = add_up_rounded(parts, :floor), most = add_up_rounded(parts, :ceiling)
  var shares = List<Amounts>(), left = whole
  proof sums_are_bounded(parts)
  for at, part in parts {
    invariant shares.size == at and left.adds_across()
    invariant every done, share in shares { share.is_close_to(parts[done]) and share.adds_across() }
    invariant every column: Column {
      least.of(column) == sum_down(parts[at..], column)
        and most.of(column) == sum_up(parts[at..], column)
        and least.of(column) <= left.of(column) <= most.of(column)
        and sum_of(shares, column) + left.of(column) == whole.of(column)
    }

    invariant if nearest_make(parts, whole) {
      nearest_make(parts[at..], left)
        and every done, share in shares { share.is_nearest_to(parts[done]) }
    }

    least = least.minus(part.rounded(:floor))
    most = most.minus(part.rounded(:ceiling))
    proof sums_are_bounded(parts[at + 1..])
    proof first_is_taken_off(parts, at)
    share = closest(part, left, least, most)
    spec near = part.rounded(:half_up)
    prove if nearest_make(parts, whole) {
      near.is_nearest_to(part) and leaves(near, left, least, most) and share == near
    }

    shares.push(share)
    left = left.minus(share)
  }

  shares
}

spec fn sum_of(parts: [Amounts], column: Column) -> Int { parts.sum(part => part.of(column)) }

fn add_up(parts: [Amounts]) -> Amounts {
  claim every column: Column { result.of(column) == sum_of(parts, column) }

  Amounts {
    amount: parts.sum(part => part.amount),
    against: parts.sum(part => part.against),
    change: parts.sum(part => part.change),
  }
}

fn add_up_rounded(parts: [Amounts], way: Round) -> Amounts {
  claim every column: Column {
    if way is :floor { result.of(column) == sum_down(parts, column) }
  }

  claim every column: Column {
    if way is :ceiling { result.of(column) == sum_up(parts, column) }
  }

  var sum = Amounts {}
  for at, part in parts {
    invariant every column: Column {
      if way is :floor { sum.of(column) == sum_down(parts[..at], column) }
    }

    // The prover could find this one, but it's the other half of the pair.
    invariant every column: Column {
      if way is :ceiling { sum.of(column) == sum_up(parts[..at], column) }
    }

    sum = sum.plus(part.rounded(way))
  }

  sum
}

// A row of a table, in cents. The rows just under it, if there are any, have to add up to it.
pub data Row { depth: Size, cents: Amounts } where cents.change == cents.amount - cents.against

spec fn is_just_under(rows: [Row], above: Int, at: Int) -> Bool {
  0 <= above < at < rows.size
    and rows[at].depth == rows[above].depth + 1
    and every between in above + 1..at { rows[between].depth > rows[above].depth }
}

spec fn positions_under(rows: [Row], above: Int) -> [Int] {
  range_list(0, rows.size).filter(at => is_just_under(rows, above, at))
}

// Whether the figures of the rows just under one add up to its own, if there are any.
spec fn adds_down(figures: [Amounts], rows: [Row], above: Int) -> Bool {
  under = positions_under(rows, above)
  under.size == 0 or every column: Column {
    under.sum(at => figure(figures, at, column)) == figure(figures, above, column)
  }
}

spec fn figure(figures: [Amounts], at: Int, column: Column) -> Int {
  if figures.get(at) is some(row) { row.of(column) } else { 0 }
}

pub spec fn add_up_as_table(figures: [Amounts], rows: [Row]) -> Bool {
  figures.size == rows.size
    and every at in 0..rows.size { figures[at].adds_across() and adds_down(figures, rows, at) }
}

spec fn are_nearest(figures: [Amounts], rows: [Row]) -> Bool {
  figures.size == rows.size and every at, row in rows { figures[at].is_nearest_to(row.cents) }
}

// Returns each row's figures.
pub fn round(rows: [Row]) -> List<Amounts> {
  claim add_up_as_table(result, rows)
  claim every at, row in rows { result[at].is_close_to(row.cents) }
  claim if rows.size > 0 { result[0].amount == nearest(rows[0].cents.amount) }

  // No figure gives way in a table whose nearest ones add up.
  claim every near: List<Amounts> {
    if are_nearest(near, rows) and add_up_as_table(near, rows) { are_nearest(result, rows) }
  }

  var figures = rows.map(row => roundings(row.cents)[0])
  for above in 0..rows.size {
    // A row's figures are final before those under it are settled, so no earlier sum is spoiled.
    invariant are_close(figures, rows)
    invariant every done in 0..above { adds_down(figures, rows, done) }
    invariant every near: List<Amounts> {
      if are_nearest(near, rows) and add_up_as_table(near, rows) { are_nearest(figures, rows) }
    }

    spec before = figures
    settle_under(edit figures, rows, above)
    prove every done in 0..above { adds_down(figures, rows, done) } by {
      earlier_sum_stays(before, figures, rows, done, above)
    }

    prove every near: List<Amounts> {
      if are_nearest(near, rows) and add_up_as_table(near, rows) { are_nearest(figures, rows) }
    } by {
      if are_nearest(near, rows) and add_up_as_table(near, rows) { prove near == before }
    }
  }

  figures
}

// Changes the figures of the rows just under one, so that they add up to its own.
fn settle_under(edit figures: List<Amounts>, rows: [Row], above: Size) {
  proved require above < rows.size, are_close(figures, rows)
  claim are_close(figures, rows) and adds_down(figures, rows, above)
  claim every at in 0..rows.size {
    is_just_under(rows, above, at) or figures[at] == (old figures)[at]
  }

  claim if are_nearest(old figures, rows) and adds_down(old figures, rows, above) {
    are_nearest(figures, rows)
  }

  under = just_under(rows, above).sorted_by(at => turn(rows[at], at))
  if under.is_empty() { return }
  parts = under.map(at => rows[at].cents)
  if add_up(parts) != rows[above].cents { panic("an exact table adds up") }
  shares = share_out(figures[above], parts)
  proof order_is_ignored(under, rows, above)
  proof sum_is_carried(figures, rows, above, under, parts)
  for place, at in under { figures[at] = shares[place] }

  proof shares_are_placed(figures, rows, above, under, shares)
}

// A row is looked at once for each row that it's under, which costs no more than indenting it.
fn just_under(rows: [Row], above: Size) -> List<Size> {
  require above < rows.size
  claim result == positions_under(rows, above)

  var found = List<Size>(), at = above + 1
  while at < rows.size and rows[at].depth > rows[above].depth {
    if rows[at].depth == rows[above].depth + 1 { found.push(at) }
    at += 1
  }

  found
}

// The last parts to choose are those that give way, so they're the furthest from any rounding. Of
// two equal parts, the earlier ends up the larger, so that a drill-down still reads largest first.
fn turn(row: Row, position: Size) -> (i128, Int) {
  least_error = roundings(row.cents).map(figures => error(figures, row.cents)).min()
    else panic("every row has one")
  would_grow = to_thousands(row.cents.change, :half_up) == to_thousands(row.cents.change, :down)
  (least_error, if would_grow { -position } else { position })
}
