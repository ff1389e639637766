// Rounds a table's amounts to whole thousands, so that it still adds up.

const cents_per_thousand = 100_000

// A row's three columns of money, in cents or in thousands. Unless periods are compared, `against`
// is zero and `change` is the amount.
pub data Amounts { amount: Int = 0, against: Int = 0, change: Int = 0 }

fn Amounts.plus(self, other: Amounts) -> Amounts {
  Amounts {
    amount: @amount + other.amount,
    against: @against + other.against,
    change: @change + other.change,
  }
}

fn Amounts.minus(self, other: Amounts) -> Amounts {
  Amounts {
    amount: @amount - other.amount,
    against: @against - other.against,
    change: @change - other.change,
  }
}

fn Amounts.is_between(self, low: Amounts, high: Amounts) -> Bool {
  low.amount <= @amount <= high.amount
    and low.against <= @against <= high.against
    and low.change <= @change <= high.change
}

fn Amounts.rounded(self, way: Round) -> Amounts {
  Amounts {
    amount: to_thousands(@amount, way),
    against: to_thousands(@against, way),
    change: to_thousands(@change, way),
  }
}

fn to_thousands(cents: Int, way: Round) -> Int {
  cents.mul_div(1, cents_per_thousand, way) else panic("a quotient is no larger than its dividend")
}

// Returns the ways to round each of a row's figures up or down that keep its change the difference
// of the other two. Those with the nearest amount come first, and then the nearest against.
fn roundings(cents: Amounts) -> List<Amounts> {
  (low, high) = (cents.rounded(:floor), cents.rounded(:ceiling))
  near = cents.rounded(:half_up)
  far = low.plus(high).minus(near)
  [(near, near), (near, far), (far, near), (far, far)]
    .map(((a, b)) => Amounts { amount: a.amount, against: b.against, change: a.amount - b.against })
    .filter(figures => figures.is_between(low, high))
}

// How many cents a row's figures are off by, in all.
fn error(figures: Amounts, cents: Amounts) -> i128 {
  (i128(figures.amount) * cents_per_thousand - cents.amount).abs()
    + (i128(figures.against) * cents_per_thousand - cents.against).abs()
    + (i128(figures.change) * cents_per_thousand - cents.change).abs()
}

// Rounds parts so that they add up to `whole`, which is a rounding of their sum. Each in turn takes
// its closest figures that leave something which the later parts can still be rounded to.
fn share_out(whole: Amounts, parts: [Amounts]) -> List<Amounts> {
  var least = Amounts {}, most = Amounts {}
  for part in parts {
    least = least.plus(part.rounded(:floor))
    most = most.plus(part.rounded(:ceiling))
  }

  var shares = List<Amounts>(), left = whole
  for part in parts {
    least = least.minus(part.rounded(:floor))
    most = most.minus(part.rounded(:ceiling))
    fitting = roundings(part).filter(figures => left.minus(figures).is_between(least, most))
    share = fitting.min_by(figures => error(figures, part)) else panic("one of them always fits")
    shares.push(share)
    left = left.minus(share)
  }

  shares
}

// A row of a table, in cents. The rows just under it, if there are any, add up to it.
pub data Row { depth: Size, cents: Amounts }

// Returns each row's figures. The first row is the only one at depth 0.
pub fn round(rows: [Row]) -> List<Amounts> {
  var figures = List.filled(rows.size, Amounts {})
  figures[0] = roundings(rows[0].cents)[0]
  for above in 0..rows.size {
    under = just_under(rows, above).sorted_by(at => turn(rows[at].cents, at))
    shares = share_out(figures[above], under.map(at => rows[at].cents))
    for place, at in under { figures[at] = shares[place] }
  }

  figures
}

// A row is looked at once for each row that it's under, which costs no more than indenting it.
fn just_under(rows: [Row], above: Size) -> List<Size> {
  var found = List<Size>(), at = above + 1
  while at < rows.size and rows[at].depth > rows[above].depth {
    if rows[at].depth == rows[above].depth + 1 { found.push(at) }
    at += 1
  }

  found
}

// The last parts to choose are those that give way, so they're the ones nearest to a half. Of two
// equal parts, the earlier ends up the larger, so that a drill-down still reads largest first.
fn turn(cents: Amounts, position: Size) -> (i128, Int) {
  near = cents.rounded(:half_up)
  would_grow = near.change == to_thousands(cents.change, :down)
  (error(near, cents), if would_grow { -position } else { position })
}
