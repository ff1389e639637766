import ./model { nearest_thousand }

fn row(depth: Size, amount: Int, against: Int = 0) -> Row {
  Row { depth, cents: Amounts { amount, against, change: amount - against } }
}

// Takes whole amounts, and returns the figure of their total and then their own.
fn split(amounts: [Int]) -> List<Int> {
  rows = [row(0, 100 * amounts.sum())] + amounts.map(amount => row(1, 100 * amount))
  round(rows).map(figures => figures.amount)
}

// Takes each row's depth and its two whole amounts, and returns its three figures.
fn compared(rows: [(Size, Int, Int)]) -> List<(Int, Int, Int)> {
  round(rows.map(((depth, amount, against)) => row(depth, 100 * amount, 100 * against)))
    .map(figures => (figures.amount, figures.against, figures.change))
}

test "an amount by itself is the nearest thousand, with halves away from zero" {
  sign = each(1, -1)
  for (cents, expected) in [(145_652_535, 1457), (250_000, 3), (249_999, 2), (12_000, 0), (0, 0)] {
    expect round([row(0, sign * cents)])[0].amount == sign * expected
  }

  expect round([row(0, sign * Int.max_value())])[0].amount == sign * 92_233_720_368_548
}

test "the nearest thousands are kept if they add up" {
  expect split([400, 400, 400, 600, 600, 600]) == [3, 0, 0, 0, 1, 1, 1]
  expect split([500, -500]) == [0, 1, -1]
}

test "if the nearest thousands don't add up, the parts that are nearest to a half give way" {
  expect split([1300, 7000, 1450, 1400]) == [11, 1, 7, 2, 1]
  expect split([1700, 1550, 0, 1600]) == [5, 2, 1, 0, 2]
  expect split([-1300, -1450, 2200]) == [-1, -1, -2, 2]
}

test "of equal parts, the earlier get the larger figures" {
  sign = each(1, -1)
  expect split([sign * 1400, sign * 1400]) == [3 * sign, 2 * sign, sign]
  expect split([sign * 1500, sign * 1500]) == [3 * sign, 2 * sign, sign]
}

test "a row that gave way passes that on to the rows under it" {
  rows = [row(0, 285_000), row(1, 145_000), row(2, 100_000), row(2, 45_000), row(1, 140_000)]
  expect round(rows).map(figures => figures.amount) == [3, 2, 1, 1, 1]
}

test "the first row's change is the difference of its nearest amounts, if that's close enough" {
  expect compared([(0, 1400, 600)]) == [(1, 1, 0)]
  expect compared([(0, 500, -500)]) == [(1, 0, 1)]
}

test "a comparison adds up across and down at once" {
  expect compared([(0, 2800, 1200), (1, 1400, 600), (1, 1400, 600)])
    == [(3, 1, 2), (1, 0, 1), (2, 1, 1)]

  // Only Amount can move in one part, and only Against in the other.
  expect compared([(0, 1400, 600), (1, 1400, 0), (1, 0, 600)]) == [(1, 1, 0), (1, 0, 1), (0, 1, -1)]
}

// If the second part gave way, its 100 would be shown as 1.
test "in a comparison, the part that's furthest from any rounding gives way" {
  expect compared([(0, 550, 1500), (1, 450, 900), (1, 100, 600)])
    == [(1, 2, -1), (1, 1, 0), (0, 1, -1)]
}

// In quarters of a thousand, so that halves and whole thousands are common, give or take a cent.
type Quarters = Int where -8 <= it <= 8
type Nudge = Int where -1 <= it <= 1
data Part { amount: Quarters, against: Quarters, nudge: Nudge }

fn total_row(depth: Size, parts: [Part]) -> Row {
  row(
    depth,
    parts.sum(part => 25_000 * part.amount + part.nudge),
    parts.sum(part => 25_000 * part.against),
  )
}

fn columns(amounts: Amounts) -> [Int; 3] { [amounts.amount, amounts.against, amounts.change] }

// Takes the number of rows in each group of a table that's two levels deep.
fn is_balanced(figures: [Amounts], sizes: [Size]) -> Bool {
  for column in 0..3 {
    var at = 1, sum = 0
    for size in sizes {
      (group, parts) = (columns(figures[at])[column], figures[at + 1..at + 1 + size])
      if size > 0 and parts.sum(part => columns(part)[column]) != group { return false }
      sum += group
      at += 1 + size
    }

    if sum != columns(figures[0])[column] { return false }
  }

  figures.all(each => each.amount - each.against == each.change)
}

test "any table stays close and adds up, with the nearest figures if those do" (
  groups: List<List<Part>>,
) {
  var rows: List<Row> = [total_row(0, groups.flat_map(group => group))]
  for group in groups {
    rows.push(total_row(1, group))
    for part in group { rows.push(total_row(2, [part])) }
  }

  (figures, sizes) = (round(rows), groups.map(group => Size(group.size)))
  expect is_balanced(figures, sizes)
  for at, exact in rows {
    for column, cents in columns(exact.cents) {
      expect (100_000 * columns(figures[at])[column] - cents).abs() < 100_000
    }
  }

  plain = rows.map(exact => Amounts {
    amount: nearest_thousand(exact.cents.amount),
    against: nearest_thousand(exact.cents.against),
    change: nearest_thousand(exact.cents.change),
  })

  if is_balanced(plain, sizes) { expect figures == plain }
}

test "without a comparison, no more parts give way than have to" (amounts: List<i16>) {
  figures = split(amounts.map(amount => Int(amount)))
  plain = amounts.map(amount => nearest_thousand(100 * Int(amount)))
  expect figures[0] == nearest_thousand(100 * amounts.sum(amount => Int(amount)))

  var moved = 0
  for at, figure in plain { moved += (figures[at + 1] - figure).abs() }
  expect moved == (figures[0] - plain.sum()).abs()
}
