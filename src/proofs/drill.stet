// Why putting a row's parts just after it keeps every sum in a drill-down right.

part of drill

// Rows at one depth count toward the row just above them, and toward no other.
proof fn level_adds_up(level: [Row], rest: [Row], depth: Int) {
  require every row in level { row.depth == depth }
  require rest.size == 0 or rest[0].depth < depth
  claim every measure: Measure {
    sum_under(level + rest, depth - 1, measure) == sum_of(level, measure)
  }

  claim add_up(level + rest) == add_up(rest)
  decreases level.size

  if level.size > 0 { level_adds_up(level[1..], rest, depth) }
}

proof fn level_is_skipped(level: [Row], rest: [Row], above: Int, measure: Measure) {
  require every row in level { row.depth > above + 1 }
  claim sum_under(level + rest, above, measure) == sum_under(rest, above, measure)
  decreases level.size

  if level.size > 0 { level_is_skipped(level[1..], rest, above, measure) }
}

proof fn sum_stays(done: [Row], row: Row, under: [Row], left: [Row], above: Int, measure: Measure) {
  require every part in under { part.depth == row.depth + 1 }
  claim sum_under(done + [row] + under + left, above, measure)
    == sum_under(done + [row] + left, above, measure)
  decreases done.size

  if done.size > 0 {
    sum_stays(done[1..], row, under, left, above, measure)
  } else {
    if row.depth > above { level_is_skipped(under, left, above, measure) }
  }
}

proof fn rows_still_add_up(done: [Row], row: Row, under: [Row], left: [Row]) {
  require add_up(done + [row] + left), left.size == 0 or left[0].depth <= row.depth
  require every part in under { part.depth == row.depth + 1 }
  require under.size == 0
    or (sum_of(under, :weight) == row.total.amount.units
      and sum_of(under, :count) == row.total.lines)
  claim add_up(done + [row] + under + left)
  decreases done.size

  if done.size > 0 {
    rows_still_add_up(done[1..], row, under, left)
    sum_stays(done[1..], row, under, left, done[0].depth, :weight)
    sum_stays(done[1..], row, under, left, done[0].depth, :count)
  } else {
    level_adds_up(under, left, row.depth + 1)
  }
}

proof fn level_is_inserted(
  budget: Budget,
  crossing: Crossing,
  done: [Row],
  row: Row,
  part: Crossing,
  under: [Row],
  left: [Row],
) {
  require is_drill_down(done + [row] + left, budget, crossing),
    left.size == 0 or left[0].depth <= row.depth
  require budget.comes_to(part, row.total), is_level(under, budget, part)
  require every each in under { each.depth == row.depth + 1 }
  claim is_drill_down(done + [row] + under + left, budget, crossing)

  rows_still_add_up(done, row, under, left)
  sum_stays(done, row, under, left, 0, :weight)
  sum_stays(done, row, under, left, 0, :count)
}
