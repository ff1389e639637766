// Why putting a row's parts just after it keeps every sum in a drill-down right.

part of drill

// Rows at one depth count toward the row just above them, and toward no other.
proof fn level_adds_up(level: [Row], rest: [Row], depth: Int, figure: Figure) {
  require every row in level { row.depth == depth }
  require rest.size == 0 or rest[0].depth < depth
  claim sum_under(level + rest, depth - 1, figure) == sum_of(level, figure)
  claim add_up(level + rest, figure) == add_up(rest, figure)
  decreases level.size

  if level.size > 0 { level_adds_up(level[1..], rest, depth, figure) }
}

proof fn first_level_adds_up(budget: Budget, crossing: Crossing, level: [Row]) {
  require is_level(level, budget, crossing), every row in level { row.depth == 1 }
  claim is_drill_down(level, budget, crossing)

  prove every figure: Figure {
    explain_all(level, 0, figure, budget.sum(crossing, figure)) and add_up(level, figure)
  } by {
    level_adds_up(level, [], 1, figure)
  }
}

proof fn level_is_skipped(level: [Row], rest: [Row], above: Int, figure: Figure) {
  require every row in level { row.depth > above + 1 }
  claim sum_under(level + rest, above, figure) == sum_under(rest, above, figure)
  decreases level.size

  if level.size > 0 { level_is_skipped(level[1..], rest, above, figure) }
}

proof fn sum_stays(done: [Row], row: Row, under: [Row], left: [Row], above: Int, figure: Figure) {
  require every part in under { part.depth == row.depth + 1 }
  claim sum_under(done + [row] + under + left, above, figure)
    == sum_under(done + [row] + left, above, figure)
  decreases done.size

  if done.size > 0 {
    sum_stays(done[1..], row, under, left, above, figure)
  } else {
    if row.depth > above { level_is_skipped(under, left, above, figure) }
  }
}

proof fn rows_still_add_up(done: [Row], row: Row, under: [Row], left: [Row], figure: Figure) {
  require add_up(done + [row] + left, figure), left.size == 0 or left[0].depth <= row.depth
  require every part in under { part.depth == row.depth + 1 }
  require under.size == 0 or sum_of(under, figure) == row.total.of(figure)
  claim add_up(done + [row] + under + left, figure)
  decreases done.size

  if done.size > 0 {
    rows_still_add_up(done[1..], row, under, left, figure)
    sum_stays(done[1..], row, under, left, done[0].depth, figure)
  } else {
    level_adds_up(under, left, row.depth + 1, figure)
  }
}

proof fn level_is_inserted(
  budget: Budget,
  crossing: Crossing,
  done: [Row],
  row: Row,
  part: Crossing,
  under: [Row],
  left: [Row],
) {
  require is_drill_down(done + [row] + left, budget, crossing),
    left.size == 0 or left[0].depth <= row.depth
  require budget.comes_to(part, row.total), is_level(under, budget, part)
  require every each in under { each.depth == row.depth + 1 }
  claim is_drill_down(done + [row] + under + left, budget, crossing)

  spec rows = done + [row] + under + left
  prove every figure: Figure {
    explain_all(rows, 0, figure, budget.sum(crossing, figure)) and add_up(rows, figure)
  } by {
    rows_still_add_up(done, row, under, left, figure)
    sum_stays(done, row, under, left, 0, figure)
  }
}
