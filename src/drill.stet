// Explains a crossing by its largest parts, and then each of those by its own.

part proofs/drill

import ./budget_spec { Budget }
import ./crossing { Crossing, Tree }
import ./explanation { Count, Explanation, Goal, explain, total_weight }
import ./index { Index }
import ./total { Figure, Part, Total, sum_in }

// With no tree, each crossing is divided along whichever explains it better.
pub data Plan { goal: Goal, depth: Count, tree: Tree? }

pub type Subject = part(Crossing) | remainder(parts: Size)

// The rows at depth 1 add up to the crossing, and any deeper ones to the row that they're under.
pub data Row { depth: Size, tree: Tree, subject: Subject, total: Total }

// About how many totals it takes to find a row. A long drill-down loads the index to make them.
const totals_per_row = 10

// Adds up the rows that are just below one at this depth, given all those that follow it.
spec fn sum_under(rows: [Row], depth: Int, figure: Figure) -> Int {
  decreases rows.size

  first = rows.first() else return 0
  if first.depth <= depth { return 0 }
  sum_under(rows[1..], depth, figure)
    + if first.depth == depth + 1 { first.total.of(figure) } else { 0 }
}

// Whether the rows that follow one at this depth add up to it, if any are under it.
spec fn explain_all(rows: [Row], depth: Int, figure: Figure, whole: Int) -> Bool {
  if rows.first() is some(first) and first.depth > depth { sum_under(rows, depth, figure) == whole }
}

spec fn add_up(rows: [Row], figure: Figure) -> Bool {
  decreases rows.size

  first = rows.first() else return true
  explain_all(rows[1..], first.depth, figure, first.total.of(figure)) and add_up(rows[1..], figure)
}

spec fn are_right(rows: [Row], budget: Budget) -> Bool {
  every row in rows {
    if row.subject is :part(part) { budget.comes_to(part, row.total) }
  }
}

// Whether each branch's row has its true total, the top rows add up to the crossing, and so do
// those under each row to that row.
pub spec fn is_drill_down(rows: [Row], budget: Budget, crossing: Crossing) -> Bool {
  are_right(rows, budget) and (every row in rows { row.depth >= 1 }) and every figure: Figure {
    explain_all(rows, 0, figure, budget.sum(crossing, figure)) and add_up(rows, figure)
  }
}

spec fn Plan.allows(self, row: Row) -> Bool {
  row.depth <= @depth and if @tree is some(wanted) { row.tree == wanted }
}

// Returns the rows in reading order.
pub fn drill(index: Index, crossing: Crossing, plan: Plan) -> List<Row> {
  claim every budget: Budget {
    if succeeds and index.is_of(budget) { is_drill_down(result, budget, crossing) }
  }

  // Every step follows the plan, however deep it is.
  claim before explain(_, goal) { goal == plan.goal }
  claim before rows_under(_, _, followed, _) { followed == plan }
  claim if succeeds {
    every row in result { plan.allows(row) }
  }

  // The trees may be of any depth, so this keeps a stack in place of recursion.
  first = rows_under(index, crossing, plan, 1)
  prove every budget: Budget {
    if index.is_of(budget) { is_drill_down(first, budget, crossing) }
  } by {
    first_level_adds_up(budget, crossing, first)
  }

  var rows = List<Row>(), pending = first.reversed(), loaded: Index? = none
  prove pending.reversed() == first
  while not pending.is_empty() {
    invariant if loaded is some(copied) { copied.lines is :in_memory(_, _) }
    invariant every row in rows { plan.allows(row) }
    invariant every row in pending { plan.allows(row) }
    invariant every later in 0..pending.size {
      every earlier in 0..later { pending[earlier].depth <= pending[later].depth }
    }

    invariant every budget: Budget {
      if index.is_of(budget) {
        is_drill_down(rows + pending.reversed(), budget, crossing)
          and if loaded is some(copied) { copied.is_of(budget) }
      }
    }

    spec (done, all) = (rows, rows + pending.reversed())
    row = pending.pop() else panic("it isn't empty")
    spec left = pending.reversed()
    rows.push(row)
    prove all == done + [row] + left and all[done.size] == row
    if row.depth < plan.depth and row.subject is :part(part) {
      if loaded is none { loaded = index.loaded_for(rows.size * totals_per_row) }
      quickest: read Index = if loaded is some(in_memory) { in_memory } else { index }
      under = rows_under(quickest, part, plan, row.depth + 1)
      pending.append(under.reversed())
      prove rows + pending.reversed() == done + [row] + under + left
      prove every budget: Budget {
        if index.is_of(budget) { is_drill_down(done + [row] + under + left, budget, crossing) }
      } by {
        level_is_inserted(budget, crossing, done, row, part, under, left)
      }
    }
  }

  prove rows + pending.reversed() == rows
  rows
}

// Whether these rows are right, and add up to a crossing if there are any.
spec fn is_level(rows: [Row], budget: Budget, crossing: Crossing) -> Bool {
  are_right(rows, budget)
    and if rows.size > 0 {
      every figure: Figure { sum_of(rows, figure) == budget.sum(crossing, figure) }
    }
}

spec fn sum_of(rows: [Row], figure: Figure) -> Int { rows.sum(row => row.total.of(figure)) }

fn rows_under(index: Index, crossing: Crossing, plan: Plan, depth: Size) -> List<Row> {
  claim if succeeds {
    every row in result { row.depth == depth }
  }

  claim every budget: Budget {
    if succeeds and index.is_of(budget) { is_level(result, budget, crossing) }
  }

  claim if succeeds and result.size > 0 { last rows_of returned rows and rows == result }

  // The rows come from a tree that the plan allows, and all of that tree's parts were weighed.
  claim if succeeds and plan.tree is some(wanted) {
    every row in result { row.tree == wanted }
  }

  claim before nearest_fork(_, _, tree) { plan.tree is none or plan.tree == tree }
  claim before explain(parts, _) { last nearest_fork returned found and found == parts }

  var choices = List<(Tree, Explanation)>()
  for tree in Tree.all {
    invariant every budget: Budget {
      if index.is_of(budget) {
        every (_, choice) in choices { explains(choice, budget, crossing) }
      }
    }

    invariant if plan.tree is some(wanted) {
      every (along, _) in choices { along == wanted }
    }

    if plan.tree is some(wanted) and wanted != tree { continue }
    parts = nearest_fork(index, crossing, tree)
    if not parts.is_empty() { choices.push((tree, explain(parts, plan.goal))) }
  }

  (tree, best) = choices.min_by(((_, choice)) => rank(choice)) else return []
  rows_of(best, tree, depth)
}

// Whether the parts that are shown are right, and with the remainder they make the crossing.
spec fn explains(found: Explanation, budget: Budget, crossing: Crossing) -> Bool {
  (every part in found.shown { budget.comes_to(part.crossing, part.total) })
    and (found.left_out.size > 0 or found.remainder == Total {})
    and every figure: Figure {
      sum_in(found.shown, figure) + found.remainder.of(figure) == budget.sum(crossing, figure)
    }
}

fn rows_of(found: Explanation, tree: Tree, depth: Size) -> List<Row> {
  claim result.size == found.shown.size + Int(found.left_out.size > 0)
  claim every at, part in found.shown { result[at].total == part.total }
  claim every at, part in found.shown { result[at].subject == :part(part.crossing) }
  claim every row in result { row.depth == depth and row.tree == tree }

  // Whatever is left out gets a row, even if it comes to zero.
  claim if found.left_out.size > 0 {
    result[found.shown.size].subject == :remainder(found.left_out.size)
      and result[found.shown.size].total == found.remainder
  }

  claim if found.left_out.size > 0 or found.remainder == Total {} {
    every figure: Figure {
      sum_of(result, figure) == sum_in(found.shown, figure) + found.remainder.of(figure)
    }
  }

  var rows =
    found.shown.map(part => Row { depth, tree, subject: :part(part.crossing), total: part.total })
  if not found.left_out.is_empty() {
    rows.push(Row { depth, tree, subject: :remainder(found.left_out.size), total: found.remainder })
  }

  rows
}

// Splits a crossing at the first branch where its lines part ways, since a child that has all of
// them would only repeat the total. If they never do, this returns the one branch that they name,
// or nothing if that's the crossing's own.
fn nearest_fork(index: Index, crossing: Crossing, tree: Tree) -> List<Part> {
  claim every budget: Budget {
    if succeeds and index.is_of(budget) and result.size > 0 { budget.is_split(crossing, result) }
  }

  var parts = index.split(crossing, tree), narrowest = List<Part>()
  while parts is [only] {
    invariant every budget: Budget {
      if index.is_of(budget) {
        budget.is_split(crossing, parts)
          and (narrowest.size == 0 or budget.is_split(crossing, narrowest))
      }
    }

    if only.crossing.scope(tree) is :own_lines(_) { return narrowest }
    narrowest = [only]
    parts = index.split(only.crossing, tree)
  }

  parts
}

// Lower is better. An explanation should name something, and should divide the total. After that,
// the one with fewer parts wins, and then the one that leaves out less of its weight.
fn rank(choice: Explanation) -> (Bool, Bool, Int, F64) {
  is_undivided = choice.shown.size + choice.left_out.size == 1
  (shown, missed) = (total_weight(choice.shown), total_weight(choice.left_out))
  missed_share = if missed == 0 { 0.0 } else { F64(missed) / F64(shown + missed) }
  (choice.shown.is_empty(), is_undivided, choice.shown.size, missed_share)
}
