// Explains a crossing by its largest parts, and then each of those by its own.

import ./explanation { Count, Explanation, Goal, explain, total_weight }
import ./index { Crossing, Index, Part, Total, Tree }

// With no tree, each crossing is divided along whichever explains it better.
pub data Plan { goal: Goal, depth: Count, tree: Tree? }

pub type Subject = part(Crossing) | remainder(parts: Size)

// The rows at depth 1 add up to the crossing, and any deeper ones to the row that they're under.
pub data Row { depth: Size, tree: Tree, subject: Subject, total: Total }

// About how many totals it takes to find a row. A long drill-down loads the index to make them.
const totals_per_row = 10

// Returns the rows in reading order.
pub fn drill(index: Index, crossing: Crossing, plan: Plan) -> List<Row> {
  // The trees may be of any depth, so this keeps a stack in place of recursion.
  var rows = List<Row>(), pending = rows_under(index, crossing, plan, 1).reversed()
  var loaded: Index? = none
  while pending.pop() is some(row) {
    rows.push(row)
    if row.depth < plan.depth and row.subject is :part(part) {
      if loaded is none { loaded = index.loaded_for(rows.size * totals_per_row) }
      quickest: read Index = if loaded is some(in_memory) { in_memory } else { index }
      pending.append(rows_under(quickest, part, plan, row.depth + 1).reversed())
    }
  }

  rows
}

fn rows_under(index: Index, crossing: Crossing, plan: Plan, depth: Size) -> List<Row> {
  var choices = List<(Tree, Explanation)>()
  for tree in Tree.all {
    if plan.tree is some(wanted) and wanted != tree { continue }
    parts = nearest_fork(index, crossing, tree)
    if not parts.is_empty() { choices.push((tree, explain(parts, plan.goal))) }
  }

  (tree, best) = choices.min_by(((_, choice)) => rank(choice)) else return []
  rows_of(best, tree, depth)
}

fn rows_of(found: Explanation, tree: Tree, depth: Size) -> List<Row> {
  claim result.size == found.shown.size + Int(found.left_out.size > 0)
  claim every at, part in found.shown { result[at].total == part.total }

  // Whatever is left out gets a row, even if it comes to zero.
  claim if found.left_out.size > 0 {
    result[found.shown.size].subject is :remainder(_)
      and result[found.shown.size].total == found.remainder
  }

  var rows =
    found.shown.map(part => Row { depth, tree, subject: :part(part.crossing), total: part.total })
  if not found.left_out.is_empty() {
    rows.push(Row { depth, tree, subject: :remainder(found.left_out.size), total: found.remainder })
  }

  rows
}

// Splits a crossing at the first branch where its lines part ways, since a child that has all of
// them would only repeat the total. If they never do, this returns the one branch that they name,
// or nothing if that's the crossing's own.
fn nearest_fork(index: Index, crossing: Crossing, tree: Tree) -> List<Part> {
  var parts = index.split(crossing, tree), narrowest = List<Part>()
  while parts is [only] {
    if only.crossing.scope(tree) is :own_lines(_) { return narrowest }
    narrowest = [only]
    parts = index.split(only.crossing, tree)
  }

  parts
}

// Lower is better. An explanation should name something, and should divide the total. After that,
// the one with fewer parts wins, and then the one that leaves out less of its weight.
fn rank(choice: Explanation) -> (Bool, Bool, Int, F64) {
  is_undivided = choice.shown.size + choice.left_out.size == 1
  (shown, missed) = (total_weight(choice.shown), total_weight(choice.left_out))
  missed_share = if missed == 0 { 0.0 } else { F64(missed) / F64(shown + missed) }
  (choice.shown.is_empty(), is_undivided, choice.shown.size, missed_share)
}
