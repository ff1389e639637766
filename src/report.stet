// How answers are printed.

import unicode
import ./calendar { Extent }
import ./drill { Plan }
import ./index { Crossing, Index, Total, Tree }
import ./money { Money }
import ./period { month_text }

pub fn indexed_line(total: Total, extent: Extent?) -> Text {
  months = if extent is some(known) { ", {known}" } else { "" }
  "Indexed {amount_in_lines(total)}{months}\n"
}

pub fn total_line(total: Total) -> Text { "{amount_in_lines(total)}\n" }

fn amount_in_lines(total: Total) -> Text {
  noun = if total.lines == 1 { "line" } else { "lines" }
  "{total.amount.text().with_commas()} in {total.lines.with_commas()} {noun}"
}

pub fn split_table(index: Index, crossing: Crossing, tree: Tree) -> Text {
  var table = Table(index, crossing)
  for part in index.split(crossing, tree) {
    table.add(1, label(index, part.crossing, tree), part.total)
  }

  table.text()
}

pub fn month_table(index: Index, crossing: Crossing) -> Text {
  var table = Table(index, crossing)
  for part in index.split_by_month(crossing) {
    table.add(1, "month {month_text(part.month)}", part.total)
  }

  table.text()
}

pub fn drill_table(index: Index, crossing: Crossing, plan: Plan) -> Text {
  var table = Table(index, crossing)
  for row in drill.drill(index, crossing, plan) {
    name = match row.subject {
      :part(part) => label(index, part, row.tree)
      :remainder(parts) => "remainder ({parts.with_commas()} more by {row.tree.name})"
    }

    table.add(row.depth, name, row.total)
  }

  table.text()
}

// A crossing's total, and then its parts, indented and with their shares of it.
type Table { whole: Money, rows: List<List<Text>> }

fn Table.new(index: Index, crossing: Crossing) -> Table {
  total = index.total(crossing)
  var table = Table { whole: total.amount, rows: [["Amount", "Share", "Lines", "Branch"]] }
  var names = Tree.all.map(tree => label(index, crossing, tree))
  if index.periods.during is some(during) { names.push("during {during}") }
  table.add(0, names.join(", "), total)
  table
}

fn Table.add(edit self, depth: Size, name: Str, total: Total) {
  @rows.push([
    total.amount.text().with_commas(),
    share(total.amount, @whole),
    total.lines.with_commas(),
    "  ".repeat(depth) + name,
  ])
}

fn Table.text(self) -> Text { unicode.format_table(@rows, [:right, :right, :right]) }

fn label(index: Index, crossing: Crossing, tree: Tree) -> Text {
  match crossing.scope(tree) {
    :whole(branch) => "{tree.name} {index.outline(tree).path(branch)}"
    :own_lines(branch) => "{tree.name} {index.outline(tree).path(branch)} (own lines)"
  }
}

// Where there are refunds, a share can be negative or far above 100%.
fn share(part: Money, whole: Money) -> Text {
  if whole == 0 { return "-" }
  tenths =
    (i128(part.units) * 1000).div_round(whole.units, :half_up) else panic("the whole isn't zero")
  sign = if tenths < 0 { "-" } else { "" }
  "{sign}{tenths.abs() / 10}.{tenths.abs() % 10}%"
}
