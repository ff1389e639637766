// How answers are printed.

import unicode
import ./calendar { Extent }
import ./crossing { Crossing, Tree }
import ./drill { Plan }
import ./index { Index }
import ./money { Money }
import ./period { month_text }
import ./thousands { Amounts }
import ./total { Total }

pub fn indexed_line(total: Total, extent: Extent?) -> Text {
  months = if extent is some(known) { ", {known}" } else { "" }
  "Indexed {amount_in_lines(total.amount, total.lines)}{months}\n"
}

pub fn total_line(index: Index, crossing: Crossing) -> Text {
  total = index.total(crossing)
  during = amount_in_lines(total.amount, total.lines)
  if not index.periods.is_comparison() { return "{during}\n" }
  against = amount_in_lines(total.against_amount, total.against_lines)
  "{during} against {against}, a change of {money_text(total.change())}\n"
}

fn amount_in_lines(amount: Money, lines: Int) -> Text {
  "{money_text(amount)} in {lines.with_commas()} {if lines == 1 { "line" } else { "lines" }}"
}

fn money_text(amount: Money) -> Text { amount.text().with_commas() }

pub fn split_table(index: Index, crossing: Crossing, tree: Tree) -> Table {
  var table = Table(index, crossing)
  for part in index.split(crossing, tree) {
    table.add(1, label(index, part.crossing, tree), part.total)
  }

  table
}

pub fn month_table(index: Index, crossing: Crossing) -> Table {
  var table = Table(index, crossing)
  for part in index.split_by_month(crossing) {
    table.add(1, "month {month_text(part.month)}", part.total)
  }

  table
}

pub fn drill_table(index: Index, crossing: Crossing, plan: Plan) -> Table {
  var table = Table(index, crossing)
  for row in drill.drill(index, crossing, plan) {
    name = match row.subject {
      :part(part) => label(index, part, row.tree)
      :remainder(parts) => "remainder ({parts.with_commas()} more by {row.tree.name})"
    }

    table.add(row.depth, name, row.total)
  }

  table
}

// A crossing's total, and then its parts, indented and with their shares of its change. Unless
// periods are compared, that's its amount.
pub type Table { is_comparison: Bool, rows: List<Row> }

data Row { depth: Size, name: Text, total: Total }

fn Table.new(index: Index, crossing: Crossing) -> Table {
  var table = Table { is_comparison: index.periods.is_comparison(), rows: [] }
  var names = Tree.all.map(tree => label(index, crossing, tree))
  if index.periods.during is some(during) { names.push("during {during}") }
  if index.periods.against is some(against) { names.push("against {against}") }
  table.add(0, names.join(", "), index.total(crossing))
  table
}

fn Table.add(edit self, depth: Size, take name: Text, total: Total) {
  @rows.push(Row { depth, name, total })
}

// All but the last column are numbers.
pub fn Table.text(take self, in_thousands: Bool = false) -> Text {
  var headings: List<Text> = ["Amount"]
  if @is_comparison { headings.extend(["Against", "Change"]) }
  headings.extend(["Share", "Lines", "Branch"])
  alignments = List.filled(headings.size - 1, unicode.Align.right)
  if in_thousands { @rows[0].name.add(", in thousands") }
  unicode.format_table([headings] + @cells(in_thousands), alignments)
}

fn Table.cells(take self, in_thousands: Bool) -> List<List<Text>> {
  // Whatever the unit, a table has the same rows, and they differ only in their money.
  claim result.size == (old @rows).size
  claim every at, row in old @rows {
    result[at].size == (old self).money_columns() + 3
      and result[at][result[at].size - 3..] == other_cells(row, (old @rows)[0].total.change())
  }

  claim if in_thousands {
    every at, row in old @rows { (old self).shows_thousands(result[at], row.total) }
  }

  whole = @rows[0].total.change()
  var lines = if in_thousands { @rounded_amounts() } else { @exact_amounts() }
  for at, row in take @rows { lines[at].append(other_cells(row, whole)) }
  lines
}

fn other_cells(row: Row, whole: Money) -> List<Text> {
  [
    share(row.total.change(), whole),
    row.total.all_lines().with_commas(),
    "  ".repeat(row.depth) + row.name,
  ]
}

// Whether a row's cells of money are whole numbers, each within a thousand of its exact amount.
spec fn Table.shows_thousands(self, cells: [Text], total: Total) -> Bool {
  cells.size >= @money_columns()
    and stands_for(cells[0], total.amount.units)
    and if @is_comparison {
      stands_for(cells[1], total.against_amount.units)
        and stands_for(cells[2], total.amount.units - total.against_amount.units)
    }
}

spec fn stands_for(cell: Text, cents: Int) -> Bool {
  any figure: Int {
    cell == decimal_with_commas(figure) and -100_000 <= 100_000 * figure - cents <= 100_000
  }
}

fn Table.exact_amounts(self) -> List<List<Text>> {
  @rows.map(row => {
    amounts = [row.total.amount, row.total.against_amount, row.total.change()]
    amounts[..@money_columns()].map(amount => money_text(amount))
  })
}

fn Table.rounded_amounts(self) -> List<List<Text>> {
  exact = @rows.map(row => thousands.Row { depth: row.depth, cents: cents_of(row.total) })
  thousands.round(exact).map(row => {
    figures = [row.amount, row.against, row.change]
    figures[..@money_columns()].map(figure => figure.with_commas())
  })
}

fn Table.money_columns(self) -> Size {
  if @is_comparison { 3 } else { 1 }
}

fn cents_of(total: Total) -> Amounts {
  Amounts {
    amount: total.amount.units,
    against: total.against_amount.units,
    change: total.change().units,
  }
}

fn label(index: Index, crossing: Crossing, tree: Tree) -> Text {
  match crossing.scope(tree) {
    :whole(branch) => "{tree.name} {index.outline(tree).path(branch)}"
    :own_lines(branch) => "{tree.name} {index.outline(tree).path(branch)} (own lines)"
  }
}

// Where there are refunds, a share can be negative or far above 100%.
fn share(part: Money, whole: Money) -> Text {
  if whole == 0 { return "-" }
  tenths =
    (i128(part.units) * 1000).div_round(whole.units, :half_up) else panic("the whole isn't zero")
  sign = if tenths < 0 { "-" } else { "" }
  "{sign}{tenths.abs() / 10}.{tenths.abs() % 10}%"
}
