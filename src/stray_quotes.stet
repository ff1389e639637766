// Two stray quotes, such as ditto marks, make one valid cell of all the rows between them. A file
// can't say whether that was meant, so this goes by how the cell's lines look.

import ./money

// Whether some cell of a row, without the quotes around it, would cut the row into several, of
// which at least two look whole. Such a row has the header's width, and an amount in its column.
pub fn has_hidden_rows(row: [Text], width: Size, amount_column: Size) -> Bool {
  // Few memos have the commas that two rows need, beyond those between the row's cells.
  least_commas = 2 * (width - 1) - (row.size - 1)
  any at in 0..row.size {
    row[at].bytes.count(byte => byte == ',') >= least_commas
      and row[at].has('\n')
      and count_whole_rows(row, at, width, amount_column) >= 2
  }
}

// Counts the rows that would look whole if the cell at `unquoted` had no quotes around it.
fn count_whole_rows(row: [Text], unquoted: Size, width: Size, amount_column: Size) -> Size {
  var count: Size = 0, before = row[..unquoted], rest: Str? = row[unquoted][..]
  while rest is some(text) {
    (line, later) = text.cut('\n')
    cut = CutRow { before, line, after: if later is none { row[unquoted + 1..] } else { row[..0] } }
    if cut.width() == width and money.parse(cut.cell(amount_column)) is not none { count += 1 }
    (before, rest) = (row[..0], later)
  }

  count
}

// The row that one line of such a cell would make. The line's commas divide it into cells. The
// first line also gets the cells that were before the quotes, and the last, those that were after.
data CutRow { before: [Text], line: Str, after: [Text] }

fn CutRow.width(self) -> Size { @before.size + @line.count(",") + 1 + @after.size }

fn CutRow.cell(self, column: Size) -> Str {
  if column < @before.size { return @before[column] }
  if @line.split(',').get(column - @before.size) is some(cell) { return cell }
  after_start = @width() - @after.size
  @after[column - after_start]
}
