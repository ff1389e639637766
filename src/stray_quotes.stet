// Two stray quotes, such as ditto marks, make one valid cell of all the rows between them. A file
// can't say whether that was meant, so this goes by how the cell's lines look.

import ./money

// Whether some cell of a row, without the quotes around it, would cut the row into several, of
// which at least two have the header's width and an amount in its column.
pub fn hide_rows(row: [Text], width: Size, amount_column: Size) -> Bool {
  // Few memos have the commas that two rows need, beyond those between the row's cells.
  least_commas = 2 * (width - 1) - (row.size - 1)
  any at in 0..row.size {
    row[at].bytes.count(byte => byte == ',') >= least_commas
      and row[at].has('\n')
      and whole_rows(row, at, width, amount_column) >= 2
  }
}

fn whole_rows(row: [Text], bare: Size, width: Size, amount_column: Size) -> Size {
  var count: Size = 0, before = row[..bare], rest: Str? = row[bare][..]
  while rest is some(text) {
    // The cell's first line follows the cells before it, and its last leads to those after it.
    (line, later) = text.cut('\n')
    after = if later is none { row[bare + 1..] } else { row[..0] }
    size = before.size + line.count(",") + 1
    if size + after.size == width {
      amount = if amount_column < before.size {
        before[amount_column][..]
      } else {
        line.split(',').get(amount_column - before.size) else after[amount_column - size][..]
      }

      if money.parse(amount) is not none { count += 1 }
    }

    (before, rest) = (row[..0], later)
  }

  count
}
