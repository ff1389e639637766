// How answers are printed.

import ./index { Total }

pub fn total_line(total: Total) -> Text {
  noun = if total.lines == 1 { "line" } else { "lines" }
  "{total.amount.text().with_commas()} in {total.lines.with_commas()} {noun}\n"
}
