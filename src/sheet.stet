// Reads the columns that a command needs from a CSV file, a line at a time.

import csv
import system
import ./index { Tree, UnknownBranch }

pub type Problem =
  | malformed(csv.ErrorKind)
  | no_header
  | missing_column(Text)
  | repeated_column(Text)
  | bad_amount(Text)
  | blank_name(Tree)
  | too_much_money
  | unknown_branch(UnknownBranch)

pub data BadLine { number: Int, problem: Problem }

pub BadLine is Shown {
  fn text(self) -> Text {
    reason = match @problem {
      :malformed(kind) => "{kind.message()}"
      :no_header => "there's no row of column names"
      :missing_column(name) => "no column is named \"{name}\""
      :repeated_column(name) => "more than one column is named \"{name}\""
      :bad_amount(cell) => "\"{cell}\" isn't an amount in whole cents, such as -1234.50"
      :blank_name(tree) => "the {tree.name} has a blank name. Write / for the top of the tree"
      :too_much_money => "payments and refunds together come to more than 92,233,720,368,547,758.07"
      :unknown_branch(unknown) => unknown.text()
    }

    "line {@number}: {reason}"
  }
}

// `columns` has the position of each wanted column, and `width` counts all of them.
data Header { columns: List<Int>, width: Size }

pub unique type Sheet { wanted: List<Text>, reader: csv.LineReader, header: Header? = none }

// The names have to be in lower case. The file's may be in any case and any order.
pub fn Sheet.new(take wanted: List<Text>) -> Sheet {
  var reader = csv.line_reader(',')
  reader.max_row_bytes = system.no_limit
  Sheet { wanted, reader }
}

// Returns whether the line completes a row of data, which `cell` can then read.
pub fn Sheet.add_line(edit self, line: [u8]) -> Bool {
  match @reader.add_line(line) {
    :need_input => return false
    :invalid(kind) => fail @bad_line(:malformed(kind))
    :row => {}
  }

  // A spreadsheet saves an empty row as commas alone.
  if @reader.row.all(cell => cell.is_blank()) { return false }
  header = @header else {
    @header = @read_header()
    return false
  }

  // An amount such as 1,234.50 that isn't in quotes would otherwise be read as 1.
  if @reader.row.size != header.width { fail @bad_line(:malformed(:wrong_cell_count)) }
  true
}

// Returns the current row's cell in the column that's at this position among the wanted ones.
pub fn Sheet.cell(self, position: Size) -> Str {
  header = @header else panic("a row of data comes after the header")
  @reader.row[header.columns[position]]
}

// Fails if the file ended too soon.
pub fn Sheet.finish(edit self) {
  if @reader.end() is :invalid(kind) { fail @bad_line(:malformed(kind)) }
  if @header is none { fail BadLine { number: 1, problem: :no_header } }
}

pub fn Sheet.bad_line(self, take problem: Problem) -> BadLine {
  BadLine { number: @reader.line, problem }
}

fn Sheet.read_header(self) -> Header {
  names = @reader.row.map(name => name.trim().lower_ascii())
  columns = @wanted.map(wanted => {
    if names.count(name => name == wanted) > 1 { fail @bad_line(:repeated_column(wanted)) }
    names.find(wanted) else fail @bad_line(:missing_column(wanted))
  })

  Header { columns, width: names.size }
}
