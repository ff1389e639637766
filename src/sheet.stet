// Reads the columns that a command needs from a CSV file. Regular rows are read a stretch at a
// time. All others go to the csv library a line at a time, so it alone decides what's refused.

import csv
import system
import unicode
import ./crossing { Tree, UnknownBranch }
import ./rows { Cell, Rows, max_stretch, window_size }
import ./stray_quotes { has_hidden_rows }

pub type Problem =
  | malformed(csv.ErrorKind)
  | stray_quote
  | no_header
  | missing_column(Text)
  | repeated_column(Text)
  | bad_amount(Text)
  | bad_date(Text)
  | blank_name(Tree)
  | too_much_money
  | unknown_branch(UnknownBranch)

pub data BadLine { number: Int, problem: Problem }

pub BadLine is Shown {
  fn text(self) -> Text {
    reason = match @problem {
      :malformed(kind) => "{kind.message()}"
      :stray_quote => "a quoted cell seems to hold other rows. Look for a stray quote"
      :no_header => "there's no row of column names"
      :missing_column(name) => "no column is named \"{name}\""
      :repeated_column(name) => "more than one column is named \"{name}\""
      :bad_amount(cell) => "\"{cell}\" isn't an amount in whole cents, such as -1234.50"
      :bad_date(cell) => "\"{cell}\" isn't a date, such as 2025-07-14 or 2025-07"
      :blank_name(tree) => "the {tree.name} has a blank name. Write / for the top of the tree"
      :too_much_money => "payments and refunds together come to more than 92,233,720,368,547,758.07"
      :unknown_branch(unknown) => unknown.text()
    }

    "line {@number}: {reason}"
  }
}

// The columns to read. To have stray quotes refused (src/stray_quotes.stet), give the place among
// these names of the amounts that would give them away.
pub data Wanted { names: List<Text>, check_quotes_by: Size? = none }

// `columns` has the position in the file of each wanted column, and `width` counts all of them.
// `check_quotes_by` is a position in the file too.
pub type Header { columns: List<Int>, width: Size, check_quotes_by: Size? }

// `quick_lines` counts the lines that were read in stretches, which `reader` never saw.
pub unique type Sheet {
  wanted: Wanted,
  reader: csv.LineReader,
  pub readonly header: Header? = none,
  rows: Rows = Rows(),
  quick_lines: Int = 0,
  // All that has been passed to `add_text`.
  pub readonly given: ProofOnly<List<u8>> = proof_only([]),
}

// Regular rows, at the start of a window.
pub type Stretch { rows: read Rows, pub readonly window: [u8], size: Size, columns: [Int] }
  claim @size < window_size == @window.size and @rows.are_of(@window[..@size], @rows.width)

// Returns each row's cell in the column that's at this position among the wanted ones.
pub fn Stretch.cells(self, position: Size) -> List<Cell> {
  claim result.size == @rows.count and position < @columns.size
  claim every row, cell in result {
    (column, width) = (@columns[position], @rows.width)
    cell.is_in(@window[..@size], row * width + column, column == width - 1)
  }

  @rows.cells(@window, @columns[position])
}

// The file may have these columns in any case and any order.
pub fn Sheet.new(take wanted: Wanted) -> Sheet {
  var reader = csv.line_reader(',')
  reader.max_row_bytes = system.no_limit
  Sheet { wanted, reader }
}

// Returns a sheet for a later part of a file. It counts lines from that part's start.
pub fn Sheet.under(header: Header) -> Sheet {
  var sheet = Sheet(Wanted { names: [] })

  // The library drops a byte-order mark from its first line, so that mustn't be a real one.
  _ = sheet.reader.add_line("")
  (sheet.header, sheet.quick_lines) = (header, -1)
  sheet
}

// Reads text[..size], which ends where a line or the file does, and has a window's worth of bytes
// after it. `add_stretch` takes all of a stretch's rows or, if it returns false, none of them.
// Those that it doesn't take go to `add_row`.
pub inline fn Sheet.add_text<S>(
  edit self,
  text: [u8],
  size: Size,
  edit state: S,
  add_stretch: fn(edit S, Stretch) -> Bool,
  add_row: fn(edit S, Sheet) fails BadLine,
) {
  require size + window_size <= text.size
  claim if succeeds { @given == old @given + text[..size] }

  var at: Size = 0
  while at < size {
    rest = text[at..size]
    var end = min(rest.find_or_end('\n') + 1, rest.size)
    if @header is some(header)
        and not @reader.is_mid_row()
        and rest.first_items(max_stretch).find_last('\n') is some(last) {
      end = last + 1
      window = text[at..at + window_size]
      if @rows.read(window, end, header.width) and add_stretch(edit state, Stretch {
        rows: @rows,
        window,
        size: end,
        columns: header.columns,
      }) {
        @quick_lines += @rows.count
        at += end
        continue
      }
    }

    for line in rest[..end].split_inclusive('\n') {
      if @add_line(without_ending(line)) { add_row(edit state, self) }
    }

    at += end
  }

  @given = proof_only(@given + text[..size])
}

fn without_ending(line: [u8]) -> [u8] {
  line.strip_suffix("\r\n") else line.strip_suffix("\n") else line
}

// Returns whether the line completes a row of data, which `cell` can then read.
pub fn Sheet.add_line(edit self, line: [u8]) -> Bool {
  has_line_break = @reader.is_mid_row()
  match @reader.add_line(line) {
    :need_input => return false
    :invalid(kind) => fail @bad_line(:malformed(kind))
    :row => {}
  }

  // A spreadsheet saves an empty row as commas alone.
  if @reader.row.all(cell => cell.is_blank()) { return false }
  is_data = @header is not none
  if not is_data { @header = @read_header() }
  header = @header else panic("the first row is the header")

  // This comes first, since stray quotes often spoil a row in other ways too. Only the csv library
  // reads a cell that has a line break, so no stretch needs it.
  if has_line_break
      and header.check_quotes_by is some(column)
      and has_hidden_rows(@reader.row, header.width, column) {
    fail @bad_line(:stray_quote)
  }

  // An amount such as 1,234.50 that isn't in quotes would otherwise be read as 1.
  if @reader.row.size != header.width { fail @bad_line(:malformed(:wrong_cell_count)) }
  is_data
}

// Returns the current row's cell in the column that's at this position among the wanted ones.
pub fn Sheet.cell(self, position: Size) -> Str {
  header = @header else panic("a row of data comes after the header")
  @reader.row[header.columns[position]]
}

// Fails if the file ended too soon.
pub fn Sheet.finish(edit self) {
  claim csv.LineReader.end called
  claim if succeeds {
    @header is not none and csv.LineReader.end never returned :invalid(_)
  }

  if @reader.end() is :invalid(kind) { fail @bad_line(:malformed(kind)) }
  if @header is none { fail BadLine { number: 1, problem: :no_header } }
}

pub fn Sheet.bad_line(self, take problem: Problem) -> BadLine {
  BadLine { number: @reader.line + @quick_lines, problem }
}

// A column goes by its whole name, in any case.
spec fn is_named(heading: Str, name: Str) -> Bool {
  unicode.lower(heading.trim()) == unicode.lower(name.trim())
}

fn Sheet.read_header(self) -> Header {
  spec headings = @reader.row

  // Other columns make no difference to whether it's accepted.
  claim succeeds
    == every name in @wanted.names { headings.count(heading => is_named(heading, name)) == 1 }
  claim if succeeds {
    result.width == headings.size and result.columns.size == @wanted.names.size
  }

  // No column is taken for one that has another name.
  claim if succeeds {
    every at, column in result.columns {
      0 <= column < headings.size and is_named(headings[column], @wanted.names[at])
    }
  }

  names = @reader.row.map(name => unicode.lower(name.trim()))
  columns = @wanted.names.map(wanted => {
    lower = unicode.lower(wanted.trim())
    if names.count(name => name == lower) > 1 { fail @bad_line(:repeated_column(wanted)) }
    names.find(lower) else fail @bad_line(:missing_column(wanted))
  })

  check_quotes_by = @wanted.check_quotes_by.map(place => Size(columns[place]))
  Header { columns, width: names.size, check_quotes_by }
}
