import csv

// Quotes fill the rest of the window, to show that it doesn't matter.
fn cells_in(text: [u8], width: Size) -> List<List<Text>>? {
  var window = copy text, rows = Rows()
  window.grow_to(window_size, '"')
  if not rows.read(window, text.size, width) { return none }
  var cells = List.filled(rows.count, List<Text>())
  for column in 0..width {
    for row, cell in rows.cells(window, column) {
      cells[row].push(cell_text(window[cell.start..][..cell.size]))
    }
  }

  cells
}

// What the csv library makes of the same text, if every line is one row of this width.
fn plain_cells_in(text: Str, width: Size) -> List<List<Text>>? {
  var reader = csv.line_reader(','), cells = List<List<Text>>()
  for line in text.lines() {
    if reader.add_line(line) is not :row or reader.row.size != width { return none }
    cells.push(reader.row)
  }

  cells
}

test "every short text is read as the csv library reads it, wherever a block ends" {
  before = "x".repeat(each(0, 54, 55, 56, 57, 58, 59, 60, 61, 62))
  var window = List.filled(window_size, u8('"')), rows = Rows()
  symbols = ["a", ",", "\"", "\n", "\r"]
  for number in 0..symbols.size.pow(5) {
    middle = List.filled_by(5, place => symbols[number / symbols.size.pow(place) % symbols.size])
    text = "{before},\n{middle.join("")}\n"
    window[..text.size].copy_from(text)
    expected = plain_cells_in(text, 2)
    if rows.read(window, text.size, 2) {
      expect cells_in(text, 2) == expected
    } else {
      // A CR in quotes is valid, but too rare to read here.
      expect expected is none or text.replace("\r\n", "").has('\r')
    }
  }
}

table Kind | written: Str {
  empty    | ""
  word     | "Parks"
  accented | "Café"
  quoted   | `"Smith, Jones and ""Sons"""`
  long     | `"It takes more than one block of sixty-four bytes, to hold all of this cell, and its commas"`
}

test "regular rows are all taken" (rows: List<(Kind, Kind, Kind, Bool)>) {
  var text = "a,b,c\n"
  for (a, b, c, has_cr) in rows.first_items(100) {
    text.add("{a.written},{b.written},{c.written}{if has_cr { "\r" } else { "" }}\n")
  }

  expect cells_in(text, 3) == csv.rows(text, ',')
}

test "the longest stretch may be all separators" {
  expect cells_in(",,,\n".repeat(max_stretch / 4), 4)?.size == max_stretch / 4
}

test "a short row and a long one don't make up for each other" {
  expect cells_in("a\nb,c,d\n", 2) is none
}

test "bytes that aren't UTF-8 are left to the library, in any column" {
  expect cells_in(concat(["a,b\nc,", [each(0xff, 0xc3, 0x80)], "\n"]), 2) is none
}
