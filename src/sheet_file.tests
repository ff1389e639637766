import system { FakeDisk }

with Fs, Disk, FileInfo, FileControl = FakeDisk.new()

const name_column = Wanted { names: ["name"] }

type Cells = List<Text>

fn collect_stretch(edit cells: Cells, stretch: Stretch) -> Bool {
  for cell in stretch.cells(0) {
    cells.push(rows.cell_text(stretch.window[cell.start..][..cell.size]))
  }

  true
}

fn collect_row(edit cells: Cells, sheet: Sheet) { cells.push(sheet.cell(0)) }

// Returns the cells of the column `name`, or why the file is refused.
fn outcome(read_cells: fn() -> Cells fails BadLine | io.Error) -> Cells {
  read_cells() catch BadLine(bad) { [bad.text()] }
}

// The plain way to read a sheet: std splits the lines, and the csv library reads each of them.
fn plain_cells() -> Cells {
  var sheet = Sheet(name_column), cells = Cells()
  io.reader("sheet").each_line(line => if sheet.add_line(line) { collect_row(edit cells, sheet) })
  sheet.finish()
  cells
}

fn cells_in_parts(count: Int) -> List<Cells>? {
  file = io.open("sheet")
  read_in_parts(file, file.size(), count, name_column, Cells(), collect_stretch, collect_row)
}

fn expect_plain_outcome(text: Str) {
  io.save("sheet", text)
  expected = outcome(() => plain_cells())
  for part_size in [1, least_part_size] {
    expect expected == outcome(() => {
      read("sheet", name_column, Cells(), collect_stretch, collect_row, _ => true, part_size)
        .flatten()
    })
  }

  // However many cores there are, parts that are all accepted have the right rows.
  for count in 2..6 {
    if (cells_in_parts(count) catch BadLine(_) { none }) is some(parts) {
      expect parts.flatten() == expected
    }
  }
}

table Line   | written: Str {
  usual      | "a,1\n"
  with_cr    | "b,2\r\n"
  blank      | "\n"
  marked     | "\u{feff}c,3\n"
  three_high | "\"d\ne,5\r\nf\",6\n"
  half_quote | "\"g,7\n"
  unended    | "h,8"
  bare_cr    | "i,9\r"
}

test "a file gives the same rows or refusal, however it's cut" (lines: List<Line>, marks: u8) {
  body = lines.map(line => line.written).join("")
  expect_plain_outcome("{"\u{feff}".repeat(marks % 4)}name,note\n{body}")
}

test "a file with no rows is read or refused as it is a line at a time" {
  expect_plain_outcome(
    each("", "\u{feff}", "\n\n\n", "name,note", "name,note\r", "\r\nname,note\r\n")
  )
}

test "a cut inside a quoted cell is noticed, even if the cell looks like rows" {
  expect_plain_outcome("name,note\n\"{"a,1\n".repeat(20)}\",2\n")
  expect cells_in_parts(2) fails BadLine { .. }
}

test "regular rows are shared among the parts" {
  io.save("sheet", "name,note\n{"a,1\n".repeat(30)}")
  expect cells_in_parts(3)?.map(part => part.size) == [9, 11, 10]
}

test "every part takes its cells from the column that the header named" {
  io.save("sheet", "name_code,Name,old_name\n{"x,a,y\n".repeat(30)}")
  expect cells_in_parts(3)?.flatten() == List.filled(30, "a")
}

test "parts that may not be joined are read again as one" {
  io.save("sheet", "name,note\n{"a,1\n".repeat(30)}")
  expect read("sheet", name_column, Cells(), collect_stretch, collect_row, _ => false, 1).size == 1
}

test "a line may span several pieces" {
  long = "a".repeat(2 * piece_size + 1)
  io.save("sheet", "name,note\nb,1\n{long},2\nc,3")
  expect read("sheet", name_column, Cells(), collect_stretch, collect_row, _ => true)
    == [["b", long, "c"]]
}

// Saves rows that all differ, and returns their names. The rows' size divides a piece's, so a piece
// that's read from the wrong place, or left over from the last read, still passes for rows.
fn save_numbered_rows(piece_count: Size) -> Cells {
  names = List.filled_by(piece_count * piece_size / 1024, number => number.zero_pad(6))
  io.save("sheet", "name,note\n{names.map(name => "{name},".pad_end(1023, 'x') + "\n").join("")}")
  names
}

// `read` would hide a part that's wrongly refused, by reading the file again in order.
test "parts of several pieces have each row once, in order" {
  names = save_numbered_rows(11)
  expect cells_in_parts(each(1..=5))?.flatten() == names
}

fn collect_and_write_over(edit cells: Cells, stretch: Stretch) -> Bool {
  io.open_to_write("sheet").write_at(0, "name,note\nnew,1\nnew,2\n") catch _ {
    panic("the disk works")
  }

  collect_stretch(edit cells, stretch)
}

test "a file that's written over while it's read is refused" {
  io.save("sheet", "name,note\nold,1\n")
  expect read(
    "sheet",
    name_column,
    Cells(),
    collect_and_write_over,
    collect_row,
    _ => true,
  ) fails io.Error { reason: :changed, .. }
}
