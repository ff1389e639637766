// Finds the cells in a stretch of CSV, 64 bytes at a time.
//
// This takes only regular rows: each on one line, and with as many cells as the header. It gives up
// on anything else, valid or not, and leaves that to the csv library.

import masks { bitmask_x64, clear_first_set_bit, first_set_bit }

// A stretch is short enough to stay in the processor's cache from one pass to the next.
pub const max_stretch = 1 << 15

// Cells are read by whole blocks, so this many bytes have to be readable from a stretch's start.
// Those past its end don't matter. That covers any Offset, so it spares each read a guard.
pub const window_size = (1 << 16) + 2 * block_size

const block_size = 64

// A position in a stretch.
pub type Offset = u16

// Cell number n, counting along each row in turn, is starts[n]..starts[n + 1] - 1.
pub type Rows {
  pub readonly count: Size = 0,
  width: Size = 0,
  starts: List<Offset> = List.filled(max_stretch + 2 * block_size, Offset(0)),
}

pub fn Rows.new() -> Rows { Rows {} }

// Reads the whole lines in window[..size]. Returns false unless they're all regular rows.
pub fn Rows.read(edit self, window: [u8], size: Size, width: Size) -> Bool {
  require window.size == window_size, 1 <= size <= max_stretch, window[size - 1] == '\n'

  found = find_starts(window, size, edit @starts) else return false
  if found.cells != found.lines * width { return false }
  if not found.is_ascii and window[..size].utf8() is none { return false }

  // There's a line ending for each row, so if each row ends with one, none is anywhere else.
  for last in width..=found.cells by width {
    if window[Int(@starts[last]) - 1] != '\n' { return false }
  }

  (@count, @width) = (found.lines, width)
  true
}

// Calls `f` with each row's number, and the start and end of its cell in one column. A cell keeps
// any quotes that it's written with.
pub inline fn Rows.all_cells(
  self,
  window: [u8],
  column: Size,
  f: fn(Size, Offset, Offset) -> Bool,
) -> Bool {
  require window.size == window_size, column < @width

  (starts, width) = (@starts[column..], @width)
  for row in 0..@count {
    start = starts[row * width]
    var end = starts[row * width + 1] - 1
    if column == width - 1 and end > start and window[end - 1] == '\r' { end -= 1 }
    if not f(row, start, end) { return false }
  }

  true
}

data Found { cells: Size, lines: Size, is_ascii: Bool }

// Stores the position after each comma and line ending that isn't in quotes, from starts[1] on.
// Returns none if a quote or a CR is out of place, or a line ends in quotes.
simd fn find_starts(window: [u8], size: Size, edit starts: [Offset]) -> Found? {
  require window.size == window_size, size <= max_stretch
  require starts.size == max_stretch + 2 * block_size

  // Each mask has a bit for each byte of a block. `carried` is what the last block left off with.
  var cells = 0, lines = 0, faults = u64(0), high_bits = u64(0)
  var carried_inside = u64(0), carried_boundary = u64(1), carried_close = u64(0)
  var carried_cr = u64(0)
  for at in 0..size by block_size {
    wanted = if size - at >= block_size { ~u64(0) } else { (u64(1) << (size - at)) - 1 }
    commas = bitmask_x64(k => window[at + k] == ',') & wanted
    lfs = bitmask_x64(k => window[at + k] == '\n') & wanted
    crs = bitmask_x64(k => window[at + k] == '\r') & wanted
    quotes = bitmask_x64(k => window[at + k] == '"') & wanted
    high_bits |= bitmask_x64(k => window[at + k] >= 128) & wanted

    // A doubled quote counts as closing the cell and opening it again.
    inside = odd_so_far(quotes) ^ carried_inside
    (opens, closes) = (quotes & inside, quotes & ~inside)
    boundaries = commas | lfs | quotes
    faults |= opens & ~((boundaries <<% 1) | carried_boundary)
    faults |= ((closes <<% 1) | carried_close) & ~(boundaries | crs)
    faults |= ((crs <<% 1) | carried_cr) & ~lfs
    faults |= lfs & inside
    carried_inside = u64(0) -% (inside >> 63)
    (carried_boundary, carried_close, carried_cr) = (boundaries >> 63, closes >> 63, crs >> 63)

    separators = (commas | lfs) & ~inside
    store_positions(separators, at + 1, edit starts[cells + 1..cells + 1 + block_size])
    cells += separators.count_ones()
    lines += lfs.count_ones()
  }

  if faults != 0 { none } else { Found { cells, lines, is_ascii: high_bits == 0 } }
}

// Stores the positions of a mask's ones, and after them some that mean nothing. Storing a fixed
// number is cheaper than a loop whose end can't be predicted.
inline fn store_positions(mask: u64, first: Size, edit positions: [Offset]) {
  require first <= max_stretch + 1, positions.size == block_size

  var rest = mask
  for group in 0..block_size by 8 {
    for k in 0..8 {
      positions[group + k] = Offset(first + first_set_bit(rest))
      rest = clear_first_set_bit(rest)
    }

    if rest == 0 { break }
  }
}

// Sets each bit that has an odd number of ones at or below it.
inline fn odd_so_far(mask: u64) -> u64 {
  var odd = mask
  for step in 0..6 { odd ^= odd <<% (1 << step) }
  odd
}

// Returns the text of a cell that's written as valid CSV.
pub fn cell_text(written: [u8]) -> Text {
  text = written.utf8() else panic("a row is checked before its cells are read")
  inside = text.strip_prefix("\"")?.strip_suffix("\"") else return text
  inside.replace("\"\"", "\"")
}
