// Finds the cells in a stretch of CSV, 64 bytes at a time.
//
// This takes only regular rows: each on one line, and with as many cells as the header. It gives up
// on anything else, valid or not, and leaves that to the csv library.

part proofs/rows

import masks { bitmask_x64, clear_first_set_bit, first_set_bit }

// A stretch is short enough to stay in the processor's cache from one pass to the next.
pub const max_stretch = 1 << 15

// Cells are read by whole blocks, so this many bytes have to be readable from a stretch's start.
// Those past its end don't matter. That covers any Offset, so it spares each read a guard.
pub const window_size = (1 << 16) + 2 * block_size

const block_size = 64

// A position in a stretch.
pub type Offset = u16

// Cell number n, counting along each row in turn, is starts[n]..starts[n + 1] - 1.
pub type Rows {
  pub readonly count: Size = 0,
  width: Size = 0,
  has_crs: Bool = false,
  masks: Box<Masks> = Box.of(Masks {}),
  starts: List<Offset> = List.filled(max_stretch + 2 * block_size, Offset(0)),
}

pub fn Rows.new() -> Rows { Rows {} }

// Reads the whole lines in window[..size]. Returns false unless they're all regular rows.
pub fn Rows.read(edit self, window: [u8], size: Size, width: Size) -> Bool {
  require window.size == window_size, 1 <= size <= max_stretch, window[size - 1] == '\n'

  found = @masks.find_starts(window, size, edit @starts) else return false
  if found.cells != found.lines * width { return false }
  if not found.is_ascii and window[..size].utf8() is none { return false }

  // There's a line ending for each row, so if each row ends with one, none is anywhere else.
  for last in width..=found.cells by width {
    if window[Int(@starts[last]) - 1] != '\n' { return false }
  }

  (@count, @width, @has_crs) = (found.lines, width, found.has_crs)
  true
}

// Where a cell is in its stretch, with any quotes that it's written with.
pub data Cell { start: Offset, size: Offset }

pub spec fn Cell.within(self, window: [u8]) -> [u8] {
  window[min(@start, window.size)..min(Int(@start) + @size, window.size)]
}

// Returns each row's cell in one column.
pub fn Rows.cells(self, window: [u8], column: Size) -> List<Cell> {
  require window.size == window_size, column < @width

  (starts, width) = (@starts[column..], @width)
  var cells = List.filled_by(@count, row => {
    pair = starts[row * width..][..2]
    Cell { start: pair[0], size: pair[1] - 1 - pair[0] }
  })

  if @has_crs and column == width - 1 {
    for edit cell in cells {
      if cell.size > 0 and window[Int(cell.start) + cell.size - 1] == '\r' { cell.size -= 1 }
    }
  }

  cells
}

const max_blocks = max_stretch / block_size

// For each block of a stretch, masks with a bit for each of its bytes. Blocks count from 1, and
// block 0 stands for what came before.
type Mask = [u64; max_blocks + 1]

const no_bits: Mask = [0; max_blocks + 1]

// `inside` marks an opening quote and all up to the one that closes it. A doubled quote counts as
// closing the cell and opening it again.
type Masks {
  commas: Mask = no_bits,
  lfs: Mask = no_bits,
  crs: Mask = no_bits,
  quotes: Mask = no_bits,
  inside: Mask = no_bits,
}

data Found { cells: Size, lines: Size, has_crs: Bool, is_ascii: Bool }

// Stores the position after each comma and line ending that isn't in quotes, from starts[1] on.
// Returns none if a quote or a CR is out of place, or a line ends in quotes.
//
// It takes several passes, so that most of them can work on eight masks at once.
simd fn Masks.find_starts(edit self, window: [u8], size: Size, edit starts: [Offset]) -> Found? {
  require window.size == window_size, 1 <= size <= max_stretch
  require starts.size == max_stretch + 2 * block_size

  last = size.ceil_div(block_size)
  is_ascii = @mark(window, size)
  for n in 1..=last { @inside[n] = odd_so_far(@quotes[n]) }
  var is_open = u64(0)
  for n in 1..=last {
    odd = @inside[n]
    @inside[n] = odd ^ is_open
    is_open ^= u64(0) -% (odd >> 63)
  }

  var faults = u64(0), crs = u64(0), lines = 0
  for n in 1..=last {
    faults |= @faults(n)
    crs |= @crs[n]
    lines += @lfs[n].count_ones()
  }

  if faults != 0 { return none }
  var cells: Size = 0
  for n in 1..=last {
    separators = (@commas[n] | @lfs[n]) & ~@inside[n]
    store_positions(separators, (n - 1) * block_size + 1, edit starts[cells + 1..][..block_size])
    cells += separators.count_ones()
  }

  Found { cells, lines, has_crs: crs != 0, is_ascii }
}

// Marks the four bytes that matter to CSV. Returns true only if the stretch is ASCII.
inline fn Masks.mark(edit self, window: [u8], size: Size) -> Bool {
  require window.size == window_size, 1 <= size <= max_stretch

  last = size.ceil_div(block_size)
  var seen = [u8(0); block_size]
  for n in 1..=last {
    block = window[(n - 1) * block_size..][..block_size]
    @commas[n] = bitmask_x64(k => block[k] == ',')
    @lfs[n] = bitmask_x64(k => block[k] == '\n')
    @crs[n] = bitmask_x64(k => block[k] == '\r')
    @quotes[n] = bitmask_x64(k => block[k] == '"')
    for k in 0..block_size { seen[k] |= block[k] }
  }

  // The stretch comes after a line ending, and what comes after it doesn't count.
  @lfs[0] = u64(1) << 63
  wanted = ~u64(0) >> (last * block_size - size)
  @commas[last] &= wanted
  @lfs[last] &= wanted
  @crs[last] &= wanted
  @quotes[last] &= wanted
  bitmask_x64(k => seen[k] >= 128) == 0
}

// Marks each byte that mustn't follow the one before it, and each line ending that's in quotes.
inline fn Masks.faults(self, n: Size) -> u64 {
  require 1 <= n <= max_blocks

  boundaries = @boundaries(n)
  opens = @quotes[n] & @inside[n]
  after_close = after(@quotes[n] & ~@inside[n], @quotes[n - 1] & ~@inside[n - 1])
  (opens & ~after(boundaries, @boundaries(n - 1)))
    | (after_close & ~(boundaries | @crs[n]))
    | (after(@crs[n], @crs[n - 1]) & ~@lfs[n])
    | (@lfs[n] & @inside[n])
}

inline fn Masks.boundaries(self, n: Size) -> u64 { @commas[n] | @lfs[n] | @quotes[n] }

// Marks the bytes that come just after those of a mask, given also the mask of the block before.
inline fn after(mask: u64, earlier: u64) -> u64 { (mask <<% 1) | (earlier >> 63) }

// Few blocks of a budget have more cells than this.
const usual_separators = 6

// Stores the positions of a mask's ones, and after them some that mean nothing. Storing a fixed
// number is cheaper than a loop whose end can't be predicted.
inline fn store_positions(mask: u64, first: Size, edit positions: [Offset]) {
  require first <= max_stretch + 1, positions.size == block_size

  var rest = mask
  for k in 0..usual_separators {
    positions[k] = Offset(first + first_set_bit(rest))
    rest = clear_first_set_bit(rest)
  }

  for group in usual_separators..block_size by 2 {
    if rest == 0 { break }
    for k in 0..2 {
      positions[group + k] = Offset(first + first_set_bit(rest))
      rest = clear_first_set_bit(rest)
    }
  }
}

// Sets each bit that has an odd number of ones at or below it.
inline fn odd_so_far(mask: u64) -> u64 {
  var odd = mask
  for step in 0..6 { odd ^= odd <<% (1 << step) }
  odd
}

// Returns the text of a cell that's written as valid CSV.
pub fn cell_text(written: [u8]) -> Text {
  claim result.bytes == unquoted(written)

  text = written.utf8() else panic("a row is checked before its cells are read")
  inside = text.strip_prefix("\"")?.strip_suffix("\"") else return text
  inside.replace("\"\"", "\"")
}

pub spec fn unquoted(written: [u8]) -> [u8] {
  is_quoted = written.size >= 2 and written[0] == '"' and written[written.size - 1] == '"'
  if is_quoted { written[1..written.size - 1].replace(['"', '"'], ['"']) } else { written }
}

pub proof fn quotes_come_off(text: [u8]) {
  claim unquoted(['"'] + text.replace(['"'], ['"', '"']) + ['"']) == text

  doubling_is_undone(text)
}
