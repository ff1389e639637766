// Finds the cells in a stretch of CSV, 64 bytes at a time.
//
// This takes only regular rows: each on one line, and with as many cells as the header. It gives up
// on anything else, valid or not, and leaves that to the csv library.

part proofs/rows

import masks { bitmask_x64, clear_first_set_bit, first_set_bit }
import ./proofs/marks { is_group, is_left, marked }

// A stretch is short enough to stay in the processor's cache from one pass to the next.
pub const max_stretch = 1 << 15

// Cells are read by whole blocks, so this many bytes have to be readable from a stretch's start.
// Those past its end don't matter. That covers any Offset, so it spares each read a guard.
pub const window_size = (1 << 16) + 2 * block_size

const block_size = 64

// A position in a stretch.
pub type Offset = u16

// Cell number n, counting along each row in turn, is starts[n]..starts[n + 1] - 1.
pub type Rows {
  pub readonly count: Size = 0,
  pub readonly width: Size = 0,
  has_crs: Bool = false,
  masks: Box<Masks> = Box.of(Masks {}),
  starts: List<Offset> = List.filled(max_stretch + 2 * block_size, Offset(0)),
}
  claim @starts.size == max_stretch + 2 * block_size and @starts[0] == 0

pub fn Rows.new() -> Rows { Rows {} }

// The plain way to read CSV, a byte at a time, in which no cell has a line break.
spec type State = starting | bare | quoted | closed | after_cr | refused

spec fn State.after(self, byte: u8) -> State {
  match (self, byte) {
    (:refused, _) | (:quoted, '\n') => :refused
    (:quoted, '"') => :closed
    (:quoted, _) => :quoted
    (_, '\n') => :starting
    (:after_cr, _) => :refused
    (_, ',') => :starting
    (_, '\r') => :after_cr
    (:starting | :closed, '"') => :quoted
    (:closed, _) | (:bare, '"') => :refused
    else => :bare
  }
}

spec fn state_at(text: [u8], end: Int) -> State {
  decreases end

  last = text.get(end - 1) else return :starting
  state_at(text, end - 1).after(last)
}

// Where the commas and LFs are that end a cell, before `end`.
spec fn separators(text: [u8], end: Int) -> List<Int> {
  decreases end

  if end <= 0 { return [] }
  if state_at(text, end) is :starting {
    separators(text, end - 1) + [end - 1]
  } else {
    separators(text, end - 1)
  }
}

// Whether a text is valid CSV, and is this many whole rows of `width` cells.
pub spec fn is_table(text: [u8], count: Int, width: Int) -> Bool {
  ends = separators(text, text.size)
  is_utf8(text)
    and state_at(text, text.size) is :starting
    and ends.size == count * width
    and every row in 0..count {
      every column in 0..width {
        (text.get(ends.get(row * width + column) else -1) == '\n') == (column == width - 1)
      }
    }
}

// Whether this is where a text has a cell, counting along each row in turn. A row's last cell
// leaves out the CR of its line ending.
pub spec fn Cell.is_in(self, text: [u8], number: Int, is_last: Bool) -> Bool {
  ends = separators(text, text.size)
  end = ends.get(number) else return false
  start = (ends.get(number - 1) else -1) + 1
  @start == start
    and @size == end - start - Int(is_last and end > start and text.get(end - 1) == '\r')
}

// Whether these are the rows of a text.
pub spec fn Rows.are_of(self, text: [u8], width: Int) -> Bool {
  @width == width
    and is_table(text, @count, width)
    and are_starts(@starts, separators(text, text.size))
    and (@has_crs or not text.has('\r'))
}

// Reads the whole lines in window[..size]. Returns false unless they're all regular rows.
pub fn Rows.read(edit self, window: [u8], size: Size, width: Size) -> Bool {
  require window.size == window_size, 1 <= size <= max_stretch, window[size - 1] == '\n'
  claim if result { @are_of(window[..size], width) }

  found = @masks.find_starts(window, size, edit @starts) else return false
  if found.cells != found.lines * width { return false }
  if not found.is_ascii and window[..size].utf8() is none { return false }

  // There's a line ending for each row, so if each row ends with one, none is anywhere else.
  spec ends = separators(window[..size], size)
  for row in 0..found.lines {
    if width == 0 or window[Int(@starts[row * width + width]) - 1] != '\n' { return false }
  }

  proof no_other_endings(window[..size], ends, found.lines, width)
  (@count, @width, @has_crs) = (found.lines, width, found.has_crs)
  true
}

// Where a cell is in its stretch, with any quotes that it's written with.
pub data Cell { start: Offset, size: Offset }

pub spec fn Cell.within(self, window: [u8]) -> [u8] {
  window[min(@start, window.size)..min(Int(@start) + @size, window.size)]
}

// Returns each row's cell in one column.
pub fn Rows.cells(self, window: [u8], column: Size) -> List<Cell> {
  require window.size == window_size, column < @width
  claim result.size == @count
  claim every size in 0..window_size {
    if @are_of(window[..size], @width) {
      every row, cell in result {
        cell.is_in(window[..size], row * @width + column, column == @width - 1)
      }
    }
  }

  (starts, width) = (@starts[column..], @width)
  var cells = List.filled_by(@count, row => {
    pair = starts[row * width..][..2]
    Cell { start: pair[0], size: pair[1] - 1 - pair[0] }
  })

  if @has_crs and column == width - 1 {
    for edit cell in cells {
      if cell.size > 0 and window[Int(cell.start) + cell.size - 1] == '\r' { cell.size -= 1 }
    }
  }

  cells
}

const max_blocks = max_stretch / block_size

// For each block of a stretch, masks with a bit for each of its bytes. Blocks count from 1, and
// block 0 stands for what came before.
type Mask = [u64; max_blocks + 1]

const no_bits: Mask = [0; max_blocks + 1]

// `inside` marks an opening quote and all up to the one that closes it. A doubled quote counts as
// closing the cell and opening it again.
type Masks {
  commas: Mask = no_bits,
  lfs: Mask = no_bits,
  crs: Mask = no_bits,
  quotes: Mask = no_bits,
  inside: Mask = no_bits,
}

data Found { cells: Size, lines: Size, has_crs: Bool, is_ascii: Bool }

// Stores the position after each comma and line ending that isn't in quotes, from starts[1] on.
// Returns none if a quote or a CR is out of place, or a line ends in quotes.
//
// It takes several passes, so that most of them can work on eight masks at once.
simd fn Masks.find_starts(edit self, window: [u8], size: Size, edit starts: [Offset]) -> Found? {
  require window.size == window_size, 1 <= size <= max_stretch
  require starts.size == max_stretch + 2 * block_size
  spec text = window[..size]
  proved require starts[0] == 0
  claim starts[0] == 0
  claim if result is some(found) {
    ends = separators(text, size)
    (text[size - 1] != '\n' or state_at(text, size) is :starting)
      and found.cells == ends.size
      and are_starts(starts, ends)
      and (every end in ends { 0 <= end < size })
      and found.lines == ends.count(end => text.get(end) == '\n')
      and (found.has_crs or not text.has('\r'))
      and (not found.is_ascii or is_utf8(text))
  }

  last = size.ceil_div(block_size)
  is_ascii = @mark(window, size)
  @mark_inside(last, proof_only(text))

  var faults = u64(0), crs = u64(0), lines = 0
  for n in 1..last + 1 {
    invariant if faults == 0 {
      every at in 0..(n - 1) * block_size { not is_fault(text, at) }
    }

    invariant if crs == 0 {
      every at in 0..(n - 1) * block_size { text.get(at) != '\r' }
    }

    invariant lines == marked(lf_flags(text), (n - 1) * block_size).size

    found = @faults(n)
    proof block_is_checked(self, text, n, found)
    proof marks.group_counts(@lfs[n], lf_flags(text), (n - 1) * block_size, 64)
    faults |= found
    crs |= @crs[n]
    lines += @lfs[n].count_ones()
  }

  if faults != 0 { return none }
  spec flags = separator_flags(text)
  spec all = marked(flags, flags.size)
  var cells: Size = 0
  for n in 1..last + 1 {
    invariant cells == marked(flags, (n - 1) * block_size).size and cells <= all.size
    invariant starts[0] == 0 and every at in 0..cells { starts[at + 1] == all[at] + 1 }

    mask = (@commas[n] | @lfs[n]) & ~@inside[n]
    proof marks.group_counts(mask, flags, (n - 1) * block_size, 64)
    proof marks.marked_grows(flags, n * block_size, flags.size)
    edit room = starts[cells + 1..][..block_size]
    store_positions(mask, (n - 1) * block_size, edit room, proof_only(flags))
    cells += mask.count_ones()
  }

  proof faultless_is_plain(text, size)
  proof marks.marked_grows(flags, size, flags.size)
  proof marks.marked_grows(lf_flags(text), size, flags.size)
  proof marks.marked_are_listed(flags, size)
  prove every at in size..flags.size {
    not marks.is_marked(flags, at) and not marks.is_marked(lf_flags(text), at)
  }

  prove are_starts(starts, all)
  Found { cells, lines, has_crs: crs != 0, is_ascii }
}

inline fn Masks.mark_inside(edit self, last: Size, text: ProofOnly<List<u8>>) {
  proved require last <= max_blocks and @are_of(text, last)
  claim @are_of(text, last) and every n in 1..last + 1 { marks_inside(@inside[n], text, n) }

  for n in 1..last + 1 { @inside[n] = odd_so_far(@quotes[n]) }

  var is_open = u64(0)
  for n in 1..last + 1 {
    // `is_open` is all ones if the blocks so far end inside quotes.
    invariant is_open == if is_inside(text, (n - 1) * block_size) { u64.max_value() } else { 0 }
    invariant every done in 1..n { marks_inside(@inside[done], text, done) }
    invariant every later in n..last + 1 { is_odd_so_far(@inside[later], @quotes[later]) }

    odd = @inside[n]
    proof flip_marks_inside(odd, is_open, text, n)
    @inside[n] = odd ^ is_open
    is_open ^= u64(0) -% (odd >> 63)
  }
}

// Marks the four bytes that matter to CSV. Returns true only if the stretch is ASCII.
inline fn Masks.mark(edit self, window: [u8], size: Size) -> Bool {
  require window.size == window_size, 1 <= size <= max_stretch
  claim @are_of(window[..size], size.ceil_div(block_size))
  claim if result {
    every byte in window[..size] { byte < 128 }
  }

  last = size.ceil_div(block_size)
  var seen = [u8(0); block_size]
  for n in 1..last + 1 {
    invariant @are_of(window, n - 1)
    invariant every at in 0..(n - 1) * block_size {
      window[at] < 128 or seen[at % block_size] >= 128
    }

    block = window[(n - 1) * block_size..][..block_size]
    @commas[n] = bitmask_x64(k => block[k] == ',')
    @lfs[n] = bitmask_x64(k => block[k] == '\n')
    @crs[n] = bitmask_x64(k => block[k] == '\r')
    @quotes[n] = bitmask_x64(k => block[k] == '"')
    for k in 0..block_size { seen[k] |= block[k] }
  }

  // The stretch comes after a line ending, and what comes after it doesn't count.
  @lfs[0] = u64(1) << 63
  wanted = ~u64(0) >> (last * block_size - size)
  proof end_is_cut(@commas[last], window, size, last, ',')
  proof end_is_cut(@lfs[last], window, size, last, '\n')
  proof end_is_cut(@crs[last], window, size, last, '\r')
  proof end_is_cut(@quotes[last], window, size, last, '"')
  @commas[last] &= wanted
  @lfs[last] &= wanted
  @crs[last] &= wanted
  @quotes[last] &= wanted
  high = bitmask_x64(k => seen[k] >= 128)
  high == 0
}

// Marks each byte that mustn't follow the one before it, and each line ending that's in quotes.
inline fn Masks.faults(self, n: Size) -> u64 {
  require 1 <= n <= max_blocks
  claim if result == 0 {
    every k in 0..64 { not @is_fault(n, k) }
  }

  boundaries = @boundaries(n)
  opens = @quotes[n] & @inside[n]
  after_close = after(@quotes[n] & ~@inside[n], @quotes[n - 1] & ~@inside[n - 1])
  (opens & ~after(boundaries, @boundaries(n - 1)))
    | (after_close & ~(boundaries | @crs[n]))
    | (after(@crs[n], @crs[n - 1]) & ~@lfs[n])
    | (@lfs[n] & @inside[n])
}

inline fn Masks.boundaries(self, n: Size) -> u64 { @commas[n] | @lfs[n] | @quotes[n] }

// Marks the bytes that come just after those of a mask, given also the mask of the block before.
inline fn after(mask: u64, earlier: u64) -> u64 { (mask <<% 1) | (earlier >> 63) }

// Few blocks of a budget have more cells than this.
const usual_separators = 6

// Stores the positions of a mask's ones, and after them some that mean nothing. Storing a fixed
// number is cheaper than a loop whose end can't be predicted.
//
// `first` is where the mask's block starts, and each position is just after its byte.
inline fn store_positions(
  mask: u64,
  first: Size,
  edit positions: [Offset],
  flags: ProofOnly<List<u8>>,
) {
  require first <= max_stretch, positions.size == block_size
  spec all = marked(flags, flags.size)
  spec start = marked(flags, first).size
  spec count = marked(flags, first + 64).size - start
  proved require is_group(mask, flags, first) and 0 <= count <= 64 and start + count <= all.size
  claim every at in 0..count { positions[at] == all[start + at] + 1 }

  var rest = mask
  spec var from = 0
  for k in 0..usual_separators {
    invariant is_left(rest, mask, from)
      and marked(flags, first + from).size == start + min(k, count)
    invariant every done in 0..min(k, count) { positions[done] == all[start + done] + 1 }

    proof marks.next_is_marked(mask, flags, first, rest, from)
    spec from = min(first_set_bit(rest) + 1, 64)
    positions[k] = Offset(first + 1 + first_set_bit(rest))
    rest = clear_first_set_bit(rest)
  }

  var stored = usual_separators
  while stored < block_size and rest != 0 {
    for k in stored..stored + 2 {
      invariant is_left(rest, mask, from)
        and marked(flags, first + from).size == start + min(k, count)
      invariant every done in 0..min(k, count) { positions[done] == all[start + done] + 1 }

      proof marks.next_is_marked(mask, flags, first, rest, from)
      spec from = min(first_set_bit(rest) + 1, 64)
      positions[k] = Offset(first + 1 + first_set_bit(rest))
      rest = clear_first_set_bit(rest)
    }

    stored += 2
  }

  proof marks.next_is_marked(mask, flags, first, rest, from)
}

// Sets each bit that has an odd number of ones at or below it.
inline fn odd_so_far(mask: u64) -> u64 {
  claim is_odd_so_far(result, mask) by bits

  var odd = mask
  for step in 0..6 { odd ^= odd <<% (1 << step) }
  odd
}

// Returns the text of a cell that's written as valid CSV.
pub fn cell_text(written: [u8]) -> Text {
  claim result.bytes == unquoted(written)

  text = written.utf8() else panic("a row is checked before its cells are read")
  inside = text.strip_prefix("\"")?.strip_suffix("\"") else return text
  inside.replace("\"\"", "\"")
}

pub spec fn unquoted(written: [u8]) -> [u8] {
  is_quoted = written.size >= 2 and written[0] == '"' and written[written.size - 1] == '"'
  if is_quoted { written[1..written.size - 1].replace(['"', '"'], ['"']) } else { written }
}

pub proof fn quotes_come_off(text: [u8]) {
  claim unquoted(['"'] + text.replace(['"'], ['"', '"']) + ['"']) == text
}
