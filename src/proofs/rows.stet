// Why the masks find the cells that reading a byte at a time does.

part of rows

spec fn marks_byte(mask: u64, text: [u8], n: Int, byte: u8) -> Bool {
  every k in 0..64 {
    has_bit(mask, k) == (text.get((n - 1) * block_size + k) == byte)
  }
}

spec fn Masks.has_block(self, text: [u8], n: Int) -> Bool {
  1 <= n <= max_blocks
    and marks_byte(@commas[n], text, n, ',')
    and marks_byte(@lfs[n], text, n, '\n')
    and marks_byte(@crs[n], text, n, '\r')
    and marks_byte(@quotes[n], text, n, '"')
}

spec fn Masks.are_of(self, text: [u8], last: Int) -> Bool {
  every n in 1..last + 1 { @has_block(text, n) }
}

proof fn end_is_cut(mask: u64, window: [u8], size: Int, last: Int, byte: u8) {
  require marks_byte(mask, window, last, byte),
    0 <= (last - 1) * block_size < size <= last * block_size <= window.size

  spec cut = mask & (~u64(0) >> (last * block_size - size))
  claim marks_byte(cut, window[..size], last, byte)
}

// Whether there's an odd number of quotes before `end`.
spec fn is_inside(text: [u8], end: Int) -> Bool {
  decreases end

  end > 0 and is_inside(text, end - 1) != (text.get(end - 1) == '"')
}

spec fn marks_inside(mask: u64, text: [u8], n: Int) -> Bool {
  every k in 0..64 {
    has_bit(mask, k) == is_inside(text, (n - 1) * block_size + k + 1)
  }
}

spec fn is_odd_so_far(odd: u64, mask: u64) -> Bool { odd ^ (odd <<% 1) == mask }

proof fn flip_marks_inside(odd: u64, is_open: u64, text: [u8], n: Int) {
  spec first = (n - 1) * block_size

  require is_open == if is_inside(text, first) { u64.max_value() } else { 0 }
  require every k in 0..64 {
    is_inside(text, first + k + 1) == (has_bit(odd, k) != is_inside(text, first))
  }

  claim marks_inside(odd ^ is_open, text, n)
  claim is_open ^ (u64(0) -% (odd >> 63))
    == if is_inside(text, first + 64) { u64.max_value() } else { 0 }
}

// Whether a byte mustn't follow the one before it, or is a line ending in quotes.
spec fn is_fault(text: [u8], at: Int) -> Bool {
  byte = text.get(at) else return false
  before = text.get(at - 1) else return false
  (byte == '"' and not is_inside(text, at) and before is not (',' | '\n' | '"'))
    or (before == '"' and not is_inside(text, at) and byte is not (',' | '\n' | '"' | '\r'))
    or (before == '\r' and byte != '\n')
    or (byte == '\n' and is_inside(text, at))
}

// The bit before a block's first is the last of the block before.
spec fn bit_before(mask: u64, earlier: u64, k: Int) -> Bool {
  if k == 0 { has_bit(earlier, 63) } else { has_bit(mask, k - 1) }
}

spec fn Masks.is_fault(self, n: Int, k: Int) -> Bool {
  require 1 <= n <= max_blocks

  (comma, lf, cr) = (has_bit(@commas[n], k), has_bit(@lfs[n], k), has_bit(@crs[n], k))
  (quote, inside) = (has_bit(@quotes[n], k), has_bit(@inside[n], k))
  after_quote = bit_before(@quotes[n], @quotes[n - 1], k)
  after_boundary =
    after_quote or bit_before(@commas[n], @commas[n - 1], k) or bit_before(@lfs[n], @lfs[n - 1], k)
  (quote and inside and not after_boundary)
    or (after_quote
      and not bit_before(@inside[n], @inside[n - 1], k)
      and not (comma or lf or quote or cr))
    or (bit_before(@crs[n], @crs[n - 1], k) and not lf)
    or (lf and inside)
}

spec fn padded_size(text: [u8]) -> Int { (text.size + block_size - 1) / block_size * block_size }

spec fn lf_flags(text: [u8]) -> List<u8> {
  range_list(0, padded_size(text)).map(at => if text.get(at) == '\n' { u8(1) } else { 0 })
}

spec fn is_separator(text: [u8], at: Int) -> Bool {
  (text.get(at) == ',' or text.get(at) == '\n') and not is_inside(text, at + 1)
}

spec fn separator_flags(text: [u8]) -> List<u8> {
  range_list(0, padded_size(text)).map(at => if is_separator(text, at) { u8(1) } else { 0 })
}

spec fn Masks.has_all(self, text: [u8]) -> Bool {
  every n in 1..padded_size(text) / block_size + 1 {
    @has_block(text, n) and marks_inside(@inside[n], text, n)
  }
}

proof fn fault_is_marked(masks: Masks, text: [u8], n: Int, k: Int) {
  require masks.has_all(text), 1 <= n <= padded_size(text) / block_size, 0 <= k < 64
  require is_fault(text, (n - 1) * block_size + k)
  claim masks.is_fault(n, k)
}

proof fn block_is_checked(masks: Masks, text: [u8], n: Int, faults: u64) {
  spec first = (n - 1) * block_size

  require masks.has_all(text), 1 <= n <= padded_size(text) / block_size, n <= max_blocks
  require if faults == 0 {
    every k in 0..64 { not masks.is_fault(n, k) }
  }

  claim every at in first..first + 64 { faults != 0 or not is_fault(text, at) } by {
    if is_fault(text, at) { fault_is_marked(masks, text, n, at - first) }
  }

  claim every at in first..first + 64 { masks.crs[n] != 0 or text.get(at) != '\r' }

  claim is_group(masks.lfs[n], lf_flags(text), first)
}

// Without a fault, the state follows from the quotes so far and the last byte.
spec fn guessed_state(text: [u8], end: Int) -> State {
  if is_inside(text, end) { return :quoted }
  match text.get(end - 1) else '\n' {
    ',' | '\n' => :starting
    '"' => :closed
    '\r' => :after_cr
    else => :bare
  }
}

proof fn faultless_is_plain(text: [u8], end: Int) {
  require 0 <= end <= text.size, every at in 0..end { not is_fault(text, at) }
  claim state_at(text, end) == guessed_state(text, end)
  claim end == 0 or text[end - 1] != '\n' or state_at(text, end) is :starting
  claim separators(text, end) == marked(separator_flags(text), end)
  claim separators(text, end).count(at => text.get(at) == '\n') == marked(lf_flags(text), end).size
  decreases end

  if end > 0 { faultless_is_plain(text, end - 1) }
}

spec fn are_starts(starts: [Offset], ends: [Int]) -> Bool {
  ends.size < starts.size and starts[0] == 0 and every at, end in ends { starts[at + 1] == end + 1 }
}

spec fn ends_line(text: [u8], ends: [Int], number: Int) -> Bool {
  text.get(ends.get(number) else -1) == '\n'
}

spec fn lines_before(text: [u8], ends: [Int], number: Int) -> Int {
  decreases number

  if number <= 0 {
    0
  } else {
    lines_before(text, ends, number - 1) + Int(ends_line(text, ends, number - 1))
  }
}

proof fn lines_are_counted(text: [u8], ends: [Int], number: Int) {
  require 0 <= number <= ends.size
  claim lines_before(text, ends, number) == ends[..number].count(end => text.get(end) == '\n')
  decreases number

  if number > 0 { lines_are_counted(text, ends, number - 1) }
}

proof fn lines_grow(text: [u8], ends: [Int], from: Int, to: Int) {
  require from <= to
  claim lines_before(text, ends, from) <= lines_before(text, ends, to)
  decreases to - from

  if from < to { lines_grow(text, ends, from, to - 1) }
}

proof fn each_row_has_a_line(text: [u8], ends: [Int], width: Int, from: Int, to: Int) {
  require 0 <= from <= to,
    width >= 1,
    every row in from..to { ends_line(text, ends, row * width + width - 1) }
  claim lines_before(text, ends, to * width) >= lines_before(text, ends, from * width) + to - from
  decreases to

  if from < to {
    each_row_has_a_line(text, ends, width, from, to - 1)
    prove ends_line(text, ends, (to - 1) * width + width - 1)
  }
}

proof fn no_other_endings(text: [u8], ends: [Int], count: Int, width: Int) {
  require count >= 0,
    width >= 0,
    ends.size == count * width,
    count == ends.count(end => text.get(end) == '\n')
  require every row in 0..count { ends_line(text, ends, row * width + width - 1) }
  claim every row in 0..count {
    every column in 0..width {
      ends_line(text, ends, row * width + column) == (column == width - 1)
    }
  } by {
    lines_are_counted(text, ends, ends.size)
    each_row_has_a_line(text, ends, width, 0, row)
    each_row_has_a_line(text, ends, width, row + 1, count)
    lines_grow(text, ends, row * width, row * width + column)
    if column < width - 1 {
      lines_grow(text, ends, row * width + column + 1, row * width + width - 1)
    }
  }
}
