// The format of running sums, read a byte at a time.

part of running_sums

// The Int that equals a number modulo 2^64.
spec fn wrapped(number: Int) -> Int { (number + (1 << 63)).floor_mod(1 << 64) - (1 << 63) }

// Moves a number up by some digits.
spec fn scaled(number: Int, places: Int) -> Int {
  decreases places

  if places <= 0 { number } else { 256 * scaled(number, places - 1) }
}

// Adds up the first few digits of a row.
spec fn digits_at(bytes: [u8], start: Int, few: Int) -> Int {
  decreases few

  if few <= 0 {
    0
  } else {
    digits_at(bytes, start, few - 1) + Int(bytes.get(start + few - 1) else 0) - bias
  }
}

// Adds up the first few of some numbers, which have at most this many rows of digits.
spec fn sum_at(bytes: [u8], start: Int, few: Int, all: Int, rows: Int) -> Int {
  decreases rows

  if all <= 0 or rows <= 0 { return 0 }
  mask = start + all
  digits_at(bytes, start, few)
    + 256 * sum_at(
      bytes,
      mask + (all + 7) / 8,
      ones_at(bytes, mask, few),
      ones_at(bytes, mask, all),
      rows - 1,
    )
}

// How many bytes those numbers take.
spec fn size_at(bytes: [u8], start: Int, all: Int, rows: Int) -> Int {
  claim result >= 0 and if all <= block_size { result <= (block_size + 8) * max(rows, 0) }
  decreases rows

  if all <= 0 or rows <= 0 { return 0 }
  row = all + (all + 7) / 8
  row + size_at(bytes, start + row, ones_at(bytes, start + all, all), rows - 1)
}

// How many tallies are in a position's block.
spec fn held_at(position: Int, size: Int) -> Int {
  min(size - position / block_size * block_size, block_size)
}

// Where a block has its mask of the counts that aren't 1.
spec fn middle_at(bytes: [u8], start: Int, held: Int) -> Int {
  start + sample_size + size_at(bytes, start + sample_size, held, max_digits)
}

spec fn block_sum(bytes: [u8], start: Int, few: Int, held: Int, measure: Measure) -> Int {
  if measure is :weight {
    return wrapped(
      Int.wrap(bytes.le64(start) else 0) + sum_at(bytes, start + sample_size, few, held, max_digits)
    )
  }

  mask = middle_at(bytes, start, held)
  repeats = sum_at(
    bytes,
    mask + (held + 7) / 8,
    ones_at(bytes, mask, few),
    ones_at(bytes, mask, held),
    max_digits,
  )
  wrapped(short_at(bytes, start + 8) + few + repeats)
}

spec fn block_bytes(bytes: [u8], start: Int, held: Int) -> Int {
  claim if 0 <= held <= block_size { sample_size <= result <= block_reach }

  mask = middle_at(bytes, start, held)
  repeats = mask + (held + 7) / 8
  repeats + size_at(bytes, repeats, ones_at(bytes, mask, held), max_digits) - start
}

proof fn row_is_added(sum: Int, digits: Int, rest: Int, place: Int) {
  require Int.min_value() <= sum <= Int.max_value(),
    -(1 << 14) <= digits <= 1 << 14,
    0 <= place < max_digits
  claim wrapped((sum +% (digits <<% (8 * place))) + scaled(rest, place + 1))
    == wrapped(sum + scaled(digits + 256 * rest, place))
}

// Whether two lists have the same bytes, each from its own start.
spec fn agree(a: [u8], a_start: Int, b: [u8], b_start: Int, size: Int) -> Bool {
  every at in a_start..a_start + size { a.get(at) == b.get(at - a_start + b_start) }
}

proof fn digits_move(a: [u8], a_start: Int, b: [u8], b_start: Int, few: Int) {
  require agree(a, a_start, b, b_start, few)
  claim digits_at(a, a_start, few) == digits_at(b, b_start, few)
  decreases few

  if few > 0 { digits_move(a, a_start, b, b_start, few - 1) }
}

proof fn numbers_move(a: [u8], a_start: Int, b: [u8], b_start: Int, few: Int, all: Int, rows: Int) {
  require 0 <= few <= all, agree(a, a_start, b, b_start, size_at(a, a_start, all, rows))
  claim sum_at(a, a_start, few, all, rows) == sum_at(b, b_start, few, all, rows)
  claim size_at(a, a_start, all, rows) == size_at(b, b_start, all, rows)
  decreases rows

  if all > 0 and rows > 0 {
    (mask, row) = (a_start + all, all + (all + 7) / 8)
    bit_vector.same_ones(a, mask, b, b_start + all, few)
    bit_vector.same_ones(a, mask, b, b_start + all, all)
    numbers_move(
      a,
      a_start + row,
      b,
      b_start + row,
      ones_at(a, mask, few),
      ones_at(a, mask, all),
      rows - 1,
    )
  }
}

proof fn block_sum_moves(a: [u8], a_start: Int, b: [u8], b_start: Int, few: Int, held: Int) {
  require 0 <= few <= held <= block_size,
    agree(a, a_start, b, b_start, block_bytes(a, a_start, held))
  require 0 <= a_start <= a.size - sample_size, 0 <= b_start <= b.size - sample_size
  claim block_bytes(a, a_start, held) == block_bytes(b, b_start, held)
  claim every measure: Measure {
    block_sum(a, a_start, few, held, measure) == block_sum(b, b_start, few, held, measure)
  }

  prove every k in 0..sample_size { a[a_start + k] == b[b_start + k] }

  numbers_move(a, a_start + sample_size, b, b_start + sample_size, few, held, max_digits)
  (a_mask, b_mask) = (middle_at(a, a_start, held), middle_at(b, b_start, held))
  bit_vector.same_ones(a, a_mask, b, b_mask, few)
  bit_vector.same_ones(a, a_mask, b, b_mask, held)
  numbers_move(
    a,
    a_mask + (held + 7) / 8,
    b,
    b_mask + (held + 7) / 8,
    ones_at(a, a_mask, few),
    ones_at(a, a_mask, held),
    max_digits,
  )
}

// A block means the same wherever it's copied to, and whatever follows it.
proof fn block_moves(a: [u8], a_start: Int, b: [u8], b_start: Int, held: Int) {
  require 0 <= held <= block_size, agree(a, a_start, b, b_start, block_bytes(a, a_start, held))
  require 0 <= a_start <= a.size - sample_size, 0 <= b_start <= b.size - sample_size
  claim block_bytes(a, a_start, held) == block_bytes(b, b_start, held) by {
    block_sum_moves(a, a_start, b, b_start, 0, held)
  }

  claim every few in 0..held + 1 {
    every measure: Measure {
      block_sum(a, a_start, few, held, measure) == block_sum(b, b_start, few, held, measure)
    }
  } by {
    block_sum_moves(a, a_start, b, b_start, few, held)
  }
}
