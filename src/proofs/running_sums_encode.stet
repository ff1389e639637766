// Why the bytes that `encode` writes read back as the running sums.

part of running_sums

spec fn nonzero(numbers: [Int]) -> List<Int> { numbers.filter(number => number != 0) }

// The numbers that are left once each one's lowest digit is cut off.
spec fn higher(numbers: [Int]) -> List<Int> {
  numbers.map(number => (number + bias).floor_div(256))
}

// The numbers that still have digits after some rows.
spec fn left_after(numbers: [Int], rows: Int) -> List<Int> {
  claim result.size <= numbers.size
  decreases rows

  if rows <= 0 { numbers } else { nonzero(higher(left_after(numbers, rows - 1))) }
}

// How many bytes those rows take.
spec fn size_of(numbers: [Int], rows: Int) -> Int {
  claim result >= 0
  decreases rows

  if rows <= 0 { return 0 }
  size = left_after(numbers, rows - 1).size
  size_of(numbers, rows - 1) + size + (size + 7) / 8
}

proof fn size_grows(numbers: [Int], fewer: Int, more: Int) {
  require fewer <= more
  claim size_of(numbers, fewer) <= size_of(numbers, more)
  decreases more - fewer

  if fewer < more { size_grows(numbers, fewer, more - 1) }
}

proof fn zeros_are_skipped(numbers: [Int], from: Int, to: Int) {
  require 0 <= from <= to <= numbers.size, every at in from..to { numbers[at] == 0 }
  claim nonzero(numbers[..to]) == nonzero(numbers[..from])
  decreases to

  if from < to { zeros_are_skipped(numbers, from, to - 1) }
}

proof fn zeros_add_nothing(numbers: [Int], few: Int) {
  require 0 <= few <= numbers.size

  spec kept = nonzero(numbers[..few]).size
  claim kept <= nonzero(numbers).size and nonzero(numbers)[..kept].sum() == numbers[..few].sum()
}

spec fn marks_nonzero(mask: u64, numbers: [Int]) -> Bool {
  numbers.size <= 64
    and every k in 0..64 { has_bit(mask, k) == (k < numbers.size and numbers[k] != 0) }
}

proof fn mask_counts(mask: u64, numbers: [Int], few: BitCount) {
  require marks_nonzero(mask, numbers)
  claim bits_below(mask, few).count_ones() == nonzero(numbers[..min(few, numbers.size)]).size
  decreases few

  if few > 0 {
    mask_counts(mask, numbers, few - 1)
    bit_vector.one_more_bit(mask, few - 1)
  }
}

spec fn is_mask(bytes: [u8], start: Int, numbers: [Int]) -> Bool {
  every few in 0..numbers.size + 1 { ones_at(bytes, start, few) == nonzero(numbers[..few]).size }
}

proof fn mask_is_stored(bytes: [u8], start: Int, numbers: [Int]) {
  require 0 <= start, start + 8 <= bytes.size, marks_nonzero(bytes.load_le64(start), numbers)
  claim is_mask(bytes, start, numbers)

  prove every few in 0..numbers.size + 1 {
    ones_at(bytes, start, few) == nonzero(numbers[..few]).size
  } by {
    bit_vector.word_has_ones(bytes, start, few)
    mask_counts(bytes.load_le64(start), numbers, few)
  }
}

proof fn mask_stays(before: [u8], after: [u8], start: Int, numbers: [Int]) {
  require is_mask(before, start, numbers),
    agree(before, start, after, start, (numbers.size + 7) / 8)
  claim is_mask(after, start, numbers)
}

spec fn is_row(bytes: [u8], start: Int, numbers: [Int]) -> Bool {
  is_mask(bytes, start + numbers.size, higher(numbers)) and every k in 0..numbers.size {
    Int(bytes.get(start + k) else 0) - bias + 256 * higher(numbers)[k] == numbers[k]
  }
}

proof fn row_stays(before: [u8], after: [u8], start: Int, numbers: [Int]) {
  require is_row(before, start, numbers)
  require agree(before, start, after, start, numbers.size + (numbers.size + 7) / 8)
  claim is_row(after, start, numbers)

  mask_stays(before, after, start + numbers.size, higher(numbers))
}

proof fn row_adds_up(bytes: [u8], start: Int, numbers: [Int], few: Int) {
  require is_row(bytes, start, numbers), 0 <= few <= numbers.size
  claim numbers[..few].sum() == digits_at(bytes, start, few) + 256 * higher(numbers)[..few].sum()
  decreases few

  if few > 0 { row_adds_up(bytes, start, numbers, few - 1) }
}

// Whether the sum of the first few numbers reads back, modulo 2^64, however few they are.
spec fn are_numbers(bytes: [u8], start: Int, numbers: [Int]) -> Bool {
  every few in 0..numbers.size + 1 {
    wrapped(sum_at(bytes, start, few, numbers.size, max_digits)) == wrapped(numbers[..few].sum())
  }
}

proof fn last_row_is_lost(number: Int) { claim wrapped(scaled(number, max_digits)) == wrapped(0) }

proof fn row_is_exact(digits: Int, read: Int, exact: Int, place: Int) {
  require 0 <= place < max_digits, wrapped(scaled(exact - read, place + 1)) == 0
  claim wrapped(scaled(digits + 256 * exact - (digits + 256 * read), place)) == 0

  scale_once(exact - read, place)
}

proof fn scale_once(number: Int, place: Int) {
  require place >= 0
  claim scaled(256 * number, place) == scaled(number, place + 1) and scaled(0, place) == 0
  decreases place

  if place > 0 { scale_once(number, place - 1) }
}

// `rows` were written, and this is about those from `place` on.
proof fn rows_add_up(bytes: [u8], start: Int, numbers: [Int], rows: Int, place: Int, few: Int) {
  spec left = left_after(numbers, place)
  spec at = start + size_of(numbers, place)

  require 0 <= place <= rows <= max_digits,
    rows == max_digits or left_after(numbers, rows).size == 0
  require every done in 0..rows {
    is_row(bytes, start + size_of(numbers, done), left_after(numbers, done))
  }

  require 0 <= few <= left.size

  claim wrapped(
    scaled(left[..few].sum() - sum_at(bytes, at, few, left.size, max_digits - place), place)
  ) == 0
  claim size_at(bytes, at, left.size, max_digits - place)
    == size_of(numbers, rows) - size_of(numbers, place)

  decreases rows - place

  scale_once(0, place)
  if place == rows {
    last_row_is_lost(left[..few].sum())
  } else {
    (high, next) = (higher(left), left_after(numbers, place + 1))
    longer = nonzero(high[..few]).size
    zeros_add_nothing(high, few)
    rows_add_up(bytes, start, numbers, rows, place + 1, longer)
    row_adds_up(bytes, at, left, few)
    prove ones_at(bytes, at + left.size, few) == longer
    prove ones_at(bytes, at + left.size, left.size) == next.size

    read =
      sum_at(bytes, start + size_of(numbers, place + 1), longer, next.size, max_digits - place - 1)
    row_is_exact(digits_at(bytes, at, few), read, high[..few].sum(), place)
  }
}

proof fn rows_are_numbers(bytes: [u8], start: Int, numbers: [Int], rows: Int) {
  require 0 <= rows <= max_digits, rows == max_digits or left_after(numbers, rows).size == 0
  require every done in 0..rows {
    is_row(bytes, start + size_of(numbers, done), left_after(numbers, done))
  }

  claim are_numbers(bytes, start, numbers)
  claim size_at(bytes, start, numbers.size, max_digits) == size_of(numbers, rows)

  rows_add_up(bytes, start, numbers, rows, 0, 0)
  prove every few in 0..numbers.size + 1 {
    wrapped(sum_at(bytes, start, few, numbers.size, max_digits)) == wrapped(numbers[..few].sum())
  } by {
    rows_add_up(bytes, start, numbers, rows, 0, few)
  }
}

proof fn numbers_stay(before: [u8], after: [u8], start: Int, numbers: [Int]) {
  spec size = size_at(before, start, numbers.size, max_digits)

  require are_numbers(before, start, numbers), agree(before, start, after, start, size)

  claim are_numbers(after, start, numbers)
    and size_at(after, start, numbers.size, max_digits) == size

  numbers_move(before, start, after, start, 0, numbers.size, max_digits)
  prove every few in 0..numbers.size + 1 {
    sum_at(after, start, few, numbers.size, max_digits)
      == sum_at(before, start, few, numbers.size, max_digits)
  } by {
    numbers_move(before, start, after, start, few, numbers.size, max_digits)
  }
}

spec fn weights_of(block: [Tally]) -> List<Int> { block.map(tally => tally.weight) }

spec fn repeats_of(block: [Tally]) -> List<Int> { block.map(tally => tally.count - 1) }

spec fn fits(sample: Tally, block: [Tally], few: Int) -> Bool {
  0 <= few <= block.size
    and Int.min_value() <= sample.count + sum_of(block[..few], :count) <= Int.max_value()
    and Int.min_value() <= sample.weight + sum_of(block[..few], :weight) <= Int.max_value()
}

spec fn is_block(bytes: [u8], start: Int, sample: Tally, block: [Tally]) -> Bool {
  every few in 0..block.size + 1 {
    every measure: Measure {
      block_sum(bytes, start, few, block.size, measure)
        == sample.of(measure) + sum_of(block[..few], measure)
    }
  }
}

proof fn columns_add_up(block: [Tally], few: Int) {
  require 0 <= few <= block.size
  claim weights_of(block)[..few].sum() == sum_of(block[..few], :weight)
  claim repeats_of(block)[..few].sum() + few == sum_of(block[..few], :count)
  decreases few

  if few > 0 { columns_add_up(block, few - 1) }
}

proof fn parts_make_block(bytes: [u8], sample: Tally, block: [Tally]) {
  spec (held, repeats) = (block.size, repeats_of(block))
  spec middle = middle_at(bytes, 0, held)

  require bytes.size >= sample_size, every few in 0..held + 1 { fits(sample, block, few) }
  require Int.wrap(bytes.load_le64(0)) == sample.weight, short_at(bytes, 8) == sample.count
  require are_numbers(bytes, sample_size, weights_of(block)), is_mask(bytes, middle, repeats)
  require are_numbers(bytes, middle + (held + 7) / 8, nonzero(repeats))

  claim is_block(bytes, 0, sample, block) and ones_at(bytes, middle, held) == nonzero(repeats).size

  prove every few in 0..held + 1 {
    block_sum(bytes, 0, few, held, :weight) == sample.weight + sum_of(block[..few], :weight)
  } by {
    columns_add_up(block, few)
  }

  prove every few in 0..held + 1 {
    block_sum(bytes, 0, few, held, :count) == sample.count + sum_of(block[..few], :count)
  } by {
    columns_add_up(block, few)
    zeros_add_nothing(repeats, few)
    prove ones_at(bytes, middle, few) == nonzero(repeats[..few]).size
  }
}

// Whether a block's pointer leads to the running sums for its positions.
spec fn has_block(bytes: [u8], tallies: [Tally], number: Int) -> Bool {
  opaque

  (first, start) = (number * block_size, short_at(bytes, number * short_size))
  held = min(tallies.size - first, block_size)
  0 <= first <= tallies.size
    and start >= (tallies.size / block_size + 1) * short_size
    and start + block_bytes(bytes, start, held) <= bytes.size
    and every few in 0..held + 1 {
      every measure: Measure {
        block_sum(bytes, start, few, held, measure) == sum_of(tallies[..first + few], measure)
      }
    }
}

proof fn block_is_added(
  packed: [u8],
  bytes: [u8],
  start: Int,
  sample: Tally,
  tallies: [Tally],
  number: Int,
) {
  spec first = number * block_size
  spec held = min(tallies.size - first, block_size)
  spec size = block_bytes(packed, 0, held)

  require 0 <= first <= tallies.size, is_block(packed, 0, sample, tallies[first..first + held])
  require every measure: Measure { sample.of(measure) == sum_of(tallies[..first], measure) }
  require start == short_at(bytes, number * short_size),
    start >= (tallies.size / block_size + 1) * short_size
  require size <= packed.size, bytes.size == start + size, bytes[start..] == packed[..size]

  claim has_block(bytes, tallies, number)

  block_moves(packed, 0, bytes, start, held)
  prove every few in 0..held + 1 {
    every measure: Measure {
      block_sum(bytes, start, few, held, measure) == sum_of(tallies[..first + few], measure)
    }
  }
}

proof fn block_stays(before: [u8], after: [u8], tallies: [Tally], number: Int, later: Int) {
  require has_block(before, tallies, number),
    number < later <= tallies.size / block_size,
    before.size <= after.size
  require every at in 0..before.size {
    later * short_size <= at < (later + 1) * short_size or after[at] == before[at]
  }

  claim has_block(after, tallies, number)

  start = short_at(before, number * short_size)
  block_moves(before, start, after, start, min(tallies.size - number * block_size, block_size))
}

proof fn blocks_are_sums(bytes: [u8], tallies: [Tally]) {
  require every number in 0..tallies.size / block_size + 1 { has_block(bytes, tallies, number) }
  claim are_sums(bytes, tallies)
}
