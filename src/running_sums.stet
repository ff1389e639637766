// The running sums of a list of tallies, kept as bytes. Any of them comes from two short reads.
//
// The sums are sampled at the start of each block of 64 tallies. The tallies themselves follow, in
// as few bytes as each one needs, since an index's size decides how long it takes to check.
//
// They're written in base 256, with digits from -128 to 127, so a refund needs no sign. A block has
// all the lowest digits in a row, then a mask of the numbers that have another digit, then a row of
// those digits, and so on. The sum of the first few numbers is then the sum of a few short rows.
//
//     sums    = the position of each block, in 6 bytes, and then the blocks
//     block   = the sample's weight in 8 bytes and count in 6, the weights,
//               a mask of the counts that aren't 1, and those counts less 1
//     numbers = a row of digits, a mask, and the numbers that are left, if any are
//
// There's always a block for the position at the list's end, even if that leaves it with no
// tallies.

part proofs/running_sums, proofs/running_sums_encode

import masks { bitmask_x64, clear_first_set_bit, first_set_bit }
import ./bit_vector { BitCount, bits_below, is_read_from, ones_at }
import ./tally { Measure, Tally, sum_of }

const block_size = 64
const short_size = 6
const sample_size = 8 + short_size
const max_digits = 8

// What fits in `short_size` bytes.
type Short = Int where 0 <= it < 1 << 48

// A digit is stored with this added to it.
const bias = 128

// Reads go by whole words and rows, so they may reach this far from where they start.
pub const pointer_reach = 8
pub const block_reach = sample_size + (2 * max_digits + 1) * (block_size + 8)

// Whether every running sum of these tallies reads back.
pub spec fn are_sums(saved: [u8], tallies: [Tally]) -> Bool {
  every position in 0..tallies.size + 1 {
    is_readable(saved, position, tallies.size) and every measure: Measure {
      sum_in(saved, position, tallies.size, measure) == sum_of(tallies[..position], measure)
    }
  }
}

// Every count has to be at least 1, and the sum of every run of the weights has to fit in an Int.
pub simd fn encode(tallies: [Tally]) -> List<u8> {
  claim are_sums(result, tallies)

  block_count = tallies.size / block_size + 1
  var out = List.filled(block_count * short_size, u8(0)), sum = Tally {}
  out.reserve(block_count * sample_size + 5 * tallies.size)
  var packed = [u8(0); block_reach], weights = [0; block_size], repeats = [0; block_size]
  for number in 0..block_count {
    invariant every measure: Measure {
      sum.of(measure) == sum_of(tallies[..min(number * block_size, tallies.size)], measure)
    }

    block = tallies[number * block_size..].first_items(block_size)
    spec (before, sample) = (out, sum)
    end = pack_block(block, edit sum, edit weights, edit repeats, edit packed)
    start = out.size
    put_short(edit out, number * short_size, Short(start))
    out.extend(packed[..end])
    proof block_is_added(packed, out, start, sample, tallies, number)
    prove every done in 0..number { has_block(out, tallies, done) } by {
      block_stays(before, out, tallies, done, number)
    }
  }

  proof blocks_are_sums(out, tallies)
  out
}

inline fn put_short(edit out: [u8], at: Size, number: Short) {
  claim at + short_size <= out.size and short_at(out, at) == number
  claim every other in 0..out.size {
    at <= other < at + short_size or out[other] == (old out)[other]
  }

  out.store_le32(at, u32.wrap(number))
  out.store_le16(at + 4, u16.wrap(number >> 32))
}

// Writes a block whose sample is `sum`, and adds the block to that. Returns the block's size.
// `weights` and `repeats` are room to work in.
inline fn pack_block(
  block: [Tally],
  edit sum: Tally,
  edit weights: [Int; block_size],
  edit repeats: [Int; block_size],
  edit packed: [u8],
) -> Size {
  require block.size <= block_size, packed.size == block_reach
  claim every measure: Measure {
    sum.of(measure) == (old sum).of(measure) + sum_of(block, measure)
  }

  claim result == block_bytes(packed, 0, block.size) and is_block(packed, 0, old sum, block)

  packed.store_le64(0, u64.wrap(sum.weight))
  put_short(edit packed, 8, Short(sum.count))
  for at, tally in block {
    invariant every measure: Measure {
      sum.of(measure) == (old sum).of(measure) + sum_of(block[..at], measure)
    }

    invariant every few in 0..at + 1 { fits(old sum, block, few) }

    sum = sum.plus(tally)
    (weights[at], repeats[at]) = (tally.weight, tally.count - 1)
  }

  spec (amounts, extras) = (weights[..block.size], repeats[..block.size])
  prove amounts == weights_of(block) and extras == repeats_of(block)
  middle = pack(edit weights, block.size, edit packed, sample_size)
  spec with_weights = packed[..]
  repeated = keep_nonzero(edit repeats, block.size)
  packed.store_le64(middle, repeated)
  proof mask_is_stored(packed, middle, extras)
  spec with_mask = packed[..]
  end = pack(edit repeats, repeated.count_ones(), edit packed, middle + mask_size(block.size))
  proof numbers_stay(with_weights, packed, sample_size, amounts)
  proof mask_stays(with_mask, packed, middle, extras)
  prove Int.wrap(packed.load_le64(0)) == (old sum).weight and short_at(packed, 8) == (old sum).count
  proof parts_make_block(packed, old sum, block)
  end
}

// Writes the first `count` numbers from `start`, uses them up, and returns where they end.
inline fn pack(
  edit numbers: [Int; block_size],
  count: BitCount,
  edit packed: [u8],
  start: Size,
) -> Size {
  spec given = (old numbers)[..count]
  claim are_numbers(packed, start, given)
    and result == start + size_at(packed, start, count, max_digits)
  claim every at in 0..min(start, packed.size) { packed[at] == (old packed)[at] }

  var end = start, size: BitCount = count
  spec var rows = 0
  for place in 0..max_digits {
    invariant rows == place
      and numbers[..size] == left_after(given, rows)
      and end == start + size_of(given, rows)

    if size == 0 { break }
    spec before = packed[..]
    longer = put_row(edit numbers, size, edit packed, end)
    prove every done in 0..rows {
      is_row(packed, start + size_of(given, done), left_after(given, done))
    } by {
      size_grows(given, done + 1, rows)
      row_stays(before, packed, start + size_of(given, done), left_after(given, done))
    }

    (end, size) = (end + size + mask_size(size), longer)
    spec rows += 1
  }

  proof rows_are_numbers(packed, start, given, rows)
  end
}

// Writes the lowest digits and their mask, and leaves the numbers that have more. Returns how many.
inline fn put_row(
  edit numbers: [Int; block_size],
  size: BitCount,
  edit packed: [u8],
  start: Size,
) -> BitCount {
  spec given = (old numbers)[..size]
  claim is_row(packed, start, given) and numbers[..result] == nonzero(higher(given))
  claim every at in 0..min(start, packed.size) { packed[at] == (old packed)[at] }

  // A whole row is quicker than part of one, and what comes next overwrites the excess.
  edit row = packed[start..start + block_size + 8]
  for k in 0..block_size { (row[k], numbers[k]) = cut_digit(numbers[k]) }
  prove numbers[..size] == higher(given)
  longer = keep_nonzero(edit numbers, size)
  row.store_le64(size, longer)
  proof mask_is_stored(packed, start + size, higher(given))
  longer.count_ones()
}

// Of the first `count` numbers, moves those that aren't zero to the front. Returns a mask of them.
inline fn keep_nonzero(edit numbers: [Int; block_size], count: BitCount) -> u64 {
  spec given = (old numbers)[..count]
  claim marks_nonzero(result, given) and numbers[..result.count_ones()] == nonzero(given)

  kept = bits_below(bitmask_x64(k => numbers[k] != 0), count)
  prove marks_nonzero(kept, given)
  proof mask_counts(kept, given, 64)
  var rest = kept
  spec var from = 0
  for to in 0..kept.count_ones() {
    invariant to <= from <= count and numbers[..to] == nonzero(given[..from])
    invariant every later in from..count { numbers[later] == given[later] }
    invariant every k in 0..64 { has_bit(rest, k) == (k >= from and has_bit(kept, k)) }

    proof zero_has_no_bits()
    prove rest != 0 by {
      if rest == 0 { zeros_are_skipped(given, from, count) }
    }

    spec next = first_set_bit(rest)
    proof zeros_are_skipped(given, from, next)
    prove nonzero(given[..next + 1]) == nonzero(given[..next]) + [given[next]]
    numbers[to] = numbers[first_set_bit(rest)]
    rest = clear_first_set_bit(rest)
    spec from = next + 1
  }

  prove nonzero(given) == nonzero(given[..from]) + nonzero(given[from..])
  kept
}

// Returns a number's lowest digit, as it's stored, and the number that its other digits make.
inline fn cut_digit(number: Int) -> (u8, Int) {
  claim Int(result.0) - bias + 256 * result.1 == number

  (u8.wrap(number) ^ bias, (number >> 8) + ((number >> 7) & 1))
}

// Returns where to find the start of a position's block.
pub fn pointer_start(position: Size) -> Size { position / block_size * short_size }

pub inline fn block_start(pointer: [u8]) -> Size {
  claim result == short_at(pointer, 0)

  load_short(pointer, 0)
}

pub spec fn short_at(bytes: [u8], at: Int) -> Int {
  claim 0 <= result < 1 << 48

  Int(bytes.le32(at) else 0) + (1 << 32) * Int(bytes.le16(at + 4) else 0)
}

// The plain way to read the sum of the tallies before a position, in a saved list of `size`.
pub spec fn sum_in(saved: [u8], position: Int, size: Int, measure: Measure) -> Int {
  opaque

  if position == 0 { return 0 }
  block_sum(
    saved,
    pointer_in(saved, position),
    position % block_size,
    held_at(position, size),
    measure,
  )
}

// Whether `sum_in` needs no bytes past the list's end.
pub spec fn is_readable(saved: [u8], position: Int, size: Int) -> Bool {
  start = pointer_in(saved, position)
  position / block_size * short_size + short_size <= saved.size
    and start + block_bytes(saved, start, held_at(position, size)) <= saved.size
}

pub spec fn pointer_in(saved: [u8], position: Int) -> Int {
  short_at(saved, position / block_size * short_size)
}

// Returns the sum of the tallies before a position, in a list of `size`.
pub inline fn sum_before(block: [u8], position: Size, size: Size) -> Tally {
  require block.size >= block_reach, position <= size
  claim every saved: List<u8> {
    if position > 0
        and is_readable(saved, position, size)
        and is_read_from(block, saved, pointer_in(saved, position)) {
      every measure: Measure { result.of(measure) == sum_in(saved, position, size, measure) }
    }
  } by {
    block_moves(saved, pointer_in(saved, position), block, 0, held_at(position, size))
  }

  (wanted, held) = (position % block_size, min(size - position.round_down(block_size), block_size))
  (weight, middle) = add_up(block, sample_size, wanted, held)
  repeated = block.load_le64(middle)
  proof bit_vector.word_has_ones(block, middle, wanted)
  (repeats, _) =
    add_up(block, middle + mask_size(held), ones_in(repeated, wanted), ones_in(repeated, held))
  tally = Tally {
    count: load_short(block, 8) + wanted + repeats,
    weight: Int.wrap(block.load_le64(0)) + weight,
  }

  prove tally.count == block_sum(block, 0, wanted, held, :count)
  prove tally.weight == block_sum(block, 0, wanted, held, :weight)
  tally
}

// Adds up the first few of the numbers at `start`, and also returns where they all end.
//
// Eight digits give a number only modulo 2^64, as two's complement does, so the rows are added
// that way too. The sum is known to fit, which makes it exact.
inline fn add_up(block: [u8], start: Size, few: BitCount, all: BitCount) -> (Int, Size) {
  claim result.0 == wrapped(sum_at(block, start, few, all, max_digits))
  claim result.1 == start + size_at(block, start, all, max_digits)

  var sum = 0, end = start, wanted: BitCount = few, size: BitCount = all
  for place in 0..max_digits {
    invariant wrapped(sum + scaled(sum_at(block, end, wanted, size, max_digits - place), place))
      == wrapped(sum_at(block, start, few, all, max_digits))
    invariant end + size_at(block, end, size, max_digits - place)
      == start + size_at(block, start, all, max_digits)

    if size == 0 { break }
    row = block[end..end + block_size + 8]
    digits = sum_of_first(row, wanted) - bias * wanted
    mask = row.load_le64(size)
    proof digits_move(row, 0, block, end, wanted)
    prove mask == block.load_le64(end + size)
    proof bit_vector.word_has_ones(block, end + size, wanted)
    proof bit_vector.word_has_ones(block, end + size, size)
    proof row_is_added(
      sum,
      digits,
      sum_at(
        block,
        end + size + mask_size(size),
        ones_in(mask, wanted),
        ones_in(mask, size),
        max_digits - place - 1,
      ),
      place,
    )
    sum = sum +% (digits <<% (8 * place))
    end += size + mask_size(size)
    (wanted, size) = (ones_in(mask, wanted), ones_in(mask, size))
  }

  (sum, end)
}

inline fn sum_of_first(row: [u8], count: BitCount) -> Int {
  require row.size >= block_size
  claim result - bias * count == digits_at(row, 0, count) and 0 <= result <= 255 * count

  var sum = u32(0)
  for k in 0..block_size {
    invariant sum - bias * min(k, count) == digits_at(row, 0, min(k, count))
      and sum <= 255 * min(k, count)

    sum += u32(if u8(k) < u8(count) { row[k] } else { 0 })
  }

  sum
}

inline fn ones_in(mask: u64, size: BitCount) -> BitCount { bits_below(mask, size).count_ones() }

fn mask_size(bit_count: BitCount) -> Size { (bit_count + 7) / 8 }

inline fn load_short(bytes: [u8], at: Size) -> Size {
  claim result == short_at(bytes, at)

  Int(bits_below(bytes.load_le64(at), 8 * short_size))
}
