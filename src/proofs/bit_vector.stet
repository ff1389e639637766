// How a row's words and blocks stand for its positions.

part of bit_vector

proof fn bit_is_in_byte(word: u64, bit: Int) {
  require 0 <= bit < 64
  claim has_bit(word, bit) == has_bit(byte_of(word, bit / 8), bit % 8) by bits
}

proof fn ones_split(bytes: [u8], start: Int, whole_bytes: Int, rest: Int) {
  require whole_bytes >= 0, rest >= 0
  claim ones_at(bytes, start, 8 * whole_bytes + rest)
    == ones_at(bytes, start, 8 * whole_bytes) + ones_at(bytes, start + whole_bytes, rest)
  decreases rest

  if rest > 0 { ones_split(bytes, start, whole_bytes, rest - 1) }
}

// Counts the ones among the first bits of four words.
spec fn ones_of_words(bytes: [u8], start: Int, count: Int) -> Int {
  require 0 <= start, start + 32 <= bytes.size, 0 <= count < block_bits

  whole = count / 64
  bits_below(bytes.load_le64(start + 8 * whole), count % 64).count_ones()
    + (if whole > 0 { bytes.load_le64(start).count_ones() } else { 0 })
    + (if whole > 1 { bytes.load_le64(start + 8).count_ones() } else { 0 })
    + (if whole > 2 { bytes.load_le64(start + 16).count_ones() } else { 0 })
}

proof fn ones_by_words(bytes: [u8], start: Int, count: Int) {
  require 0 <= start, start + 32 <= bytes.size, 0 <= count < block_bits
  claim ones_at(bytes, start, count) == ones_of_words(bytes, start, count)

  ones_split(bytes, start, 8 * (count / 64), count % 64)
  ones_split(bytes, start, 8, 64)
  ones_split(bytes, start, 16, 64)
  word_has_ones(bytes, start + 8 * (count / 64), count % 64)
  word_has_ones(bytes, start, 64)
  word_has_ones(bytes, start + 8, 64)
  word_has_ones(bytes, start + 16, 64)
}

proof fn block_is_enough(block: [u8], saved: [u8], position: Size) {
  require block.size >= block_reach, saved.size >= byte_size(position)
  require is_read_from(block, saved, block_start(position))
  claim ones_in(saved, position)
    == block.load_le32(0) + ones_at(block, count_size, position % block_bits)
}

spec fn marks(words: [u64], positions: [u32]) -> Bool {
  every at in 0..words.size {
    every bit in 0..64 {
      has_bit(words[at], bit) == positions.any(position => position == 64 * at + bit)
    }
  }
}

proof fn one_more_mark(words: [u64], positions: [u32], next: u32) {
  require marks(words, positions), next / 64 < words.size
  claim marks(
    words.with_item_at(next / 64, words[next / 64] | (u64(1) << (next % 64))),
    positions + [next],
  )
}

pub proof fn next_rank(positions: [u32], end: Int) {
  require is_rising(positions)
  claim rank(positions, end + 1)
    == rank(positions, end) + Int(positions.any(position => position == end))
  decreases positions.size

  if positions.size > 0 { next_rank(positions[..positions.size - 1], end) }
}

proof fn word_counts(words: [u64], positions: [u32], at: Int, count: BitCount) {
  require is_rising(positions), marks(words, positions), 0 <= at < words.size
  claim rank(positions, 64 * at + count)
    == rank(positions, 64 * at) + bits_below(words[at], count).count_ones()
  decreases count

  if count > 0 {
    word_counts(words, positions, at, count - 1)
    one_more_bit(words[at], count - 1)
    next_rank(positions, 64 * at + count - 1)
  }
}

spec fn is_block(bytes: [u8], start: Int, words: [u64], positions: [u32], number: Int) -> Bool {
  start >= 0
    and start + block_reach <= bytes.size
    and 0 <= 4 * number <= words.size - 4
    and bytes.load_le32(start) == rank(positions, number * block_bits)
    and every k in 0..4 {
      bytes.load_le64(start + count_size + 8 * k) == words[4 * number + k]
    }
}

proof fn block_stays(
  before: [u8],
  after: [u8],
  start: Int,
  words: [u64],
  positions: [u32],
  number: Int,
) {
  require is_block(before, start, words, positions, number), before.is_prefix_of(after)
  claim is_block(after, start, words, positions, number)
}

proof fn block_counts(
  bytes: [u8],
  start: Int,
  bit_count: Size,
  words: [u64],
  positions: [u32],
  position: Size,
) {
  spec number = position / block_bits

  require is_rising(positions), marks(words, positions), position <= bit_count
  require start >= 0, start + byte_size(bit_count) <= bytes.size
  require is_block(bytes, start + number * block_reach, words, positions, number)

  claim ones_in(bytes[start..start + byte_size(bit_count)], position) == rank(positions, position)

  (at, saved) = (start + number * block_reach, bytes[start..start + byte_size(bit_count)])
  block_is_enough(bytes[at..], saved, position)
  same_ones(bytes[at..], count_size, bytes, at + count_size, position % block_bits)
  ones_by_words(bytes, at + count_size, position % block_bits)
  word_counts(words, positions, position / 64, position % 64)
  word_counts(words, positions, 4 * number, 64)
  word_counts(words, positions, 4 * number + 1, 64)
  word_counts(words, positions, 4 * number + 2, 64)
}

pub proof fn size_grows(fewer: Size, more: Size) {
  require fewer <= more
  claim byte_size(fewer) <= byte_size(more)
}

// A rank divides rising positions into those before `end` and the rest.
pub proof fn rank_divides(positions: [u32], end: Int) {
  require is_rising(positions)
  claim 0 <= rank(positions, end) <= positions.size
  claim every at, position in positions { (position < end) == (at < rank(positions, end)) }
  decreases positions.size

  if positions.size > 0 { rank_divides(positions[..positions.size - 1], end) }
}
