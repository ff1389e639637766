// A row of bits, kept as bytes, that counts the ones before any position from one short read.
//
// Each block is the number of ones before it, in 4 bytes, and then up to 256 bits. There's always a
// block for the position at the row's end, even if that leaves it with no bits.

part proofs/bit_vector

const block_bits = 256
const count_size = 4

// `ones_before` may read this many bytes from a block's start, though the last block is shorter.
pub const block_reach = count_size + block_bits / 8

pub fn byte_size(bit_count: Size) -> Size {
  block_start(bit_count) + count_size + (bit_count % block_bits).ceil_div(8)
}

// Returns where the block for a position starts.
pub fn block_start(position: Size) -> Size { position / block_bits * block_reach }

// The plain way to count the ones before a position in a saved row.
pub spec fn ones_in(saved: [u8], position: Int) -> Int {
  opaque

  start = position / block_bits * block_reach
  Int(saved.le32(start) else 0) + ones_at(saved, start + count_size, position % block_bits)
}

// Counts the ones among the first bits from a byte on.
pub spec fn ones_at(bytes: [u8], start: Int, bit_count: Int) -> Int {
  claim 0 <= result <= max(bit_count, 0)
  decreases bit_count

  if bit_count <= 0 { return 0 }
  last = bit_count - 1
  ones_at(bytes, start, last) + Int(has_bit(bytes.get(start + last / 8) else 0, last % 8))
}

// Whether `read` has the bytes of `saved` from `start`, for as long as they both go on.
pub spec fn is_read_from(read: [u8], saved: [u8], start: Int) -> Bool {
  start >= 0 and every at in 0..min(read.size, saved.size - start) { read[at] == saved[start + at] }
}

pub spec fn is_rising(positions: [u32]) -> Bool {
  every later in 0..positions.size {
    every earlier in 0..later { positions[earlier] < positions[later] }
  }
}

pub spec fn rank(positions: [u32], end: Int) -> Int { positions.count(position => position < end) }

// Whether a saved row has a one at each of these positions, and nowhere else.
pub spec fn is_row(saved: [u8], bit_count: Size, positions: [u32]) -> Bool {
  saved.size == byte_size(bit_count)
    and every end in 0..bit_count + 1 { ones_in(saved, end) == rank(positions, end) }
}

// Appends a row that has a one at each of these positions, which have to be in order.
pub inline fn write(edit out: List<u8>, bit_count: Size, positions: [u32]) {
  claim (old out).is_prefix_of(out) and out.size == old out.size + byte_size(bit_count)
  claim if is_rising(positions) { is_row(out[old out.size..], bit_count, positions) }

  words = words_of(bit_count, positions)
  spec start = out.size
  end = out.size + byte_size(bit_count)
  var ones = 0
  for block in 0..bit_count / block_bits + 1 {
    invariant (old out).is_prefix_of(out) and out.size == start + block * block_reach
    invariant if is_rising(positions) { ones == rank(positions, block * block_bits) }
    invariant if is_rising(positions) {
      every done in 0..block {
        is_block(out, start + done * block_reach, words, positions, done)
      }
    }

    spec before = out
    four = words[4 * block..][..4]
    put_block(edit out, ones, four)
    for word in four { ones += word.count_ones() }
    prove if is_rising(positions) { ones == rank(positions, (block + 1) * block_bits) } by {
      word_counts(words, positions, 4 * block, 64)
      word_counts(words, positions, 4 * block + 1, 64)
      word_counts(words, positions, 4 * block + 2, 64)
      word_counts(words, positions, 4 * block + 3, 64)
    }

    prove every done in 0..block {
      if is_rising(positions) {
        is_block(out, start + done * block_reach, words, positions, done)
      }
    } by {
      block_stays(before, out, start + done * block_reach, words, positions, done)
    }
  }

  prove every position in 0..bit_count + 1 {
    if is_rising(positions) {
      ones_in(out[start..end], position) == rank(positions, position)
    }
  } by {
    block_counts(out, start, bit_count, words, positions, position)
  }

  out.truncate(end)
}

inline fn words_of(bit_count: Size, positions: [u32]) -> List<u64> {
  claim result.size == (bit_count / block_bits + 1) * 4
  claim if is_rising(positions) { marks(result, positions) }

  // The latest word is kept in a register, so that no step waits for the last one's store.
  var words = List.filled((bit_count / block_bits + 1) * block_bits / 64, u64(0))
  var latest = u64(0), latest_at = u32(0)
  for at, position in positions {
    invariant latest_at < words.size and latest == words[latest_at]
    invariant latest_at == if at == 0 { 0 } else { positions[at - 1] / 64 }
    invariant if is_rising(positions) {
      every later in Int(latest_at) + 1..words.size { words[later] == 0 }
    }

    spec before = words
    latest = (latest * u64(Int(position / 64 == latest_at))) | (u64(1) << (position % 64))
    latest_at = position / 64
    words[latest_at] = latest
    prove if is_rising(positions) { marks(words, positions[..at + 1]) } by {
      prove latest == before[latest_at] | (u64(1) << (position % 64))
      one_more_mark(before, positions[..at], position)
    }
  }

  words
}

inline fn put_block(edit out: List<u8>, ones: Int, words: [u64]) {
  proved require words.size == 4
  spec start = old out.size
  claim (old out).is_prefix_of(out) and out.size == start + block_reach
  claim out.load_le32(start) == ones
  claim every k in 0..4 { out.load_le64(start + count_size + 8 * k) == words[k] }

  out.put_le32(u32(ones))
  for at, word in words {
    invariant (old out).is_prefix_of(out) and out.size == start + count_size + 8 * at

    out.put_le64(word)
  }
}

pub inline fn ones_before(block: [u8], position: Size) -> Size {
  require block.size >= block_reach
  claim every saved: List<u8> {
    if saved.size >= byte_size(position) and is_read_from(block, saved, block_start(position)) {
      result == ones_in(saved, position)
    }
  } by {
    block_is_enough(block, saved, position)
  }

  // Every word is counted, since it can't be predicted how many are wanted.
  (whole_words, spare_bits) = (position % block_bits / 64, position % 64)
  last = block.load_le64(count_size + 8 * whole_words)
  var ones = Int(block.load_le32(0)) + (last & ((u64(1) << spare_bits) - 1)).count_ones()
  for word in 0..block_bits / 64 - 1 {
    ones += block.load_le64(count_size + 8 * word).count_ones() * Int(word < whole_words)
  }

  proof ones_by_words(block, count_size, position % block_bits)
  ones
}

pub type BitCount = Int where 0 <= it <= 64

pub inline fn bits_below(bits: u64, end: BitCount) -> u64 {
  claim every at in 0..64 {
    (result >> at) & 1 == if at < end { (bits >> at) & 1 } else { 0 }
  }

  if end == 64 { bits } else { bits & ((u64(1) << end) - 1) }
}

// A word's ones can be counted all at once.
pub proof fn word_has_ones(bytes: [u8], start: Int, count: BitCount) {
  require 0 <= start, start + 8 <= bytes.size
  claim ones_at(bytes, start, count) == bits_below(bytes.load_le64(start), count).count_ones()
  decreases count

  word = bytes.load_le64(start)
  if count > 0 {
    word_has_ones(bytes, start, count - 1)
    one_more_bit(word, count - 1)
    loaded_word_has_bytes(bytes, start)
    bit_is_in_byte(word, count - 1)
  }
}

// Only the bytes that have the bits matter.
pub proof fn same_ones(a: [u8], a_start: Int, b: [u8], b_start: Int, count: Int) {
  require every at in a_start..a_start + (count + 7) / 8 {
    a.get(at) == b.get(at - a_start + b_start)
  }

  claim ones_at(a, a_start, count) == ones_at(b, b_start, count)
  decreases count

  if count > 0 { same_ones(a, a_start, b, b_start, count - 1) }
}

pub proof fn one_more_bit(word: u64, count: Int) {
  require 0 <= count < 64
  claim bits_below(word, count + 1).count_ones()
    == bits_below(word, count).count_ones() + Int(has_bit(word, count)) by bits
}
