// A row of bits, kept as bytes, that counts the ones before any position from one short read.
//
// Each block is the number of ones before it, in 4 bytes, and then up to 256 bits. There's always a
// block for the position at the row's end, even if that leaves it with no bits.

const block_bits = 256
const count_size = 4

// `ones_before` may read this many bytes from a block's start, though the last block is shorter.
pub const block_reach = count_size + block_bits / 8

pub fn byte_size(bit_count: Size) -> Size {
  block_start(bit_count) + count_size + (bit_count % block_bits).ceil_div(8)
}

// Returns where the block for a position starts.
pub fn block_start(position: Size) -> Size { position / block_bits * block_reach }

// Appends a row that has a one at each of these positions, which have to be in order.
pub inline fn write(edit out: List<u8>, bit_count: Size, positions: [u32]) {
  // The latest word is kept in a register, so that no step waits for the last one's store.
  var words = List.filled((bit_count / block_bits + 1) * block_bits / 64, u64(0))
  var latest = u64(0), latest_at = u32(0)
  for position in positions {
    latest = (latest * u64(Int(position / 64 == latest_at))) | (u64(1) << (position % 64))
    latest_at = position / 64
    words[latest_at] = latest
  }

  end = out.size + byte_size(bit_count)
  var ones = 0
  for block in words.chunks(block_bits / 64) {
    out.put_le32(u32(ones))
    for word in block {
      out.put_le64(word)
      ones += word.count_ones()
    }
  }

  out.truncate(end)
}

pub inline fn ones_before(block: [u8], position: Size) -> Size {
  require block.size >= block_reach

  // Every word is counted, since it can't be predicted how many are wanted.
  (whole_words, spare_bits) = (position % block_bits / 64, position % 64)
  last = block.load_le64(count_size + 8 * whole_words)
  var ones = Int(block.load_le32(0)) + (last & ((u64(1) << spare_bits) - 1)).count_ones()
  for word in 0..block_bits / 64 - 1 {
    ones += block.load_le64(count_size + 8 * word).count_ones() * Int(word < whole_words)
  }

  ones
}

pub type BitCount = Int where 0 <= it <= 64

pub inline fn bits_below(bits: u64, end: BitCount) -> u64 {
  claim every at in 0..64 {
    (result >> at) & 1 == if at < end { (bits >> at) & 1 } else { 0 }
  }

  if end == 64 { bits } else { bits & ((u64(1) << end) - 1) }
}
