// The running sums of a list of signed weights, any of which can be read in constant time.
//
// Only one sum in each block is sampled at full width. The others are stored as their distance from
// it, in as few bytes as that block needs, so one huge weight costs space in its own block alone.
// The sample is the block's least sum, which keeps the distances unsigned when weights are
// negative.

import bytes { Bytes }

const block_size = 32

type ByteWidth = u8 where it <= 8

// The block's distances take `width` bytes each, from byte `start`, and are little-endian.
data Sample { least: Int, start: Size, width: ByteWidth }

// `size` counts the weights. There's one more sum than that, since the first is of no weights.
// Every distance is read by one 8-byte load, so `distances` ends with that many spare bytes.
pub type RunningSums { pub readonly size: Size, samples: List<Sample>, distances: List<u8> }
  where samples.size == size / block_size + 1

pub RunningSums is Bytes

// Returns the sum of the weights in start..end.
pub inline fn RunningSums.between(self, start: Size, end: Size) -> Int {
  require start <= end <= @size

  @before(end) - @before(start)
}

inline fn RunningSums.before(self, position: Size) -> Int {
  require position <= @size

  sample = @samples[position / block_size]
  word = @distances.load_le64(sample.start + position % block_size * sample.width)
  sample.least + Int(low_bytes(word, sample.width))
}

fn low_bytes(word: u64, width: ByteWidth) -> u64 {
  if width == 8 { word } else { word & ((u64(1) << (8 * width)) - 1) }
}

// A block's width is the bytes that its largest distance needs, so no distance loses a bit by it.
pub proof fn no_bit_is_lost(largest: u64, distance: u64) {
  require distance <= largest
  claim low_bytes(distance, u8(largest.bit_width().ceil_div(8))) == distance
}
