// The running sums of a list of signed weights, any of which can be read in constant time.
//
// Only one sum in each block is sampled at full width. The others are stored as their distance from
// it, in as few bytes as that block needs, so one huge weight costs space in its own block alone.
// The sample is the block's least sum, which keeps the distances unsigned when weights are
// negative.

import bytes { Bytes }

const block_size = 32

// Every distance is read by one 8-byte load, so the last is followed by this many spare bytes.
const padding = 8

type ByteWidth = u8 where it <= 8

// The block's distances take `width` bytes each, from byte `start`, and are little-endian.
data Sample { least: Int, start: Size, width: ByteWidth }

// `size` counts the weights. There's one more sum than that, since the first is of no weights.
pub type RunningSums { pub readonly size: Size, samples: List<Sample>, distances: List<u8> }
  where samples.size == size / block_size + 1

pub RunningSums is Bytes

// The sum of every run of the weights has to fit in an Int.
pub fn RunningSums.of(weights: [Int]) -> RunningSums {
  var samples = List<Sample>(), distances = List<u8>(), sum = 0
  var sums = [0; block_size + 1]
  for start in 0..=weights.size by block_size {
    block = weights[start..].first_items(block_size)
    sums[0] = sum
    for at, weight in block {
      sum += weight
      sums[at + 1] = sum
    }

    // The sum after a full block belongs to the next one.
    samples.push(pack(sums[..min(block.size + 1, block_size)], edit distances))
  }

  distances.grow_by(padding, 0)
  RunningSums { size: weights.size, samples, distances }
}

// Returns the sum of the weights in start..end.
pub inline fn RunningSums.between(self, start: Size, end: Size) -> Int {
  require start <= end <= @size

  @before(end) - @before(start)
}

inline fn RunningSums.before(self, position: Size) -> Int {
  require position <= @size

  sample = @samples[position / block_size]
  word = @distances.load_le64(sample.start + position % block_size * sample.width)
  sample.least + Int(low_bytes(word, sample.width))
}

// Appends the distances of one block's sums, and returns its sample.
fn pack(sums: [Int], edit distances: List<u8>) -> Sample {
  require 1 <= sums.size <= block_size

  var least = sums[0], greatest = sums[0]
  for sum in sums { (least, greatest) = (min(least, sum), max(greatest, sum)) }
  width = bytes_needed(u64(greatest - least))

  // Each store writes 8 bytes, and the next one overwrites those that weren't needed.
  var packed = [u8(0); block_size * 8]
  for at, sum in sums { packed.store_le64(at * width, u64(sum - least)) }

  start = distances.size
  distances.extend(packed[..sums.size * width])
  Sample { least, start, width }
}

fn bytes_needed(largest: u64) -> ByteWidth {
  // No distance loses a bit by being cut to this width.
  claim every distance: u64 {
    if distance <= largest { low_bytes(distance, result) == distance }
  }

  u8(largest.bit_width().ceil_div(8))
}

fn low_bytes(word: u64, width: ByteWidth) -> u64 {
  if width == 8 { word } else { word & ((u64(1) << (8 * width)) - 1) }
}
