const padding = 8

// Builds them as the first release did. The sum of every run of the weights has to fit in an Int.
pub fn running_sums_of(weights: [Int]) -> RunningSums {
  var samples = List<Sample>(), distances = List<u8>(), sum = 0
  var sums = [0; block_size + 1]
  for start in 0..=weights.size by block_size {
    block = weights[start..].first_items(block_size)
    sums[0] = sum
    for at, weight in block {
      sum += weight
      sums[at + 1] = sum
    }

    // Builds them as the first release did. The sum after a full block belongs to the next one.
    samples.push(pack(sums[..min(block.size + 1, block_size)], edit distances))
  }

  distances.grow_by(padding, 0)
  RunningSums { size: weights.size, samples, distances }
}

// Appends the distances of one block's sums, and returns its sample.
fn pack(sums: [Int], edit distances: List<u8>) -> Sample {
  require 1 <= sums.size <= block_size

  var least = sums[0], greatest = sums[0]
  for sum in sums { (least, greatest) = (min(least, sum), max(greatest, sum)) }
  width = bytes_needed(u64(greatest - least))

  // Each store writes 8 bytes, and the next one overwrites those that weren't needed.
  var packed = [u8(0); block_size * 8]
  for at, sum in sums { packed.store_le64(at * width, u64(sum - least)) }

  start = distances.size
  distances.extend(packed[..sums.size * width])
  Sample { least, start, width }
}

fn bytes_needed(largest: u64) -> ByteWidth {
  // No distance loses a bit by being cut to this width.
  claim every distance: u64 {
    if distance <= largest { low_bytes(distance, result) == distance }
  }

  u8(largest.bit_width().ceil_div(8))
}

fn expect_plain_sums(weights: [Int]) {
  sums = running_sums_of(weights)
  for at in 0..=weights.size {
    expect sums.between(0, at) == weights[..at].sum()
    expect sums.between(at, weights.size) == weights[at..].sum()
  }
}

test "sums agree with adding one weight at a time" (weights: List<i32>) {
  expect_plain_sums(weights.map(weight => Int(weight)))
}

test "sums are right at every width, and at the edges of a block" {
  size = each(0, 1, 31, 32, 33, 64, 70)
  for bits in 0..63 {
    expect_plain_sums(List.filled_by(size, at => if at % 2 == 0 {
      -(1 << bits)
    } else {
      1 << bits
    }))
  }
}

test "the largest weight fits, with either sign, anywhere in a block" {
  var weights = List.filled(40, 0)
  weights[each(0, 30, 31, 32, 39)] = each(Int.max_value(), -Int.max_value())
  expect_plain_sums(weights)
}

test "a huge weight widens only its own block" {
  var weights = List.filled(100, 1)
  weights[40] = 1 << 50
  expect running_sums_of(weights).samples.map(sample => Int(sample.width)) == [1, 7, 1, 1]
}
