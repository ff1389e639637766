// A weighted wavelet tree: a list of points, each with a value and a signed weight, that adds up
// the points in any range of positions and any range of values.
//
// It has a level for each bit of a value, highest first. A level records that bit of every point,
// and hands the points on to the next with the zeros moved before the ones, and otherwise in order.
// (This layout, with no pointers between nodes, is also called a wavelet matrix.) So the points of
// one range land in two ranges of the next level, which are found by counting bits.
//
// To add up the values below a bound, follow the bound's bits down the levels. Wherever it has a
// one, the points that have a zero are all below it, and their weight is a difference of two
// running sums. The ones are never added up, so a level keeps sums for its zeros alone.
//
// This is the first release's tree. The program only reads these now, so its writer is in the
// tests.

import bytes { Bytes }
import ../tally { Span, Tally }
import ./bit_vector { BitVector }
import ./running_sums { RunningSums }

data Level { bits: BitVector, zero_sums: RunningSums }

pub type WaveletTree { pub readonly size: Size, levels: List<Level> } where levels.size <= 32

pub WaveletTree is Bytes

// Adds up the points whose position is in one span and whose value is in the other.
pub simd fn WaveletTree.tally(self, positions: Span, values: Span) -> Tally {
  require positions.end <= @size, values.end < 1 << @levels.size

  var span = positions
  for depth, level in @levels {
    if span.is_empty() { break }
    bit = @levels.size - 1 - depth
    if has_bit(values.start, bit) != has_bit(values.end, bit) {
      high = tally_below(@levels[depth..], span, values.end)
      low = tally_below(@levels[depth..], span, values.start)
      return high.minus(low)
    }

    // While the two bounds share their bits, whatever is below one is below the other, and cancels.
    (zeros, ones) = level.divide(span)
    span = if has_bit(values.end, bit) { ones } else { zeros }
  }

  Tally {}
}

// Adds up the points that are less than `bound`, going by just the bits that these levels hold.
inline fn tally_below(levels: [Level], positions: Span, bound: Size) -> Tally {
  var span = positions, tally = Tally {}
  for depth, level in levels {
    if span.is_empty() { break }
    (zeros, ones) = level.divide(span)
    if has_bit(bound, levels.size - 1 - depth) {
      tally.count += zeros.end - zeros.start
      tally.weight += level.zero_sums.between(zeros.start, zeros.end)
      span = ones
    } else {
      span = zeros
    }
  }

  tally
}

// Returns where the span's zeros and its ones are in the next level.
inline fn Level.divide(self, span: Span) -> (Span, Span) {
  // No point is lost or counted twice on the way down.
  claim (result.0.end - result.0.start) + (result.1.end - result.1.start) == span.end - span.start

  zeros = Span { start: @bits.zeros_before(span.start), end: @bits.zeros_before(span.end) }
  first_one = @zero_sums.size
  ones = Span { start: first_one + span.start - zeros.start, end: first_one + span.end - zeros.end }
  (zeros, ones)
}

fn has_bit(value: Int, bit: Int) -> Bool { (value >> bit) & 1 == 1 }
