import random
import ../tally { random_span, spans_up_to }
import ./bit_vector { bit_vector_of }
import ./running_sums { running_sums_of }

// Builds a tree as the first release did.
//
// Every value has to be less than `value_limit`, and the sum of any choice of the weights has to
// fit in an Int.
fn tree_of(take values: List<u32>, take weights: List<Int>, value_limit: u32) -> WaveletTree {
  require weights.size == values.size, values.all(value => value < value_limit)

  var levels = List<Level>()
  var spare_values = List.filled(values.size, u32(0)), spare_weights = List.filled(values.size, 0)

  // There are enough levels for the limit itself, since a query's span may end there.
  for bit in reverse 0..u64(value_limit).bit_width() {
    bits = bit_vector_of(values, value => has_bit(value, bit))
    move_zeros_first(edit weights, edit spare_weights, (at, _) => has_bit(values[at], bit))
    move_zeros_first(edit values, edit spare_values, (_, value) => has_bit(value, bit))
    levels.push(Level { bits, zero_sums: running_sums_of(weights[..bits.zeros_before(bits.size)]) })
  }

  WaveletTree { size: values.size, levels }
}

// A stable partition. Each item is stored on both sides, and only the right side moves on, since a
// branch on a bit of the data can't be predicted.
fn move_zeros_first<T: Plain>(edit items: [T], edit spare: [T], is_one: fn(Int, T) -> Bool) {
  require spare.size == items.size

  var ones = 0
  for at in 0..items.size {
    item = items[at]
    items[at - ones] = item
    spare[ones] = item
    ones += Int(is_one(at, item))
  }

  items[items.size - ones..].copy_from(spare[..ones])
}

fn plain_tally(values: [u32], weights: [Int], positions: Span, wanted: Span) -> Tally {
  var tally = Tally {}
  for at in positions.start..positions.end {
    if wanted.start <= values[at] < wanted.end {
      tally.count += 1
      tally.weight += weights[at]
    }
  }

  tally
}

fn expect_every_rectangle(values: [u32], weights: [Int], value_limit: u32) {
  tree = tree_of(values, weights, value_limit)
  for positions in spans_up_to(values.size) {
    for wanted in spans_up_to(value_limit) {
      expect tree.tally(positions, wanted) == plain_tally(values, weights, positions, wanted)
    }
  }
}

type FewPoints = List<(u8, i32)> where it.size <= 12
type SmallLimit = u32 where 1 <= it <= 9

test "every rectangle of a small tree agrees with a scan" (points: FewPoints, limit: SmallLimit) {
  values = points.map(((value, _)) => u32(value) % limit)
  expect_every_rectangle(values, points.map(((_, weight)) => Int(weight)), limit)
}

test "random rectangles of a tree with many blocks and levels agree with a scan" {
  size = each(63, 64, 65, 1000)
  limit = each(1, 2, 255, 256, 257, 100_000, 0xffff_ffff)
  var rng = random.new(7)
  values = List.filled_by(size, _ => u32(rng.below(limit)))
  weights = List.filled_by(size, _ => (rng.below(2001) - 1000) * (1 << rng.below(40)))
  tree = tree_of(values, weights, u32(limit))
  for _ in 0..200 {
    positions = random_span(edit rng, size)
    wanted = random_span(edit rng, limit)
    expect tree.tally(positions, wanted) == plain_tally(values, weights, positions, wanted)
  }
}

test "weights whose sizes add up to the largest Int don't overflow" {
  half = Int.max_value() / 2
  weights = [half * each(1, -1), each(1, -1), half * each(1, -1)]
  expect_every_rectangle([u32(each(0..4)), u32(each(0..4)), u32(each(0..4))], weights, 4)
}
