fn expect_plain_sums(tallies: [Tally]) {
  var saved = encode(tallies)
  saved.grow_by(block_reach, 0xff)
  for at in 0..=tallies.size {
    block = saved[block_start(saved[pointer_start(at)..])..]
    expect sum_before(block, at, tallies.size) == Tally {
      count: tallies[..at].sum(tally => tally.count),
      weight: tallies[..at].sum(tally => tally.weight),
    }
  }
}

test "sums agree with adding one tally at a time" (drawn: List<(u32, i32)>) {
  expect_plain_sums(drawn.map(((repeats, weight)) => Tally { count: Int(repeats) + 1, weight }))
}

test "sums are right at every width, and at the edges of a block" {
  size = each(0, 1, 63, 64, 65, 130)
  for bits in 0..63 {
    expect_plain_sums(List.filled_by(size, at => Tally {
      count: 1 + (at % 3) * (1 << (bits % 36)),
      weight: (at % 2 * 2 - 1) * ((1 << bits) - at % 3),
    }))
  }
}

test "the largest weight fits, with either sign, anywhere in a block" {
  var tallies = List.filled(70, Tally { count: 1 })
  tallies[each(0, 62, 63, 64, 69)].weight = each(Int.max_value(), -Int.max_value())
  expect_plain_sums(tallies)
}

test "a huge weight takes no room from the others" {
  var tallies = List.filled(100, Tally { count: 1, weight: 1 })
  before = encode(tallies).size
  tallies[40].weight = 1 << 50
  expect encode(tallies).size == before + 12
}
