fn expect_plain_sums(weights: [Int]) {
  sums = RunningSums.of(weights)
  for at in 0..=weights.size {
    expect sums.between(0, at) == weights[..at].sum()
    expect sums.between(at, weights.size) == weights[at..].sum()
  }
}

test "sums agree with adding one weight at a time" (weights: List<i32>) {
  expect_plain_sums(weights.map(weight => Int(weight)))
}

test "sums are right at every width, and at the edges of a block" {
  size = each(0, 1, 31, 32, 33, 64, 70)
  for bits in 0..63 {
    expect_plain_sums(List.filled_by(size, at => if at % 2 == 0 {
      -(1 << bits)
    } else {
      1 << bits
    }))
  }
}

test "the largest weight fits, with either sign, anywhere in a block" {
  var weights = List.filled(40, 0)
  weights[each(0, 30, 31, 32, 39)] = each(Int.max_value(), -Int.max_value())
  expect_plain_sums(weights)
}

test "a huge weight widens only its own block" {
  var weights = List.filled(100, 1)
  weights[40] = 1 << 50
  expect RunningSums.of(weights).samples.map(sample => Int(sample.width)) == [1, 7, 1, 1]
}
