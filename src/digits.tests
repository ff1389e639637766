fn expect_plain_digits(number: Int) {
  var out = [u8(0); 1 + max_size + 7]
  end = put(number, edit out, 1)
  expect out[1..end] == number.text().bytes and out[0] == 0
}

test "a number is written as its text is" (number: u64) { expect_plain_digits(Int(number >> 1)) }

test "every group of four digits is written rightly, in either half of a word" {
  for four in 0..10_000 { expect_plain_digits(four * 10_000 + (9999 - four)) }
}

test "the numbers on both sides of each power of ten are written rightly" {
  for power in 0..max_size {
    expect_plain_digits(10.pow(power))
    expect_plain_digits(10.pow(power) - 1)
  }

  expect_plain_digits(Int.max_value())
}
