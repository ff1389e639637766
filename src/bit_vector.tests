fn expect_plain_counts(bits: [Bool]) {
  ones = List.filled_by(bits.size, at => u32(at)).filter(at => bits[at])
  var saved: List<u8> = [0xff]
  write(edit saved, bits.size, ones)
  expect saved.size == 1 + byte_size(bits.size)

  // Whatever comes after the row isn't counted.
  saved.grow_by(block_reach, 0xff)
  for position in 0..=bits.size {
    expect ones_before(saved[1 + block_start(position)..], position)
      == bits[..position].count(bit => bit)
  }
}

test "counts agree with counting one bit at a time" (bits: List<Bool>) { expect_plain_counts(bits) }

test "counts are right at the edges of a word and of a block" {
  size = each(0, 1, 63, 64, 65, 255, 256, 257, 512, 600)
  spacing = each(1, 2, 7, 64, 1000)
  expect_plain_counts(List.filled_by(size, at => (at + 1) % spacing == 0))
}
