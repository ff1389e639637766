// Builds one as the first release did.
pub fn bit_vector_of<T>(items: [T], is_one: fn(T) -> Bool) -> BitVector {
  var words = List<Word>(), ones_before = 0
  for start in 0..=items.size by word_bits {
    var bits = u64(0)
    for at, item in items[start..].first_items(word_bits) { bits |= u64(Int(is_one(item))) << at }
    words.push(Word { bits, ones_before })
    ones_before += bits.count_ones()
  }

  BitVector { size: items.size, words }
}

fn expect_plain_counts(bits: [Bool]) {
  vector = bit_vector_of(bits, bit => bit)
  for position in 0..=bits.size {
    expect vector.ones_before(position) == bits[..position].count(bit => bit)
    expect vector.zeros_before(position) == bits[..position].count(bit => not bit)
  }
}

test "counts agree with counting one bit at a time" (bits: List<Bool>) { expect_plain_counts(bits) }

test "counts are right at the edges of a word" {
  size = each(0, 1, 63, 64, 65, 127, 128, 129, 300)
  spacing = each(1, 2, 7, 64, 1000)
  expect_plain_counts(List.filled_by(size, at => (at + 1) % spacing == 0))
}
