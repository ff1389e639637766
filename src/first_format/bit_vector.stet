// A fixed row of bits that counts the ones before any position in constant time.

import bytes { Bytes }

const word_bits = 64

type BitIndex = Int where 0 <= it < word_bits

// A word is kept beside the count of the ones before it, so that a lookup reads one cache line.
data Word { bits: u64, ones_before: Size }

// There's always a word for the position `size`, even if that leaves it empty.
pub type BitVector { pub readonly size: Size, words: List<Word> }
  where words.size == size / word_bits + 1

pub BitVector is Bytes

pub inline fn BitVector.ones_before(self, position: Size) -> Size {
  require position <= @size

  word = @words[position / word_bits]
  word.ones_before + bits_below(word.bits, position % word_bits).count_ones()
}

pub inline fn BitVector.zeros_before(self, position: Size) -> Size {
  require position <= @size

  position - @ones_before(position)
}

fn bits_below(bits: u64, end: BitIndex) -> u64 {
  claim every at in 0..64 {
    (result >> at) & 1 == if at < end { (bits >> at) & 1 } else { 0 }
  }

  bits & ((u64(1) << end) - 1)
}
