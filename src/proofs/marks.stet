// For loops that turn a mask of 64 flags into the positions of those that are set.

import masks { clear_first_set_bit, first_set_bit }
import ../bit_vector

pub spec fn is_marked(flags: [u8], position: Int) -> Bool {
  0 <= position < flags.size and flags[position] != 0
}

// The positions before `end` that are marked, in order.
pub spec fn marked(flags: [u8], end: Int) -> List<Int> {
  decreases end

  if end <= 0 { return [] }
  if is_marked(flags, end - 1) {
    marked(flags, end - 1) + [end - 1]
  } else {
    marked(flags, end - 1)
  }
}

pub proof fn marked_are_listed(flags: [u8], end: Int) {
  spec all = marked(flags, end)
  claim every position in all { position < end and is_marked(flags, position) }
  claim every position in 0..end {
    if is_marked(flags, position) {
      any at in 0..all.size { all[at] == position }
    }
  }

  claim every later in 0..all.size {
    every earlier in 0..later { all[earlier] < all[later] }
  }

  decreases end

  if end > 0 { marked_are_listed(flags, end - 1) }
}

pub proof fn marked_grows(flags: [u8], from: Int, to: Int) {
  require 0 <= from <= to
  claim marked(flags, from).is_prefix_of(marked(flags, to))
  claim if every at in from..to { not is_marked(flags, at) } {
    marked(flags, from) == marked(flags, to)
  }

  decreases to

  if from < to { marked_grows(flags, from, to - 1) }
}

pub spec fn is_group(mask: u64, flags: [u8], first: Int) -> Bool {
  0 <= first <= flags.size - 64
    and every k in 0..64 { has_bit(mask, k) == is_marked(flags, first + k) }
}

pub proof fn group_counts(mask: u64, flags: [u8], first: Int, few: bit_vector.BitCount) {
  require is_group(mask, flags, first)
  claim marked(flags, first + few).size
    == marked(flags, first).size + bit_vector.bits_below(mask, few).count_ones()
  decreases few

  if few > 0 {
    group_counts(mask, flags, first, few - 1)
    bit_vector.one_more_bit(mask, few - 1)
  }
}

pub spec fn is_left(rest: u64, mask: u64, from: Int) -> Bool {
  0 <= from <= 64 and every k in 0..64 { has_bit(rest, k) == (k >= from and has_bit(mask, k)) }
}

pub proof fn next_is_marked(mask: u64, flags: [u8], first: Int, rest: u64, from: Int) {
  spec all = marked(flags, flags.size)
  spec next = first_set_bit(rest)
  spec done = marked(flags, first + from).size
  spec end = marked(flags, first + 64).size

  require is_group(mask, flags, first), is_left(rest, mask, from)

  claim is_left(clear_first_set_bit(rest), mask, min(next + 1, 64))
  claim if rest == 0 {
    done == end
  } else {
    done < end <= all.size
      and all[done] == first + next
      and marked(flags, first + next + 1).size == done + 1
  }

  prove every at in first + from..first + next { not is_marked(flags, at) }

  marked_grows(flags, first + from, first + next)
  marked_grows(flags, first + 64, flags.size)
  if rest != 0 { marked_grows(flags, first + next + 1, first + 64) }
}
