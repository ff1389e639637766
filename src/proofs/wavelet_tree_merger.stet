// Why a merger's entries add up to all that was added to it.

part of wavelet_tree

spec fn is_marked(is_used: [u8], position: Int) -> Bool {
  0 <= position < is_used.size and is_used[position] != 0
}

// Whether only the positions that are marked have a tally.
spec fn are_marked(tallies: [Tally], is_used: [u8]) -> Bool {
  every position, tally in tallies { is_marked(is_used, position) or tally == Tally {} }
}

// Whether a list has just the positions that are marked.
spec fn are_listed(is_used: [u8], positions: [u32]) -> Bool {
  (every position in positions { is_marked(is_used, position) }) and every at, mark in is_used {
    mark == 0 or any position in positions { position == at }
  }
}

spec fn dense_sum(tallies: [Tally], end: Int, measure: Measure) -> Int {
  decreases end

  if end <= 0 { return 0 }
  dense_sum(tallies, end - 1, measure) + (tallies.get(end - 1) else Tally {}).of(measure)
}

proof fn one_is_added(
  before: [Tally],
  after: [Tally],
  position: Int,
  tally: Tally,
  end: Int,
  measure: Measure,
) {
  require 0 <= position < before.size == after.size
  require after[position].of(measure) == before[position].of(measure) + tally.of(measure)
  require every at in 0..after.size { at == position or after[at] == before[at] }
  claim dense_sum(after, end, measure)
    == dense_sum(before, end, measure) + if position < end { tally.of(measure) } else { 0 }
  decreases end

  if end > 0 {
    one_is_added(before, after, position, tally, end - 1, measure)
  }
}

proof fn entries_are_all(
  tallies: [Tally],
  is_used: [u8],
  entries: Entries,
  end: Int,
  measure: Measure,
) {
  require are_marked(tallies, is_used),
    are_listed(is_used, entries.positions),
    entries.are_in_order()
  require every at, position in entries.positions { tallies.get(position) == entries.tallies[at] }
  claim entries.before(end, measure) == dense_sum(tallies, end, measure)
  decreases end

  bit_vector.rank_divides(entries.positions, end)
  if end > 0 {
    entries_are_all(tallies, is_used, entries, end - 1, measure)
    bit_vector.rank_divides(entries.positions, end - 1)
    bit_vector.next_rank(entries.positions, end - 1)
    at = rank(entries.positions, end - 1)
    if entries.positions.any(position => position == end - 1) {
      prove entries.positions[at] == end - 1
      prove sum_of(entries.tallies[..at + 1], measure)
        == sum_of(entries.tallies[..at], measure) + entries.tallies[at].of(measure)
    } else {
      prove not is_marked(is_used, end - 1)
    }
  }
}

// The positions before `end` that are marked, in order.
spec fn marked(is_used: [u8], end: Int) -> List<Int> {
  decreases end

  if end <= 0 { return [] }
  if is_marked(is_used, end - 1) {
    marked(is_used, end - 1) + [end - 1]
  } else {
    marked(is_used, end - 1)
  }
}

proof fn marked_are_listed(is_used: [u8], end: Int) {
  spec all = marked(is_used, end)
  claim every position in all { position < end and is_marked(is_used, position) }
  claim every position in 0..end {
    if is_marked(is_used, position) {
      any at in 0..all.size { all[at] == position }
    }
  }

  claim every later in 0..all.size {
    every earlier in 0..later { all[earlier] < all[later] }
  }

  decreases end

  if end > 0 {
    marked_are_listed(is_used, end - 1)
    prove if is_marked(is_used, end - 1) { all[all.size - 1] == end - 1 }
  }
}

proof fn marked_grows(is_used: [u8], from: Int, to: Int) {
  require 0 <= from <= to
  claim marked(is_used, from).is_prefix_of(marked(is_used, to))
  claim if every at in from..to { not is_marked(is_used, at) } {
    marked(is_used, from) == marked(is_used, to)
  }

  decreases to

  if from < to { marked_grows(is_used, from, to - 1) }
}

spec fn is_group(mask: u64, is_used: [u8], first: Int) -> Bool {
  0 <= first <= is_used.size - 64
    and every k in 0..64 { has_bit(mask, k) == is_marked(is_used, first + k) }
}

proof fn group_counts(mask: u64, is_used: [u8], first: Int, few: bit_vector.BitCount) {
  require is_group(mask, is_used, first)
  claim marked(is_used, first + few).size
    == marked(is_used, first).size + bit_vector.bits_below(mask, few).count_ones()
  decreases few

  if few > 0 {
    group_counts(mask, is_used, first, few - 1)
    bit_vector.one_more_bit(mask, few - 1)
  }
}

spec fn is_left(rest: u64, mask: u64, from: Int) -> Bool {
  0 <= from <= 64 and every k in 0..64 { has_bit(rest, k) == (k >= from and has_bit(mask, k)) }
}

proof fn next_is_marked(mask: u64, is_used: [u8], first: Int, rest: u64, from: Int) {
  spec all = marked(is_used, is_used.size)
  spec next = first_set_bit(rest)
  spec done = marked(is_used, first + from).size
  spec end = marked(is_used, first + 64).size

  require is_group(mask, is_used, first), is_left(rest, mask, from)

  claim is_left(clear_first_set_bit(rest), mask, min(next + 1, 64))
  claim if rest == 0 {
    done == end
  } else {
    done < end <= all.size
      and all[done] == first + next
      and marked(is_used, first + next + 1).size == done + 1
  }

  prove every at in first + from..first + next { not is_marked(is_used, at) } by {
    prove not has_bit(rest, at - first)
  }

  marked_grows(is_used, first + from, first + next)
  marked_grows(is_used, first + 64, is_used.size)
  if rest != 0 {
    marked_grows(is_used, first + next + 1, first + 64)
    prove marked(is_used, first + next + 1) == marked(is_used, first + from) + [first + next]
    prove marked(is_used, first + next + 1)[done] == first + next
  }
}
