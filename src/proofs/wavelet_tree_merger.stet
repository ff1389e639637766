// Why a merger's entries add up to all that was added to it.

part of wavelet_tree

// Whether only the positions that are marked have a tally.
spec fn are_marked(tallies: [Tally], is_used: [u8]) -> Bool {
  every position, tally in tallies { is_marked(is_used, position) or tally == Tally {} }
}

// Whether a list has just the positions that are marked.
spec fn are_listed(is_used: [u8], positions: [u32]) -> Bool {
  (every position in positions { is_marked(is_used, position) }) and every at, mark in is_used {
    mark == 0 or any position in positions { position == at }
  }
}

spec fn dense_sum(tallies: [Tally], end: Int, measure: Measure) -> Int {
  decreases end

  if end <= 0 { return 0 }
  dense_sum(tallies, end - 1, measure) + (tallies.get(end - 1) else Tally {}).of(measure)
}

proof fn one_is_added(
  before: [Tally],
  after: [Tally],
  position: Int,
  tally: Tally,
  end: Int,
  measure: Measure,
) {
  require 0 <= position < before.size == after.size
  require after[position].of(measure) == before[position].of(measure) + tally.of(measure)
  require every at in 0..after.size { at == position or after[at] == before[at] }
  claim dense_sum(after, end, measure)
    == dense_sum(before, end, measure) + if position < end { tally.of(measure) } else { 0 }
  decreases end

  if end > 0 {
    one_is_added(before, after, position, tally, end - 1, measure)
  }
}

proof fn entries_are_all(
  tallies: [Tally],
  is_used: [u8],
  entries: Entries,
  end: Int,
  measure: Measure,
) {
  require are_marked(tallies, is_used),
    are_listed(is_used, entries.positions),
    entries.are_in_order()
  require every at, position in entries.positions { tallies.get(position) == entries.tallies[at] }
  claim entries.before(end, measure) == dense_sum(tallies, end, measure)
  decreases end

  bit_vector.rank_divides(entries.positions, end)
  if end > 0 {
    entries_are_all(tallies, is_used, entries, end - 1, measure)
    bit_vector.rank_divides(entries.positions, end - 1)
    bit_vector.next_rank(entries.positions, end - 1)
    at = rank(entries.positions, end - 1)
    if entries.positions.any(position => position == end - 1) {
      prove entries.positions[at] == end - 1
      prove sum_of(entries.tallies[..at + 1], measure)
        == sum_of(entries.tallies[..at], measure) + entries.tallies[at].of(measure)
    } else {
      prove not is_marked(is_used, end - 1)
    }
  }
}
