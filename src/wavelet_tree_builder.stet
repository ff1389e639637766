// Builds the tree from its leaves up. A node's entries are its children's, merged by position.

part of wavelet_tree

import masks { bitmask_x64, clear_first_set_bit, first_set_bit }
import parallel

// Where a tree's points come from.
pub trait Points {
  // Adds each point that has this value.
  gather(self, value: u32, edit merger: Merger) uses nothing
}

// Returns a tree's bytes, in pieces, and the tally of all its points. The leaves have to be in
// order of their values, and the sum of any choice of the weights has to fit in an Int.
pub fn build<P: Points>(
  points: P,
  leaves: [Leaf],
  position_count: Size,
) -> (List<List<u8>>, Tally) {
  var merger = Merger(position_count), roots = List<Subtree>()
  if not leaves.is_empty() { roots.push(subtree(points, leaves, 0, edit merger)) }

  var whole = Tally {}
  for root in roots {
    for tally in root.entries.tallies { whole = whole.plus(tally) }
  }

  var pieces = family(roots, position_count, List.filled_by(position_count, at => u32(at)))
  pieces.push(List.filled(reach, u8(0)))
  (pieces, whole)
}

// A node's entries, in order of position.
data Entries { positions: List<u32>, tallies: List<Tally> }

// `sums` has the node's running sums, and `descendants` has its children's family.
data Subtree {
  first: u32,
  last: u32,
  entries: Entries,
  sums: List<u8>,
  descendants: List<List<u8>>,
}

// Subtrees that are built side by side each need a merger, which costs as much as there are
// positions. That's worth it only if they have this many points between them for each position.
const points_to_share = 16

fn subtree<P: Points>(points: P, leaves: [Leaf], level: Size, edit merger: Merger) -> Subtree {
  (first, last) = (leaves[0].value, leaves[leaves.size - 1].value)
  if leaves.size == 1 {
    points.gather(first, edit merger)
    entries = merger.take_entries()
    return Subtree {
      first,
      last,
      sums: running_sums.encode(entries.tallies),
      entries,
      descendants: [],
    }
  }

  (parts, position_count) = (tree_shape.divide(leaves, level), merger.tallies.size)
  children = if leaves.sum(leaf => leaf.point_count) > points_to_share * position_count {
    parallel.map(parts, part => {
      var own = Merger(position_count)
      subtree(points, part, level + 1, edit own)
    })
  } else {
    parts.map(part => subtree(points, part, level + 1, edit merger))
  }

  for child in children {
    merger.add(child.entries.positions, at => child.entries.tallies[at])
  }

  entries = merger.take_entries()
  for entry, position in entries.positions { merger.entry_at[position] = u32(entry) }
  descendants = family(children, entries.positions.size, merger.entry_at)
  Subtree { first, last, sums: running_sums.encode(entries.tallies), entries, descendants }
}

// `parent_entry_at` has the number of the parent's entry for each position that it has.
simd fn family(
  take siblings: List<Subtree>,
  parent_entries: Size,
  parent_entry_at: [u32],
) -> List<List<u8>> {
  bits_size = bit_vector.byte_size(parent_entries)
  var bits_at = 1 + siblings.size * record_size
  var children_at = bits_at + siblings.sum(node => bits_size + node.sums.size)

  var out: List<u8> = [u8(siblings.size)]
  out.reserve_exact(children_at + bit_vector.block_reach)
  for node in siblings {
    for field in [node.first, node.last, u32(node.entries.positions.size)] { out.put_le32(field) }
    for field in [bits_at, children_at] { out.put_le64(u64(field)) }
    bits_at += bits_size + node.sums.size
    children_at += node.descendants.sum(piece => piece.size)
  }

  for node in siblings {
    bit_vector.write(
      edit out,
      parent_entries,
      node.entries.positions.map(position => parent_entry_at[position]),
    )
    out.extend(node.sums)
  }

  var pieces = [out].list()
  for node in take siblings { pieces.append(take node.descendants) }
  pieces
}

// Adds up tallies by position.
pub type Merger {
  tallies: List<Tally>,
  // Whether each position has a tally. There's a whole number of groups of 64.
  is_used: List<u8>,
  // The positions that were added, as long as they're so few that sorting them is quicker than
  // looking through `is_used`.
  few: List<u32> = [],
  has_many: Bool = false,
  // Room to look up a node's entries by position.
  entry_at: List<u32>,
}

const positions_per_few = 512

fn Merger.new(position_count: Size) -> Merger {
  Merger {
    tallies: List.filled(position_count, Tally {}),
    is_used: List.filled(position_count.round_up(64), u8(0)),
    entry_at: List.filled(position_count, u32(0)),
  }
}

// `tally_at` gives the tally for each of the positions, by its place in the list.
pub inline fn Merger.add(edit self, positions: [u32], tally_at: fn(Size) -> Tally) {
  edit tallies = @tallies[..]
  edit is_used = @is_used[..]
  for at, position in positions {
    tallies[position] = tallies[position].plus(tally_at(at))
    is_used[position] = 1
  }

  if (@few.size + positions.size) * positions_per_few > tallies.size { @has_many = true }
  if not @has_many { @few.extend(positions) }
}

// Leaves the merger empty.
simd fn Merger.take_entries(edit self) -> Entries {
  var positions = @few.take()
  if replace(edit @has_many, false) {
    positions = used_positions(@is_used)
    @is_used.fill(0)
  } else {
    positions.sort()
    positions.dedup()
    for position in positions { @is_used[position] = 0 }
  }

  edit sums = @tallies[..]
  tallies = positions.map(position => sums[position])
  for position in positions { sums[position] = Tally {} }
  Entries { positions, tallies }
}

inline fn used_positions(is_used: [u8]) -> List<u32> {
  groups = List.filled_by(is_used.size / 64, number => {
    group = is_used[64 * number..][..64]
    bitmask_x64(k => group[k] != 0)
  })

  // Positions are stored eight at a time, whether or not there are that many, to save on branches.
  var positions = List.filled(groups.sum(mask => mask.count_ones()) + 8, u32(0)), size: Size = 0
  for number, mask in groups {
    var rest = mask
    for at in size..size + mask.count_ones() by 8 {
      edit eight = positions[at..at + 8]
      for k in 0..8 {
        eight[k] = u32(64 * number + first_set_bit(rest))
        rest = clear_first_set_bit(rest)
      }
    }

    size += mask.count_ones()
  }

  positions.truncate(size)
  positions
}
