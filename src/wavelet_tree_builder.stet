// Builds the tree from its leaves up. A node's entries are its children's, merged by position.

part of wavelet_tree

import masks { clear_first_set_bit, first_set_bit }
import parallel

// Where a tree's points come from.
pub trait Points {
  // Adds each point that has this value.
  gather(self, value: u32, edit merger: Merger) uses nothing
}

// Returns a tree's bytes, in pieces. The leaves have to be in order of their values, and the sum of
// any choice of the weights has to fit in an Int.
pub fn build<P: Points>(points: P, leaves: [Leaf], position_count: Size) -> List<List<u8>> {
  var merger = Merger(position_count), roots = List<Subtree>()
  if not leaves.is_empty() { roots.push(subtree(points, leaves, 0, edit merger)) }
  var pieces = family(roots, position_count, List.filled_by(position_count, at => u32(at)))
  pieces.push(List.filled(reach, u8(0)))
  pieces
}

// A node's entries, in order of position.
data Entries { positions: List<u32>, tallies: List<Tally> }

// `sums` has the node's running sums, and `descendants` has its children's family.
data Subtree {
  first: u32,
  last: u32,
  entries: Entries,
  sums: List<u8>,
  descendants: List<List<u8>>,
}

// Subtrees that are built side by side each need a merger, which costs as much as there are
// positions. That's worth it only if they have this many points between them for each position.
const points_to_share = 16

fn subtree<P: Points>(points: P, leaves: [Leaf], level: Size, edit merger: Merger) -> Subtree {
  (first, last) = (leaves[0].value, leaves[leaves.size - 1].value)
  if leaves.size == 1 {
    points.gather(first, edit merger)
    entries = merger.take_entries()
    return Subtree {
      first,
      last,
      sums: running_sums.encode(entries.tallies),
      entries,
      descendants: [],
    }
  }

  (parts, position_count) = (tree_shape.divide(leaves, level), merger.tallies.size)
  children = if leaves.sum(leaf => leaf.point_count) > points_to_share * position_count {
    parallel.map(parts, part => {
      var own = Merger(position_count)
      subtree(points, part, level + 1, edit own)
    })
  } else {
    parts.map(part => subtree(points, part, level + 1, edit merger))
  }

  for child in children {
    merger.add_each(
      child.entries.positions.size,
      at => (child.entries.positions[at], child.entries.tallies[at]),
    )
  }

  entries = merger.take_entries()
  for entry, position in entries.positions { merger.scratch[position] = u32(entry) }
  descendants = family(children, entries.positions.size, merger.scratch)
  Subtree { first, last, sums: running_sums.encode(entries.tallies), entries, descendants }
}

// `parent_entry_at` has the number of the parent's entry for each position that it has.
simd fn family(
  take siblings: List<Subtree>,
  parent_entries: Size,
  parent_entry_at: [u32],
) -> List<List<u8>> {
  bits_size = bit_vector.byte_size(parent_entries)
  var bits_at = 1 + siblings.size * record_size
  var children_at = bits_at + siblings.sum(node => bits_size + node.sums.size)

  var out: List<u8> = [u8(siblings.size)]
  out.reserve_exact(children_at + bit_vector.block_reach)
  for node in siblings {
    for field in [node.first, node.last, u32(node.entries.positions.size)] { out.put_le32(field) }
    for field in [bits_at, children_at] { out.put_le64(u64(field)) }
    bits_at += bits_size + node.sums.size
    children_at += node.descendants.sum(piece => piece.size)
  }

  for node in siblings {
    bit_vector.write(
      edit out,
      parent_entries,
      node.entries.positions,
      position => parent_entry_at[position],
    )
    out.extend(node.sums)
  }

  var pieces = [out].list()
  for node in take siblings { pieces.append(take node.descendants) }
  pieces
}

// Adds up tallies by position. The first `used` numbers in `scratch` are the positions that have
// any.
pub type Merger { tallies: List<Tally>, scratch: List<u32>, used: Size = 0 }

fn Merger.new(position_count: Size) -> Merger {
  Merger {
    tallies: List.filled(position_count, Tally {}),
    scratch: List.filled(position_count + 1, u32(0)),
  }
}

// `item` gives a position and a tally, whose count is at least 1.
pub inline fn Merger.add_each(edit self, count: Size, item: fn(Size) -> (u32, Tally)) {
  edit tallies = @tallies[..]
  edit positions = @scratch[..]
  var used = @used
  for at in 0..count {
    (position, tally) = item(at)
    edit sum = tallies[position]

    // Every position is stored, and only a new one is kept, since that can't be predicted.
    positions[used] = position
    used += Int(sum.count == 0)
    sum = sum.plus(tally)
  }

  @used = used
}

// Leaves the merger empty.
simd fn Merger.take_entries(edit self) -> Entries {
  var positions = copy @scratch[..replace(edit @used, 0)]
  sort_distinct(edit positions, @tallies.size)
  edit sums = @tallies[..]
  Entries { tallies: positions.map(position => replace(edit sums[position], Tally {})), positions }
}

// A mask of all positions sorts faster than comparing does, unless nearly all of it would be empty.
inline fn sort_distinct(edit positions: [u32], limit: Size) {
  if positions.size * 512 < limit { return positions.sort() }
  var words = List.filled(limit.ceil_div(64), u64(0)), sorted: Size = 0
  for position in positions { words[position / 64] |= u64(1) << (position % 64) }
  for number, word in words {
    var rest = word
    while rest != 0 {
      positions[sorted] = u32(64 * number + first_set_bit(rest))
      rest = clear_first_set_bit(rest)
      sorted += 1
    }
  }
}
