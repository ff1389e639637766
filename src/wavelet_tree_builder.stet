// Builds the tree from its leaves up. A node's entries are its children's, merged by position.

part of wavelet_tree

import masks { bitmask_x64, clear_first_set_bit, first_set_bit }
import parallel

// Where a tree's points come from.
pub trait Points {
  spec points(self) -> List<Point>

  // Adds each point that has this value.
  gather(self, value: u32, edit merger: Merger) uses nothing
}

// Whether these bytes, wherever they are in a file, give the right sum for every range of values
// before every position.
pub spec fn is_tree_of(tree: [u8], position_count: Size, points: [Point]) -> Bool {
  opaque

  every file: List<u8> {
    every start: Size {
      every values: Span {
        every end in 0..position_count + 1 {
          if appears_at(file, tree, start) {
            Family { file, start, parent_entries: position_count, values }.gives(
              end,
              scan_before(points, end, values.start, values.end, :count),
              scan_before(points, end, values.start, values.end, :weight),
            )
          }
        }
      }
    }
  }
}

// Whether the leaves are in order, and have every point's value.
pub spec fn are_leaves_of(leaves: [Leaf], points: [Point]) -> Bool {
  are_neighbors(leaves, points) and every point in points {
    leaves.size > 0 and leaves[0].value <= point.value <= leaves[leaves.size - 1].value
  }
}

pub spec fn are_neighbors(leaves: [Leaf], points: [Point]) -> Bool {
  every at in 1..leaves.size {
    is_gap(points, Int(leaves[at - 1].value) + 1, leaves[at].value)
  }
}

// Whether no point has a value in low..high.
pub spec fn is_gap(points: [Point], low: Int, high: Int) -> Bool {
  low <= high and every point in points { not (low <= point.value < high) }
}

pub const value_limit = 1 << 32

// Returns a tree's bytes, in pieces, and the tally of all its points. The sum of any choice of the
// weights has to fit in an Int.
pub fn build<P: Points>(
  points: P,
  leaves: [Leaf],
  position_count: Size,
) -> (List<List<u8>>, Tally) {
  proved require are_leaves_of(leaves, points.points())
  claim is_tree_of(joined(result.0), position_count, points.points())
  claim every measure: Measure {
    result.1.of(measure) == scan_before(points.points(), position_count, 0, value_limit, measure)
  }

  var merger = Merger(position_count), roots = List<Subtree>(), whole = Tally {}
  if not leaves.is_empty() {
    root = subtree(points, leaves, 0, edit merger)
    whole = add_up(root.entries.tallies)
    proof root_has_all(root, points.points(), position_count)
    roots.push(root)
  }

  everywhere = List.filled_by(position_count, at => u32(at))
  spec layout = Layout {
    siblings: roots,
    parent_entries: position_count,
    parent_entry_at: everywhere,
  }

  var pieces = family(roots, position_count, everywhere)
  spec unpadded = joined(pieces)
  pieces.push(List.filled(reach, u8(0)))
  prove unpadded.is_prefix_of(joined(pieces))
  proof root_is_tree(layout, joined(pieces), points.points())
  (pieces, whole)
}

// A node's entries, in order of position.
data Entries { positions: List<u32>, tallies: List<Tally> }

spec fn Entries.are_in_order(self) -> Bool {
  is_rising(@positions) and @tallies.size == @positions.size
}

// Adds up the entries before a position.
spec fn Entries.before(self, end: Int, measure: Measure) -> Int {
  sum_of(@tallies.first_items(rank(@positions, end)), measure)
}

// `sums` has the node's running sums, and `descendants` has its children's family.
data Subtree {
  first: u32,
  last: u32,
  entries: Entries,
  sums: List<u8>,
  descendants: List<List<u8>>,
}

// Subtrees that are built side by side each need a merger, which costs as much as there are
// positions. That's worth it only if they have this many points between them for each position.
const points_to_share = 16

fn subtree<P: Points>(points: P, leaves: [Leaf], level: Size, edit merger: Merger) -> Subtree {
  proved require merger.is_empty()
  claim is_built(result, leaves, points.points(), merger.size())
  claim merger.is_empty() and merger.size() == (old merger).size()

  proof nothing_is_added(merger)
  (first, last) = (leaves[0].value, leaves[leaves.size - 1].value)
  if leaves.size == 1 {
    points.gather(first, edit merger)
    entries = merger.take_entries()
    return Subtree {
      first,
      last,
      sums: running_sums.encode(entries.tallies),
      entries,
      descendants: [],
    }
  }

  parts = tree_shape.divide(leaves, level)
  children = subtrees(points, leaves, parts, level + 1, edit merger)
  entries = merge(children, edit merger)
  spec layout = Layout {
    siblings: children,
    parent_entries: entries.positions.size,
    parent_entry_at: merger.entry_at,
  }

  descendants = family(children, entries.positions.size, merger.entry_at)
  prove if are_neighbors(leaves, points.points()) {
    are_siblings(layout.siblings, points.points(), first, Int(last) + 1)
      and first <= last
      and is_family(joined(descendants), entries.positions, points.points(), first, Int(last) + 1)
  } by {
    parts_are_siblings(layout.siblings, leaves, parts, points.points(), merger.size())
    layout_is_family(
      layout,
      joined(descendants),
      entries.positions,
      points.points(),
      first,
      Int(last) + 1,
    )
  }

  prove every end: Size {
    every measure: Measure {
      if are_neighbors(leaves, points.points()) {
        entries.before(end, measure)
          == scan_before(points.points(), end, first, Int(last) + 1, measure)
      }
    }
  } by {
    siblings_add_up(
      layout.siblings,
      points.points(),
      first,
      Int(last) + 1,
      layout.siblings.size,
      end,
      measure,
    )
  }

  Subtree { first, last, sums: running_sums.encode(entries.tallies), entries, descendants }
}

// Builds a subtree for each part of the leaves.
fn subtrees<P: Points>(
  points: P,
  leaves: [Leaf],
  parts: [Span],
  level: Size,
  edit merger: Merger,
) -> List<Subtree> {
  proved require merger.is_empty()
  claim are_built(result, leaves, parts, points.points(), merger.size())
  claim merger.is_empty() and merger.size() == (old merger).size()

  position_count = merger.tallies.size
  if leaves.sum(leaf => leaf.point_count) > points_to_share * position_count {
    return parallel.map(parts, part => subtree_apart(points, leaves, part, level, position_count))
  }

  var nodes = List<Subtree>()
  nodes.reserve_exact(parts.size)
  for part in parts {
    nodes.push(subtree(points, leaves[part.start..part.end], level, edit merger))
  }

  nodes
}

fn subtree_apart<P: Points>(
  points: P,
  leaves: [Leaf],
  part: Span,
  level: Size,
  position_count: Size,
) -> Subtree {
  claim part.end <= leaves.size
    and is_built(result, leaves[part.start..part.end], points.points(), position_count)

  var own = Merger(position_count)
  subtree(points, leaves[part.start..part.end], level, edit own)
}

// Returns a parent's entries, and leaves their numbers in the merger's `entry_at`.
fn merge(children: [Subtree], edit merger: Merger) -> Entries {
  proved require merger.is_empty() and every child in children { child.entries.are_in_order() }
  claim merger.is_empty() and merger.size() == (old merger).size()
  claim result.are_in_order() and every position in result.positions { position < merger.size() }
  claim every child in children {
    are_found(child.entries.positions, result.positions, merger.entry_at)
  }

  claim every end: Size {
    every measure: Measure {
      result.before(end, measure) == children.sum(child => child.entries.before(end, measure))
    }
  }

  for number, child in children {
    invariant every done in children[..number] {
      every position in done.entries.positions { merger.has(position) }
    }

    invariant every end: Size {
      every measure: Measure {
        merger.before(end, measure)
          == children[..number].sum(done => done.entries.before(end, measure))
      }
    }

    spec before = merger
    merger.add(child.entries.positions, at => child.entries.tallies[at])
    prove every end: Size {
      every measure: Measure {
        merger.before(end, measure)
          == before.before(end, measure) + child.entries.before(end, measure)
      }
    } by {
      entries_are_sparse(child.entries, child.entries.tallies.size, end, measure)
    }
  }

  entries = merger.take_entries()
  edit entry_at = merger.entry_at[..]
  for entry, position in entries.positions {
    invariant every done in 0..entry {
      entry_at.get(entries.positions[done]) is some(found) and found == done
    }

    entry_at[position] = u32(entry)
  }

  entries
}

// `parent_entry_at` has the number of the parent's entry for each position that it has.
simd fn family(
  take siblings: List<Subtree>,
  parent_entries: Size,
  parent_entry_at: [u32],
) -> List<List<u8>> {
  spec layout = Layout { siblings: old siblings, parent_entries, parent_entry_at }
  claim layout.is_at(joined(result), 0)

  bits_size = bit_vector.byte_size(parent_entries)
  var bits_at = 1 + siblings.size * record_size
  var children_at = bits_at + siblings.sum(node => bits_size + node.sums.size)
  proof bodies_add_up(layout, siblings.size)

  var out: List<u8> = [u8(siblings.size)]
  out.reserve_exact(children_at + bit_vector.block_reach)
  for at, node in siblings {
    invariant out.size == 1 + at * record_size and out[0] == siblings.size
    invariant bits_at == layout.body_at(at) and children_at == layout.children_at(at)
    invariant every done in 0..at { layout.has_record(out, 0, done) }

    put_record(edit out, node, bits_at, children_at)
    bits_at += bits_size + node.sums.size
    children_at += node.descendants.sum(piece => piece.size)
    proof sizes_add_up(node.descendants)
  }

  spec records = out
  for at, node in siblings {
    invariant records.is_prefix_of(out) and out.size == layout.body_at(at)
    invariant every done in 0..at { layout.has_body(out, 0, done) }

    entries = node.entries.positions.map(position => parent_entry_at[position])
    bit_vector.write(edit out, parent_entries, entries)
    out.extend(node.sums)
  }

  spec bodies = out
  var pieces = [out].list()
  for at, node in take siblings {
    invariant bodies.is_prefix_of(joined(pieces)) and joined(pieces).size == layout.children_at(at)
    invariant every done in 0..at { layout.has_children(joined(pieces), 0, done) }

    spec before = joined(pieces)
    pieces.append(take node.descendants)
    prove joined(pieces) == before + joined(layout.siblings[at].descendants)
  }

  prove every at in 0..layout.siblings.size {
    layout.has_record(joined(pieces), 0, at) and layout.has_body(joined(pieces), 0, at)
  } by {
    record_moves(layout, records, joined(pieces), 0, at)
  }

  pieces
}

inline fn put_record(edit out: List<u8>, node: Subtree, bits_at: Int, children_at: Int) {
  claim (old out).is_prefix_of(out) and out.size == old out.size + record_size
  claim is_record(out, old out.size, node, bits_at, children_at)

  out.put_le32(node.first)
  out.put_le32(node.last)
  out.put_le32(u32(node.entries.positions.size))
  out.put_le64(u64(bits_at))
  out.put_le64(u64(children_at))
}

// Adds up tallies by position.
pub type Merger {
  tallies: List<Tally>,
  // Whether each position has a tally. There's a whole number of groups of 64.
  is_used: List<u8>,
  // The positions that were added, as long as they're so few that sorting them is quicker than
  // looking through `is_used`.
  few: List<u32> = [],
  has_many: Bool = false,
  // Room to look up a node's entries by position.
  entry_at: List<u32>,
}
  claim @is_used.size >= @tallies.size and @is_used.size % 64 == 0
  claim are_marked(@tallies, @is_used)
  claim if not @has_many { are_listed(@is_used, @few) }

pub spec fn Merger.size(self) -> Int { @tallies.size }

pub spec fn Merger.has(self, position: Int) -> Bool { is_marked(@is_used, position) }

spec fn Merger.is_empty(self) -> Bool {
  every mark in @is_used { mark == 0 }
}

// Adds up what's been added before a position.
pub spec fn Merger.before(self, end: Int, measure: Measure) -> Int {
  dense_sum(@tallies, end, measure)
}

// Whether it has all that it had, and the points that have this value too.
pub spec fn Merger.has_gathered(self, earlier: Merger, points: [Point], value: Int) -> Bool {
  @size() == earlier.size() and every end: Size {
    every measure: Measure {
      @before(end, measure)
        == earlier.before(end, measure) + scan_before(points, end, value, value + 1, measure)
    }
  }
}

// Whether it has all that it had, and these tallies at these positions too.
pub spec fn Merger.has_added(self, earlier: Merger, positions: [u32], tallies: [Tally]) -> Bool {
  every end: Size {
    every measure: Measure {
      @before(end, measure)
        == earlier.before(end, measure) + sparse_sum(positions, tallies, end, measure)
    }
  }
}

// Adds up the tallies whose positions are before `end`.
pub spec fn sparse_sum(positions: [u32], tallies: [Tally], end: Int, measure: Measure) -> Int {
  decreases tallies.size

  last = tallies.last() else return 0
  sparse_sum(positions, tallies[..tallies.size - 1], end, measure)
    + if positions.get(tallies.size - 1) is some(position) and position < end {
      last.of(measure)
    } else {
      0
    }
}

const positions_per_few = 512

fn Merger.new(position_count: Size) -> Merger {
  claim result.is_empty() and result.tallies.size == position_count

  Merger {
    tallies: List.filled(position_count, Tally {}),
    is_used: List.filled(position_count.round_up(64), u8(0)),
    entry_at: List.filled(position_count, u32(0)),
  }
}

// `tally_at` gives the tally for each of the positions, by its place in the list.
pub inline fn Merger.add(edit self, positions: [u32], tally_at: fn(Size) -> Tally) {
  claim every given: List<Tally> {
    if given.size == positions.size and every at, tally in given { tally == tally_at(at) } {
      @has_added(old self, positions, given)
    }
  }

  claim @size() == (old self).size()
  claim every position: u32 {
    @has(position) == ((old self).has(position) or positions.has(position))
  }

  edit tallies = @tallies[..]
  edit is_used = @is_used[..]
  spec var added = List<Tally>()
  for at, position in positions {
    invariant are_marked(tallies, is_used)
    invariant every other: u32 {
      is_marked(is_used, other) == ((old self).has(other) or positions[..at].has(other))
    }

    invariant added.size == at and every done in 0..at { added[done] == tally_at(done) }

    tally = tally_at(at)
    spec before = tallies[..]
    tallies[position] = tallies[position].plus(tally)
    is_used[position] = 1
    prove every end: Size {
      every measure: Measure {
        dense_sum(tallies, end, measure)
          == (old self).before(end, measure) + sparse_sum(positions, added + [tally], end, measure)
      }
    } by {
      one_is_added(before, tallies, position, tally, end, measure)
    }

    spec added += [tally]
  }

  if (@few.size + positions.size) * positions_per_few > tallies.size { @has_many = true }
  if not @has_many { @few.extend(positions) }
}

// Leaves the merger empty.
simd fn Merger.take_entries(edit self) -> Entries {
  claim result.are_in_order() and @is_empty() and @tallies.size == old @tallies.size
  claim every position: u32 { result.positions.has(position) == (old self).has(position) }
  claim every position in result.positions { position < @tallies.size }
  claim every end: Size {
    every measure: Measure {
      result.before(end, measure) == (old self).before(end, measure)
    }
  }

  var positions = @few.take()
  if replace(edit @has_many, false) {
    positions = used_positions(@is_used)
    @is_used.fill(0)
  } else {
    positions.sort()
    positions.dedup()
    prove are_listed(old @is_used, positions) and is_rising(positions)
    for at, position in positions {
      invariant every other in 0..@is_used.size {
        @is_used[other] == 0
          or (is_marked(old @is_used, other)
            and any later in at..positions.size { positions[later] == other })
      }

      @is_used[position] = 0
    }
  }

  prove are_listed(old @is_used, positions) and is_rising(positions)
  edit sums = @tallies[..]
  entries = Entries { tallies: positions.map(position => sums[position]), positions }
  prove every end: Size {
    every measure: Measure {
      entries.before(end, measure) == (old self).before(end, measure)
    }
  } by {
    entries_are_all(old @tallies, old @is_used, entries, end, measure)
  }

  for at, position in entries.positions {
    invariant every other in 0..sums.size {
      sums[other] == Tally {}
        or any later in at..entries.positions.size { entries.positions[later] == other }
    }

    sums[position] = Tally {}
  }

  entries
}

inline fn used_positions(is_used: [u8]) -> List<u32> {
  proved require is_used.size % 64 == 0
  claim are_listed(is_used, result) and is_rising(result)

  groups = List.filled_by(is_used.size / 64, number => {
    group = is_used[64 * number..][..64]
    bitmask_x64(k => group[k] != 0)
  })

  prove every number, mask in groups { is_group(mask, is_used, 64 * number) }
  var positions = List.filled(groups.sum(mask => mask.count_ones()) + 8, u32(0)), size: Size = 0
  for number, mask in groups {
    proof group_counts(mask, is_used, 64 * number, 64)
    proof marked_grows(is_used, 64 * number + 64, is_used.size)
    put_positions(edit positions, size, mask, 64 * number, proof_only(is_used))
    size += mask.count_ones()
  }

  positions.truncate(size)
  proof marked_are_listed(is_used, is_used.size)
  positions
}

// Positions are stored eight at a time, whether or not there are that many, to save on branches.
inline fn put_positions(
  edit positions: [u32],
  start: Size,
  mask: u64,
  first: Size,
  is_used: ProofOnly<List<u8>>,
) {
  spec all = marked(is_used, is_used.size)
  spec end = start + mask.count_ones()
  proved require is_group(mask, is_used, first) and start == marked(is_used, first).size
  proved require end == marked(is_used, first + 64).size
    and end <= all.size
    and start <= positions.size
  proved require every at in 0..start { positions[at] == all[at] }
  claim end <= positions.size and every at in 0..end { positions[at] == all[at] }

  var rest = mask, at = start
  spec var from = 0
  while at < start + mask.count_ones() {
    invariant at <= positions.size
      and is_left(rest, mask, from)
      and marked(is_used, first + from).size == min(at, end)

    if at + 8 > positions.size { panic("there's room for eight more") }
    for k in 0..8 {
      invariant is_left(rest, mask, from) and marked(is_used, first + from).size == min(at + k, end)
      invariant every done in 0..min(at + k, end) { positions[done] == all[done] }

      proof next_is_marked(mask, is_used, first, rest, from)
      spec from = min(first_set_bit(rest) + 1, 64)
      positions[at + k] = u32(first + first_set_bit(rest))
      rest = clear_first_set_bit(rest)
    }

    at += 8
  }
}
