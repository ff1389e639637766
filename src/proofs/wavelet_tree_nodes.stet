// Why a tree that's built from some points gives their sums. Each node is right about its own range
// of values, and its children's ranges leave out only values that no point has.

part of wavelet_tree

spec fn is_node(node: Subtree, points: [Point]) -> Bool {
  high = Int(node.last) + 1
  node.first <= node.last
    and node.entries.are_in_order()
    and running_sums.are_sums(node.sums, node.entries.tallies)
    and (every end: Size {
      every measure: Measure {
        node.entries.before(end, measure) == scan_before(points, end, node.first, high, measure)
      }
    })
    and (node.first == node.last
      or is_family(joined(node.descendants), node.entries.positions, points, node.first, high))
}

// Whether these bytes, wherever they are in a file, give the right sums for the values in
// low..high.
spec fn is_family(bytes: [u8], parent: [u32], points: [Point], low: Int, high: Int) -> Bool {
  opaque

  parent.size <= 1 << 56 and every file: List<u8> {
    every start: Size {
      every values: Span {
        every end: Size {
          if appears_at(file, bytes, start) {
            is_right(
              Family { file, start, parent_entries: parent.size, values },
              rank(parent, end),
              points,
              end,
              low,
              high,
            )
          }
        }
      }
    }
  }
}

spec fn is_right(
  family: Family,
  entry: Int,
  points: [Point],
  end: Int,
  low: Int,
  high: Int,
) -> Bool {
  (from, to) = (max(low, family.values.start), min(high, family.values.end))
  family.gives(
    entry,
    scan_before(points, end, from, to, :count),
    scan_before(points, end, from, to, :weight),
  )
}

spec fn is_built(node: Subtree, leaves: [Leaf], points: [Point], position_count: Int) -> Bool {
  leaves.size > 0
    and node.first == leaves[0].value
    and node.last == leaves[leaves.size - 1].value
    and node.entries.are_in_order()
    and (every position in node.entries.positions { position < position_count })
    and if are_neighbors(leaves, points) { is_node(node, points) }
}

spec fn are_built(
  nodes: [Subtree],
  leaves: [Leaf],
  parts: [Span],
  points: [Point],
  position_count: Int,
) -> Bool {
  nodes.size == parts.size and every at, part in parts {
    part.end <= leaves.size
      and is_built(nodes[at], leaves[part.start..part.end], points, position_count)
  }
}

// Where the values of the first few siblings end.
spec fn edge(siblings: [Subtree], low: Int, few: Int) -> Int {
  if siblings.get(few - 1) is some(node) { Int(node.last) + 1 } else { low }
}

// Whether these nodes have all the points in low..high between them.
spec fn are_siblings(siblings: [Subtree], points: [Point], low: Int, high: Int) -> Bool {
  is_gap(points, edge(siblings, low, siblings.size), high) and every at, node in siblings {
    is_node(node, points) and is_gap(points, edge(siblings, low, at), node.first)
  }
}

// Whether `entry_at` leads from each of a child's positions to the same one in its parent.
spec fn are_found(child: [u32], parent: [u32], entry_at: [u32]) -> Bool {
  every position in child {
    entry_at.get(position) is some(entry) and parent.get(entry) == position
  }
}

proof fn nothing_is_added(merger: Merger) {
  require merger.is_empty()
  claim every end: Size {
    every measure: Measure { merger.before(end, measure) == 0 }
  }
}

proof fn entries_are_sparse(entries: Entries, few: Int, end: Int, measure: Measure) {
  require entries.are_in_order(), 0 <= few <= entries.tallies.size
  claim sparse_sum(entries.positions, entries.tallies[..few], end, measure)
    == sum_of(entries.tallies[..min(few, rank(entries.positions, end))], measure)
  decreases few

  bit_vector.rank_divides(entries.positions, end)
  if few > 0 { entries_are_sparse(entries, few - 1, end, measure) }
}

proof fn parts_are_siblings(
  nodes: [Subtree],
  leaves: [Leaf],
  parts: [Span],
  points: [Point],
  position_count: Int,
) {
  require are_built(nodes, leaves, parts, points, position_count), tally.tile(parts, 0, leaves.size)
  require are_neighbors(leaves, points), leaves.size > 0
  claim are_siblings(nodes, points, leaves[0].value, Int(leaves[leaves.size - 1].value) + 1)
  claim leaves[0].value <= leaves[leaves.size - 1].value
}

// A sum can be taken in two ranges of values, with a gap between them.
proof fn scans_join(
  points: [Point],
  end: Int,
  low: Int,
  middle: Int,
  next: Int,
  high: Int,
  wanted: Span,
  measure: Measure,
) {
  require low <= middle, is_gap(points, middle, next), next <= high
  claim scan_before(points, end, max(low, wanted.start), min(high, wanted.end), measure)
    == scan_before(points, end, max(low, wanted.start), min(middle, wanted.end), measure)
      + scan_before(points, end, max(next, wanted.start), min(high, wanted.end), measure)
}

proof fn no_values(points: [Point], end: Int, low: Int, high: Int, measure: Measure) {
  claim if high <= low { scan_before(points, end, low, high, measure) == 0 }
}

proof fn siblings_add_up(
  siblings: [Subtree],
  points: [Point],
  low: u32,
  high: Int,
  few: Int,
  end: Size,
  measure: Measure,
) {
  require are_siblings(siblings, points, low, high), 0 <= few <= siblings.size
  claim low <= edge(siblings, low, few)
  claim siblings[..few].sum(node => node.entries.before(end, measure))
    == scan_before(points, end, low, edge(siblings, low, few), measure)
  decreases few

  if siblings.get(few - 1) is some(node) {
    siblings_add_up(siblings, points, low, high, few - 1, end, measure)
    scans_join(
      points,
      end,
      low,
      edge(siblings, low, few - 1),
      node.first,
      Int(node.last) + 1,
      Span { start: 0, end: value_limit },
      measure,
    )
  }
}

// A node's bit vector carries a position's entry down from its parent.
proof fn ranks_agree(child: [u32], parent: [u32], entries: [u32], end: Int) {
  require is_rising(parent), entries.size == child.size
  require every at, entry in entries { parent.get(entry) == child[at] }
  claim rank(entries, rank(parent, end)) == rank(child, end)
  decreases child.size

  bit_vector.rank_divides(parent, end)
  if child.size > 0 {
    ranks_agree(child[..child.size - 1], parent, entries[..child.size - 1], end)
  }
}

// Whether a family in a file is these siblings, under a parent that has these positions.
spec fn Layout.is_read_by(self, family: Family, parent: [u32]) -> Bool {
  @is_at(family.file, family.start)
    and is_rising(parent)
    and family.parent_entries == parent.size == @parent_entries
    and every node in @siblings { are_found(node.entries.positions, parent, @parent_entry_at) }
}

proof fn record_is_read(layout: Layout, file: [u8], start: Int, number: Int) {
  require layout.is_at(file, start), 0 <= number < layout.siblings.size

  spec record = record_at(file, start, number)
  spec node = layout.siblings[number]
  claim record.first == node.first
    and record.last == node.last
    and record.entries == node.entries.positions.size
  claim record.bits == layout.body_at(number)
    and record.end == layout.body_at(number + 1)
    and record.children == layout.children_at(number)

  prove layout.has_record(file, start, number) and layout.has_record(file, start, 0)
}

proof fn stop_is_right(
  layout: Layout,
  family: Family,
  parent: [u32],
  points: [Point],
  number: Int,
  end: Size,
  is_counted: Bool,
) {
  require layout.is_read_by(family, parent),
    0 <= number < layout.siblings.size,
    is_node(layout.siblings[number], points)

  spec node = layout.siblings[number]
  spec stop = family.stop(record_at(family.file, family.start, number), 0, is_counted)
  claim stop.is_sound_at(rank(parent, end))
    and stop.entry_for(rank(parent, end)) == rank(node.entries.positions, end)
  claim every measure: Measure {
    if is_counted {
      stop.sum_at(rank(parent, end), measure) == node.entries.before(end, measure)
    }
  }

  entries = layout.entries_of(node)
  record_is_read(layout, family.file, family.start, number)
  prove layout.has_body(family.file, family.start, number)
  prove every at, entry in entries { parent.get(entry) == node.entries.positions[at] }
  prove bit_vector.is_row(stop.bits, family.parent_entries, entries)
  bit_vector.rank_divides(parent, end)
  bit_vector.size_grows(rank(parent, end), family.parent_entries)

  // This is why one walk down the tree is enough.
  ranks_agree(node.entries.positions, parent, entries, end)
}

proof fn family_is_used(
  bytes: [u8],
  parent: [u32],
  points: [Point],
  low: Int,
  high: Int,
  family: Family,
  end: Size,
) {
  require is_family(bytes, parent, points, low, high), family.parent_entries == parent.size
  require family.file.size <= 1 << 48, appears_at(family.file, bytes, family.start)
  claim is_right(family, rank(parent, end), points, end, low, high)
}

proof fn first_few_are_right(
  layout: Layout,
  family: Family,
  parent: [u32],
  points: [Point],
  low: Int,
  high: Int,
  few: Int,
  end: Size,
  measure: Measure,
) {
  require layout.is_read_by(family, parent), are_siblings(layout.siblings, points, low, high)
  require 0 <= few <= layout.siblings.size, family.file.size <= 1 << 48

  spec records = family.records()[..few]
  spec values = family.values
  claim low <= edge(layout.siblings, low, few) and family.is_sound(records, rank(parent, end))
  claim family.sum(records, rank(parent, end), measure) == scan_before(
    points,
    end,
    max(low, values.start),
    min(edge(layout.siblings, low, few), values.end),
    measure,
  )

  decreases few

  if layout.siblings.get(few - 1) is some(node) {
    (record, after) = (record_at(family.file, family.start, few - 1), Int(node.last) + 1)
    prove records[few - 1] == record and records[..few - 1] == family.records()[..few - 1]
    first_few_are_right(layout, family, parent, points, low, high, few - 1, end, measure)
    record_is_read(layout, family.file, family.start, few - 1)
    scans_join(
      points,
      end,
      low,
      edge(layout.siblings, low, few - 1),
      node.first,
      after,
      values,
      measure,
    )
    match record.fit(values) {
      :outside =>
        no_values(points, end, max(node.first, values.start), min(after, values.end), measure)
      :wholly => stop_is_right(layout, family, parent, points, few - 1, end, true)
      :partly => {
        stop_is_right(layout, family, parent, points, few - 1, end, false)
        family_is_used(
          joined(node.descendants),
          node.entries.positions,
          points,
          node.first,
          after,
          family.children(record),
          end,
        )
      }
    }
  }
}

proof fn all_are_right(
  layout: Layout,
  family: Family,
  parent: [u32],
  points: [Point],
  low: Int,
  high: Int,
  end: Size,
) {
  require layout.is_read_by(family, parent),
    are_siblings(layout.siblings, points, low, high),
    family.file.size <= 1 << 48
  claim is_right(family, rank(parent, end), points, end, low, high)

  (count, last) = (layout.siblings.size, edge(layout.siblings, low, layout.siblings.size))
  first_few_are_right(layout, family, parent, points, low, high, count, end, :count)
  first_few_are_right(layout, family, parent, points, low, high, count, end, :weight)
}

proof fn layout_is_family(
  layout: Layout,
  bytes: [u8],
  parent: [u32],
  points: [Point],
  low: Int,
  high: Int,
) {
  require layout.is_at(bytes, 0), are_siblings(layout.siblings, points, low, high)
  require is_rising(parent), layout.parent_entries == parent.size
  require every node in layout.siblings {
    are_found(node.entries.positions, parent, layout.parent_entry_at)
  }

  claim is_family(bytes, parent, points, low, high)

  prove every file: List<u8> {
    every start: Size {
      every values: Span {
        every end: Size {
          if appears_at(file, bytes, start) {
            is_right(
              Family { file, start, parent_entries: parent.size, values },
              rank(parent, end),
              points,
              end,
              low,
              high,
            )
          }
        }
      }
    }
  } by {
    layout_moves(layout, bytes, file, start)
    all_are_right(
      layout,
      Family { file, start, parent_entries: parent.size, values },
      parent,
      points,
      low,
      high,
      end,
    )
  }
}

proof fn root_has_all(root: Subtree, points: [Point], position_count: Size) {
  require is_node(root, points),
    every position in root.entries.positions { position < position_count }
  require every point in points { root.first <= point.value <= root.last }
  claim every measure: Measure {
    sum_of(root.entries.tallies, measure)
      == scan_before(points, position_count, 0, value_limit, measure)
  } by {
    prove rank(root.entries.positions, position_count) == root.entries.positions.size
  }
}

proof fn root_is_tree(layout: Layout, bytes: [u8], points: [Point]) {
  spec everywhere = layout.parent_entry_at

  require layout.is_at(bytes, 0), are_siblings(layout.siblings, points, 0, value_limit)
  require everywhere.size == layout.parent_entries,
    every at, position in everywhere { position == at }
  require every node in layout.siblings {
    every position in node.entries.positions { position < everywhere.size }
  }

  require every point in points { 0 <= point.value < value_limit }

  claim is_tree_of(bytes, layout.parent_entries, points)

  layout_is_family(layout, bytes, everywhere, points, 0, value_limit)
  prove every file: List<u8> {
    every start: Size {
      every values: Span {
        every end in 0..layout.parent_entries + 1 {
          if appears_at(file, bytes, start) {
            Family { file, start, parent_entries: layout.parent_entries, values }.gives(
              end,
              scan_before(points, end, values.start, values.end, :count),
              scan_before(points, end, values.start, values.end, :weight),
            )
          }
        }
      }
    }
  } by {
    // The top family is like any other, under a parent that has every position.
    family_is_used(
      bytes,
      everywhere,
      points,
      0,
      value_limit,
      Family { file, start, parent_entries: layout.parent_entries, values },
      end,
    )
    bit_vector.rank_divides(everywhere, end)
    prove rank(everywhere, end) == end
  }
}

proof fn tree_is_walked(tree: [u8], points: [Point], root: Family, position: Size) {
  require is_tree_of(tree, root.parent_entries, points), appears_at(root.file, tree, root.start)
  require root.file.size <= 1 << 48, position <= root.parent_entries

  spec count = scan_before(points, position, root.values.start, root.values.end, :count)
  spec weight = scan_before(points, position, root.values.start, root.values.end, :weight)
  spec end = walk(root.stops(0), position)
  claim end.is_sound and end.count == count and end.weight == weight

  route_is_walked(root, position, count, weight)
}

proof fn scans_differ(points: [Point], positions: Span, values: Span, measure: Measure) {
  claim scan(points, positions, values, measure)
    == scan_before(points, positions.end, values.start, values.end, measure)
      - scan_before(points, positions.start, values.start, values.end, measure)
}
