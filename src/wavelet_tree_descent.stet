// Adds up many ranges of values in one descent of a tree that's in memory.
//
// A route carries every span of positions from the root to its own values. Here the ranges share
// their ancestors, and a span is dropped at the first node that has none of its points. So a node
// never has more spans than entries, however many were asked for.

part of wavelet_tree

// Whether each range of values has the tally of its points in all of these spans of positions.
pub spec fn are_scans_by_value(
  tallies: [Tally],
  points: [Point],
  wanted: [Span],
  values: [Span],
) -> Bool {
  tallies.size == values.size and every at, range in values {
    every measure: Measure {
      tallies[at].of(measure) == wanted.sum(positions => scan(points, positions, range, measure))
    }
  }
}

// For each range of values, adds up its points in all of the wanted spans of positions.
pub fn tallies_by_value(
  file: [u8],
  start: Size,
  position_count: Size,
  wanted: [Span],
  values: [Span],
) -> List<Tally> {
  proved require tally.are_in_order(values), every span in wanted { span.end <= position_count }
  claim every built: BuiltTree {
    if follows_reads()
        and is_tree_of(built.tree, position_count, built.points)
        and appears_at(file, built.tree, start) {
      are_scans_by_value(result, built.points, wanted, values)
    }
  }

  var sums = List.filled(values.size, Tally {})
  descend(file, start, position_count, wanted, values, edit sums)
  prove every built: BuiltTree {
    if follows_reads()
        and is_tree_of(built.tree, position_count, built.points)
        and appears_at(file, built.tree, start) {
      are_scans_by_value(sums, built.points, wanted, values)
    }
  } by {
    prove every at, range in values {
      every measure: Measure {
        sums[at].of(measure)
          == wanted.sum(positions => scan(built.points, positions, range, measure))
      }
    } by {
      root = Family { file, start, parent_entries: position_count, values: range }
      descent_is_scan(built.tree, built.points, root, wanted, measure)
    }
  }

  sums
}

// Takes spans of the entries of a family's parent, and adds to each range's sum.
fn descend(
  file: [u8],
  start: Size,
  parent_entries: Size,
  above: [Span],
  values: [Span],
  edit sums: [Tally],
) {
  proved require tally.are_in_order(values), sums.size == values.size
  claim every at, range in values {
    family = Family { file, start, parent_entries, values: range }
    if follows_reads() {
      family.adds(family.records(), above, (old sums)[at], sums[at])
    }
  }

  records = file[start..][..1 + Int(file[start]) * record_size]
  spec all = records_at(file, start)
  proof records_move(file, start, records)
  for number in 0..Int(file[start]) {
    invariant every at, range in values {
      family = Family { file, start, parent_entries, values: range }
      if follows_reads() { family.adds(all[..number], above, (old sums)[at], sums[at]) }
    }

    spec before = sums[..]
    record = Record.read(records, number)
    add_node(file, start, parent_entries, record, above, values, edit sums)
    prove every at, range in values {
      family = Family { file, start, parent_entries, values: range }
      if follows_reads() {
        family.adds(all[..number] + [record], above, (old sums)[at], sums[at])
      }
    } by {
      family = Family { file, start, parent_entries, values: range }
      one_more_node(family, all[..number], record, above, (old sums)[at], before[at], sums[at])
    }
  }
}

// The same, for one node of that family.
fn add_node(
  file: [u8],
  start: Size,
  parent_entries: Size,
  record: Record,
  above: [Span],
  values: [Span],
  edit sums: [Tally],
) {
  proved require tally.are_in_order(values), sums.size == values.size
  claim every at, range in values {
    family = Family { file, start, parent_entries, values: range }
    if follows_reads() { family.node_adds(record, above, (old sums)[at], sums[at]) }
  }

  low = values.partition_point(range => range.end <= record.first)
  high = values.partition_point(range => range.start <= record.last)
  if low >= high { return }

  is_counted = record.fit(values[low]) is :wholly
  (spans, found) = carry(file, record.visit(start, 0, parent_entries, is_counted), above)
  if is_counted {
    sums[low] = sums[low].plus(found)
  } else if not spans.is_empty() {
    if record.children == 0 { panic("a node's children come after it") }
    children = start + Int(record.children)
    descend(file, children, record.entries, spans, values[low..high], edit sums[low..high])
  }
}

// Carries spans of its parent's entries down to a node. Returns those that aren't empty there, and
// what the node adds.
simd fn carry(file: [u8], node: Visit, above: [Span]) -> (List<Span>, Tally) {
  claim if follows_reads() { node.stop(file).carries(above, result.0, result.1) }

  var spans = List<Span>(), sum = Tally {}
  for at, entries in above {
    invariant if follows_reads() { node.stop(file).carries(above[..at], spans, sum) }

    (span, found) = visit_node(InMemory { bytes: file }, node, entries)
    if not span.is_empty() { spans.push(span) }
    sum = sum.plus(found)
    prove above[..at + 1] == above[..at] + [entries]
  }

  (spans, sum)
}
