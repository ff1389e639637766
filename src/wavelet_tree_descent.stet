// Adds up many ranges of values in one descent of a tree that's in memory.
//
// A route carries every span of positions from the root to its own values. Here the ranges share
// their ancestors, and a span is dropped at the first node that has none of its points. So a node
// never has more spans than entries, however many were asked for.

part of wavelet_tree

// For each range of values, adds up its points in all of these spans of positions. The ranges have
// to be in order, and not overlap.
pub fn tallies_by_value(
  file: [u8],
  start: Size,
  position_count: Size,
  wanted: [Span],
  values: [Span],
) -> List<Tally> {
  var sums = List.filled(values.size, Tally {})
  descend(file, start, 0, position_count, wanted, values, edit sums)
  sums
}

// Takes spans of the entries of the family's parent, and adds to each range's sum.
fn descend(
  file: [u8],
  start: Size,
  level: Size,
  parent_entries: Size,
  above: [Span],
  values: [Span],
  edit sums: [Tally],
) {
  require level < max_levels

  records = file[start..][..1 + Int(file[start]) * record_size]
  for number in 0..Int(file[start]) {
    record = Record.read(records, number)
    low = values.partition_point(range => range.end <= record.first)
    high = values.partition_point(range => range.start <= record.last)
    if low >= high { continue }

    is_counted = record.fit(values[low]) is :wholly
    (spans, found) = carry(file, record.visit(start, level, parent_entries, is_counted), above)
    if is_counted {
      sums[low] = sums[low].plus(found)
    } else if not spans.is_empty() {
      if record.children == 0 { panic("a node's children come after it") }
      descend(
        file,
        start + Int(record.children),
        level + 1,
        record.entries,
        spans,
        values[low..high],
        edit sums[low..high],
      )
    }
  }
}

// Carries spans of its parent's entries down to a node. Returns those that aren't empty there, and
// what the node adds.
simd fn carry(file: [u8], node: Visit, above: [Span]) -> (List<Span>, Tally) {
  var spans = List<Span>(), sum = Tally {}
  for entries in above {
    (span, found) = visit_node(InMemory { bytes: file }, node, entries)
    if not span.is_empty() { spans.push(span) }
    sum = sum.plus(found)
  }

  (spans, sum)
}
