// Why a descent gives what the tree's bytes say. It follows `Family.sum` for many spans at once,
// and a span that's empty at a node adds nothing below it.

part of wavelet_tree

pub spec data BuiltTree { tree: List<u8>, points: List<Point> }

spec fn Family.is_sound_in(self, records: [Record], spans: [Span]) -> Bool {
  every span in spans {
    @is_sound(records, span.start) and @is_sound(records, span.end)
  }
}

spec fn Family.sum_in(self, records: [Record], spans: [Span], measure: Measure) -> Int {
  spans.sum(span => @sum(records, span.end, measure) - @sum(records, span.start, measure))
}

// Whether a tally has grown by the wanted points of some of a family's nodes, in these spans.
spec fn Family.adds(self, records: [Record], spans: [Span], before: Tally, after: Tally) -> Bool {
  if @is_sound_in(records, spans) {
    every measure: Measure {
      after.of(measure) == before.of(measure) + @sum_in(records, spans, measure)
    }
  }
}

// The same for one node, by how it fits the wanted values.
spec fn Family.node_adds(self, record: Record, spans: [Span], before: Tally, after: Tally) -> Bool {
  (counted, passed, children) = (@stop(record, 0, true), @stop(record, 0, false), @children(record))
  match record.fit(@values) {
    :outside => after == before
    :wholly => if counted.is_sound_in(spans) {
      every measure: Measure {
        after.of(measure) == before.of(measure) + counted.sum_in(spans, measure)
      }
    }
    :partly => if passed.is_sound_in(spans) and passed.is_sound_below(children, spans) {
      every measure: Measure {
        after.of(measure) == before.of(measure) + passed.sum_below(children, spans, measure)
      }
    }
  }
}

spec fn Stop.is_sound_in(self, spans: [Span]) -> Bool {
  every span in spans { @is_sound_at(span.start) and @is_sound_at(span.end) }
}

spec fn Stop.sum_in(self, spans: [Span], measure: Measure) -> Int {
  spans.sum(span => @sum_at(span.end, measure) - @sum_at(span.start, measure))
}

spec fn Stop.is_sound_below(self, children: Family, spans: [Span]) -> Bool {
  every span in spans {
    children.is_sound(children.records(), @entry_for(span.start))
      and children.is_sound(children.records(), @entry_for(span.end))
  }
}

spec fn Stop.sum_below(self, children: Family, spans: [Span], measure: Measure) -> Int {
  spans.sum(
    span => children.sum(children.records(), @entry_for(span.end), measure)
      - children.sum(children.records(), @entry_for(span.start), measure)
  )
}

// Whether a node adds this tally, and its own spans do as well as its parent's for any family
// below.
spec fn Stop.carries(self, above: [Span], spans: [Span], found: Tally) -> Bool {
  if @is_sound_in(above) {
    (every measure: Measure { found.of(measure) == @sum_in(above, measure) })
      and every children: Family {
        (if @is_sound_below(children, above) { children.is_sound_in(children.records(), spans) })
          and every measure: Measure {
            children.sum_in(children.records(), spans, measure)
              == @sum_below(children, above, measure)
          }
      }
  }
}

proof fn one_more_node(
  family: Family,
  records: [Record],
  record: Record,
  spans: [Span],
  first: Tally,
  before: Tally,
  after: Tally,
) {
  require family.adds(records, spans, first, before), family.node_adds(record, spans, before, after)
  claim family.adds(records + [record], spans, first, after)

  prove every measure: Measure {
    if family.is_sound_in(records + [record], spans) {
      after.of(measure) == first.of(measure) + family.sum_in(records + [record], spans, measure)
    }
  } by {
    node_is_added(family, records, record, spans, measure)
  }
}

proof fn node_is_added(
  family: Family,
  records: [Record],
  record: Record,
  spans: [Span],
  measure: Measure,
) {
  spec (counted, passed) = (family.stop(record, 0, true), family.stop(record, 0, false))
  spec added =
    family.sum_in(records + [record], spans, measure) - family.sum_in(records, spans, measure)
  claim if family.is_sound_in(records + [record], spans) {
    family.is_sound_in(records, spans) and match record.fit(family.values) {
      :outside => added == 0
      :wholly => counted.is_sound_in(spans) and added == counted.sum_in(spans, measure)
      :partly => passed.is_sound_in(spans)
        and passed.is_sound_below(family.children(record), spans)
        and added == passed.sum_below(family.children(record), spans, measure)
    }
  }

  decreases spans.size

  prove (records + [record])[..records.size] == records
  if spans.size > 0 {
    node_is_added(family, records, record, spans[..spans.size - 1], measure)
  }
}

proof fn descent_is_scan(
  tree: [u8],
  points: [Point],
  root: Family,
  wanted: [Span],
  measure: Measure,
) {
  require is_tree_of(tree, root.parent_entries, points), appears_at(root.file, tree, root.start)
  require root.file.size <= 1 << 48, every span in wanted { span.end <= root.parent_entries }
  claim root.is_sound_in(root.records(), wanted)
  claim root.sum_in(root.records(), wanted, measure)
    == wanted.sum(span => scan(points, span, root.values, measure))

  prove every span in wanted {
    root.is_sound(root.records(), span.start)
      and root.is_sound(root.records(), span.end)
      and root.sum(root.records(), span.end, measure)
          - root.sum(root.records(), span.start, measure)
        == scan(points, span, root.values, measure)
  } by {
    tree_gives(tree, points, root, span.start)
    tree_gives(tree, points, root, span.end)
    scans_differ(points, span, root.values, measure)
  }
}

proof fn tree_gives(tree: [u8], points: [Point], root: Family, end: Int) {
  require is_tree_of(tree, root.parent_entries, points), appears_at(root.file, tree, root.start)
  require root.file.size <= 1 << 48, 0 <= end <= root.parent_entries
  claim root.is_sound(root.records(), end)
  claim every measure: Measure {
    root.sum(root.records(), end, measure)
      == scan_before(points, end, root.values.start, root.values.end, measure)
  }
}
