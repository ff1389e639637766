// A weighted wavelet tree: a set of points, each with a position, a value and a signed weight, that
// adds up the points in any range of positions and any range of values.
//
// A node has the points in one range of values, and its children divide that range. Points that
// share a position are never told apart, so they make one *entry* of a node. A node's bit vector
// says which of its parent's entries it has too, so counting bits carries a span of entries down a
// level. Its running sums then give the span's tally. The root's parent has every position.
//
// The tree is one run of bytes, which is read in place, and only where a question leads.
//
//     family = the number of siblings in a byte, a record for each, each one's bit vector and
//              running sums, and then the families of their children
//     record = a node's first value, last value and number of entries in 4 bytes each, and then in
//              8 each, how far past the family's start are its bit vector and its children
//
// The tree starts with the root's family, and ends with padding.

part wavelet_tree_builder, wavelet_tree_descent
part proofs/wavelet_tree_descent, proofs/wavelet_tree_layout, proofs/wavelet_tree_merger
part proofs/wavelet_tree_nodes, proofs/wavelet_tree_route, proofs/wavelet_tree_walk

import io
import ./bit_vector { is_rising, rank }
import ./proofs/marks {
  group_counts, is_group, is_left, is_marked, marked, marked_are_listed, marked_grows,
  next_is_marked,
}
import ./running_sums
import ./tally { Measure, Point, Span, Tally, add_up, scan, scan_before, sum_of }
import ./tree_shape { Leaf, max_children }

const bits_field = 12
const children_field = 20
const record_size = 28
const family_reach = 1 + max_children * record_size

// No read goes further than this, from a start that's before the padding.
pub const reach = max(family_reach, running_sums.block_reach)

pub spec fn joined(pieces: [List<u8>]) -> List<u8> { pieces.flat_map(piece => piece) }

// Wherever the file that has a tree is kept.
pub trait Source {
  type Failure
  spec origin(self) -> Origin
  view<R: Plain>(self, at: Size, size: Size, f: fn([u8]) -> R) -> R fails Self.Failure
  fill(self, at: Size, edit room: [u8]) fails Self.Failure
}

pub spec type Origin = memory(List<u8>) | disk(Text)

// Whether these are the file's bytes. On disk, that means that each read so far agreed with them.
pub spec fn has_bytes<S: Source>(source: S, file: [u8]) -> Bool {
  (source.origin() is :disk(name) and io.holds(name, file))
    or (source.origin() is :memory(bytes) and bytes == file and follows_reads())
}

// This is always true. The prover passes over a helper's claim about reads unless it names a call
// that the helper makes, so this names the reads from memory.
pub spec fn follows_reads() -> Bool {
  every part_of returned _ { true }
}

// A node on the way to some values. Its tally is counted if it has only those values. Its bytes end
// at `end`, which leaves out the running sums unless they're needed.
data Visit { level: Size, bits_at: Size, sums_at: Size, end: Size, entries: Size, is_counted: Bool }
  where bits_at <= sums_at <= end

// The nodes that make up a range of values, and their ancestors, in preorder. It depends on the
// values alone, so one route serves for any number of tallies.
pub type Route { visits: List<Visit> }

// A tree of 2^32 values has fewer levels than this.
const max_levels = 16

// Takes where the tree starts in its file.
pub fn Route.to<S: Source>(source: S, start: Size, position_count: Size, values: Span) -> Route
    fails S.Failure {
  claim every file: List<u8> {
    if succeeds and has_bytes(source, file) {
      result.stops(file) == Family { file, start, parent_entries: position_count, values }.stops(0)
    }
  }

  var visits = List<Visit>()
  visit_family(source, start, 0, position_count, values, edit visits)
  Route { visits }
}

fn visit_family<S: Source>(
  source: S,
  start: Size,
  level: Size,
  parent_entries: Size,
  values: Span,
  edit visits: List<Visit>,
) fails S.Failure {
  require level < max_levels
  claim every file: List<u8> {
    if succeeds and has_bytes(source, file) {
      stops_of(visits, file)
        == stops_of(old visits, file) + Family { file, start, parent_entries, values }.stops(level)
    }
  }

  // Only the first and last of the nodes that are reached can have other values too.
  var partly_wanted = List<Record>()
  source.view(start, family_reach, bytes => {
    partly_wanted = visit_counted(bytes, start, level, parent_entries, values, edit visits)
  })

  spec counted = visits
  for at, record in partly_wanted {
    invariant every file: List<u8> {
      family = Family { file, start, parent_entries, values }
      if has_bytes(source, file) {
        stops_of(visits, file)
          == stops_of(counted, file) + family.stops_under(partly_wanted[..at], level)
      }
    }

    spec before = visits
    visits.push(record.visit(start, level, parent_entries, false))
    spec with_parent = visits
    if record.children == 0 { panic("a node's children come after it") }
    visit_family(
      source,
      start + Int(record.children),
      level + 1,
      record.entries,
      values,
      edit visits,
    )
    prove every file: List<u8> {
      family = Family { file, start, parent_entries, values }
      if has_bytes(source, file) {
        stops_of(visits, file)
          == stops_of(counted, file) + family.stops_under(partly_wanted[..at + 1], level)
      }
    } by {
      family = Family { file, start, parent_entries, values }
      prove start < file.size
      prove stops_of(with_parent, file)
        == stops_of(before, file) + [family.stop(record, level, false)]
      one_more_under(family, partly_wanted, at, level)
    }
  }
}

// Visits the nodes of a family that have only wanted values. Returns those that have others too.
inline fn visit_counted(
  bytes: [u8],
  start: Size,
  level: Size,
  parent_entries: Size,
  values: Span,
  edit visits: List<Visit>,
) -> List<Record> {
  claim every file: List<u8> {
    family = Family { file, start, parent_entries, values }
    if appears_at(file, bytes, start) {
      result == family.partly_wanted(family.records())
        and stops_of(visits, file)
          == stops_of(old visits, file) + family.counted_stops(family.records(), level)
    }
  }

  var partly_wanted = List<Record>()
  records = bytes[..1 + Int(bytes[0]) * record_size]
  spec all = records_at(records, 0)
  for number in 0..Int(bytes[0]) {
    invariant partly_wanted == all[..number].filter(record => record.fit(values) is :partly)
    invariant every file: List<u8> {
      family = Family { file, start, parent_entries, values }
      stops_of(visits, file)
        == stops_of(old visits, file) + family.counted_stops(all[..number], level)
    }

    record = Record.read(records, number)
    match record.fit(values) {
      :outside => {}
      :partly => partly_wanted.push(record)
      :wholly => visits.push(record.visit(start, level, parent_entries, true))
    }
  }

  prove every file: List<u8> {
    if appears_at(file, bytes, start) { records_at(file, start) == all }
  } by {
    records_move(file, start, records)
  }

  partly_wanted
}

// The last three say how far past its family's start are a node's bit vector, the end of its
// running sums, and its children.
pub data Record { first: u32, last: u32, entries: u32, bits: u64, end: u64, children: u64 }

inline fn Record.read(family: [u8], number: Size) -> Record {
  claim result == record_at(family, 0, number)

  at = 1 + number * record_size

  // A node is followed by its next sibling, or else by the children of its first.
  end_at = if number + 1 < family[0] { at + record_size + bits_field } else { 1 + children_field }
  Record {
    first: family.load_le32(at),
    last: family.load_le32(at + 4),
    entries: family.load_le32(at + 8),
    bits: family.load_le64(at + bits_field),
    end: family.load_le64(end_at),
    children: family.load_le64(at + children_field),
  }
}

type Fit = outside | partly | wholly

inline fn Record.fit(self, values: Span) -> Fit {
  if @last < values.start or @first >= values.end { return :outside }
  if values.start <= @first and @last < values.end { :wholly } else { :partly }
}

inline fn Record.visit(
  self,
  start: Size,
  level: Size,
  parent_entries: Size,
  is_counted: Bool,
) -> Visit {
  bits_at = start + Int(@bits)
  sums_at = bits_at + bit_vector.byte_size(parent_entries)
  end = if is_counted { start + Int(@end) } else { sums_at }
  Visit { level, bits_at, sums_at, end, entries: @entries, is_counted }
}

// Whether each span that's in range has the tally of its points.
pub spec fn are_scans(
  tallies: [Tally],
  points: [Point],
  position_count: Size,
  wanted: [Span],
  values: Span,
) -> Bool {
  tallies.size == wanted.size and every at, positions in wanted {
    if positions.end <= position_count { tallies[at].is_scan(points, positions, values) }
  }
}

// A route through a tree that was built from some points gives their tallies.
pub proof fn walks_are_scans(
  tree: [u8],
  points: [Point],
  root: Family,
  wanted: [Span],
  tallies: [Tally],
) {
  require is_tree_of(tree, root.parent_entries, points), appears_at(root.file, tree, root.start)
  require root.file.size <= 1 << 48, are_walked(root.stops(0), wanted, tallies)
  claim are_scans(tallies, points, root.parent_entries, wanted, root.values)

  prove every at, positions in wanted {
    if positions.end <= root.parent_entries { tallies[at].is_scan(points, positions, root.values) }
  } by {
    tree_is_walked(tree, points, root, positions.start)
    tree_is_walked(tree, points, root, positions.end)

    // A span's tally is the difference between the walks from its two ends.
    scans_differ(points, positions, root.values, :count)
    scans_differ(points, positions, root.values, :weight)
  }
}

// Adds up the route's points in each span of positions.
pub simd fn Route.tallies<S: Source>(self, source: S, wanted: [Span]) -> List<Tally>
    fails S.Failure {
  claim every file: List<u8> {
    if succeeds and has_bytes(source, file) { are_walked(@stops(file), wanted, result) }
  }

  var spans = [Span { start: 0, end: 0 }; max_levels + 1], tallies = List<Tally>()
  tallies.reserve_exact(wanted.size)
  for positions in wanted { tallies.push(@tally(source, positions, edit spans)) }
  tallies
}

// A node's parent is the last to be visited at the level above, and its span is at `level` in
// `spans`.
inline fn Route.tally<S: Source>(
  self,
  source: S,
  positions: Span,
  edit spans: [Span; max_levels + 1],
) -> Tally fails S.Failure {
  claim every file: List<u8> {
    if succeeds and has_bytes(source, file) { is_walked(@stops(file), positions, result) }
  }

  var tally = Tally {}
  spans[0] = positions
  for at, visit in @visits {
    invariant every file: List<u8> {
      if has_bytes(source, file) { is_in_step(@stops(file)[..at], positions, spans, tally) }
    }

    (span, found) = visit_node(source, visit, spans[visit.level])
    spans[visit.level + 1] = span
    tally = tally.plus(found)
  }

  tally
}

// Carries a span of its parent's entries down to a node. Returns that, and what the node adds.
inline fn visit_node<S: Source>(source: S, node: Visit, above: Span) -> (Span, Tally)
    fails S.Failure {
  claim every file: List<u8> {
    if succeeds and has_bytes(source, file) {
      is_visited(node.stop(file), above, result.0, result.1)
    }
  }

  span = Span {
    start: entries_before(source, node, above.start),
    end: entries_before(source, node, above.end),
  }

  if not node.is_counted or span.is_empty() { return (span, Tally {}) }
  below = sum_before(source, node, span.start)
  (span, sum_before(source, node, span.end).minus(below))
}

// How many of the tree's bytes the route's tallies might need.
pub fn Route.byte_size(self) -> Size { @visits.sum(visit => visit.end - visit.bits_at) }

// Copies those bytes. Returns the copy, and the route through it.
pub fn Route.copied<S: Source>(take self, source: S) -> (List<u8>, Route) fails S.Failure {
  claim every file: List<u8> {
    if succeeds and has_bytes(source, file) { result.1.stops(result.0) == @stops(file) }
  }

  var bytes = List.filled(@byte_size() + reach, u8(0)), start: Size = 0, visits = List<Visit>()
  visits.reserve_exact(@visits.size)
  for at, visit in @visits {
    invariant visits.size == at
      and start <= bytes.size
      and every moved in visits { moved.end <= start }
    invariant every file: List<u8> {
      if has_bytes(source, file) {
        every done in 0..at { visits[done].stop(bytes) == @visits[done].stop(file) }
      }
    }

    end = start + visit.end - visit.bits_at
    source.fill(visit.bits_at, edit bytes[start..end])
    visits.push(Visit {
      ..visit,
      bits_at: start,
      sums_at: start + visit.sums_at - visit.bits_at,
      end,
    })

    start = end
  }

  (bytes, Route { visits })
}

inline fn entries_before<S: Source>(source: S, node: Visit, parent_entry: Size) -> Size
    fails S.Failure {
  claim every file: List<u8> {
    if succeeds and has_bytes(source, file) and node.stop(file).has_bit_for(parent_entry) {
      result == node.stop(file).entry_for(parent_entry)
    }
  }

  start = node.bits_at + bit_vector.block_start(parent_entry)
  source.view(start, bit_vector.block_reach, block => bit_vector.ones_before(block, parent_entry))
}

inline fn sum_before<S: Source>(source: S, node: Visit, entry: Size) -> Tally fails S.Failure {
  claim every file: List<u8> {
    if succeeds
        and has_bytes(source, file)
        and running_sums.is_readable(node.stop(file).sums, entry, node.entries) {
      every measure: Measure {
        result.of(measure)
          == running_sums.sum_in(node.stop(file).sums, entry, node.entries, measure)
      }
    }
  }

  if entry == 0 { return Tally {} }
  pointer_at = node.sums_at + running_sums.pointer_start(entry)
  offset = source.view(
    pointer_at,
    running_sums.pointer_reach,
    pointer => running_sums.block_start(pointer),
  )

  source.view(
    node.sums_at + offset,
    running_sums.block_reach,
    block => running_sums.sum_before(block, entry, node.entries),
  )
}

// A file that's all in memory.
pub data InMemory { bytes: [u8] }

pub InMemory is Source {
  spec fn origin(self) -> Origin { :memory(@bytes) }

  inline fn view<R: Plain>(self, at: Size, size: Size, f: fn([u8]) -> R) -> R {
    f(part_of(@bytes, at, size))
  }

  fn fill(self, at: Size, edit room: [u8]) { room.copy_from(part_of(@bytes, at, room.size)) }
}

inline fn part_of(bytes: [u8], at: Size, size: Size) -> [u8] { bytes[at..at + size] }
