// A weighted wavelet tree: a set of points, each with a position, a value and a signed weight, that
// adds up the points in any range of positions and any range of values.
//
// A node has the points in one range of values, and its children divide that range. Points that
// share a position are never told apart, so they make one *entry* of a node. A node's bit vector
// says which of its parent's entries it has too, so counting bits carries a span of entries down a
// level. Its running sums then give the span's tally. The root's parent has every position.
//
// The tree is one run of bytes, which is read in place, and only where a question leads.
//
//     family = the number of siblings in a byte, a record for each, each one's bit vector and
//              running sums, and then the families of their children
//     record = a node's first value, last value and number of entries in 4 bytes each, and then in
//              8 each, how far past the family's start are its bit vector and its children
//
// The tree starts with the root's family, and ends with padding.

part wavelet_tree_builder, proofs/wavelet_tree_walk

import io
import ./bit_vector
import ./running_sums
import ./tally { Measure, Span, Tally }
import ./tree_shape { Leaf, max_children }

const bits_field = 12
const children_field = 20
const record_size = 28
const family_reach = 1 + max_children * record_size

// No read goes further than this, from a start that's before the padding.
pub const reach = max(family_reach, running_sums.block_reach)

// Wherever the file that has a tree is kept.
pub trait Source {
  type Failure
  spec origin(self) -> Origin
  view<R: Plain>(self, at: Size, size: Size, f: fn([u8]) -> R) -> R fails Self.Failure
  fill(self, at: Size, edit room: [u8]) fails Self.Failure
}

pub spec type Origin = memory(List<u8>) | disk(Text)

// Whether these are the file's bytes. On disk, that means that each read so far agreed with them.
pub spec fn has_bytes<S: Source>(source: S, file: [u8]) -> Bool {
  (source.origin() is :disk(name) and io.holds(name, file))
    or (source.origin() is :memory(bytes) and bytes == file and follows_reads())
}

// This is always true. The prover passes over a helper's claim about reads unless it names a call
// that the helper makes, so this names the reads from memory.
pub spec fn follows_reads() -> Bool {
  every part_of returned _ { true }
}

// A node on the way to some values. Its tally is counted if it has only those values. Its bytes end
// at `end`, which leaves out the running sums unless they're needed.
data Visit { level: Size, bits_at: Size, sums_at: Size, end: Size, entries: Size, is_counted: Bool }
  where bits_at <= sums_at <= end

// The nodes that make up a range of values, and their ancestors, in preorder. It depends on the
// values alone, so one route serves for any number of tallies.
pub type Route { visits: List<Visit> }

// A tree of 2^32 values has fewer levels than this.
const max_levels = 16

// Takes where the tree starts in its file.
pub fn Route.to<S: Source>(source: S, start: Size, position_count: Size, values: Span) -> Route
    fails S.Failure {
  var visits = List<Visit>()
  visit_family(source, start, 0, position_count, values, edit visits)
  Route { visits }
}

fn visit_family<S: Source>(
  source: S,
  start: Size,
  level: Size,
  parent_entries: Size,
  values: Span,
  edit visits: List<Visit>,
) fails S.Failure {
  require level < max_levels

  // Only the first and last of the nodes that are reached can have other values too.
  var partly_wanted = List<(Visit, Size)>()
  source.view(start, family_reach, family => {
    records = family[1..][..Int(family[0]) * record_size]
    for at in 0..records.size by record_size {
      record = records[at..]
      (first, last) = (Int(record.load_le32(0)), Int(record.load_le32(4)))
      if last < values.start or first >= values.end { continue }
      bits_at = start + Int(record.load_le64(bits_field))
      sums_at = bits_at + bit_vector.byte_size(parent_entries)
      is_counted = values.start <= first and last < values.end

      // A node is followed by its next sibling, or else by the children of its first.
      next_at =
        start + Int(record.le64(record_size + bits_field) else records.load_le64(children_field))
      end = if is_counted { next_at } else { sums_at }
      visit = Visit { level, bits_at, sums_at, end, entries: record.load_le32(8), is_counted }
      if visit.is_counted {
        visits.push(visit)
      } else {
        partly_wanted.push((visit, start + Int(record.load_le64(children_field))))
      }
    }
  })

  for (visit, children_at) in partly_wanted {
    visits.push(visit)
    visit_family(source, children_at, level + 1, visit.entries, values, edit visits)
  }
}

// Adds up the route's points in each span of positions.
pub simd fn Route.tallies<S: Source>(self, source: S, wanted: [Span]) -> List<Tally>
    fails S.Failure {
  claim every file: List<u8> {
    if succeeds and has_bytes(source, file) { are_walked(@stops(file), wanted, result) }
  }

  var spans = [Span { start: 0, end: 0 }; max_levels + 1], tallies = List<Tally>()
  tallies.reserve_exact(wanted.size)
  for number, positions in wanted {
    invariant tallies.size == number
    invariant every file: List<u8> {
      if has_bytes(source, file) {
        every at in 0..number { is_walked(@stops(file), wanted[at], tallies[at]) }
      }
    }

    tallies.push(@tally(source, positions, edit spans))
  }

  tallies
}

// A node's parent is the last to be visited at the level above, and its span is at `level` in
// `spans`.
inline fn Route.tally<S: Source>(
  self,
  source: S,
  positions: Span,
  edit spans: [Span; max_levels + 1],
) -> Tally fails S.Failure {
  claim every file: List<u8> {
    if succeeds and has_bytes(source, file) { is_walked(@stops(file), positions, result) }
  }

  var tally = Tally {}
  spans[0] = positions
  for at, visit in @visits {
    invariant every file: List<u8> {
      if has_bytes(source, file) { is_in_step(@stops(file)[..at], positions, spans, tally) }
    }

    spec (spans_before, tally_before) = (spans, tally)
    (span, found) = visit_node(source, visit, spans[visit.level])
    spans[visit.level + 1] = span
    tally = tally.plus(found)
    prove every file: List<u8> {
      if has_bytes(source, file) { is_in_step(@stops(file)[..at + 1], positions, spans, tally) }
    } by {
      prove @stops(file)[..at + 1] == @stops(file)[..at] + [visit.stop(file)]
      stays_in_step(
        @stops(file)[..at],
        visit.stop(file),
        positions,
        spans_before,
        tally_before,
        span,
        found,
        tally,
      )
    }
  }

  tally
}

// Carries a span of its parent's entries down to a node. Returns that, and what the node adds.
inline fn visit_node<S: Source>(source: S, node: Visit, above: Span) -> (Span, Tally)
    fails S.Failure {
  claim every file: List<u8> {
    if succeeds and has_bytes(source, file) {
      is_visited(node.stop(file), above, result.0, result.1)
    }
  }

  span = Span {
    start: entries_before(source, node, above.start),
    end: entries_before(source, node, above.end),
  }

  if not node.is_counted or span.is_empty() { return (span, Tally {}) }
  below = sum_before(source, node, span.start)
  (span, sum_before(source, node, span.end).minus(below))
}

// How many of the tree's bytes the route's tallies might need.
pub fn Route.byte_size(self) -> Size { @visits.sum(visit => visit.end - visit.bits_at) }

// Copies those bytes. Returns the copy, and the route through it.
pub fn Route.copied<S: Source>(take self, source: S) -> (List<u8>, Route) fails S.Failure {
  claim every file: List<u8> {
    if succeeds and has_bytes(source, file) { result.1.stops(result.0) == @stops(file) }
  }

  var bytes = List.filled(@byte_size() + reach, u8(0)), start: Size = 0, visits = List<Visit>()
  visits.reserve_exact(@visits.size)
  for at, visit in @visits {
    invariant visits.size == at
      and start <= bytes.size
      and every moved in visits { moved.end <= start }
    invariant every file: List<u8> {
      if has_bytes(source, file) {
        every done in 0..at { visits[done].stop(bytes) == @visits[done].stop(file) }
      }
    }

    spec before = bytes
    end = start + visit.end - visit.bits_at
    source.fill(visit.bits_at, edit bytes[start..end])
    prove every moved in visits { moved.stop(bytes) == moved.stop(before) } by {
      stop_stays(moved, before, bytes)
    }

    visits.push(Visit {
      ..visit,
      bits_at: start,
      sums_at: start + visit.sums_at - visit.bits_at,
      end,
    })

    prove every file: List<u8> {
      if has_bytes(source, file) { visits[at].stop(bytes) == visit.stop(file) }
    } by {
      stop_moves(visit, file, visits[at], bytes)
    }

    start = end
  }

  (bytes, Route { visits })
}

inline fn entries_before<S: Source>(source: S, node: Visit, parent_entry: Size) -> Size
    fails S.Failure {
  claim every file: List<u8> {
    if succeeds and has_bytes(source, file) and node.stop(file).has_bit_for(parent_entry) {
      result == node.stop(file).entry_for(parent_entry)
    }
  }

  start = node.bits_at + bit_vector.block_start(parent_entry)
  source.view(start, bit_vector.block_reach, block => bit_vector.ones_before(block, parent_entry))
}

inline fn sum_before<S: Source>(source: S, node: Visit, entry: Size) -> Tally fails S.Failure {
  claim every file: List<u8> {
    if succeeds
        and has_bytes(source, file)
        and running_sums.is_readable(node.stop(file).sums, entry, node.entries) {
      every measure: Measure {
        result.of(measure)
          == running_sums.sum_in(node.stop(file).sums, entry, node.entries, measure)
      }
    }
  }

  if entry == 0 { return Tally {} }
  pointer_at = node.sums_at + running_sums.pointer_start(entry)
  offset = source.view(
    pointer_at,
    running_sums.pointer_reach,
    pointer => running_sums.block_start(pointer),
  )
  prove every file: List<u8> {
    if has_bytes(source, file)
        and running_sums.is_readable(node.stop(file).sums, entry, node.entries) {
      offset == running_sums.pointer_in(node.stop(file).sums, entry)
    }
  }

  source.view(
    node.sums_at + offset,
    running_sums.block_reach,
    block => running_sums.sum_before(block, entry, node.entries),
  )
}

// A file that's all in memory.
pub data InMemory { bytes: [u8] }

pub InMemory is Source {
  spec fn origin(self) -> Origin { :memory(@bytes) }

  inline fn view<R: Plain>(self, at: Size, size: Size, f: fn([u8]) -> R) -> R {
    f(part_of(@bytes, at, size))
  }

  fn fill(self, at: Size, edit room: [u8]) { room.copy_from(part_of(@bytes, at, room.size)) }
}

inline fn part_of(bytes: [u8], at: Size, size: Size) -> [u8] { bytes[at..at + size] }
