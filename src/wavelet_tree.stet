// A weighted wavelet tree: a set of points, each with a position, a value and a signed weight, that
// adds up the points in any range of positions and any range of values.
//
// A node has the points in one range of values, and its children divide that range. Points that
// share a position are never told apart, so they make one *entry* of a node. A node's bit vector
// says which of its parent's entries it has too, so counting bits carries a span of entries down a
// level. Its running sums then give the span's tally. The root's parent has every position.
//
// The tree is one run of bytes, which is read in place, and only where a question leads.
//
//     family = the number of siblings in a byte, a record for each, each one's bit vector and
//              running sums, and then the families of their children
//     record = a node's first value, last value and number of entries in 4 bytes each, and then in
//              8 each, how far past the family's start are its bit vector and its children
//
// The tree starts with the root's family, and ends with padding.

part wavelet_tree_builder

import ./bit_vector
import ./running_sums
import ./tally { Span, Tally }
import ./tree_shape { Leaf, max_children }

const bits_field = 12
const children_field = 20
const record_size = 28
const family_reach = 1 + max_children * record_size

// No read goes further than this, from a start that's before the padding.
pub const reach = max(family_reach, running_sums.block_reach)

// Wherever a tree's bytes are kept.
pub trait Source {
  type Failure
  view<R: Plain>(self, at: Size, size: Size, f: fn([u8]) -> R) -> R fails Self.Failure
}

// A node on the way to some values. Its tally is counted if it has only those values. Its bytes end
// at `end`, which leaves out the running sums unless they're needed.
data Visit { level: Size, bits_at: Size, sums_at: Size, end: Size, entries: Size, is_counted: Bool }

// The nodes that make up a range of values, and their ancestors, in preorder. It depends on the
// values alone, so one route serves for any number of tallies.
pub type Route { visits: List<Visit> }

// A tree of 2^32 values has fewer levels than this.
const max_levels = 16

pub fn Route.to<S: Source>(source: S, position_count: Size, values: Span) -> Route fails S.Failure {
  var visits = List<Visit>()
  visit_family(source, 0, 0, position_count, values, edit visits)
  Route { visits }
}

fn visit_family<S: Source>(
  source: S,
  start: Size,
  level: Size,
  parent_entries: Size,
  values: Span,
  edit visits: List<Visit>,
) fails S.Failure {
  require level < max_levels

  // Only the first and last of the nodes that are reached can have other values too.
  var partly_wanted = List<(Visit, Size)>()
  source.view(start, family_reach, family => {
    records = family[1..][..Int(family[0]) * record_size]
    for at in 0..records.size by record_size {
      record = records[at..]
      (first, last) = (Int(record.load_le32(0)), Int(record.load_le32(4)))
      if last < values.start or first >= values.end { continue }
      bits_at = start + Int(record.load_le64(bits_field))
      sums_at = bits_at + bit_vector.byte_size(parent_entries)
      is_counted = values.start <= first and last < values.end

      // A node is followed by its next sibling, or else by the children of its first.
      next_at =
        start + Int(record.le64(record_size + bits_field) else records.load_le64(children_field))
      end = if is_counted { next_at } else { sums_at }
      visit = Visit { level, bits_at, sums_at, end, entries: record.load_le32(8), is_counted }
      if visit.is_counted {
        visits.push(visit)
      } else {
        partly_wanted.push((visit, start + Int(record.load_le64(children_field))))
      }
    }
  })

  for (visit, children_at) in partly_wanted {
    visits.push(visit)
    visit_family(source, children_at, level + 1, visit.entries, values, edit visits)
  }
}

// Adds up the route's points in each span of positions.
pub simd fn Route.tallies<S: Source>(self, source: S, wanted: [Span]) -> List<Tally>
    fails S.Failure {
  // A node's parent is the last to be visited at the level above, and its span is at `level` here.
  var spans = [Span { start: 0, end: 0 }; max_levels + 1]
  wanted.map(positions => {
    var tally = Tally {}
    spans[0] = positions
    for visit in @visits {
      above = spans[visit.level]
      span = Span {
        start: entries_before(source, visit, above.start),
        end: entries_before(source, visit, above.end),
      }

      spans[visit.level + 1] = span
      if visit.is_counted and not span.is_empty() {
        below = sum_before(source, visit, span.start)
        tally = tally.plus(sum_before(source, visit, span.end).minus(below))
      }
    }

    tally
  })
}

// How many of the tree's bytes the route's tallies might need.
pub fn Route.byte_size(self) -> Size { @visits.sum(visit => visit.end - visit.bits_at) }

// Copies those bytes, by having `fill` read from each place in the tree. Returns the copy, and the
// route through it.
pub fn Route.copied<E>(take self, fill: fn(Size, edit [u8]) fails E) -> (List<u8>, Route) {
  var bytes = List.filled(@byte_size() + reach, u8(0)), start: Size = 0
  for edit visit in @visits {
    end = start + visit.end - visit.bits_at
    fill(visit.bits_at, edit bytes[start..end])
    visit = Visit { ..visit, bits_at: start, sums_at: start + visit.sums_at - visit.bits_at, end }
    start = end
  }

  (bytes, self)
}

inline fn entries_before<S: Source>(source: S, node: Visit, parent_entry: Size) -> Size
    fails S.Failure {
  start = node.bits_at + bit_vector.block_start(parent_entry)
  source.view(start, bit_vector.block_reach, block => bit_vector.ones_before(block, parent_entry))
}

inline fn sum_before<S: Source>(source: S, node: Visit, entry: Size) -> Tally fails S.Failure {
  if entry == 0 { return Tally {} }
  pointer_at = node.sums_at + running_sums.pointer_start(entry)
  start =
    node.sums_at + source.view(pointer_at, running_sums.pointer_reach, running_sums.block_start)
  source.view(
    start,
    running_sums.block_reach,
    block => running_sums.sum_before(block, entry, node.entries),
  )
}

// A tree that's all in memory.
pub data InMemory { bytes: [u8] }

pub InMemory is Source {
  inline fn view<R: Plain>(self, at: Size, size: Size, f: fn([u8]) -> R) -> R {
    f(@bytes[at..at + size])
  }
}
