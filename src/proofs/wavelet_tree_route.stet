// What a tree's bytes say, read by plain recursion, and why a walk along a route says the same.

part of wavelet_tree

spec fn record_at(file: [u8], start: Int, number: Int) -> Record {
  at = start + 1 + number * record_size
  is_last = number + 1 >= (file.get(start) else 0)
  Record {
    first: file.le32(at) else 0,
    last: file.le32(at + 4) else 0,
    entries: file.le32(at + 8) else 0,
    bits: file.le64(at + bits_field) else 0,
    end: file.le64(if is_last { start + 1 + children_field } else { at + record_size + bits_field })
      else 0,
    children: file.le64(at + children_field) else 0,
  }
}

spec fn records_at(file: [u8], start: Int) -> List<Record> {
  range_list(0, file.get(start) else 0).map(number => record_at(file, start, number))
}

proof fn records_move(file: [u8], start: Int, records: [u8]) {
  require records.size > 0,
    records.size == 1 + Int(records[0]) * record_size,
    appears_at(file, records, start)
  claim records_at(file, start) == records_at(records, 0)
}

// A family in a file, and the values that are wanted from it.
pub spec data Family { file: List<u8>, start: Int, parent_entries: Size, values: Span }

spec fn Family.records(self) -> List<Record> { records_at(@file, @start) }

spec fn Family.partly_wanted(self, records: [Record]) -> List<Record> {
  records.filter(record => record.fit(@values) is :partly)
}

// Children come later in the file, so a descent ends.
spec fn Family.has_children(self, record: Record) -> Bool {
  @start < @file.size and record.children > 0
}

spec fn Family.children(self, record: Record) -> Family {
  Family { ..self, start: @start + record.children, parent_entries: record.entries }
}

spec fn Family.stop(self, record: Record, level: Int, is_counted: Bool) -> Stop {
  sums_at = @start + record.bits + bit_vector.byte_size(@parent_entries)
  Stop {
    level,
    bits: cut(@file, @start + record.bits, sums_at),
    sums: if is_counted { cut(@file, sums_at, @start + record.end) } else { [] },
    entries: record.entries,
    is_counted,
  }
}

pub spec fn Family.stops(self, level: Int) -> List<Stop> {
  @counted_stops(@records(), level) + @stops_under(@partly_wanted(@records()), level)
}

spec fn Family.counted_stops(self, records: [Record], level: Int) -> List<Stop> {
  decreases records.size

  last = records.last() else return []
  earlier = @counted_stops(records[..records.size - 1], level)
  if last.fit(@values) is :wholly { earlier + [@stop(last, level, true)] } else { earlier }
}

spec fn Family.stops_under(self, parents: [Record], level: Int) -> List<Stop> {
  decreases (max(@file.size - @start, 0), parents.size)

  last = parents.last() else return []
  if not @has_children(last) { return [] }
  children = @children(last)
  @stops_under(parents[..parents.size - 1], level) + [@stop(last, level, false)] + (
    children.counted_stops(children.records(), level + 1)
      + children.stops_under(children.partly_wanted(children.records()), level + 1)
  )
}

proof fn one_more_under(family: Family, parents: [Record], at: Int, level: Int) {
  require 0 <= at < parents.size, family.has_children(parents[at])
  claim family.stops_under(parents[..at + 1], level)
    == family.stops_under(parents[..at], level)
      + [family.stop(parents[at], level, false)]
      + family.children(parents[at]).stops(level + 1)
}

// Adds up the wanted points of some of a family's nodes, before one of its parent's entries.
spec fn Family.sum(self, records: [Record], entry: Int, measure: Measure) -> Int {
  decreases (max(@file.size - @start, 0), records.size)

  last = records.last() else return 0
  children = @children(last)
  @sum(records[..records.size - 1], entry, measure) + match last.fit(@values) {
    :outside => 0
    :wholly => @stop(last, 0, true).sum_at(entry, measure)
    :partly => if @has_children(last) {
      children.sum(children.records(), @stop(last, 0, false).entry_for(entry), measure)
    } else {
      0
    }
  }
}

// Whether that reads only each node's own bytes.
spec fn Family.is_sound(self, records: [Record], entry: Int) -> Bool {
  decreases (max(@file.size - @start, 0), records.size)

  last = records.last() else return true
  children = @children(last)
  @is_sound(records[..records.size - 1], entry) and match last.fit(@values) {
    :outside => true
    :wholly => @stop(last, 0, true).is_sound_at(entry)
    :partly => @has_children(last)
      and @stop(last, 0, false).is_sound_at(entry)
      and children.is_sound(children.records(), @stop(last, 0, false).entry_for(entry))
  }
}

// The part of `sum` that comes from the family's own nodes.
spec fn Family.counted_sum(self, records: [Record], entry: Int, measure: Measure) -> Int {
  decreases records.size

  last = records.last() else return 0
  @counted_sum(records[..records.size - 1], entry, measure)
    + if last.fit(@values) is :wholly { @stop(last, 0, true).sum_at(entry, measure) } else { 0 }
}

spec fn Walk.is_at(self, level: Int, entry: Int) -> Bool {
  @is_sound and @entries.get(level) == entry
}

// Whether a walk has added these sums, and left its entries alone down to a level.
spec fn Walk.follows(self, earlier: Walk, level: Int, count: Int, weight: Int) -> Bool {
  @is_sound
    and 0 <= level < min(@entries.size, earlier.entries.size)
    and (every above in 0..level + 1 { @entries[above] == earlier.entries[above] })
    and @count == earlier.count + count
    and @weight == earlier.weight + weight
}

proof fn walks_join(from: Walk, first: [Stop], second: [Stop]) {
  claim from.along(first + second) == from.along(first).along(second)
  decreases second.size

  if second.size > 0 { walks_join(from, first, second[..second.size - 1]) }
}

proof fn one_step(from: Walk, stops: [Stop], stop: Stop) {
  claim from.along(stops + [stop]) == from.along(stops).past(stop)
}

proof fn counted_are_walked(family: Family, records: [Record], level: Int, entry: Int, from: Walk) {
  require from.is_at(level, entry), family.is_sound(records, entry)
  claim from.along(family.counted_stops(records, level)).follows(
    from,
    level,
    family.counted_sum(records, entry, :count),
    family.counted_sum(records, entry, :weight),
  )
  decreases records.size

  if records.last() is some(last) {
    earlier = records[..records.size - 1]
    counted_are_walked(family, earlier, level, entry, from)
  }
}

proof fn others_are_walked(family: Family, records: [Record], level: Int, entry: Int, from: Walk) {
  require from.is_at(level, entry), family.is_sound(records, entry)
  claim from.along(family.stops_under(family.partly_wanted(records), level)).follows(
    from,
    level,
    family.sum(records, entry, :count) - family.counted_sum(records, entry, :count),
    family.sum(records, entry, :weight) - family.counted_sum(records, entry, :weight),
  )
  decreases (max(family.file.size - family.start, 0), records.size)

  if records.last() is some(last) {
    earlier = records[..records.size - 1]
    parents = family.partly_wanted(earlier)
    others_are_walked(family, earlier, level, entry, from)
    prove family.partly_wanted(records)
      == if last.fit(family.values) is :partly { parents + [last] } else { parents }
    if last.fit(family.values) is :partly {
      (children, stop) = (family.children(last), family.stop(last, level, false))
      (before, below) =
        (family.stops_under(parents, level), family.stop(last, 0, false).entry_for(entry))
      prove (parents + [last])[..parents.size] == parents
        and (parents + [last])[..parents.size + 1] == parents + [last]
      one_step(from, before, stop)
      at_parent = from.along(before + [stop])
      prove at_parent.is_at(level + 1, below) and at_parent.follows(from.along(before), level, 0, 0)
      counted = children.counted_stops(children.records(), level + 1)
      counted_are_walked(children, children.records(), level + 1, below, at_parent)
      others_are_walked(children, children.records(), level + 1, below, at_parent.along(counted))
      walks_join(
        at_parent,
        counted,
        children.stops_under(children.partly_wanted(children.records()), level + 1),
      )
      walks_join(from, before + [stop], children.stops(level + 1))
    }
  }
}

// Whether these are the sums of a family's wanted points before one of its parent's entries.
pub spec fn Family.gives(self, entry: Int, count: Int, weight: Int) -> Bool {
  opaque

  @is_sound(@records(), entry)
    and @sum(@records(), entry, :count) == count
    and @sum(@records(), entry, :weight) == weight
}

proof fn route_is_walked(root: Family, position: Int, count: Int, weight: Int) {
  require root.gives(position, count, weight)

  spec end = walk(root.stops(0), position)
  claim end.is_sound and end.count == count and end.weight == weight

  (from, counted) = (Walk { entries: [position] }, root.counted_stops(root.records(), 0))
  counted_are_walked(root, root.records(), 0, position, from)
  others_are_walked(root, root.records(), 0, position, from.along(counted))
  walks_join(from, counted, root.stops_under(root.partly_wanted(root.records()), 0))
}
