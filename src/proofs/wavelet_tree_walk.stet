// The plain way to follow a route: one position at a time, through each node's own bytes.

part of wavelet_tree

// A visit with its bytes, in place of where they are.
pub spec data Stop { level: Int, bits: List<u8>, sums: List<u8>, entries: Int, is_counted: Bool }

// As much of bytes[start..end] as there is.
spec fn cut(bytes: [u8], start: Int, end: Int) -> [u8] {
  from = start.clamp(0, bytes.size)
  bytes[from..end.clamp(from, bytes.size)]
}

spec fn Visit.stop(self, file: [u8]) -> Stop {
  Stop {
    level: @level,
    bits: cut(file, @bits_at, @sums_at),
    sums: cut(file, @sums_at, @end),
    entries: @entries,
    is_counted: @is_counted,
  }
}

spec fn stops_of(visits: [Visit], file: [u8]) -> List<Stop> {
  visits.map(visit => visit.stop(file))
}

pub spec fn Route.stops(self, file: [u8]) -> List<Stop> { stops_of(@visits, file) }

spec fn Stop.has_bit_for(self, parent_entry: Int) -> Bool {
  0 <= parent_entry <= 1 << 56 and @bits.size >= bit_vector.byte_size(parent_entry)
}

spec fn Stop.entry_for(self, parent_entry: Int) -> Int { bit_vector.ones_in(@bits, parent_entry) }

// Whether all that's read for this entry is the node's own.
spec fn Stop.is_sound_at(self, parent_entry: Int) -> Bool {
  @has_bit_for(parent_entry)
    and (not @is_counted or running_sums.is_readable(@sums, @entry_for(parent_entry), @entries))
}

spec fn Stop.sum_at(self, parent_entry: Int, measure: Measure) -> Int {
  if @is_counted {
    running_sums.sum_in(@sums, @entry_for(parent_entry), @entries, measure)
  } else {
    0
  }
}

// How far a position has been carried. `entries` has its entry at each level so far, and the sums
// are of the points before it.
spec data Walk { entries: List<Int>, count: Int = 0, weight: Int = 0, is_sound: Bool = true }

spec fn Walk.past(self, stop: Stop) -> Walk {
  above = @entries.get(stop.level) else return Walk { ..self, is_sound: false }
  Walk {
    entries: @entries[..stop.level + 1] + [stop.entry_for(above)],
    count: @count + stop.sum_at(above, :count),
    weight: @weight + stop.sum_at(above, :weight),
    is_sound: @is_sound and stop.is_sound_at(above),
  }
}

spec fn Walk.along(self, stops: [Stop]) -> Walk {
  decreases stops.size

  last = stops.last() else return self
  @along(stops[..stops.size - 1]).past(last)
}

spec fn walk(stops: [Stop], position: Int) -> Walk { Walk { entries: [position] }.along(stops) }

// Whether a tally is the difference between the walks of a span's two ends.
spec fn is_walked(stops: [Stop], positions: Span, tally: Tally) -> Bool {
  opaque

  (low, high) = (walk(stops, positions.start), walk(stops, positions.end))
  if low.is_sound and high.is_sound {
    tally.count == high.count - low.count and tally.weight == high.weight - low.weight
  }
}

pub spec fn are_walked(stops: [Stop], wanted: [Span], tallies: [Tally]) -> Bool {
  tallies.size == wanted.size and every at, tally in tallies { is_walked(stops, wanted[at], tally) }
}

spec fn is_in_step(stops: [Stop], positions: Span, spans: [Span], tally: Tally) -> Bool {
  (low, high) = (walk(stops, positions.start), walk(stops, positions.end))
  is_walked(stops, positions, tally)
    and if low.is_sound and high.is_sound {
      low.entries.size == high.entries.size <= spans.size and every level in 0..low.entries.size {
        spans[level].start == low.entries[level] and spans[level].end == high.entries[level]
      }
    }
}

spec fn is_visited(stop: Stop, above: Span, span: Span, found: Tally) -> Bool {
  if stop.is_sound_at(above.start) and stop.is_sound_at(above.end) {
    span.start == stop.entry_for(above.start)
      and span.end == stop.entry_for(above.end)
      and found.of(:count) == stop.sum_at(above.end, :count) - stop.sum_at(above.start, :count)
      and found.of(:weight) == stop.sum_at(above.end, :weight) - stop.sum_at(above.start, :weight)
  }
}
