// The numbers in start..end.
pub data Span { start: Size, end: Size } where start <= end

pub fn Span.size(self) -> Size { @end - @start }

pub fn Span.is_empty(self) -> Bool { @start == @end }

pub spec fn Span.has(self, number: Int) -> Bool { @start <= number < @end }

// Whether each piece starts where the one before it ends.
pub spec fn tile(pieces: [Span], start: Int, end: Int) -> Bool {
  pieces.size > 0
    and pieces[0].start == start
    and (every at in 1..pieces.size { pieces[at].start == pieces[at - 1].end })
    and pieces[pieces.size - 1].end == end
}

// Whether each span ends before any later one starts.
pub spec fn are_in_order(spans: [Span]) -> Bool {
  every later in 0..spans.size {
    every earlier in 0..later { spans[earlier].end <= spans[later].start }
  }
}

// How many points there are, and what they weigh together.
pub data Tally { count: Int = 0, weight: Int = 0 }

pub fn Tally.plus(self, other: Tally) -> Tally {
  Tally { count: @count + other.count, weight: @weight + other.weight }
}

pub fn Tally.minus(self, other: Tally) -> Tally {
  Tally { count: @count - other.count, weight: @weight - other.weight }
}

// Claims say the same of both parts of a tally.
pub spec type Measure = count | weight

pub spec fn Tally.of(self, measure: Measure) -> Int {
  if measure is :count { @count } else { @weight }
}

pub spec fn sum_of(tallies: [Tally], measure: Measure) -> Int {
  tallies.sum(tally => tally.of(measure))
}

pub fn add_up(tallies: [Tally]) -> Tally {
  claim every measure: Measure { result.of(measure) == sum_of(tallies, measure) }

  var sum = Tally {}
  for tally in tallies { sum = sum.plus(tally) }
  sum
}

// How many of these spans have a number.
pub spec fn times_in(spans: [Span], number: Int) -> Int { spans.count(span => span.has(number)) }

// Returns the least span that has all of these.
pub fn span_around(spans: [Span]) -> Span {
  require spans.size > 0
  claim every span in spans { result.start <= span.start and span.end <= result.end }

  var all = spans[0]
  for span in spans {
    all = Span { start: min(all.start, span.start), end: max(all.end, span.end) }
  }

  all
}

// Cuts some spans into pieces of at most this size.
pub fn cut(spans: [Span], size: Size) -> List<Span> {
  require size > 0
  claim every number: Int { times_in(result, number) == times_in(spans, number) }
  claim every piece in result {
    0 < piece.size() <= size and times_in(spans, piece.end - 1) > 0
  }

  var pieces = List<Span>()
  for at, span in spans {
    var start = span.start
    while start < span.end {
      invariant span.start <= start <= span.end and every number: Int {
        times_in(pieces, number)
          == times_in(spans[..at], number) + Int(span.start <= number < start)
      }

      piece = Span { start, end: min(start + size, span.end) }
      pieces.push(piece)
      start = piece.end
    }
  }

  pieces
}

// Adds up those of the first few tallies whose keys are in low..high.
pub spec fn keyed_sum(
  tallies: [Tally],
  keys: [u32],
  few: Int,
  low: Int,
  high: Int,
  measure: Measure,
) -> Int {
  decreases few

  (some(last), some(key)) = (tallies.get(few - 1), keys.get(few - 1)) else return 0
  keyed_sum(tallies, keys, few - 1, low, high, measure)
    + if low <= key < high { last.of(measure) } else { 0 }
}

// For each span, adds up the tallies whose keys are in it. `all` has every key and span.
pub fn add_up_by_key(tallies: [Tally], keys: [u32], all: Span, spans: [Span]) -> List<Tally> {
  require keys.size == tallies.size
  claim result.size == spans.size and every at, span in spans {
    every measure: Measure {
      result[at].of(measure) == keyed_sum(tallies, keys, keys.size, span.start, span.end, measure)
    }
  }

  // Each key's sum goes after it, and then becomes a running sum.
  var before = List.filled(all.size() + 1, Tally {})
  for at, key in keys {
    invariant before.size == all.size() + 1 and every place, sum in before {
      every measure: Measure {
        sum.of(measure)
          == keyed_sum(tallies, keys, at, all.start + place - 1, all.start + place, measure)
      }
    }

    next = Int(key) + 1 - all.start
    before[next] = before[next].plus(tallies[at])
  }

  for at in 1..before.size {
    invariant before.size == all.size() + 1 and every place, sum in before {
      low = all.start - 1 + if place < at { 0 } else { place }
      every measure: Measure {
        sum.of(measure) == keyed_sum(tallies, keys, keys.size, low, all.start + place, measure)
      }
    }

    before[at] = before[at].plus(before[at - 1])
  }

  spans.map(span => before[span.end - all.start].minus(before[span.start - all.start]))
}

// What claims take a line to be: its position, its purpose's number, and its cents.
pub spec data Point { position: Int, value: Int, weight: Int }

pub spec fn Point.of(self, measure: Measure) -> Int {
  if measure is :count { 1 } else { @weight }
}

// Adds up the points that are before a position, and whose values are in low..high.
pub spec fn scan_before(points: [Point], end: Int, low: Int, high: Int, measure: Measure) -> Int {
  points.sum(point => if point.position < end and low <= point.value < high {
    point.of(measure)
  } else {
    0
  })
}

// Adds up the points in a rectangle, by looking at each one.
pub spec fn scan(points: [Point], positions: Span, values: Span, measure: Measure) -> Int {
  points.sum(point => if positions.has(point.position) and values.has(point.value) {
    point.of(measure)
  } else {
    0
  })
}

pub spec fn Tally.is_scan(self, points: [Point], positions: Span, values: Span) -> Bool {
  @count == scan(points, positions, values, :count)
    and @weight == scan(points, positions, values, :weight)
}
