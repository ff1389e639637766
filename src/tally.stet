// The terms in which a wavelet tree is asked and answers, which know nothing of budgets. A
// rectangle is a span of positions and a span of values, and its tally adds up the points in it.

// The numbers in start..end.
pub data Span { start: Size, end: Size } where start <= end

pub fn Span.size(self) -> Size { @end - @start }

pub fn Span.is_empty(self) -> Bool { @start == @end }

pub spec fn Span.has(self, number: Int) -> Bool { @start <= number < @end }

// Whether each piece starts where the one before it ends.
pub spec fn tile(pieces: [Span], start: Int, end: Int) -> Bool {
  pieces.size > 0
    and pieces[0].start == start
    and (every at in 1..pieces.size { pieces[at].start == pieces[at - 1].end })
    and pieces[pieces.size - 1].end == end
}

// Whether each span ends before any later one starts.
pub spec fn are_in_order(spans: [Span]) -> Bool {
  every later in 0..spans.size {
    every earlier in 0..later { spans[earlier].end <= spans[later].start }
  }
}

// How many of these spans have a number.
pub spec fn times_in(spans: [Span], number: Int) -> Int { spans.count(span => span.has(number)) }

// How many points there are, and what they weigh together.
pub data Tally { count: Int = 0, weight: Int = 0 }

pub fn Tally.plus(self, other: Tally) -> Tally {
  Tally { count: @count + other.count, weight: @weight + other.weight }
}

pub fn Tally.minus(self, other: Tally) -> Tally {
  Tally { count: @count - other.count, weight: @weight - other.weight }
}

// Claims say the same of both parts of a tally.
pub spec type Measure = count | weight

pub spec fn Tally.of(self, measure: Measure) -> Int {
  if measure is :count { @count } else { @weight }
}

pub spec fn sum_of(tallies: [Tally], measure: Measure) -> Int {
  tallies.sum(tally => tally.of(measure))
}

pub fn add_up(tallies: [Tally]) -> Tally {
  claim every measure: Measure { result.of(measure) == sum_of(tallies, measure) }

  var sum = Tally {}
  for tally in tallies { sum = sum.plus(tally) }
  sum
}

// What claims take a line to be: its position, its purpose's number, and its cents.
pub spec data Point { position: Int, value: Int, weight: Int }

pub spec fn Point.of(self, measure: Measure) -> Int {
  if measure is :count { 1 } else { @weight }
}

// Adds up the points that are before a position, and whose values are in low..high.
pub spec fn scan_before(points: [Point], end: Int, low: Int, high: Int, measure: Measure) -> Int {
  points.sum(point => if point.position < end and low <= point.value < high {
    point.of(measure)
  } else {
    0
  })
}

// Adds up the points in a rectangle, by looking at each one.
pub spec fn scan(points: [Point], positions: Span, values: Span, measure: Measure) -> Int {
  points.sum(point => if positions.has(point.position) and values.has(point.value) {
    point.of(measure)
  } else {
    0
  })
}

pub spec fn Tally.is_scan(self, points: [Point], positions: Span, values: Span) -> Bool {
  @count == scan(points, positions, values, :count)
    and @weight == scan(points, positions, values, :weight)
}
