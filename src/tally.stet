// The numbers in start..end.
pub data Span { start: Size, end: Size } where start <= end

pub fn Span.size(self) -> Size { @end - @start }

pub fn Span.is_empty(self) -> Bool { @start == @end }

// How many points there are, and what they weigh together.
pub data Tally { count: Int = 0, weight: Int = 0 }

pub fn Tally.plus(self, other: Tally) -> Tally {
  Tally { count: @count + other.count, weight: @weight + other.weight }
}

pub fn Tally.minus(self, other: Tally) -> Tally {
  Tally { count: @count - other.count, weight: @weight - other.weight }
}

// Claims say the same of both parts of a tally.
pub spec type Measure = count | weight

pub spec fn Tally.of(self, measure: Measure) -> Int {
  if measure is :count { @count } else { @weight }
}

pub spec fn sum_of(tallies: [Tally], measure: Measure) -> Int {
  tallies.sum(tally => tally.of(measure))
}
