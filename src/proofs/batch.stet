// Follows a question through the sort, to its purpose's totals, and back.

part of batch

spec fn Questions.purposes_asked(self) -> List<Branch> {
  @asked.map(question => @purposes.branches.get(question.purpose) else 0)
}

// How many of the first few questions are about this purpose.
spec fn times(purposes: [Branch], few: Int, purpose: Int) -> Int {
  claim result >= 0
  decreases few

  last = purposes.get(few - 1) else return 0
  times(purposes, few - 1, purpose) + Int(last == purpose)
}

proof fn times_grow(purposes: [Branch], few: Int, more: Int, purpose: Int) {
  require 0 <= few <= more <= purposes.size
  claim times(purposes, few, purpose) <= times(purposes, more, purpose)
  decreases more

  if few < more { times_grow(purposes, few, more - 1, purpose) }
}

// Where the sort puts a question.
spec fn place_of(purposes: [Branch], starts: [Size], at: Int) -> Int {
  purpose = purposes.get(at) else 0
  (starts.get(purpose) else 0) + times(purposes, at, purpose)
}

// Whether `places` says where each purpose's next question goes, after the first few.
spec fn are_places(places: [Size], starts: [Size], purposes: [Branch], few: Int) -> Bool {
  places.size == starts.size
    and every purpose, start in starts { places[purpose] == start + times(purposes, few, purpose) }
}

spec fn are_starts(starts: [Size], purpose_count: Int) -> Bool {
  starts.size == purpose_count + 1 and starts.first() == 0 and every later in 0..starts.size {
    every earlier in 0..later { starts[earlier] <= starts[later] }
  }
}

spec fn Sorted.has_starts(self, purpose_count: Int) -> Bool { are_starts(@starts, purpose_count) }

spec fn Sorted.start(self, purpose: Int) -> Int { @starts.get(purpose) else 0 }

// Whether each question's department is at its place, which is among those of its purpose.
spec fn Sorted.has_questions(self, part: Questions) -> Bool {
  purposes = part.purposes_asked()
  every at, question in part.asked {
    place = place_of(purposes, @starts, at)
    Int(purposes[at]) + 1 < @starts.size
      and @start(purposes[at]) <= place < @start(Int(purposes[at]) + 1)
      and @departments.get(place) == (part.departments.branches.get(question.department) else 0)
  }
}

spec fn Questions.has_answers(self, sorted: Sorted, answers: [u32]) -> Bool {
  every at, question in @asked {
    answers.get(place_of(@purposes_asked(), sorted.starts, at)) == question.answer
  }
}

spec fn Sorted.has_range(self, purpose: Int) -> Bool {
  @start(purpose) <= @start(purpose + 1) <= @departments.size
}

spec fn Sorted.asked_for(self, purpose: Int) -> List<Branch> {
  if @has_range(purpose) { @departments[@start(purpose)..@start(purpose + 1)] } else { [] }
}

spec fn Distinct.is_numbered(self) -> Bool {
  every department, number in @numbers { number == 0 or @departments.get(number - 1) == department }
}

// Whether `after` is `before`, and then a place in `distinct` for each of the departments.
spec fn are_places_in(
  distinct: [Branch],
  departments: [Branch],
  before: [u32],
  after: [u32],
) -> Bool {
  before.is_prefix_of(after)
    and after.size == before.size + departments.size
    and every at, department in departments { distinct.get(after[before.size + at]) == department }
}

// Whether the questions about some purposes lead by `answers` to their true totals.
spec fn Sorted.is_answered(
  self,
  purposes: Span,
  answers: [u32],
  totals: [Totals],
  budget: Budget,
) -> Bool {
  first = @start(purposes.start)
  totals.size == purposes.end - purposes.start
    and answers.size == @start(purposes.end) - first
    and every purpose in purposes.start..purposes.end {
      every place in @start(purpose)..@start(purpose + 1) {
        0 <= place - first < answers.size
          and purpose <= Branch.max_value()
          and is_answer(
            totals[purpose - purposes.start],
            answers[place - first],
            @departments.get(place) else 0,
            Branch(purpose),
            budget,
          )
      }
    }
}

spec fn Share.is_for(self, purposes: Span, parts: [Sorted], budget: Budget) -> Bool {
  @answers.size == parts.size
    and if purposes.start <= purposes.end {
      every number, part in parts {
        part.is_answered(purposes, @answers[number], @totals, budget)
      }
    }
}

// Whether the spans follow one another from 0 to `end`.
spec fn lead_to(spans: [Span], end: Int) -> Bool {
  end == end_of(spans, spans.size)
    and every at, span in spans { end_of(spans, at) == span.start <= span.end }
}

spec fn end_of(spans: [Span], few: Int) -> Size {
  if spans.get(few - 1) is some(last) { last.end } else { 0 }
}

spec fn answers_in(shares: [Share], number: Int) -> List<u32> {
  shares.flat_map(share => share.answers.get(number) else [])
}

spec fn totals_in(shares: [Share]) -> List<Totals> { shares.flat_map(share => share.totals) }

proof fn shares_join(
  shares: [Share],
  spans: [Span],
  few: Int,
  number: Size,
  part: Sorted,
  end: Int,
  budget: Budget,
) {
  require 0 <= few <= shares.size == spans.size, lead_to(spans, end), part.start(0) == 0
  require every at, share in shares {
    number < share.answers.size
      and part.is_answered(spans[at], share.answers[number], share.totals, budget)
  }

  claim part.is_answered(
    Span { start: 0, end: end_of(spans, few) },
    answers_in(shares[..few], number),
    totals_in(shares[..few]),
    budget,
  )
  decreases few

  if few > 0 {
    shares_join(shares, spans, few - 1, number, part, end, budget)
  }
}

proof fn answers_join(
  part: Sorted,
  first: Span,
  second: Span,
  answers: [u32],
  more_answers: [u32],
  totals: [Totals],
  more_totals: [Totals],
  budget: Budget,
) {
  require first.end == second.start
  require part.is_answered(first, answers, totals, budget)
  require part.is_answered(second, more_answers, more_totals, budget)
  claim part.is_answered(
    Span { start: first.start, end: second.end },
    answers + more_answers,
    totals + more_totals,
    budget,
  )
}

proof fn answers_are_found(
  asked: Questions,
  answered: Questions,
  sorted: Sorted,
  answers: [u32],
  totals: [Totals],
  budget: Budget,
) {
  require answered.asks_the_same(asked),
    sorted.has_questions(asked),
    answered.has_answers(sorted, answers)
  require sorted.start(0) == 0, totals.size + 1 == sorted.starts.size
  require sorted.is_answered(Span { start: 0, end: totals.size }, answers, totals, budget)
  claim answered.are_answered(totals, budget)
}
