// Why the spans that a calendar gives have each of a period's lines once.

part of calendar

pub spec fn Calendar.is_page(self, page: Page) -> Bool {
  page.positions.start < page.positions.end <= @slots.size
    and every at, slot in @slots { page.positions.has(at) == (slot.month == page.month) }
}

// Whether these are, in order, the pages for all of these months that have slots.
pub spec fn Calendar.are_pages(self, pages: [Page], months: Span) -> Bool {
  @lead_from(pages, months) and @is_gap(month_after(pages, pages.size, months), months.end)
}

spec fn Calendar.lead_from(self, pages: [Page], months: Span) -> Bool {
  every at, page in pages {
    @is_page(page)
      and months.has(page.month)
      and @is_gap(month_after(pages, at, months), page.month)
  }
}

// The first month that the first few pages don't account for.
spec fn month_after(pages: [Page], few: Int, months: Span) -> Int {
  if pages.get(few - 1) is some(last) { Int(last.month) + 1 } else { months.start }
}

// Whether no slot has a month in low..high.
spec fn Calendar.is_gap(self, low: Int, high: Int) -> Bool {
  low <= high and every slot in @slots { not (low <= slot.month < high) }
}

// Whether these are just the positions of some departments in one month.
pub spec fn Calendar.is_span(self, positions: Span, month: Int, departments: Span) -> Bool {
  positions.end <= @slots.size and every at, slot in @slots {
    positions.has(at) == (slot.month == month and departments.has(slot.department))
  }
}

pub spec fn Calendar.are_spans(self, spans: [Span], pages: [Page], departments: Span) -> Bool {
  spans.size == pages.size
    and every at, page in pages { @is_span(spans[at], page.month, departments) }
}

// Whether the page's slots before a position are before a department, and at most a few more are.
spec fn Calendar.is_near(self, page: Page, position: Int, department: Int, few: Int) -> Bool {
  page.positions.start <= position <= page.positions.end and every at, slot in @slots {
    if page.positions.has(at) {
      (if at < position { slot.department < department })
        and if at >= position + few { slot.department >= department }
    }
  }
}

proof fn end_is_near(calendar: Calendar, page: Page, position: Int, departments: Span) {
  require calendar.is_page(page), calendar.is_near(page, position, departments.start, 0)
  claim calendar.is_near(page, position, departments.end, departments.size())

  prove every at in position..page.positions.end {
    calendar.slots[at].department >= departments.start + (at - position)
  }
}

// An `every` over a plain List leaves out those that are too long for code.
spec data AnyPoints { points: List<Point> }

// Whether these spans of positions have each point of some months and departments once, and no
// other.
pub spec fn Calendar.are_covered(self, spans: [Span], months: Span, departments: Span) -> Bool {
  opaque

  (every span in spans { span.end <= @slots.size }) and every lines: AnyPoints {
    every values: Span {
      every measure: Measure {
        spans.sum(span => scan(lines.points, span, values, measure))
          == @scan(lines.points, months.start, months.end, departments, values, measure)
      }
    }
  }
}

pub proof fn spans_cover(
  calendar: Calendar,
  spans: [Span],
  pages: [Page],
  months: Span,
  departments: Span,
) {
  require calendar.are_pages(pages, months), calendar.are_spans(spans, pages, departments)
  claim calendar.are_covered(spans, months, departments)
  claim calendar.are_covered(spans.filter(span => not span.is_empty()), months, departments)

  prove every lines: AnyPoints {
    every values: Span {
      every measure: Measure {
        points = lines.points
        whole = calendar.scan(points, months.start, months.end, departments, values, measure)
        spans.sum(span => scan(points, span, values, measure)) == whole
          and spans
              .filter(span => not span.is_empty())
              .sum(span => scan(points, span, values, measure))
            == whole
      }
    }
  } by {
    points = lines.points
    spans_add_up(calendar, spans, pages, spans.size, months, departments, points, values, measure)
    empty_spans_add_nothing(spans, points, values, measure)
  }
}

proof fn empty_spans_add_nothing(spans: [Span], points: [Point], values: Span, measure: Measure) {
  claim spans.filter(span => not span.is_empty()).sum(span => scan(points, span, values, measure))
    == spans.sum(span => scan(points, span, values, measure))
}

// A span that has just the departments' slots in the months middle..high adds those months.
pub proof fn month_is_added(
  calendar: Calendar,
  low: Int,
  middle: Int,
  high: Int,
  span: Span,
  departments: Span,
  points: [Point],
  values: Span,
  measure: Measure,
) {
  require low <= middle <= high, span.end <= calendar.slots.size
  require every at, slot in calendar.slots {
    span.has(at) == (middle <= slot.month < high and departments.has(slot.department))
  }

  claim scan(points, span, values, measure)
    == calendar.scan(points, middle, high, departments, values, measure)
  claim calendar.scan(points, low, high, departments, values, measure)
    == calendar.scan(points, low, middle, departments, values, measure)
      + scan(points, span, values, measure)
}

proof fn spans_add_up(
  calendar: Calendar,
  spans: [Span],
  pages: [Page],
  few: Int,
  months: Span,
  departments: Span,
  points: [Point],
  values: Span,
  measure: Measure,
) {
  require calendar.lead_from(pages, months), calendar.are_spans(spans, pages, departments)
  require 0 <= few <= pages.size
  claim spans[..few].sum(span => scan(points, span, values, measure)) == calendar.scan(
    points,
    months.start,
    month_after(pages, few, months),
    departments,
    values,
    measure,
  )
  decreases few

  if few > 0 {
    spans_add_up(calendar, spans, pages, few - 1, months, departments, points, values, measure)
  }
}

// Whether these spans have each slot of some months and departments once, and no other position.
pub spec fn Calendar.are_listed(self, spans: [Span], months: Span, departments: Span) -> Bool {
  every position: Int {
    tally.times_in(spans, position) == Int(@is_in(position, months.start, months.end, departments))
  }
}

pub spec fn Calendar.is_in(self, position: Int, low: Int, high: Int, departments: Span) -> Bool {
  @slots.get(position) is some(slot)
    and low <= slot.month < high
    and departments.has(slot.department)
}

pub proof fn spans_list(
  calendar: Calendar,
  spans: [Span],
  pages: [Page],
  months: Span,
  departments: Span,
) {
  require calendar.are_pages(pages, months), calendar.are_spans(spans, pages, departments)
  claim calendar.are_listed(spans, months, departments)

  prove every position: Int {
    tally.times_in(spans, position)
      == Int(calendar.is_in(position, months.start, months.end, departments))
  } by {
    first_spans_list(calendar, spans, pages, spans.size, months, departments, position)
  }
}

proof fn first_spans_list(
  calendar: Calendar,
  spans: [Span],
  pages: [Page],
  few: Int,
  months: Span,
  departments: Span,
  position: Int,
) {
  require calendar.lead_from(pages, months), calendar.are_spans(spans, pages, departments)
  require 0 <= few <= pages.size
  claim tally.times_in(spans[..few], position)
    == Int(calendar.is_in(position, months.start, month_after(pages, few, months), departments))
  decreases few

  if few > 0 {
    first_spans_list(calendar, spans, pages, few - 1, months, departments, position)
  }
}
