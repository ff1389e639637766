// Chooses how to add up the parts of a split. All of the ways give the same answers, so this is
// only about speed.

import ./calendar { Calendar, Page, spans_list }
import ./tally { Span }

// `total` and `totals` take these ways too. They're in src/split_by_department.stet.
pub type ForDepartments =
  // With no dates, each department is one span of positions, and they all walk the same route.
  | one_route
  // Each department is looked up in each of these months.
  | month_by_month(dates: read Calendar, pages: List<Page>)
  // `all` is a span around the departments, and each of its slots is added to its department.
  | slot_by_slot(dates: read Calendar, all: Span, slots: List<Span>)

// For up to this many, it isn't worth counting their slots.
const few_departments = 32

// The two periods of a comparison may take different ways.
pub fn for_departments(calendar: Calendar?, months: Span, departments: [Span]) -> ForDepartments {
  claim match result {
    :one_route => calendar is none
    :month_by_month(dates, pages) => calendar == dates and dates.are_pages(pages, months)
    :slot_by_slot(dates, all, slots) => calendar == dates
      and dates.are_listed(slots, months, all)
      and every span in departments { all.start <= span.start and span.end <= all.end }
  }

  dates = calendar else return :one_route
  pages = dates.pages(months)
  if departments.size > few_departments {
    // Many departments, such as jobs that come and go, may have lines in few of the months.
    all = span_around(departments)
    slots = dates.spans(pages, all)
    if all.size() + slots.sum(span => span.size()) < departments.size * pages.size {
      proof spans_list(dates, slots, pages, months, all)
      return :slot_by_slot(dates, all, slots)
    }
  }

  :month_by_month(dates, pages)
}

// Returns the least span that has all of these.
fn span_around(spans: [Span]) -> Span {
  require spans.size > 0
  claim every span in spans { result.start <= span.start and span.end <= result.end }

  var all = spans[0]
  for span in spans {
    all = Span { start: min(all.start, span.start), end: max(all.end, span.end) }
  }

  all
}
