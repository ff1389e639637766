// Chooses among the six ways to add up the parts of a split: three for departments, and three for
// purposes. They all give the same answers, so this is only about speed.

import ./calendar { Calendar, Page, spans_list }
import ./index { Index }
import ./tally { Span }

// These are in src/split_by_department.stet. `total` and `totals` take them too.
pub type ForDepartments =
  // With no dates, each department is one span of positions, and they all walk the same route.
  | one_route
  // Each department is looked up in each of these months.
  | month_by_month(dates: read Calendar, pages: List<Page>)
  // `all` is a span around the departments, and each of its slots is added to its department.
  | slot_by_slot(dates: read Calendar, all: Span, slots: List<Span>)

// For up to this many, it isn't worth counting their slots.
const few_departments = 32

// The two periods of a comparison may take different ways.
pub fn for_departments(calendar: Calendar?, months: Span, departments: [Span]) -> ForDepartments {
  claim match result {
    :one_route => calendar is none
    :month_by_month(dates, pages) => calendar == dates and dates.are_pages(pages, months)
    :slot_by_slot(dates, all, slots) => calendar == dates
      and dates.are_listed(slots, months, all)
      and every span in departments { all.start <= span.start and span.end <= all.end }
  }

  dates = calendar else return :one_route
  pages = dates.pages(months)
  if departments.size > few_departments {
    // Many departments, such as jobs that come and go, may have lines in few of the months.
    all = span_around(departments)
    slots = dates.spans(pages, all)
    if all.size() + slots.sum(span => span.size()) < departments.size * pages.size {
      proof spans_list(dates, slots, pages, months, all)
      return :slot_by_slot(dates, all, slots)
    }
  }

  :month_by_month(dates, pages)
}

// Returns the least span that has all of these.
fn span_around(spans: [Span]) -> Span {
  require spans.size > 0
  claim every span in spans { result.start <= span.start and span.end <= result.end }

  var all = spans[0]
  for span in spans {
    all = Span { start: min(all.start, span.start), end: max(all.end, span.end) }
  }

  all
}

// These are in src/split_by_purpose.stet.
pub type ForPurposes =
  // The purposes go down the tree together, and a month is dropped where its lines run out.
  | one_descent(dates: read Calendar)
  // Each purpose takes its own route through the tree, as if it were asked for by itself.
  | one_at_a_time
  // Neighbors are first totaled together, and only a group that has lines is split further.
  | in_groups

// For up to this many, it isn't worth trying groups.
pub const few_purposes = 256

// Takes the copy that `loaded_for_purposes` gave, if there's one.
pub fn for_purposes(index: Index, count: Size) -> ForPurposes {
  // With dates, a route would be walked in every month, though a purpose may have lines in few.
  if index.calendar is some(dates) and index.lines is :in_memory(_, _) {
    return :one_descent(dates)
  }

  if count <= few_purposes { :one_at_a_time } else { :in_groups }
}

// Returns a copy in memory, if that's quicker for a split among this many purposes. With dates, a
// copy allows one descent, which spares each purpose a walk in each month that has lines.
pub fn loaded_for_purposes(index: Index, count: Size) -> Index? {
  index.loaded_for(count, spared_walks: month_count(index))
}

fn month_count(index: Index) -> Size {
  dates = index.calendar else return 0
  against = index.periods.against?.months else Span { start: 0, end: 0 }
  dates.pages(index.periods.months()).size + dates.pages(against).size
}
