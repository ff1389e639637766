// Why a crossing's months are right, and add up to it.

part of index

// The months with lines among the first few pages.
spec fn kept_months(pages: [Page], tallies: [Tally], few: Int) -> List<Monthly> {
  decreases few

  (some(page), some(found)) = (pages.get(few - 1), tallies.get(few - 1)) else return []
  earlier = kept_months(pages, tallies, few - 1)
  if found.count > 0 {
    earlier + [Monthly { month: page.month, total: Total.from_tally(found) }]
  } else {
    earlier
  }
}

proof fn no_points_weigh_nothing(points: [Point], positions: Span, values: Span) {
  claim tally.scan(points, positions, values, :count) >= 0
  claim if tally.scan(points, positions, values, :count) == 0 {
    tally.scan(points, positions, values, :weight) == 0
  }
}

proof fn kept_months_add_up(pages: [Page], tallies: [Tally], few: Int) {
  require 0 <= few <= pages.size == tallies.size
  require every found in tallies { found.count > 0 or found == Tally {} }
  require every at in 1..pages.size { pages[at - 1].month < pages[at].month }

  spec months = kept_months(pages, tallies, few)
  claim months.sum(each => each.total.of(:amount)) == tally.sum_of(tallies[..few], :weight)
  claim months.sum(each => each.total.of(:lines)) == tally.sum_of(tallies[..few], :count)
  claim months.sum(each => each.total.of(:against_amount)) == 0
  claim months.sum(each => each.total.of(:against_lines)) == 0
  claim every each in months { each.month <= pages[few - 1].month }
  claim every at in 1..months.size { months[at - 1].month < months[at].month }

  decreases few

  if few > 0 { kept_months_add_up(pages, tallies, few - 1) }
}

proof fn kept_months_are_right(
  budget: Budget,
  crossing: Crossing,
  pages: [Page],
  tallies: [Tally],
  few: Int,
) {
  require 0 <= few <= pages.size == tallies.size
  require every at, found in tallies {
    if found.count > 0 {
      budget.is_month_of(crossing, Monthly {
        month: pages[at].month,
        total: Total.from_tally(found),
      })
    }
  }

  claim every each in kept_months(pages, tallies, few) { budget.is_month_of(crossing, each) }
  decreases few

  if few > 0 {
    kept_months_are_right(budget, crossing, pages, tallies, few - 1)
  }
}

proof fn tallies_make_total(
  budget: Budget,
  dates: Calendar,
  crossing: Crossing,
  spans: [Span],
  tallies: [Tally],
) {
  spec departments = crossing.department.numbers(budget.departments)
  spec purposes = crossing.purpose.numbers(budget.purposes)
  spec (points, months) = (budget.saved.points, budget.periods.months())

  require budget.calendar == dates, budget.periods.against is none
  require dates.are_covered(spans, months, departments)
  require wavelet_tree.are_scans(tallies, points, dates.slots.size, spans, purposes)

  claim tally.sum_of(tallies, :weight) == budget.sum(crossing, :amount)
  claim tally.sum_of(tallies, :count) == budget.sum(crossing, :lines)
  claim budget.sum(crossing, :against_amount) == 0 and budget.sum(crossing, :against_lines) == 0

  split_by_department.tallies_add_up(
    dates, tallies, spans, points, months, departments, purposes, :count,
  )
  split_by_department.tallies_add_up(
    dates, tallies, spans, points, months, departments, purposes, :weight,
  )
  figures_are_scans(budget, departments, purposes)
}

proof fn months_are_right(
  budget: Budget,
  dates: Calendar,
  crossing: Crossing,
  pages: [Page],
  spans: [Span],
  tallies: [Tally],
  months: [Monthly],
) {
  spec departments = crossing.department.numbers(budget.departments)
  spec purposes = crossing.purpose.numbers(budget.purposes)
  spec points = budget.saved.points

  require budget.calendar == dates, budget.periods.against is none
  require dates.are_pages(pages, budget.periods.months()),
    dates.are_spans(spans, pages, departments)
  require tallies.size == spans.size,
    every at, span in spans { tallies[at].is_scan(points, span, purposes) }
  require months == kept_months(pages, tallies, pages.size)

  claim budget.has_months(crossing, months)

  prove every at, found in tallies { found.count > 0 or found == Tally {} } by {
    no_points_weigh_nothing(points, spans[at], purposes)
  }

  prove every at, found in tallies {
    if found.count > 0 {
      budget.is_month_of(crossing, Monthly {
        month: pages[at].month,
        total: Total.from_tally(found),
      })
    }
  } by {
    month = Int(pages[at].month)
    calendar.month_is_added(
      dates,
      month,
      month,
      month + 1,
      spans[at],
      departments,
      points,
      purposes,
      :count,
    )
    calendar.month_is_added(
      dates,
      month,
      month,
      month + 1,
      spans[at],
      departments,
      points,
      purposes,
      :weight,
    )
  }

  kept_months_are_right(budget, crossing, pages, tallies, pages.size)
  kept_months_add_up(pages, tallies, pages.size)
  calendar.spans_cover(dates, spans, pages, budget.periods.months(), departments)
  tallies_make_total(budget, dates, crossing, spans, tallies)
  prove every figure: Figure {
    months.sum(each => each.total.of(figure)) == budget.sum(crossing, figure)
  }
}
