// Why the tallies that the tree gives make the totals that were asked for.

part of index

proof fn tallies_add_up(
  dates: Calendar,
  tallies: [Tally],
  spans: [Span],
  points: [Point],
  months: Span,
  departments: Span,
  values: Span,
  measure: Measure,
) {
  require wavelet_tree.are_scans(tallies, points, dates.slots.size, spans, values)
  require dates.are_covered(spans, months, departments)
  claim tally.sum_of(tallies, measure)
    == dates.scan(points, months.start, months.end, departments, values, measure)
}

// Whether each group of the spans covers its departments.
spec fn are_grouped(
  dates: Calendar,
  spans: [Span],
  groups: [Span],
  months: Span,
  departments: [Span],
) -> Bool {
  groups.size == departments.size and every at, group in groups {
    group.end <= spans.size
      and dates.are_covered(spans[group.start..group.end], months, departments[at])
  }
}

// Whether each tally is that of its departments in these months.
spec fn are_sums(
  dates: Calendar,
  sums: [Tally],
  points: [Point],
  months: Span,
  departments: [Span],
  values: Span,
) -> Bool {
  opaque

  sums.size == departments.size and every at, span in departments {
    every measure: Measure {
      sums[at].of(measure) == dates.scan(points, months.start, months.end, span, values, measure)
    }
  }
}

spec fn are_subtotals(sums: [Tally], tallies: [Tally], groups: [Span]) -> Bool {
  opaque

  sums.size == groups.size and every at, group in groups {
    group.end <= tallies.size and every measure: Measure {
      sums[at].of(measure) == tally.sum_of(tallies[group.start..group.end], measure)
    }
  }
}

proof fn groups_add_up(
  dates: Calendar,
  tallies: [Tally],
  spans: [Span],
  groups: [Span],
  sums: [Tally],
  points: [Point],
  months: Span,
  departments: [Span],
  values: Span,
) {
  require wavelet_tree.are_scans(tallies, points, dates.slots.size, spans, values)
  require are_grouped(dates, spans, groups, months, departments),
    are_subtotals(sums, tallies, groups)
  claim are_sums(dates, sums, points, months, departments, values)

  prove every at, span in departments {
    every measure: Measure {
      sums[at].of(measure) == dates.scan(points, months.start, months.end, span, values, measure)
    }
  } by {
    (start, end) = (groups[at].start, groups[at].end)
    tallies_add_up(
      dates,
      tallies[start..end],
      spans[start..end],
      points,
      months,
      span,
      values,
      measure,
    )
  }
}

// How many of the first few spans have a number, among those that have points.
spec fn times_kept(spans: [Span], tallies: [Tally], few: Int, number: Int) -> Int {
  decreases few

  (some(span), some(found)) = (spans.get(few - 1), tallies.get(few - 1)) else return 0
  times_kept(spans, tallies, few - 1, number) + Int(found.count > 0 and span.has(number))
}

proof fn points_are_kept(
  spans: [Span],
  tallies: [Tally],
  points: [Point],
  position_count: Size,
  values: Span,
) {
  require wavelet_tree.are_scans(tallies, points, position_count, spans, values)
  require every span in spans { span.end <= position_count }
  claim every point in points {
    if values.has(point.value) {
      times_kept(spans, tallies, spans.size, point.position)
        == tally.times_in(spans, point.position)
    }
  }
}

// Whether each span is one slot, with that slot's tally and department.
spec fn are_singles(
  dates: Calendar,
  singles: [Span],
  tallies: [Tally],
  keys: [u32],
  points: [Point],
  values: Span,
) -> Bool {
  singles.size == tallies.size == keys.size and every at, single in singles {
    single.size() == 1
      and dates.slots.get(single.start)?.department == keys[at]
      and tallies[at].is_scan(points, single, values)
  }
}

proof fn singles_add_up(
  dates: Calendar,
  singles: [Span],
  tallies: [Tally],
  keys: [u32],
  few: Int,
  points: [Point],
  departments: Span,
  values: Span,
  measure: Measure,
) {
  require are_singles(dates, singles, tallies, keys, points, values), 0 <= few <= singles.size
  claim tally.keyed_sum(tallies, keys, few, departments.start, departments.end, measure)
    == points.sum(point => {
      is_in = dates.slots.get(point.position) is some(slot)
        and departments.has(slot.department)
        and values.has(point.value)
      if is_in {
        tally.times_in(singles[..few], point.position) * point.of(measure)
      } else {
        0
      }
    })

  decreases few

  if few > 0 {
    singles_add_up(dates, singles, tallies, keys, few - 1, points, departments, values, measure)
  }
}

proof fn slots_add_up(
  dates: Calendar,
  singles: [Span],
  tallies: [Tally],
  keys: [u32],
  sums: [Tally],
  points: [Point],
  months: Span,
  all: Span,
  departments: [Span],
  values: Span,
) {
  require are_singles(dates, singles, tallies, keys, points, values)
  require every point in points {
    if values.has(point.value) {
      tally.times_in(singles, point.position)
        == Int(dates.is_in(point.position, months.start, months.end, all))
    }
  }

  require sums.size == departments.size,
    every at, span in departments {
      all.start <= span.start and span.end <= all.end and every measure: Measure {
        sums[at].of(measure)
          == tally.keyed_sum(tallies, keys, keys.size, span.start, span.end, measure)
      }
    }

  claim are_sums(dates, sums, points, months, departments, values)

  prove every at, span in departments {
    every measure: Measure {
      sums[at].of(measure) == dates.scan(points, months.start, months.end, span, values, measure)
    }
  } by {
    singles_add_up(dates, singles, tallies, keys, singles.size, points, span, values, measure)
  }
}

// The months with lines among the first few pages.
spec fn kept_months(pages: [Page], tallies: [Tally], few: Int) -> List<Monthly> {
  decreases few

  (some(page), some(found)) = (pages.get(few - 1), tallies.get(few - 1)) else return []
  earlier = kept_months(pages, tallies, few - 1)
  if found.count > 0 {
    earlier + [Monthly { month: page.month, total: Total.from_tally(found) }]
  } else {
    earlier
  }
}

proof fn no_points_weigh_nothing(points: [Point], positions: Span, values: Span) {
  claim tally.scan(points, positions, values, :count) >= 0
  claim if tally.scan(points, positions, values, :count) == 0 {
    tally.scan(points, positions, values, :weight) == 0
  }
}

proof fn kept_months_add_up(pages: [Page], tallies: [Tally], few: Int) {
  require 0 <= few <= pages.size == tallies.size
  require every found in tallies { found.count > 0 or found == Tally {} }
  require every at in 1..pages.size { pages[at - 1].month < pages[at].month }

  spec months = kept_months(pages, tallies, few)
  claim months.sum(each => each.total.of(:amount)) == tally.sum_of(tallies[..few], :weight)
  claim months.sum(each => each.total.of(:lines)) == tally.sum_of(tallies[..few], :count)
  claim months.sum(each => each.total.of(:against_amount)) == 0
  claim months.sum(each => each.total.of(:against_lines)) == 0
  claim every each in months { each.month <= pages[few - 1].month }
  claim every at in 1..months.size { months[at - 1].month < months[at].month }

  decreases few

  if few > 0 { kept_months_add_up(pages, tallies, few - 1) }
}

proof fn kept_months_are_right(
  budget: Budget,
  crossing: Crossing,
  pages: [Page],
  tallies: [Tally],
  few: Int,
) {
  require 0 <= few <= pages.size == tallies.size
  require every at, found in tallies {
    if found.count > 0 {
      budget.is_month_of(crossing, Monthly {
        month: pages[at].month,
        total: Total.from_tally(found),
      })
    }
  }

  claim every each in kept_months(pages, tallies, few) { budget.is_month_of(crossing, each) }
  decreases few

  if few > 0 {
    kept_months_are_right(budget, crossing, pages, tallies, few - 1)
  }
}

proof fn tallies_make_total(
  budget: Budget,
  dates: Calendar,
  crossing: Crossing,
  spans: [Span],
  tallies: [Tally],
) {
  spec departments = crossing.department.numbers(budget.departments)
  spec purposes = crossing.purpose.numbers(budget.purposes)
  spec (points, months) = (budget.saved.points, budget.periods.months())

  require budget.calendar == dates, budget.periods.against is none
  require dates.are_covered(spans, months, departments)
  require wavelet_tree.are_scans(tallies, points, dates.slots.size, spans, purposes)

  claim tally.sum_of(tallies, :weight) == budget.sum(crossing, :amount)
  claim tally.sum_of(tallies, :count) == budget.sum(crossing, :lines)
  claim budget.sum(crossing, :against_amount) == 0 and budget.sum(crossing, :against_lines) == 0

  tallies_add_up(dates, tallies, spans, points, months, departments, purposes, :count)
  tallies_add_up(dates, tallies, spans, points, months, departments, purposes, :weight)
  figures_are_scans(budget, departments, purposes)
}

proof fn months_are_right(
  budget: Budget,
  dates: Calendar,
  crossing: Crossing,
  pages: [Page],
  spans: [Span],
  tallies: [Tally],
  months: [Monthly],
) {
  spec departments = crossing.department.numbers(budget.departments)
  spec purposes = crossing.purpose.numbers(budget.purposes)
  spec points = budget.saved.points

  require budget.calendar == dates, budget.periods.against is none
  require dates.are_pages(pages, budget.periods.months()),
    dates.are_spans(spans, pages, departments)
  require tallies.size == spans.size,
    every at, span in spans { tallies[at].is_scan(points, span, purposes) }
  require months == kept_months(pages, tallies, pages.size)

  claim budget.has_months(crossing, months)

  prove every at, found in tallies { found.count > 0 or found == Tally {} } by {
    no_points_weigh_nothing(points, spans[at], purposes)
  }

  prove every at, found in tallies {
    if found.count > 0 {
      budget.is_month_of(crossing, Monthly {
        month: pages[at].month,
        total: Total.from_tally(found),
      })
    }
  } by {
    month = Int(pages[at].month)
    calendar.month_is_added(
      dates,
      month,
      month,
      month + 1,
      spans[at],
      departments,
      points,
      purposes,
      :count,
    )
    calendar.month_is_added(
      dates,
      month,
      month,
      month + 1,
      spans[at],
      departments,
      points,
      purposes,
      :weight,
    )
  }

  kept_months_are_right(budget, crossing, pages, tallies, pages.size)
  kept_months_add_up(pages, tallies, pages.size)
  calendar.spans_cover(dates, spans, pages, budget.periods.months(), departments)
  tallies_make_total(budget, dates, crossing, spans, tallies)
  prove every figure: Figure {
    months.sum(each => each.total.of(figure)) == budget.sum(crossing, figure)
  }
}
