// Why adding up month by month, or slot by slot, counts each of a department's lines once.

part of split_by_department

pub proof fn tallies_add_up(
  dates: Calendar,
  tallies: [Tally],
  spans: [Span],
  points: [Point],
  months: Span,
  departments: Span,
  values: Span,
  measure: Measure,
) {
  require wavelet_tree.are_scans(tallies, points, dates.slots.size, spans, values)
  require dates.are_covered(spans, months, departments)
  claim tally.sum_of(tallies, measure)
    == dates.scan(points, months.start, months.end, departments, values, measure)
}

// Whether each group of the spans covers its departments.
spec fn are_grouped(
  dates: Calendar,
  spans: [Span],
  groups: [Span],
  months: Span,
  departments: [Span],
) -> Bool {
  groups.size == departments.size and every at, group in groups {
    group.end <= spans.size
      and dates.are_covered(spans[group.start..group.end], months, departments[at])
  }
}

// Whether each tally is that of its departments in these months.
spec fn are_sums(
  dates: Calendar,
  sums: [Tally],
  points: [Point],
  months: Span,
  departments: [Span],
  values: Span,
) -> Bool {
  opaque

  sums.size == departments.size and every at, span in departments {
    every measure: Measure {
      sums[at].of(measure) == dates.scan(points, months.start, months.end, span, values, measure)
    }
  }
}

spec fn are_subtotals(sums: [Tally], tallies: [Tally], groups: [Span]) -> Bool {
  opaque

  sums.size == groups.size and every at, group in groups {
    group.end <= tallies.size and every measure: Measure {
      sums[at].of(measure) == tally.sum_of(tallies[group.start..group.end], measure)
    }
  }
}

proof fn groups_add_up(
  dates: Calendar,
  tallies: [Tally],
  spans: [Span],
  groups: [Span],
  sums: [Tally],
  points: [Point],
  months: Span,
  departments: [Span],
  values: Span,
) {
  require wavelet_tree.are_scans(tallies, points, dates.slots.size, spans, values)
  require are_grouped(dates, spans, groups, months, departments),
    are_subtotals(sums, tallies, groups)
  claim are_sums(dates, sums, points, months, departments, values)

  prove every at, span in departments {
    every measure: Measure {
      sums[at].of(measure) == dates.scan(points, months.start, months.end, span, values, measure)
    }
  } by {
    (start, end) = (groups[at].start, groups[at].end)
    tallies_add_up(
      dates,
      tallies[start..end],
      spans[start..end],
      points,
      months,
      span,
      values,
      measure,
    )
  }
}

// How many of the first few spans have a number, among those that have points.
spec fn times_kept(spans: [Span], tallies: [Tally], few: Int, number: Int) -> Int {
  decreases few

  (some(span), some(found)) = (spans.get(few - 1), tallies.get(few - 1)) else return 0
  times_kept(spans, tallies, few - 1, number) + Int(found.count > 0 and span.has(number))
}

proof fn points_are_kept(
  spans: [Span],
  tallies: [Tally],
  points: [Point],
  position_count: Size,
  values: Span,
) {
  require wavelet_tree.are_scans(tallies, points, position_count, spans, values)
  require every span in spans { span.end <= position_count }
  claim every point in points {
    if values.has(point.value) {
      times_kept(spans, tallies, spans.size, point.position) == times_in(spans, point.position)
    }
  }
}

// Adds up those of the first few tallies whose keys are in low..high.
spec fn keyed_sum(
  tallies: [Tally],
  keys: [u32],
  few: Int,
  low: Int,
  high: Int,
  measure: Measure,
) -> Int {
  decreases few

  (some(last), some(key)) = (tallies.get(few - 1), keys.get(few - 1)) else return 0
  keyed_sum(tallies, keys, few - 1, low, high, measure)
    + if low <= key < high { last.of(measure) } else { 0 }
}

// Whether each span is one slot, with that slot's tally and department.
spec fn are_singles(
  dates: Calendar,
  singles: [Span],
  tallies: [Tally],
  keys: [u32],
  points: [Point],
  values: Span,
) -> Bool {
  singles.size == tallies.size == keys.size and every at, single in singles {
    single.size() == 1
      and dates.slots.get(single.start)?.department == keys[at]
      and tallies[at].is_scan(points, single, values)
  }
}

proof fn singles_add_up(
  dates: Calendar,
  singles: [Span],
  tallies: [Tally],
  keys: [u32],
  few: Int,
  points: [Point],
  departments: Span,
  values: Span,
  measure: Measure,
) {
  require are_singles(dates, singles, tallies, keys, points, values), 0 <= few <= singles.size
  claim keyed_sum(tallies, keys, few, departments.start, departments.end, measure)
    == points.sum(point => {
      is_in = dates.slots.get(point.position) is some(slot)
        and departments.has(slot.department)
        and values.has(point.value)
      if is_in { times_in(singles[..few], point.position) * point.of(measure) } else { 0 }
    })

  decreases few

  if few > 0 {
    singles_add_up(dates, singles, tallies, keys, few - 1, points, departments, values, measure)
  }
}

proof fn slots_add_up(
  dates: Calendar,
  singles: [Span],
  tallies: [Tally],
  keys: [u32],
  sums: [Tally],
  points: [Point],
  months: Span,
  all: Span,
  departments: [Span],
  values: Span,
) {
  require are_singles(dates, singles, tallies, keys, points, values)
  require every point in points {
    if values.has(point.value) {
      times_in(singles, point.position)
        == Int(dates.is_in(point.position, months.start, months.end, all))
    }
  }

  require sums.size == departments.size,
    every at, span in departments {
      all.start <= span.start and span.end <= all.end and every measure: Measure {
        sums[at].of(measure) == keyed_sum(tallies, keys, keys.size, span.start, span.end, measure)
      }
    }

  claim are_sums(dates, sums, points, months, departments, values)

  prove every at, span in departments {
    every measure: Measure {
      sums[at].of(measure) == dates.scan(points, months.start, months.end, span, values, measure)
    }
  } by {
    singles_add_up(dates, singles, tallies, keys, singles.size, points, span, values, measure)
  }
}
