// Totals the same purposes in each of several departments, in the way that src/split_choice.stet
// picks.

part proofs/split_by_department

import ./budget_spec { Budget, figures_are_scans }
import ./calendar { Calendar, Page }
import ./crossing { Scope }
import ./index { Index }
import ./split_choice
import ./store { Saved, Store }
import ./tally { Measure, Point, Span, Tally, times_in }
import ./total { Figure, Totals }
import ./wavelet_tree

pub fn totals(index: Index, purposes: Span, departments: [Scope]) -> Totals {
  claim every budget: Budget {
    if succeeds and index.is_of(budget) {
      result.size() == departments.size and every at, department in departments {
        every figure: Figure {
          result.at(at).of(figure)
            == budget.scan(department.numbers(budget.departments), purposes, figure)
        }
      }
    }
  }

  spans = departments.map(scope => scope.span(index.departments))
  prove every budget: Budget {
    every span in spans { budget.has_scans(span, purposes) }
  } by {
    figures_are_scans(budget, span, purposes)
  }

  Totals.for_periods(index.periods, months => in_one_period(index, months, purposes, spans))
}

fn in_one_period(index: Index, months: Span, purposes: Span, departments: [Span]) -> List<Tally> {
  match split_choice.for_departments(index.calendar, months, departments) {
    :one_route => index.lines.tallies(index.departments.size(), purposes, departments)
    :month_by_month(dates, pages) =>
      month_by_month(index.lines, dates, pages, proof_only(months), purposes, departments)
    :slot_by_slot(dates, all, slots) =>
      slot_by_slot(index.lines, dates, all, slots, proof_only(months), purposes, departments)
  }
}

// `pages` has those of the months that have lines.
fn month_by_month(
  lines: Store,
  dates: Calendar,
  pages: [Page],
  months: ProofOnly<Span>,
  purposes: Span,
  departments: [Span],
) -> List<Tally> {
  proved require dates.are_pages(pages, months)
  claim every saved: Saved {
    if succeeds and lines.has(saved, dates.slots.size) {
      are_sums(dates, result, saved.points, months, departments, purposes)
    }
  }

  // The spans are asked for together, so that they share one route through the tree.
  var wanted = List<Span>(), groups = List<Span>()
  for span in departments {
    (start, spans) = (wanted.size, dates.spans(pages, span))
    proof calendar.spans_cover(dates, spans, pages, months, span)
    wanted.extend(spans.filter(found => not found.is_empty()))
    groups.push(Span { start, end: wanted.size })
  }

  tallies = lines.tallies(dates.slots.size, purposes, wanted)
  sums = add_up_each(tallies, groups)
  prove every saved: Saved {
    if lines.has(saved, dates.slots.size) {
      are_sums(dates, sums, saved.points, months, departments, purposes)
    }
  } by {
    groups_add_up(dates, tallies, wanted, groups, sums, saved.points, months, departments, purposes)
  }

  sums
}

fn add_up_each(tallies: [Tally], groups: [Span]) -> List<Tally> {
  claim are_subtotals(result, tallies, groups)

  var sums = List<Tally>()
  for group in groups { sums.push(tally.add_up(tallies[group.start..group.end])) }
  sums
}

// Most slots may have none of the purposes, so they're first tried this many at a time.
const slots_per_block = 16

// `all` is a span around the departments, and `slots` has its positions in these months.
fn slot_by_slot(
  lines: Store,
  dates: Calendar,
  all: Span,
  slots: [Span],
  months: ProofOnly<Span>,
  purposes: Span,
  departments: [Span],
) -> List<Tally> {
  proved require dates.are_listed(slots, months, all)
  proved require every span in departments { all.start <= span.start and span.end <= all.end }
  claim every saved: Saved {
    if succeeds and lines.has(saved, dates.slots.size) {
      are_sums(dates, result, saved.points, months, departments, purposes)
    }
  }

  blocks = cut(slots, slots_per_block)
  found = lines.tallies(dates.slots.size, purposes, blocks)
  singles = cut(with_points(blocks, found), 1)
  tallies = lines.tallies(dates.slots.size, purposes, singles)
  keys = singles.map(single => dates.slots[single.start].department)
  sums = add_up_by_key(tallies, keys, all, departments)
  prove every saved: Saved {
    if lines.has(saved, dates.slots.size) {
      are_sums(dates, sums, saved.points, months, departments, purposes)
    }
  } by {
    points_are_kept(blocks, found, saved.points, dates.slots.size, purposes)
    slots_add_up(
      dates, singles, tallies, keys, sums, saved.points, months, all, departments, purposes,
    )
  }

  sums
}

// Cuts some spans into pieces of at most this size.
fn cut(spans: [Span], size: Size) -> List<Span> {
  require size > 0
  claim every number: Int { times_in(result, number) == times_in(spans, number) }
  claim every piece in result {
    0 < piece.size() <= size and times_in(spans, piece.end - 1) > 0
  }

  var pieces = List<Span>()
  for at, span in spans {
    var start = span.start
    while start < span.end {
      invariant span.start <= start <= span.end and every number: Int {
        times_in(pieces, number)
          == times_in(spans[..at], number) + Int(span.start <= number < start)
      }

      piece = Span { start, end: min(start + size, span.end) }
      pieces.push(piece)
      start = piece.end
    }
  }

  pieces
}

// Keeps the spans whose tallies count any points.
fn with_points(spans: [Span], tallies: [Tally]) -> List<Span> {
  claim every number: Int {
    times_in(result, number) == times_kept(spans, tallies, spans.size, number)
  }

  var kept = List<Span>()
  for at, span in spans {
    if tallies[at].count > 0 { kept.push(span) }
  }

  kept
}

// For each span, adds up the tallies whose keys are in it. `all` has every key and span.
fn add_up_by_key(tallies: [Tally], keys: [u32], all: Span, spans: [Span]) -> List<Tally> {
  require keys.size == tallies.size
  claim result.size == spans.size and every at, span in spans {
    every measure: Measure {
      result[at].of(measure) == keyed_sum(tallies, keys, keys.size, span.start, span.end, measure)
    }
  }

  // Each key's sum goes after it, and then becomes a running sum.
  var before = List.filled(all.size() + 1, Tally {})
  for at, key in keys {
    invariant before.size == all.size() + 1 and every place, sum in before {
      every measure: Measure {
        sum.of(measure)
          == keyed_sum(tallies, keys, at, all.start + place - 1, all.start + place, measure)
      }
    }

    next = Int(key) + 1 - all.start
    before[next] = before[next].plus(tallies[at])
  }

  for at in 1..before.size {
    invariant before.size == all.size() + 1 and every place, sum in before {
      low = all.start - 1 + if place < at { 0 } else { place }
      every measure: Measure {
        sum.of(measure) == keyed_sum(tallies, keys, keys.size, low, all.start + place, measure)
      }
    }

    before[at] = before[at].plus(before[at - 1])
  }

  spans.map(span => before[span.end - all.start].minus(before[span.start - all.start]))
}
