// Splits a crossing among neighboring purposes, in the way that src/split_choice.stet picks.

import ./budget_spec { Budget, figures_are_scans, groups_join, none_has_lines }
import ./calendar { Calendar }
import ./crossing { Crossing, Scope, are_neighbors }
import ./index { Index, parts_with_lines }
import ./split_by_department
import ./split_choice
import ./store { Saved, Store }
import ./tally { Measure, Span, Tally }
import ./total { Part, Totals }

// Returns a part for each of these purposes that the crossing's department has lines in.
pub fn parts(index: Index, crossing: Crossing, scopes: [Scope]) -> List<Part> {
  proved require are_neighbors(scopes, index.purposes)
  claim every budget: Budget {
    if succeeds and index.is_of(budget) { budget.has_parts(crossing, :purpose, scopes, result) }
  }

  loaded = split_choice.loaded_for_purposes(index, scopes.size)
  quickest: read Index = if loaded is some(in_memory) { in_memory } else { index }
  in_chosen_way(quickest, crossing, scopes)
}

fn in_chosen_way(index: Index, crossing: Crossing, scopes: [Scope]) -> List<Part> {
  proved require are_neighbors(scopes, index.purposes)
  claim every budget: Budget {
    if succeeds and index.is_of(budget) { budget.has_parts(crossing, :purpose, scopes, result) }
  }

  match split_choice.for_purposes(index, scopes.size) {
    :one_descent(dates) => parts_with_lines(
      crossing,
      :purpose,
      scopes,
      one_descent(index, dates, crossing.department, scopes),
    )
    :one_at_a_time => one_at_a_time(index, crossing, scopes)
    :in_groups => in_groups(index, crossing, scopes)
  }
}

fn one_descent(index: Index, dates: Calendar, department: Scope, scopes: [Scope]) -> Totals {
  proved require index.calendar == dates,
    index.lines is :in_memory(_, _),
    are_neighbors(scopes, index.purposes)
  claim every budget: Budget {
    if index.is_of(budget) {
      every at, purpose in scopes {
        budget.comes_to(Crossing { department, purpose }, result.at(at))
      }
    }
  }

  (departments, purposes) =
    (department.span(index.departments), scopes.map(scope => scope.span(index.purposes)))
  prove every budget: Budget {
    every span in purposes { budget.has_scans(departments, span) }
  } by {
    figures_are_scans(budget, departments, span)
  }

  Totals.for_periods(
    index.periods,
    months => descend(index.lines, dates, months, departments, purposes),
  )
}

// Adds up each span of purposes over one period's months.
fn descend(
  lines: Store,
  dates: Calendar,
  months: Span,
  departments: Span,
  purposes: [Span],
) -> List<Tally> {
  proved require lines is :in_memory(_, _), tally.are_in_order(purposes)
  claim result.size == purposes.size
  claim every saved: Saved {
    if lines.has(saved, dates.slots.size) {
      every at, span in purposes {
        every measure: Measure {
          result[at].of(measure)
            == dates.scan(saved.points, months.start, months.end, departments, span, measure)
        }
      }
    }
  }

  pages = dates.pages(months)
  spans = dates.spans(pages, departments)
  proof calendar.spans_cover(dates, spans, pages, months, departments)
  lines.tallies_by_value(dates.slots.size, purposes, spans)
}

fn one_at_a_time(index: Index, crossing: Crossing, scopes: [Scope]) -> List<Part> {
  claim every budget: Budget {
    if succeeds and index.is_of(budget) { budget.has_parts(crossing, :purpose, scopes, result) }
  }

  var kept = List<Part>()
  for at, scope in scopes {
    invariant every budget: Budget {
      if index.is_of(budget) { budget.has_parts(crossing, :purpose, scopes[..at], kept) }
    }

    part = crossing.narrowed(:purpose, scope)
    total = index.total(part)
    if total.all_lines() > 0 { kept.push(Part { crossing: part, total }) }
  }

  kept
}

const group_count = 8

fn in_groups(index: Index, crossing: Crossing, scopes: [Scope]) -> List<Part> {
  proved require are_neighbors(scopes, index.purposes)
  claim every budget: Budget {
    if succeeds and index.is_of(budget) { budget.has_parts(crossing, :purpose, scopes, result) }
  }

  var kept = List<Part>(), start: Size = 0
  while start < scopes.size {
    invariant start <= scopes.size
    invariant every budget: Budget {
      if index.is_of(budget) { budget.has_parts(crossing, :purpose, scopes[..start], kept) }
    }

    group = scopes[start..].first_items(scopes.size.ceil_div(group_count))
    span = Span {
      start: group[0].span(index.purposes).start,
      end: group[group.size - 1].span(index.purposes).end,
    }

    has_lines = split_by_department.totals(index, span, [crossing.department]).at(0).all_lines() > 0
    found = if has_lines { in_chosen_way(index, crossing, group) } else { [] }
    prove every budget: Budget {
      if index.is_of(budget) {
        budget.has_parts(crossing, :purpose, scopes[..start] + group, kept + found)
      }
    } by {
      if not has_lines { none_has_lines(budget, crossing, group, span) }
      groups_join(budget, crossing, :purpose, scopes[..start], group)
    }

    prove scopes[..start] + group == scopes[..start + group.size]
    kept.append(found)
    start += group.size
  }

  kept
}
