// A budget, arranged to total any department and any purpose at once.
//
// A line is a point in a wavelet tree. Its position is its department's number, and its value is
// its purpose's. A branch and all that's under it are a span of numbers, so a crossing is a
// rectangle. In a dated budget, positions go by month first (src/calendar.stet), so a crossing is a
// rectangle in each month.
//
// src/budget_spec.stet says what each answer should be. src/split_choice.stet lists the ways to add
// one up, and says which runs when.

part proofs/index

import ./budget_spec { Budget, figures_are_scans, parts_add_up }
import ./calendar { Calendar, Page }
import ./crossing { Crossing, Scope, Tree, UnknownBranch }
import ./outline { Outline }
import ./period { Periods }
import ./period_check { WrongDates, check_period, is_answerable }
import ./split_by_department
import ./split_by_purpose
import ./store { Store }
import ./tally { Point, Span, Tally }
import ./total { Figure, Monthly, Part, Total, Totals }
import ./wavelet_tree

// Only a dated budget has a calendar. Every answer keeps to `periods`.
pub type Index {
  pub readonly departments: Outline,
  pub readonly purposes: Outline,
  pub readonly calendar: Calendar?,
  pub readonly lines: Store,
  pub readonly periods: Periods = Periods {},
}
  claim @calendar is not none or @periods == Periods {}

pub fn Index.new(
  take departments: Outline,
  take purposes: Outline,
  take calendar: Calendar?,
  take lines: Store,
) -> Index {
  Index { departments, purposes, calendar, lines }
}

// From now on, answers as if the budget had only the lines of these periods.
pub fn Index.keep_to(edit self, periods: Periods) {
  claim succeeds
    == (is_answerable(periods.during, old @calendar)
      and is_answerable(periods.against, old @calendar))
  claim if succeeds { @periods == periods }
  claim every budget: Budget {
    if succeeds and (old self).is_of(budget) { @is_of(Budget { ..budget, periods }) }
  }

  check_period(periods.during, @calendar)
  check_period(periods.against, @calendar)
  @periods = periods
}

pub fn position_count(departments: Outline, dates: Calendar?) -> Size {
  dates?.slots.size else departments.size()
}

pub spec fn Index.is_of(self, budget: Budget) -> Bool {
  @has_outlines(budget)
    and @periods == budget.periods
    and @lines.has(budget.saved, budget.position_count())
}

pub spec fn Index.has_outlines(self, budget: Budget) -> Bool {
  @departments.bytes == budget.departments.bytes
    and @purposes.bytes == budget.purposes.bytes
    and @calendar == budget.calendar
}

pub fn Index.outline(self, tree: Tree) -> read Outline {
  match tree {
    :department => @departments
    :purpose => @purposes
  }
}

pub fn Index.find(self, department: Str, purpose: Str) -> Crossing {
  claim if succeeds {
    (result.department is :whole(branch) and @departments.is_named(branch, department.bytes))
      and (result.purpose is :whole(other) and @purposes.is_named(other, purpose.bytes))
  }

  Crossing {
    department: @find_scope(:department, department),
    purpose: @find_scope(:purpose, purpose),
  }
}

fn Index.find_scope(self, tree: Tree, path: Str) -> Scope {
  :whole(@outline(tree).find(path) else fail UnknownBranch { tree, path })
}

pub fn Index.total(self, crossing: Crossing) -> Total {
  claim every budget: Budget {
    if succeeds and @is_of(budget) { budget.comes_to(crossing, result) }
  }

  @totals(crossing.purpose, [crossing.department]).at(0)
}

// Totals one purpose in each of several departments.
pub fn Index.totals(self, purpose: Scope, departments: [Scope]) -> Totals {
  claim every budget: Budget {
    if succeeds and @is_of(budget) {
      result.size() == departments.size and every at, department in departments {
        budget.comes_to(Crossing { department, purpose }, result.at(at))
      }
    }
  }

  split_by_department.totals(self, purpose.span(@purposes), departments)
}

// Returns a copy that's all in memory, if that's quicker for this many calls of `totals`. Without
// it, each call would also take `spared_walks` walks along its route.
pub fn Index.loaded_for(self, call_count: Size, spared_walks: Size = 0) -> Index? {
  claim if succeeds and result is some(loaded) { loaded.lines is :in_memory(_, _) }
  claim every budget: Budget {
    if succeeds and @is_of(budget) and result is some(loaded) { loaded.is_of(budget) }
  }

  lines = try @lines.loaded_for(position_count(@departments, @calendar), call_count, spared_walks)
  Index {
    departments: @departments,
    purposes: @purposes,
    calendar: @calendar,
    lines,
    periods: @periods,
  }
}

// Divides a crossing along one tree, into its branch's own lines and then each child. A part that
// has no lines, in either period, is left out.
pub fn Index.split(self, crossing: Crossing, tree: Tree) -> List<Part> {
  // A branch equals its own lines plus its children.
  claim every budget: Budget {
    if succeeds and @is_of(budget) { budget.is_split(crossing, result) }
  }

  // No part that has lines is left out, even if they cancel.
  claim every budget: Budget {
    if succeeds and @is_of(budget) {
      budget.has_parts(crossing, tree, crossing.scope(tree).parts(@outline(tree)), result)
    }
  }

  scopes = crossing.scope(tree).parts(@outline(tree))
  parts = match tree {
    :department => parts_with_lines(crossing, tree, scopes, @totals(crossing.purpose, scopes))
    :purpose => split_by_purpose.parts(self, crossing, scopes)
  }

  prove every budget: Budget {
    if @is_of(budget) { budget.is_split(crossing, parts) }
  } by {
    parts_add_up(budget, crossing, tree, scopes, parts)
  }

  parts
}

// Takes a total for each scope, and returns a part for each of those that has lines.
pub fn parts_with_lines(
  crossing: Crossing,
  tree: Tree,
  scopes: [Scope],
  totals: Totals,
) -> List<Part> {
  claim every budget: Budget {
    if every at, scope in scopes {
      budget.comes_to(crossing.narrowed(tree, scope), totals.at(at))
    } {
      budget.has_parts(crossing, tree, scopes, result)
    }
  }

  var parts = List<Part>()
  for at, scope in scopes {
    total = totals.at(at)
    if total.all_lines() > 0 {
      parts.push(Part { crossing: crossing.narrowed(tree, scope), total })
    }
  }

  parts
}

// Divides a crossing into the months that it has lines in, oldest first.
pub fn Index.split_by_month(self, crossing: Crossing) -> List<Monthly> {
  require not @periods.is_comparison()
  claim every budget: Budget {
    if succeeds and @is_of(budget) { budget.has_months(crossing, result) }
  }

  dates = @calendar else fail WrongDates.undated
  (departments, purposes) =
    (crossing.department.span(@departments), crossing.purpose.span(@purposes))
  pages = dates.pages(@periods.months())
  spans = dates.spans(pages, departments)
  tallies = @lines.tallies(dates.slots.size, purposes, spans)
  months = months_with_lines(pages, tallies)
  prove every budget: Budget {
    if @is_of(budget) { budget.has_months(crossing, months) }
  } by {
    months_are_right(budget, dates, crossing, pages, spans, tallies, months)
  }

  months
}

fn months_with_lines(pages: [Page], tallies: [Tally]) -> List<Monthly> {
  require pages.size == tallies.size
  claim result == kept_months(pages, tallies, pages.size)

  var months = List<Monthly>()
  for at, page in pages {
    if tallies[at].count > 0 {
      months.push(Monthly { month: page.month, total: Total.from_tally(tallies[at]) })
    }
  }

  months
}
