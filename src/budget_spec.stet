// What every answer should be, worked out by looking at each line. The claims about an index are
// stated in these terms, so they must stay apart from the code that they judge.

part proofs/budget_spec

import ./calendar { Calendar }
import ./crossing { Crossing, Scope, Tree, are_neighbors }
import ./outline { Branch, Outline }
import ./period { Periods }
import ./store { Saved }
import ./tally { Point, Span }
import ./total { Figure, Monthly, Part, Total, sum_in }

// What an index stands for: its two outlines, any calendar, a point for each line, and the periods
// that are asked about.
pub spec data Budget {
  departments: Outline,
  purposes: Outline,
  calendar: Calendar?,
  saved: Saved,
  periods: Periods = Periods {},
}

pub spec fn Budget.position_count(self) -> Int {
  if @calendar is some(dates) { dates.slots.size } else { @departments.count() }
}

// The number of a line's department. A position that isn't in the calendar is in no branch.
pub spec fn Budget.department_of(self, point: Point) -> Int {
  dates = @calendar else return point.position
  if dates.slots.get(point.position) is some(slot) { slot.department } else { -1 }
}

spec fn Budget.is_dated_in(self, point: Point, months: Span) -> Bool {
  @calendar is some(dates)
    and dates.slots.get(point.position) is some(slot)
    and months.has(slot.month)
}

// What a line adds to the total of a crossing that it's in.
spec fn Budget.share(self, point: Point, figure: Figure) -> Int {
  is_during = if @periods.during is some(during) {
    @is_dated_in(point, during.months)
  } else {
    true
  }

  is_against = @periods.against is some(against) and @is_dated_in(point, against.months)
  match figure {
    :amount => if is_during { point.weight } else { 0 }
    :lines => Int(is_during)
    :against_amount => if is_against { point.weight } else { 0 }
    :against_lines => Int(is_against)
  }
}

// A comparison never counts a line on both of its sides, where it would cancel itself.
pub proof fn no_line_counts_twice(budget: Budget, point: Point) {
  claim budget.share(point, :lines) + budget.share(point, :against_lines) <= 1
}

// Adds up the lines that are under both of a crossing's branches, by looking at each one.
pub spec fn Budget.sum(self, crossing: Crossing, figure: Figure) -> Int {
  @scan(crossing.department.numbers(@departments), crossing.purpose.numbers(@purposes), figure)
}

pub spec fn Budget.scan(self, departments: Span, purposes: Span, figure: Figure) -> Int {
  @saved.points.sum(point => {
    is_under = departments.has(@department_of(point)) and purposes.has(point.value)
    if is_under { @share(point, figure) } else { 0 }
  })
}

// Those are just the lines whose two paths begin with the branches' own.
pub proof fn sums_follow_paths(
  budget: Budget,
  department: Branch,
  purpose: Branch,
  figure: Figure,
) {
  spec departments = budget.departments
  spec purposes = budget.purposes

  require departments.has_no_twins(), department < departments.count()
  require purposes.has_no_twins(), purpose < purposes.count()
  require every point in budget.saved.points {
    0 <= budget.department_of(point) < departments.count() and 0 <= point.value < purposes.count()
  }

  claim budget.sum(Crossing { department: :whole(department), purpose: :whole(purpose) }, figure)
    == budget.saved.points.sum(point => {
      is_under = departments.route(department)
          .is_prefix_of(departments.route(budget.department_of(point)))
        and purposes.route(purpose).is_prefix_of(purposes.route(point.value))
      if is_under { budget.share(point, figure) } else { 0 }
    })

  prove every point in budget.saved.points {
    departments.span(department).has(budget.department_of(point))
        == departments.route(department)
          .is_prefix_of(departments.route(budget.department_of(point)))
      and purposes.span(purpose).has(point.value)
        == purposes.route(purpose).is_prefix_of(purposes.route(point.value))
  } by {
    outline.ranges_follow_paths(departments, department, Branch(budget.department_of(point)))
    outline.ranges_follow_paths(purposes, purpose, Branch(point.value))
  }
}

pub spec fn Budget.comes_to(self, crossing: Crossing, total: Total) -> Bool {
  every figure: Figure { total.of(figure) == @sum(crossing, figure) }
}

// Whether each part's total is right, and together they make the crossing's.
pub spec fn Budget.is_split(self, crossing: Crossing, parts: [Part]) -> Bool {
  (every part in parts { @comes_to(part.crossing, part.total) })
    and every figure: Figure { sum_in(parts, figure) == @sum(crossing, figure) }
}

// Whether these are, in order, the parts for those of the scopes that have lines.
pub spec fn Budget.has_parts(
  self,
  crossing: Crossing,
  tree: Tree,
  scopes: [Scope],
  parts: [Part],
) -> Bool {
  parts.map(part => part.crossing) == @with_lines(crossing, tree, scopes)
    and every part in parts { @comes_to(part.crossing, part.total) }
}

pub spec fn Budget.with_lines(
  self,
  crossing: Crossing,
  tree: Tree,
  scopes: [Scope],
) -> List<Crossing> {
  decreases scopes.size

  last = scopes.last() else return []
  (earlier, part) =
    (@with_lines(crossing, tree, scopes[..scopes.size - 1]), crossing.narrowed(tree, last))
  if @sum(part, :lines) + @sum(part, :against_lines) > 0 { earlier + [part] } else { earlier }
}

// Whether each month has the total of just the crossing's lines that are dated in it, and together
// they make the crossing's.
pub spec fn Budget.has_months(self, crossing: Crossing, months: [Monthly]) -> Bool {
  (every at in 1..months.size { months[at - 1].month < months[at].month })
    and (every each in months { @is_month_of(crossing, each) })
    and every figure: Figure {
      months.sum(each => each.total.of(figure)) == @sum(crossing, figure)
    }
}

pub spec fn Budget.is_month_of(self, crossing: Crossing, part: Monthly) -> Bool {
  dates = @calendar else return false
  (departments, purposes) =
    (crossing.department.numbers(@departments), crossing.purpose.numbers(@purposes))
  (low, high) = (Int(part.month), Int(part.month) + 1)
  @periods.months().has(part.month)
    and part.total.lines > 0
    and part.total.lines == dates.scan(@saved.points, low, high, departments, purposes, :count)
    and part.total.amount.units
      == dates.scan(@saved.points, low, high, departments, purposes, :weight)
}
