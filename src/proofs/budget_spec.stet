// Why the parts of a crossing add up to it. Their ranges are end to end, so each line is in one.

part of budget_spec

pub spec fn Budget.outline(self, tree: Tree) -> Outline {
  if tree is :department { @departments } else { @purposes }
}

// Adds up a crossing, with another range of numbers along one tree.
pub spec fn Budget.sum_along(
  self,
  crossing: Crossing,
  tree: Tree,
  span: Span,
  figure: Figure,
) -> Int {
  match tree {
    :department => @scan(span, crossing.purpose.numbers(@purposes), figure)
    :purpose => @scan(crossing.department.numbers(@departments), span, figure)
  }
}

proof fn scans_join(budget: Budget, first: Span, second: Span, other: Span, figure: Figure) {
  require first.end == second.start

  spec both = Span { start: first.start, end: second.end }
  claim budget.scan(both, other, figure)
    == budget.scan(first, other, figure) + budget.scan(second, other, figure)
  claim budget.scan(other, both, figure)
    == budget.scan(other, first, figure) + budget.scan(other, second, figure)
}

proof fn no_lines_have_no_cents(budget: Budget, departments: Span, purposes: Span) {
  spec (during, against) =
    (budget.scan(departments, purposes, :lines), budget.scan(departments, purposes, :against_lines))
  claim during >= 0 and against >= 0
  claim if during == 0 { budget.scan(departments, purposes, :amount) == 0 }
  claim if against == 0 { budget.scan(departments, purposes, :against_amount) == 0 }
}

proof fn neighbors_add_up(
  budget: Budget,
  crossing: Crossing,
  tree: Tree,
  scopes: [Scope],
  figure: Figure,
) {
  require scopes.size > 0, are_neighbors(scopes, budget.outline(tree))

  spec start = scopes[0].numbers(budget.outline(tree)).start
  spec end = scopes[scopes.size - 1].numbers(budget.outline(tree)).end
  claim start <= end
    and budget.with_lines(crossing, tree, scopes).sum(part => budget.sum(part, figure))
      == budget.sum_along(crossing, tree, Span { start, end }, figure)

  decreases scopes.size

  (last, earlier) = (scopes[scopes.size - 1], scopes[..scopes.size - 1])
  (part, span) = (crossing.narrowed(tree, last), last.numbers(budget.outline(tree)))
  no_lines_have_no_cents(
    budget,
    part.department.numbers(budget.departments),
    part.purpose.numbers(budget.purposes),
  )
  prove budget.with_lines(crossing, tree, scopes).sum(each => budget.sum(each, figure))
    == budget.with_lines(crossing, tree, earlier).sum(each => budget.sum(each, figure))
      + budget.sum(part, figure)
  if earlier.size > 0 {
    neighbors_add_up(budget, crossing, tree, earlier, figure)
    other = if tree is :department {
      crossing.purpose.numbers(budget.purposes)
    } else {
      crossing.department.numbers(budget.departments)
    }

    scans_join(budget, Span { start, end: span.start }, span, other, figure)
  }
}

pub proof fn parts_add_up(
  budget: Budget,
  crossing: Crossing,
  tree: Tree,
  scopes: [Scope],
  parts: [Part],
) {
  spec within = budget.outline(tree)

  require scopes.size > 0,
    are_neighbors(scopes, within),
    budget.has_parts(crossing, tree, scopes, parts)
  require scopes[0].numbers(within).start == crossing.scope(tree).numbers(within).start
  require scopes[scopes.size - 1].numbers(within).end == crossing.scope(tree).numbers(within).end

  claim budget.is_split(crossing, parts)

  prove every figure: Figure { sum_in(parts, figure) == budget.sum(crossing, figure) } by {
    neighbors_add_up(budget, crossing, tree, scopes, figure)
    prove sum_in(parts, figure)
      == parts.map(part => part.crossing).sum(part => budget.sum(part, figure))
  }
}

proof fn each_has_lines(budget: Budget, crossing: Crossing, scopes: [Scope]) {
  spec parts = budget.with_lines(crossing, :purpose, scopes)
  claim parts.sum(part => budget.sum(part, :lines))
      + parts.sum(part => budget.sum(part, :against_lines))
    >= parts.size

  decreases scopes.size

  if scopes.size > 0 { each_has_lines(budget, crossing, scopes[..scopes.size - 1]) }
}

pub proof fn none_has_lines(budget: Budget, crossing: Crossing, scopes: [Scope], span: Span) {
  require scopes.size > 0, are_neighbors(scopes, budget.purposes)
  require span.start == scopes[0].numbers(budget.purposes).start,
    span.end == scopes[scopes.size - 1].numbers(budget.purposes).end
  require budget.sum_along(crossing, :purpose, span, :lines)
      + budget.sum_along(crossing, :purpose, span, :against_lines)
    <= 0
  claim budget.with_lines(crossing, :purpose, scopes).size == 0

  neighbors_add_up(budget, crossing, :purpose, scopes, :lines)
  neighbors_add_up(budget, crossing, :purpose, scopes, :against_lines)
  each_has_lines(budget, crossing, scopes)
}

pub proof fn groups_join(
  budget: Budget,
  crossing: Crossing,
  tree: Tree,
  first: [Scope],
  second: [Scope],
) {
  claim budget.with_lines(crossing, tree, first + second)
    == budget.with_lines(crossing, tree, first) + budget.with_lines(crossing, tree, second)
  decreases second.size

  if second.size > 0 {
    groups_join(budget, crossing, tree, first, second[..second.size - 1])
  }
}

// Whether each figure is the scan that the tree is asked for.
pub spec fn Budget.has_scans(self, departments: Span, purposes: Span) -> Bool {
  (points, during) = (@saved.points, @periods.months())
  against = @periods.against?.months else Span { start: 0, end: 0 }
  dates = @calendar else {
    return if @periods == Periods {} {
      @scan(departments, purposes, :amount) == tally.scan(points, departments, purposes, :weight)
        and @scan(departments, purposes, :lines)
          == tally.scan(points, departments, purposes, :count)
        and @scan(departments, purposes, :against_amount) == 0
        and @scan(departments, purposes, :against_lines) == 0
    }
  }

  @scan(departments, purposes, :amount)
      == dates.scan(points, during.start, during.end, departments, purposes, :weight)
    and @scan(departments, purposes, :lines)
      == dates.scan(points, during.start, during.end, departments, purposes, :count)
    and @scan(departments, purposes, :against_amount)
      == dates.scan(points, against.start, against.end, departments, purposes, :weight)
    and @scan(departments, purposes, :against_lines)
      == dates.scan(points, against.start, against.end, departments, purposes, :count)
    and if @periods.against is none {
      @scan(departments, purposes, :against_amount) == 0
        and @scan(departments, purposes, :against_lines) == 0
    }
}

pub proof fn figures_are_scans(budget: Budget, departments: Span, purposes: Span) {
  claim budget.has_scans(departments, purposes)
}
