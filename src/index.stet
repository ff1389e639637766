// A budget, arranged to total any department and any purpose at once.
//
// A line is a point in a wavelet tree. Its position is its department's number, and its value is
// its purpose's. A branch and all that's under it are a span of numbers, so a crossing is a
// rectangle.

import ./money { Money }
import ./outline { Branch, Outline }
import ./store { Store }
import ./tally { Span, Tally }

pub type Tree = department | purpose

// A branch with all that's under it, or just the lines that name the branch itself.
pub type Scope = whole(Branch) | own_lines(Branch)

pub data Crossing { department: Scope, purpose: Scope }

pub data Total { amount: Money = 0, lines: Int = 0 }

pub fn Total.from_tally(tally: Tally) -> Total {
  Total { amount: Money.units(tally.weight), lines: tally.count }
}

pub data Part { crossing: Crossing, total: Total }

pub type Index { departments: Outline, purposes: Outline, pub readonly lines: Store }

pub fn Index.new(take departments: Outline, take purposes: Outline, take lines: Store) -> Index {
  Index { departments, purposes, lines }
}

pub fn Index.outline(self, tree: Tree) -> read Outline {
  match tree {
    :department => @departments
    :purpose => @purposes
  }
}

pub data UnknownBranch { tree: Tree, path: Text }

pub UnknownBranch is Shown {
  fn text(self) -> Text { "there's no {@tree.name} \"{@path}\"" }
}

pub fn Index.find(self, department: Str, purpose: Str) -> Crossing {
  Crossing {
    department: @find_scope(:department, department),
    purpose: @find_scope(:purpose, purpose),
  }
}

fn Index.find_scope(self, tree: Tree, path: Str) -> Scope {
  :whole(@outline(tree).find(path) else fail UnknownBranch { tree, path })
}

pub fn Index.total(self, crossing: Crossing) -> Total {
  @totals(crossing.purpose, [crossing.department])[0]
}

// Totals one purpose in each of several departments.
pub fn Index.totals(self, purpose: Scope, departments: [Scope]) -> List<Total> {
  @tallies(purpose.span(@purposes), departments).map(tally => Total.from_tally(tally))
}

fn Index.tallies(self, purposes: Span, departments: [Scope]) -> List<Tally> {
  @lines.tallies(@departments.size(), purposes, departments.map(scope => scope.span(@departments)))
}

// Returns a copy that's all in memory, if that's quicker for this many calls of `totals`.
pub fn Index.loaded_for(self, call_count: Size) -> Index? {
  lines = try @lines.loaded_for(@departments.size(), call_count)
  Index { departments: @departments, purposes: @purposes, lines }
}

// Divides a crossing along one tree, into its branch's own lines and then each child. A part that
// has no lines is left out.
pub fn Index.split(self, crossing: Crossing, tree: Tree) -> List<Part> {
  scopes = crossing.scope(tree).parts(@outline(tree))
  var parts = List<Part>()
  match tree {
    :department => for at, total in @totals(crossing.purpose, scopes) {
      if total.lines > 0 {
        parts.push(Part { crossing: Crossing { ..crossing, department: scopes[at] }, total })
      }
    }
    :purpose => if @loaded_for(scopes.size) is some(loaded) {
      loaded.split_purposes(crossing.department, scopes, edit parts)
    } else {
      @split_purposes(crossing.department, scopes, edit parts)
    }
  }

  parts
}

// Each purpose takes its own route through the tree, so more than this many are first tried in
// groups.
const few_purposes = 256

// Adds a part for each of these neighboring purposes that the department has lines in.
fn Index.split_purposes(self, department: Scope, purposes: [Scope], edit parts: List<Part>) {
  if purposes.size <= few_purposes {
    for purpose in purposes {
      crossing = Crossing { department, purpose }
      total = @total(crossing)
      if total.lines > 0 { parts.push(Part { crossing, total }) }
    }

    return
  }

  for group in purposes.chunks(purposes.size.ceil_div(8)) {
    span = Span {
      start: group[0].span(@purposes).start,
      end: group[group.size - 1].span(@purposes).end,
    }

    if @tallies(span, [department])[0].count > 0 { @split_purposes(department, group, edit parts) }
  }
}

pub fn Crossing.everything() -> Crossing {
  Crossing { department: :whole(outline.root), purpose: :whole(outline.root) }
}

pub fn Crossing.scope(self, tree: Tree) -> Scope {
  match tree {
    :department => @department
    :purpose => @purpose
  }
}

fn Scope.span(self, within: Outline) -> Span {
  match self {
    :whole(branch) => Span { start: branch, end: within.end(branch) }
    :own_lines(branch) => Span { start: branch, end: Int(branch) + 1 }
  }
}

fn Scope.parts(self, within: Outline) -> List<Scope> {
  :whole(branch) = self else return [self]
  var parts: List<Scope> = [:own_lines(branch)]
  for child in within.children(branch) { parts.push(:whole(child)) }
  parts
}
