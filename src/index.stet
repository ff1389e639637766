// A budget, arranged to total any department and any purpose at once.
//
// A line is a point in a wavelet tree. Its position is its department's number, and its value is
// its purpose's. A branch and all that's under it are a span of numbers, so a crossing is a
// rectangle.

import ./money { Money }
import ./outline { Branch, Outline }
import ./store { Store }
import ./tally { Span, Tally }

pub type Tree = department | purpose

// A branch with all that's under it, or just the lines that name the branch itself.
pub type Scope = whole(Branch) | own_lines(Branch)

pub data Crossing { department: Scope, purpose: Scope }

pub data Total { amount: Money = 0, lines: Int = 0 }

pub fn Total.from_tally(tally: Tally) -> Total {
  Total { amount: Money.units(tally.weight), lines: tally.count }
}

pub data Part { crossing: Crossing, total: Total }

pub type Index { departments: Outline, purposes: Outline, pub readonly lines: Store }

pub fn Index.new(take departments: Outline, take purposes: Outline, take lines: Store) -> Index {
  Index { departments, purposes, lines }
}

pub fn Index.outline(self, tree: Tree) -> read Outline {
  match tree {
    :department => @departments
    :purpose => @purposes
  }
}

pub data UnknownBranch { tree: Tree, path: Text }

pub UnknownBranch is Shown {
  fn text(self) -> Text { "there's no {@tree.name} \"{@path}\"" }
}

pub fn Index.find(self, department: Str, purpose: Str) -> Crossing {
  Crossing {
    department: @find_scope(:department, department),
    purpose: @find_scope(:purpose, purpose),
  }
}

fn Index.find_scope(self, tree: Tree, path: Str) -> Scope {
  :whole(@outline(tree).find(path) else fail UnknownBranch { tree, path })
}

pub fn Index.total(self, crossing: Crossing) -> Total {
  @totals(@lines, crossing.purpose, [crossing.department])[0]
}

// Totals one purpose in each of several departments. `lines` is the index's own, or a copy of them
// from `loaded_for`.
pub fn Index.totals(self, lines: Store, purpose: Scope, departments: [Scope]) -> List<Total> {
  spans = departments.map(scope => scope.span(@departments))
  lines.tallies(@departments.size(), purpose.span(@purposes), spans)
    .map(tally => Total.from_tally(tally))
}

// Returns a copy of the lines in memory, if that's quicker for totals of this many purposes.
pub fn Index.loaded_for(self, purpose_count: Size) -> Store? {
  @lines.loaded_for(@departments.size(), purpose_count)
}

// Divides a crossing along one tree, into its branch's own lines and then each child. A part that
// has no lines is left out.
pub fn Index.split(self, crossing: Crossing, tree: Tree) -> List<Part> {
  scopes = crossing.scope(tree).parts(@outline(tree))
  totals = match tree {
    :department => @totals(@lines, crossing.purpose, scopes)
    :purpose => {
      loaded = @loaded_for(scopes.size)
      lines: read Store = if loaded is some(store) { store } else { @lines }
      scopes.map(scope => @totals(lines, scope, [crossing.department])[0])
    }
  }

  List
    .filled_by(scopes.size, at => Part {
      crossing: crossing.with_scope(tree, scopes[at]),
      total: totals[at],
    })
    .into_filtered(part => part.total.lines > 0)
}

pub fn Crossing.everything() -> Crossing {
  Crossing { department: :whole(outline.root), purpose: :whole(outline.root) }
}

pub fn Crossing.scope(self, tree: Tree) -> Scope {
  match tree {
    :department => @department
    :purpose => @purpose
  }
}

fn Crossing.with_scope(self, tree: Tree, scope: Scope) -> Crossing {
  match tree {
    :department => Crossing { ..self, department: scope }
    :purpose => Crossing { ..self, purpose: scope }
  }
}

fn Scope.span(self, within: Outline) -> Span {
  match self {
    :whole(branch) => Span { start: branch, end: within.end(branch) }
    :own_lines(branch) => Span { start: branch, end: Int(branch) + 1 }
  }
}

fn Scope.parts(self, within: Outline) -> List<Scope> {
  :whole(branch) = self else return [self]
  var parts: List<Scope> = [:own_lines(branch)]
  for child in within.children(branch) { parts.push(:whole(child)) }
  parts
}
