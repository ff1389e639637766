// A budget, arranged to total any department and any purpose at once.
//
// Lines are sorted by their department's number, so a department and all that's under it are a span
// of positions. A line's value in the wavelet tree is its purpose's number, so a purpose is a span
// of values. A crossing is the rectangle that those two spans make.

import bytes { Bytes }
import parallel
import ./ledger { Ledger }
import ./spellings { Spellings }
import ./money { Money }
import ./outline { Branch, Outline }
import ./first_format/wavelet_tree { WaveletTree }
import ./tally { Span }

pub type Tree = department | purpose

// A branch with all that's under it, or just the lines that name the branch itself.
pub type Scope = whole(Branch) | own_lines(Branch)

pub data Crossing { department: Scope, purpose: Scope }

pub data Total { amount: Money = 0, lines: Int = 0 }

pub data Part { crossing: Crossing, total: Total }

// `first_lines` has the position of each department's first line, and then the number of lines.
pub type Index {
  departments: Outline,
  purposes: Outline,
  first_lines: List<Size>,
  lines: WaveletTree,
}

pub Index is Bytes { is_saved = true }

pub fn Index.outline(self, tree: Tree) -> read Outline {
  match tree {
    :department => @departments
    :purpose => @purposes
  }
}

pub data UnknownBranch { tree: Tree, path: Text }

pub UnknownBranch is Shown {
  fn text(self) -> Text { "there's no {@tree.name} \"{@path}\"" }
}

pub fn Index.find(self, department: Str, purpose: Str) -> Crossing {
  Crossing {
    department: @find_scope(:department, department),
    purpose: @find_scope(:purpose, purpose),
  }
}

fn Index.find_scope(self, tree: Tree, path: Str) -> Scope {
  :whole(@outline(tree).find(path) else fail UnknownBranch { tree, path })
}

pub fn Index.total(self, crossing: Crossing) -> Total {
  departments = crossing.department.span(@departments)
  positions = Span { start: @first_lines[departments.start], end: @first_lines[departments.end] }
  tally = @lines.tally(positions, crossing.purpose.span(@purposes))
  Total { amount: Money.units(tally.weight), lines: tally.count }
}

// Divides a crossing along one tree, into its branch's own lines and then each child. A part that
// has no lines is left out.
pub fn Index.split(self, crossing: Crossing, tree: Tree) -> List<Part> {
  crossing.scope(tree).parts(@outline(tree)).filter_map(scope => {
    narrower = crossing.with_scope(tree, scope)
    total = @total(narrower)
    if total.lines == 0 { none } else { Part { crossing: narrower, total } }
  })
}

pub fn Crossing.everything() -> Crossing {
  Crossing { department: :whole(outline.root), purpose: :whole(outline.root) }
}

pub fn Crossing.scope(self, tree: Tree) -> Scope {
  match tree {
    :department => @department
    :purpose => @purpose
  }
}

fn Crossing.with_scope(self, tree: Tree, scope: Scope) -> Crossing {
  match tree {
    :department => Crossing { ..self, department: scope }
    :purpose => Crossing { ..self, purpose: scope }
  }
}

fn Scope.span(self, within: Outline) -> Span {
  match self {
    :whole(branch) => Span { start: branch, end: within.end(branch) }
    :own_lines(branch) => Span { start: branch, end: Int(branch) + 1 }
  }
}

fn Scope.parts(self, within: Outline) -> List<Scope> {
  :whole(branch) = self else return [self]
  var parts: List<Scope> = [:own_lines(branch)]
  for child in within.children(branch) { parts.push(:whole(child)) }
  parts
}

// Indexes the lines of all the parts of a budget.
pub fn Index.of(take parts: List<Ledger>) -> Index {
  require ledger.fit_together(parts)

  ((departments, department_of), (purposes, purpose_of)) = parallel.both_complete(
    () => outline_of(parts.map(part => part.departments)),
    () => outline_of(parts.map(part => part.purposes)),
  )

  // A counting sort by department.
  var first_lines = List.filled(departments.size() + 1, Size(0))
  for number, part in parts {
    for line in part.lines {
      first_lines[Int(department_of[number][line.department]) + 1] += 1
    }
  }

  for branch in 1..first_lines.size { first_lines[branch] += first_lines[branch - 1] }

  size = first_lines[departments.size()]
  var next_positions = copy first_lines
  var values = List.filled(size, u32(0)), weights = List.filled(size, 0)
  for number, part in take parts {
    for line in part.lines {
      edit position = next_positions[department_of[number][line.department]]
      (values[position], weights[position]) = (purpose_of[number][line.purpose], line.cents)
      position += 1
    }
  }

  // allow(slow-guard): the values are checked once in a build.
  lines = WaveletTree.of(values, weights, u32(purposes.size()))
  Index { departments, purposes, first_lines, lines }
}

// Returns the outline that the parts' paths spell out, and for each part, the branch that each of
// its paths names.
fn outline_of(parts: [Spellings]) -> (Outline, List<List<Branch>>) {
  // The parts have mostly the same paths.
  var paths = Spellings()
  numbers = parts.map(part => paths.add_all(part))

  var builder = outline.Builder()
  drafts = List.filled_by(paths.size(), spelling => {
    builder.add(paths.text(u32(spelling))) else panic("a ledger refuses blank names")
  })

  (whole, branches) = builder.finish()
  (whole, numbers.map(part => part.map(spelling => branches[drafts[spelling]])))
}
