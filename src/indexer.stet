// Makes an index from the lines of a budget.

import parallel
import ./index_file
import ./ledger { Ledger, Line }
import ./outline { Branch, Outline }
import ./spellings { Spelling, Spellings }
import ./tally { Tally }
import ./tree_shape { Leaf }
import ./wavelet_tree { Merger, Points }

// Returns the index's file, given all the parts of a budget.
pub fn build(take parts: List<Ledger>) -> List<u8> {
  require ledger.fit_together(parts)

  ((departments, department_of), (purposes, purpose_of)) = parallel.both_complete(
    () => outline_of(parts.map(part => part.departments)),
    () => outline_of(parts.map(part => part.purposes)),
  )

  var by_purpose = List.filled(purposes.size(), List<(Branch, Int)>())
  for number, part in parts {
    for line in part.lines {
      by_purpose[purpose_of[number][line.purpose]].push(
        (department_of[number][line.department], line.cents)
      )
    }
  }

  leaves = leaves_of(purposes, by_purpose.map(lines => lines.size))
  tree = wavelet_tree.build(Lines { by_purpose }, leaves, departments.size())
  index_file.encode(departments, purposes, tree)
}

data Lines { by_purpose: List<List<(Branch, Int)>> }

Lines is Points {
  fn gather(self, value: u32, edit merger: Merger) {
    lines = @by_purpose[value]
    merger.add_each(lines.size, at => (lines[at].0, Tally { count: 1, weight: lines[at].1 }))
  }
}

// Returns the outline that the parts' paths spell out, and for each part, the branch that each of
// its paths names.
fn outline_of(parts: [Spellings]) -> (Outline, List<List<Branch>>) {
  // The parts have mostly the same paths.
  var paths = Spellings()
  numbers = parts.map(part => paths.add_all(part))
  (whole, branches) =
    outline.from_paths(List.filled_by(paths.size(), at => paths.text(Spelling(at))))
  (whole, numbers.map(part => part.map(spelling => branches[spelling])))
}

// Returns the purposes that have lines of their own.
fn leaves_of(purposes: Outline, line_counts: [Size]) -> List<Leaf> {
  // On the way from one to the next, the highest branch that's passed is where they part.
  var leaves = List<Leaf>(), highest: Size? = none
  for branch, depth in purposes.depths() {
    fork_depth = min(depth, highest else depth)
    highest = fork_depth
    if line_counts[branch] > 0 {
      leaves.push(Leaf { value: Branch(branch), fork_depth, point_count: line_counts[branch] })
      highest = none
    }
  }

  leaves
}
