// Makes an index from the lines of a budget.

import parallel
import ./index { Total }
import ./index_file
import ./ledger { Ledger }
import ./outline { Branch, Outline }
import ./run { Run }
import ./spellings { Spelling, Spellings }
import ./tally { Tally }
import ./tree_shape { Leaf }
import ./wavelet_tree { Merger, Points }

// An index's file, in pieces, and the total of all its lines.
pub data Built { pieces: List<List<u8>>, total: Total }

// Takes all the parts of a budget.
pub fn build(take parts: List<Ledger>) -> Built {
  require ledger.fit_together(parts)
  proved require ledger.fit_together(parts)

  parts.parallel_each((_, edit part) => part.pack())
  ((departments, department_of), (purposes, purpose_of)) = parallel.both_complete(
    () => outline_of(parts, part => part.departments),
    () => outline_of(parts, part => part.purposes),
  )

  lines = Lines(parts, department_of, purpose_of, purposes.size())
  leaves = leaves_of(purposes, lines.counts)
  (tree, whole) = wavelet_tree.build(lines, leaves, departments.size())
  Built { pieces: index_file.encode(departments, purposes, tree), total: Total.from_tally(whole) }
}

// A budget's lines, by the purpose that they name. For each purpose, `spellings` lists the parts
// that have it and what they call it, and `counts` has its number of lines.
type Lines { parts: List<Part>, spellings: List<List<(Size, Spelling)>>, counts: List<Size> }

data Part { runs: List<Run>, department_of: List<Branch> }

fn Lines.new(
  take ledgers: List<Ledger>,
  department_of: [List<Branch>],
  purpose_of: [List<Branch>],
  purpose_count: Size,
) -> Lines {
  var lines = Lines {
    parts: [],
    spellings: List.filled(purpose_count, []),
    counts: List.filled(purpose_count, Size(0)),
  }

  for number, ledger in take ledgers {
    var counts = List.filled(purpose_of[number].size, Size(0))
    for run in ledger.runs { run.count_lines(edit counts) }
    for spelling, purpose in purpose_of[number] {
      lines.spellings[purpose].push((number, Spelling(spelling)))
      lines.counts[purpose] += counts[spelling]
    }

    lines.parts.push(Part { runs: ledger.into_runs(), department_of: department_of[number] })
  }

  lines
}

Lines is Points {
  fn gather(self, value: u32, edit merger: Merger) { @add_lines(value, edit merger) }
}

// Lines are unpacked in one loop and added up in another, which is quicker than doing both at once.
// This many stay in the processor's nearest cache in between.
const batch_size = 1024

simd fn Lines.add_lines(self, purpose: Branch, edit merger: Merger) {
  for (number, spelling) in @spellings[purpose] {
    for run in @parts[number].runs { run.lines_of(spelling).prefetch() }
  }

  var departments = List<Branch>(), cents = List<Int>(), size: Size = 0
  for (number, spelling) in @spellings[purpose] {
    department_of = @parts[number].department_of[..]
    for run in @parts[number].runs {
      group = run.lines_of(spelling)
      end = size + group.size
      if end > cents.size {
        departments.grow_to(2 * end, 0)
        cents.grow_to(2 * end, 0)
      }

      group.unpack(
        department => department_of[department],
        edit departments[size..end],
        edit cents[size..end],
      )
      size = end
      if size >= batch_size {
        add_batch(edit merger, departments[..replace(edit size, 0)], cents)
      }
    }
  }

  add_batch(edit merger, departments[..size], cents)
}

inline fn add_batch(edit merger: Merger, departments: [Branch], cents: [Int]) {
  merger.add(departments, at => Tally { count: 1, weight: cents[at] })
}

// Returns the outline that the parts' paths spell out, and for each part, the branch that each of
// its paths names.
fn outline_of(
  parts: [Ledger],
  paths_in: fn(Ledger) -> read Spellings,
) -> (Outline, List<List<Branch>>) {
  // The parts have mostly the same paths.
  var paths = Spellings()
  numbers = parts.map(part => paths.add_all(paths_in(part)))
  (whole, branches) =
    outline.from_paths(List.filled_by(paths.size(), at => paths.text(Spelling(at))))
  (whole, numbers.map(part => part.map(spelling => branches[spelling])))
}

// Returns the purposes that have lines of their own.
fn leaves_of(purposes: Outline, line_counts: [Size]) -> List<Leaf> {
  // On the way from one to the next, the highest branch that's passed is where they part.
  var leaves = List<Leaf>(), highest: Size? = none
  for branch, depth in purposes.depths() {
    fork_depth = min(depth, highest else depth)
    highest = fork_depth
    if line_counts[branch] > 0 {
      leaves.push(Leaf { value: Branch(branch), fork_depth, point_count: line_counts[branch] })
      highest = none
    }
  }

  leaves
}
