// Makes an index from the lines of a budget.

part proofs/indexer

import parallel
import ./budget_spec { Budget }
import ./calendar { Calendar, Extent }
import ./index_file
import ./ledger { Ledger, lines_in }
import ./outline { Branch, Outline }
import ./rows
import ./run { Group, Line, Run, with_purpose }
import ./slots { Slot }
import ./spellings { Spelling, Spellings }
import ./store { Saved }
import ./tally { Measure, Point, Tally, scan_before }
import ./total { Total }
import ./tree_shape { Leaf }
import ./wavelet_tree { Merger, Points, joined }
import ./index

// Where a line is along the wavelet tree: its department's branch, or in a dated budget, its slot's
// place in the calendar.
type Position = u32

// An index's file, in pieces, the total of all its lines, and their months if they have any.
pub data Built {
  pieces: List<List<u8>>,
  total: Total,
  extent: Extent?,
  // What the file stands for, and how each part's lines became its points.
  budget: ProofOnly<Budget>,
  numbered: ProofOnly<List<Numbered>>,
}

// Takes all the parts of a budget.
pub fn build(take parts: List<Ledger>) -> Built {
  require ledger.fit_together(parts), parts.all(part => part.is_dated == parts[0].is_dated)
  proved require ledger.fit_together(parts)

  // The file has a point for each line that was kept, and for nothing else.
  claim index_file.is_saved(result.budget) and result.budget.saved.file == joined(result.pieces)
  claim result.budget.saved.points == points_in(result.numbered)
  claim result.numbered.size == old parts.size
    and every at, part in old parts { result.numbered[at].lines == part.kept() }

  // Each point is at the branches that its line's paths name, and in its line's month.
  claim result.budget.departments.has_no_twins() and result.budget.purposes.has_no_twins()
  claim every point in result.budget.saved.points {
    0 <= result.budget.department_of(point) < result.budget.departments.count()
      and 0 <= point.value < result.budget.purposes.count()
  }

  claim every at, part in old parts {
    are_placed(result.numbered[at].position_of, result.budget, part)
      and are_named(result.numbered[at].purpose_of, result.budget.purposes, part.purposes.written)
  }

  parts.parallel_each((number, edit part) => {
    invariant every done in 0..number { is_packed(parts[done], (old parts)[done]) }
    invariant every later in number..parts.size { identical(parts[later], (old parts)[later]) }

    part.pack()
  })

  ((departments, branches), (purposes, purpose_of)) = parallel.both_complete(
    () => outline_of(parts, part => part.departments),
    () => outline_of(parts, part => part.purposes),
  )

  (dates, position_of) = place_owners(parts, branches)
  gatherer = Gatherer(parts, position_of, purpose_of, purposes.size())
  leaves = leaves_of(purposes, gatherer.counts)
  proof leaves_have_points(leaves, gatherer.counts, gatherer.points())
  (tree, whole) = wavelet_tree.build(gatherer, leaves, index.position_count(departments, dates))
  spec tree_bytes = joined(tree)
  pieces = index_file.encode(departments, purposes, dates, tree)
  spec saved = Saved { points: gatherer.points(), tree: tree_bytes, file: joined(pieces) }
  spec budget = Budget { departments, purposes, calendar: dates, saved }
  proof points_have_departments(budget, gatherer.numbered, old parts)
  Built {
    total: Total.from_tally(whole),
    extent: dates?.extent(),
    budget: proof_only(budget),
    numbered: gatherer.numbered,
    pieces,
  }
}

// Takes the branch that each part's departments name. Returns the calendar of a dated budget, and
// for each part, the position of each of its owners.
fn place_owners(
  parts: [Ledger],
  take branches: List<List<Branch>>,
) -> (Calendar?, List<List<Position>>) {
  proved require branches.size == parts.size,
    every part in parts { part.is_dated == parts[0].is_dated }
  claim result.1.size == parts.size and every number, part in parts {
    if result.0 is some(dates) {
      part.is_dated and are_slots(result.1[number], dates, part.slots.all, (old branches)[number])
    } else {
      not part.is_dated and result.1[number] == (old branches)[number]
    }
  }

  if not parts.any(part => part.is_dated) { return (none, branches) }
  named = List.filled_by(parts.size, number => parts[number].slots.all.map(slot => Slot {
    month: slot.month,
    department: branches[number][slot.department],
  }))

  dates = Calendar(named.flatten())
  positions = parallel.map(named, slots => slots.map(slot => dates.position_of(slot)))
  (dates, positions)
}

// Whether each of a part's departments, or each of its slots, has the position that stands for it.
pub spec fn are_placed(positions: [Position], budget: Budget, part: Ledger) -> Bool {
  cells = part.departments.written
  dates = budget.calendar
    else return not part.is_dated and are_named(positions, budget.departments, cells)

  part.is_dated and positions.size == part.slots.all.size and every at, slot in part.slots.all {
    dates.slots.get(positions[at]) is some(found)
      and found.month == slot.month
      and slot.department < cells.size
      and budget.departments.is_named(found.department, rows.unquoted(cells[slot.department]))
  }
}

// A part's lines, the position of each of its owners, and the branch of each of its purposes.
pub spec data Numbered { lines: List<Line>, position_of: List<Position>, purpose_of: List<Branch> }

pub spec fn Numbered.point(self, line: Line) -> Point {
  Point {
    position: @position_of.get(line.owner) else 0,
    value: @purpose_of.get(line.purpose) else 0,
    weight: line.cents,
  }
}

pub spec fn points_in(parts: [Numbered]) -> List<Point> {
  parts.flat_map(part => part.lines.map(line => part.point(line)))
}

// Gives the wavelet tree a budget's lines, a purpose at a time. For each purpose, `spellings` lists
// the parts that have it and what they call it, and `counts` has its number of lines.
type Gatherer {
  parts: List<PlacedRuns>,
  spellings: List<List<(Size, Spelling)>>,
  counts: List<Size>,
  numbered: ProofOnly<List<Numbered>>,
}
  claim are_parts(@parts, @numbered) and @parts.size == @numbered.size
  claim are_listed(@spellings, @numbered, @numbered.size, 0)
  claim are_counted(@counts, points_in(@numbered))

// One part's lines, and the position of each of its owners.
data PlacedRuns { runs: List<Run>, position_of: List<Position> }

fn Gatherer.new(
  take ledgers: List<Ledger>,
  position_of: [List<Position>],
  purpose_of: [List<Branch>],
  purpose_count: Size,
) -> Gatherer {
  spec numbered = numbered_from(old ledgers, position_of, purpose_of)
  proved require every part in numbered {
    every line in part.lines { line.purpose < part.purpose_of.size }
  }

  proved require position_of.size == ledgers.size and purpose_of.size == ledgers.size
  claim result.numbered == numbered and result.counts.size == purpose_count

  var parts = List<PlacedRuns>(), counts = List.filled(purpose_count, Size(0))
  var spellings = List.filled(purpose_count, List<(Size, Spelling)>())
  for number, ledger in take ledgers {
    invariant parts.size == number and are_parts(parts, numbered) and counts.size == purpose_count
    invariant are_listed(spellings, numbered, number, 0)
    invariant are_counted(counts, points_in(numbered[..number]))

    prove numbered[number].purpose_of == purpose_of[number]
      and numbered[number].lines == lines_in(ledger.runs)
    list_spellings(edit spellings, number, purpose_of[number], proof_only(numbered))
    count_lines(edit counts, ledger.runs, purpose_of[number])
    proof one_more_part(numbered, number)
    parts.push(PlacedRuns { runs: ledger.into_runs(), position_of: position_of[number] })
  }

  prove numbered[..numbered.size] == numbered
  Gatherer { parts, spellings, counts, numbered: proof_only(numbered) }
}

fn list_spellings(
  edit spellings: [List<(Size, Spelling)>],
  number: Size,
  purpose_of: [Branch],
  numbered: ProofOnly<List<Numbered>>,
) {
  proved require numbered.get(number) is some(part)
    and part.purpose_of == purpose_of
    and every line in part.lines { line.purpose < purpose_of.size }
  proved require are_listed(spellings, numbered, number, 0)
  claim are_listed(spellings, numbered, number + 1, 0)

  for spelling, purpose in purpose_of {
    spec before = spellings[..]
    spellings[purpose].push((number, Spelling(spelling)))
    proof spelling_is_listed(before, spellings, numbered, number, Spelling(spelling))
  }

  proof part_is_listed(spellings, numbered, number)
}

// Adds a part's lines to each purpose's count.
fn count_lines(edit counts: [Size], runs: [Run], purpose_of: [Branch]) {
  claim every purpose in 0..counts.size { counts[purpose] >= (old counts)[purpose] }
  claim every line in lines_in(runs) {
    if purpose_of.get(line.purpose) is some(purpose) {
      purpose < counts.size and counts[purpose] > 0
    }
  }

  var own = List.filled(purpose_of.size, Size(0))
  for at, run in runs {
    invariant every line in lines_in(runs[..at]) {
      line.purpose >= own.size or own[line.purpose] > 0
    }

    run.count_lines(edit own)
  }

  for spelling, purpose in purpose_of { counts[purpose] += own[spelling] }
}

Gatherer is Points {
  spec fn points(self) -> List<Point> { points_in(@numbered) }

  fn gather(self, value: u32, edit merger: Merger) { @add_lines(value, edit merger) }
}

// Lines are unpacked in one loop and added up in another, which is quicker than doing both at once.
// This many stay in the processor's nearest cache in between.
const batch_size = 1024

simd fn Gatherer.add_lines(self, purpose: Branch, edit merger: Merger) {
  claim merger.has_gathered(old merger, points_in(@numbered), purpose)

  for (number, spelling) in @spellings[purpose] {
    for run in @parts[number].runs { run.lines_of(spelling).prefetch() }
  }

  var batch = Batch {}
  listed = @spellings[purpose][..]
  for at, (number, spelling) in listed {
    invariant merger.size() == (old merger).size()
    invariant every end: Size {
      every measure: Measure {
        batch.sum_with(merger, end, measure)
          == (old merger).before(end, measure) + listed_sum(listed[..at], @numbered, end, measure)
      }
    }

    batch.add_spelling(@parts[number], spelling, edit merger)
  }

  batch.flush(edit merger)
}

// Lines that are unpacked, but aren't in the merger yet. The lists have room for more.
type Batch { positions: List<Position> = [], cents: List<Int> = [], size: Size = 0 }
  claim @size <= @positions.size == @cents.size

inline fn Batch.add_spelling(edit self, part: PlacedRuns, spelling: Spelling, edit merger: Merger) {
  claim merger.size() == (old merger).size()
  claim every end: Size {
    every measure: Measure {
      @sum_with(merger, end, measure)
        == (old self).sum_with(old merger, end, measure)
          + lines_sum(with_purpose(lines_in(part.runs), spelling), part.position_of, end, measure)
    }
  }

  position_of = part.position_of[..]
  for run in part.runs {
    invariant merger.size() == (old merger).size()

    @add_group(run.lines_of(spelling), position_of)
    if @size >= batch_size { @flush(edit merger) }
  }
}

inline fn Batch.add_group(edit self, group: Group, position_of: [Position]) {
  claim every end: Size {
    every measure: Measure {
      @sum(@size, end, measure)
        == (old self).sum(old @size, end, measure)
          + lines_sum(group.lines, position_of, end, measure)
    }
  } by {
    group_is_added(old self, self, group.lines, position_of, group.size, end, measure)
  }

  end = @size + group.size
  if end > @cents.size {
    @positions.grow_to(2 * end, 0)
    @cents.grow_to(2 * end, 0)
  }

  group.unpack(owner => position_of[owner], edit @positions[@size..end], edit @cents[@size..end])
  @size = end
}

inline fn Batch.flush(edit self, edit merger: Merger) {
  claim @size == 0 and merger.size() == (old merger).size()
  claim every end: Size {
    every measure: Measure {
      merger.before(end, measure) == (old self).sum_with(old merger, end, measure)
    }
  } by {
    batch_is_sparse(old self, old @size, end, measure)
  }

  cents = @cents[..@size]
  merger.add(@positions[..@size], at => Tally { count: 1, weight: cents[at] })
  @size = 0
}

// Returns the outline that the parts' paths spell out, and for each part, the branch that each of
// its paths names.
fn outline_of(
  parts: [Ledger],
  paths_in: fn(Ledger) -> read Spellings,
) -> (Outline, List<List<Branch>>) {
  claim result.0.has_no_twins() and result.1.size == parts.size
  claim every number, part in parts {
    are_named(result.1[number], result.0, paths_in(part).written)
  }

  // The parts have mostly the same paths.
  var paths = Spellings(), numbers = List<List<Spelling>>()
  for number, part in parts {
    invariant numbers.size == number

    numbers.push(paths.add_all(paths_in(part)))
  }

  (whole, branches) =
    outline.from_paths(List.filled_by(paths.size(), at => paths.text(Spelling(at))))
  prove are_named(branches, whole, paths.written)
  (whole, numbers.map(part => part.map(spelling => branches[spelling])))
}

// Whether each branch is the one that its cell's path names.
pub spec fn are_named(branches: [Branch], within: Outline, cells: [List<u8>]) -> Bool {
  branches.size == cells.size
    and every at, branch in branches { within.is_named(branch, rows.unquoted(cells[at])) }
}

// Returns the purposes that have lines of their own.
fn leaves_of(purposes: Outline, line_counts: [Size]) -> List<Leaf> {
  require line_counts.size == purposes.size()
  claim are_nonzero(result, line_counts, line_counts.size)

  // On the way from one to the next, the highest branch that's passed is where they part.
  var leaves = List<Leaf>(), highest: Size? = none
  for branch, depth in purposes.depths() {
    invariant are_nonzero(leaves, line_counts, branch)

    fork_depth = min(depth, highest else depth)
    highest = fork_depth
    if line_counts[branch] > 0 {
      leaves.push(Leaf { value: Branch(branch), fork_depth, point_count: line_counts[branch] })
      highest = none
    }
  }

  leaves
}
