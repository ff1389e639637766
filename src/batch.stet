// Totals each crossing that a CSV file lists, so that many questions share one load of the index.
//
// All the questions are read before any is answered, since one bad line means no answers. They're
// then totaled a purpose at a time, which reads each part of the tree once, and each crossing once
// however often it's asked for. The answers are printed as they're written out.

import cores
import csv
import ./index { Index, Scope, Total, Tree, UnknownBranch }
import ./money
import ./outline { Branch, Outline }
import ./sheet { Sheet, Stretch }
import ./spellings { Spelling, Spellings }
import ./store { Store }
import ./tally { Span }

pub const columns: List<Text> = ["department", "purpose"]
const heading = "department,purpose,amount,lines\n"

// The paths that were asked about in one tree, and the branch that each of them names.
type Paths { spellings: Spellings = Spellings(), branches: List<Branch> = [] }

// `answer` is the question's place among its purpose's totals, once they've been made.
data Question { department: Spelling, purpose: Spelling, answer: u32 = 0 }

// The questions in one part of a file.
pub type Questions {
  departments: Paths = Paths {},
  purposes: Paths = Paths {},
  asked: List<Question> = [],
}

pub fn Questions.new() -> Questions { Questions {} }

pub fn Questions.add_row(edit self, index: Index, sheet: Sheet) {
  question = (Question {
    department: @departments.number(index, :department, sheet.cell(0)),
    purpose: @purposes.number(index, :purpose, sheet.cell(1)),
  }) catch unknown {
    fail sheet.bad_line(:unknown_branch(unknown))
  }

  @asked.push(question)
}

fn Paths.number(edit self, index: Index, tree: Tree, path: Str) -> Spelling {
  edit branches = @branches
  @spellings.number_text(path, text => add_branch(edit branches, index.outline(tree), text))
    else fail UnknownBranch { tree, path }
}

// Adds no questions, and returns false, if `add_row` would refuse one.
pub fn Questions.add_stretch(edit self, index: Index, stretch: Stretch) -> Bool {
  departments = @departments.number_all(index.outline(:department), stretch, 0) else return false
  purposes = @purposes.number_all(index.outline(:purpose), stretch, 1) else return false
  for row, department in departments {
    @asked.push(Question { department, purpose: purposes[row] })
  }

  true
}

fn Paths.number_all(
  edit self,
  within: Outline,
  stretch: Stretch,
  position: Size,
) -> List<Spelling>? {
  edit branches = @branches
  @spellings.number_all(
    stretch.window,
    stretch.cells(position),
    path => add_branch(edit branches, within, path),
  )
}

fn add_branch(edit branches: List<Branch>, within: Outline, path: Str) -> Bool {
  branches.push(within.find(path) else return false)
  true
}

// All of a file's questions, and the totals for each purpose.
pub type Answers { parts: List<Questions>, totals: List<List<Total>> }

pub fn Answers.new(index: Index, take parts: List<Questions>) -> Answers {
  // A counting sort puts the departments that were asked about in order of their purposes.
  var starts = List.filled(index.outline(:purpose).size() + 1, Size(0))
  for part in parts {
    for question in part.asked {
      starts[Int(part.purposes.branches[question.purpose]) + 1] += 1
    }
  }

  purpose_count = starts.count(count => count > 0)
  for purpose in 1..starts.size { starts[purpose] += starts[purpose - 1] }
  var sorted = List.filled(starts[starts.size - 1], Branch(0))
  each_in_sorted_order(edit parts, starts, (edit _, department, at) => { sorted[at] = department })

  loaded = index.loaded_for(purpose_count)
  lines: read Store = if loaded is some(store) { store } else { index.lines }
  shares = cores.map(share_out(starts, index.outline(:department).size()), purposes => {
    total_each(index, lines, purposes, starts, sorted)
  })

  var totals = List<List<Total>>()
  sorted.clear()
  for share in take shares {
    sorted.extend(share.answers)
    totals.append(take share.totals)
  }

  each_in_sorted_order(edit parts, starts, (edit question, _, at) => {
    question.answer = sorted[at]
  })

  Answers { parts, totals }
}

// Calls `f` with each question, its department, and its place once they're sorted by purpose.
inline fn each_in_sorted_order(
  edit parts: [Questions],
  starts: [Size],
  f: fn(edit Question, Branch, Size),
) {
  var places = copy starts
  for edit part in parts {
    for edit question in part.asked {
      edit place = places[part.purposes.branches[question.purpose]]
      f(edit question, part.departments.branches[question.department], place)
      place += 1
    }
  }
}

// Cuts the purposes into spans for the cores to take. A span needs a table of all the departments,
// so it has at least as many questions as that.
fn share_out(starts: [Size], department_count: Size) -> List<Span> {
  var spans = List<Span>(), start: Size = 0
  for end in 1..starts.size {
    if starts[end] - starts[start] >= max(department_count, 4096) or end == starts.size - 1 {
      spans.push(Span { start, end })
      start = end
    }
  }

  spans
}

// The totals for each of some purposes, and which of them answers each question, in sorted order.
data Share { totals: List<List<Total>> = [], answers: List<u32> = [] }

fn total_each(
  index: Index,
  lines: Store,
  purposes: Span,
  starts: [Size],
  sorted: [Branch],
) -> Share {
  var share = Share {}, distinct = List<Scope>()

  // This counts from 1, and is 0 for a department that hasn't come up for this purpose.
  var numbers = List.filled(index.outline(:department).size(), u32(0))
  for purpose in purposes.start..purposes.end {
    departments = sorted[starts[purpose]..starts[purpose + 1]]
    distinct.clear()
    for department in departments {
      if numbers[department] == 0 {
        distinct.push(:whole(department))
        numbers[department] = u32(distinct.size)
      }

      share.answers.push(numbers[department] - 1)
    }

    for department in departments { numbers[department] = 0 }
    share.totals.push(
      if distinct.is_empty() { [] } else { index.totals(lines, :whole(Branch(purpose)), distinct) }
    )
  }

  share
}

// The cores write out this many answers at a time.
pub const chunk_size = 2048

pub fn Answers.print(self) {
  cells =
    cores.map(@parts, part => (Cells(part.departments.spellings), Cells(part.purposes.spellings)))
  var chunks = List<(Size, Size)>()
  for number, part in @parts {
    for start in 0..part.asked.size by chunk_size { chunks.push((number, start)) }
  }

  Stdout.write(heading)
  cores.fold(
    chunks,
    :in_order,
    (),
    ((number, start)) => @rows(@parts[number], start, cells[number].0, cells[number].1),
    (edit _, take rows) => Stdout.write(rows),
  )
}

fn Answers.rows(
  self,
  part: Questions,
  start: Size,
  departments: Cells,
  purposes: Cells,
) -> List<u8> {
  asked = part.asked[start..].first_items(chunk_size)

  // In a loop of their own, these waits for memory overlap.
  totals = asked.map(question => @totals[part.purposes.branches[question.purpose]][question.answer])
  var out = List<u8>()
  for at, question in asked {
    out.extend(departments.cell(question.department))
    out.extend(purposes.cell(question.purpose))
    money.write_cents(edit out, totals[at].amount.units)
    out.push(',')
    out.extend_number(totals[at].lines, 10)
    out.push('\n')
  }

  out
}

// Each path as an answer repeats it: in quotes only if it needs them, and with a comma after it.
type Cells { text: List<u8>, bounds: List<Size> }

fn Cells.new(paths: Spellings) -> Cells {
  var writer = csv.Writer.for_programs(',', line_ending: :lf)
  var cells = Cells { text: [], bounds: [0] }
  for spelling in 0..paths.size() {
    writer.write_row([paths.text(Spelling(spelling))])
    cells.text.extend(writer.take_text().trim_suffix("\n"))
    cells.text.push(',')
    cells.bounds.push(cells.text.size)
  }

  cells
}

fn Cells.cell(self, spelling: Spelling) -> [u8] {
  @text[@bounds[spelling]..@bounds[Int(spelling) + 1]]
}
