// Totals each crossing that a CSV file lists, so that many questions share one load of the index.
//
// All the questions are read before any is answered, since one bad line means no answers. They're
// then totaled a purpose at a time, which reads each part of the tree once, and each crossing once
// however often it's asked for. The answers are printed as they're written out.

import cores
import csv
import parallel
import ./digits
import ./index { Index, Scope, Total, Tree, UnknownBranch }
import ./money
import ./outline { Branch, Outline }
import ./sheet { Sheet, Stretch }
import ./spellings { Spelling, Spellings }
import ./tally { Span }

pub const columns: List<Text> = ["department", "purpose"]
const heading = "department,purpose,amount,lines\n"

// The paths that were asked about in one tree, and the branch that each of them names.
type Paths { spellings: Spellings = Spellings(), branches: List<Branch> = [] }

// `answer` is the question's place among its purpose's totals, once they've been made.
data Question { department: Spelling, purpose: Spelling, answer: u32 = 0 }

// The questions in one part of a file.
pub type Questions {
  departments: Paths = Paths {},
  purposes: Paths = Paths {},
  asked: List<Question> = [],
}

pub fn Questions.new() -> Questions { Questions {} }

pub fn Questions.add_row(edit self, index: Index, sheet: Sheet) {
  question = (Question {
    department: @departments.number(index, :department, sheet.cell(0)),
    purpose: @purposes.number(index, :purpose, sheet.cell(1)),
  }) catch unknown {
    fail sheet.bad_line(:unknown_branch(unknown))
  }

  @asked.push(question)
}

fn Paths.number(edit self, index: Index, tree: Tree, path: Str) -> Spelling {
  edit branches = @branches
  @spellings.number_text(path, text => add_branch(edit branches, index.outline(tree), text))
    else fail UnknownBranch { tree, path }
}

// Adds no questions, and returns false, if `add_row` would refuse one.
pub fn Questions.add_stretch(edit self, index: Index, stretch: Stretch) -> Bool {
  departments = @departments.number_all(index.outline(:department), stretch, 0) else return false
  purposes = @purposes.number_all(index.outline(:purpose), stretch, 1) else return false
  for row, department in departments {
    @asked.push(Question { department, purpose: purposes[row] })
  }

  true
}

fn Paths.number_all(
  edit self,
  within: Outline,
  stretch: Stretch,
  position: Size,
) -> List<Spelling>? {
  edit branches = @branches
  @spellings.number_all(
    stretch.window,
    stretch.cells(position),
    path => add_branch(edit branches, within, path),
  )
}

fn add_branch(edit branches: List<Branch>, within: Outline, path: Str) -> Bool {
  branches.push(within.find(path) else return false)
  true
}

// A part's questions, in order of their purposes' branches. `starts` says where each purpose's
// begin, and then where the last end.
data Sorted { starts: List<Size>, departments: List<Branch> }

// A counting sort.
fn Questions.sorted(self, purpose_count: Size) -> Sorted {
  purposes = @purpose_branches()
  var starts = List.filled(purpose_count + 1, Size(0))
  for purpose in purposes { starts[Int(purpose) + 1] += 1 }
  for purpose in 1..starts.size { starts[purpose] += starts[purpose - 1] }

  var departments = List.filled(purposes.size, Branch(0)), places = copy starts
  for at, purpose in purposes {
    departments[places[purpose]] = @departments.branches[@asked[at].department]
    places[purpose] += 1
  }

  Sorted { starts, departments }
}

// Takes the answers in the order that `sorted` put the questions in.
fn Questions.set_answers(edit self, starts: [Size], answers: [u32]) {
  var places = copy starts
  for at, purpose in @purpose_branches() {
    @asked[at].answer = answers[places[purpose]]
    places[purpose] += 1
  }
}

fn Questions.purpose_branches(self) -> List<Branch> {
  @asked.map(question => @purposes.branches[question.purpose])
}

// All of a file's questions, and the totals for each purpose.
pub type Answers { parts: List<Questions>, totals: List<List<Total>> }

pub fn Answers.new(index: Index, take parts: List<Questions>) -> Answers {
  purpose_count = index.outline(:purpose).size()
  var sorted = parallel.map(parts, part => part.sorted(purpose_count))
  counts: List<Size> = List.filled_by(purpose_count, purpose => {
    sorted.sum(part => part.starts[purpose + 1] - part.starts[purpose])
  })

  loaded = index.loaded_for(counts.count(count => count > 0))
  quickest: read Index = if loaded is some(in_memory) { in_memory } else { index }
  spans = share_out(counts, index.outline(:department).size())
  var shares = cores.map(spans, purposes => total_each(quickest, purposes, sorted))

  // The departments have done their job, so their lists are reused for the answers.
  sorted.parallel_each((number, edit part) => {
    part.departments.clear()
    for share in shares { part.departments.extend(share.answers[number]) }
  })

  var totals = List<List<Total>>()
  for share in take shares { totals.append(take share.totals) }
  parts.parallel_each(
    (number, edit part) => part.set_answers(sorted[number].starts, sorted[number].departments)
  )
  Answers { parts, totals }
}

// Cuts the purposes into spans for the cores to take. A span needs a table of all the departments,
// so it has at least as many questions as that.
fn share_out(counts: [Size], department_count: Size) -> List<Span> {
  var spans = List<Span>(), start: Size = 0, questions = 0
  for purpose, count in counts {
    questions += count
    if questions >= max(department_count, 4096) or purpose == counts.size - 1 {
      spans.push(Span { start, end: purpose + 1 })
      (start, questions) = (purpose + 1, 0)
    }
  }

  spans
}

// The totals for each of some purposes. For each part, `answers` says which of them answers each
// question, in sorted order.
data Share { totals: List<List<Total>> = [], answers: List<List<u32>> }

fn total_each(index: Index, purposes: Span, parts: [Sorted]) -> Share {
  var share = Share { answers: List.filled(parts.size, []) }, distinct = List<Branch>()

  // This counts from 1, and is 0 for a department that hasn't come up for this purpose.
  var numbers = List.filled(index.outline(:department).size(), u32(0))
  for purpose in purposes.start..purposes.end {
    for number, part in parts {
      edit answers = share.answers[number]
      for department in part.departments[part.starts[purpose]..part.starts[purpose + 1]] {
        if numbers[department] == 0 {
          distinct.push(department)
          numbers[department] = u32(distinct.size)
        }

        answers.push(numbers[department] - 1)
      }
    }

    scopes = distinct.map(department => Scope.whole(department))
    share.totals.push(
      if scopes.is_empty() { [] } else { index.totals(:whole(Branch(purpose)), scopes) }
    )
    for department in distinct { numbers[department] = 0 }
    distinct.clear()
  }

  share
}

// The cores write out this many answers at a time.
pub const chunk_size = 2048

pub fn Answers.print(self) {
  cells =
    cores.map(@parts, part => (Cells(part.departments.spellings), Cells(part.purposes.spellings)))
  var chunks = List<(Size, Size)>()
  for number, part in @parts {
    for start in 0..part.asked.size by chunk_size { chunks.push((number, start)) }
  }

  Stdout.write(heading)
  cores.fold(
    chunks,
    :in_order,
    (),
    ((number, start)) => @rows(@parts[number], start, cells[number].0, cells[number].1),
    (edit _, take rows) => Stdout.write(rows),
  )
}

simd fn Answers.rows(
  self,
  part: Questions,
  start: Size,
  departments: Cells,
  purposes: Cells,
) -> List<u8> {
  asked = part.asked[start..].first_items(chunk_size)

  // In loops of their own, these waits for memory overlap.
  totals = asked.map(question => @totals[part.purposes.branches[question.purpose]][question.answer])
  cells =
    asked.map(question => (departments.span(question.department), purposes.span(question.purpose)))

  most = cells.sum(((first, second)) => first.size() + second.size() + 2 * digits.max_size + 5)
  var out = List.filled(most + copy_size, u8(0)), end: Size = 0
  for at, (department, purpose) in cells {
    end = departments.put(department, edit out, end)
    end = purposes.put(purpose, edit out, end)
    end = money.put_cents(totals[at].amount.units, edit out, end)
    out[end] = ','
    end = digits.put(totals[at].lines, edit out, end + 1)
    out[end] = '\n'
    end += 1
  }

  out.truncate(end)
  out
}

// Each path as an answer repeats it: in quotes only if it needs them, and with a comma after it.
type Cells { text: List<u8>, bounds: List<Size> }

// Copying this many bytes is quicker than copying just those of a shorter cell.
const copy_size = 64

fn Cells.new(paths: Spellings) -> Cells {
  var writer = csv.Writer.for_programs(',', line_ending: :lf)
  var cells = Cells { text: [], bounds: [0] }
  for spelling in 0..paths.size() {
    writer.write_row([paths.text(Spelling(spelling))])
    cells.text.extend(writer.take_text().trim_suffix("\n"))
    cells.text.push(',')
    cells.bounds.push(cells.text.size)
  }

  cells.text.grow_by(copy_size, 0)
  cells
}

inline fn Cells.span(self, spelling: Spelling) -> Span {
  Span { start: @bounds[spelling], end: @bounds[Int(spelling) + 1] }
}

// Writes a cell at `at`, and returns its end. The bytes after that are overwritten too.
inline fn Cells.put(self, cell: Span, edit out: [u8], at: Size) -> Size {
  if cell.size() <= copy_size {
    out[at..][..copy_size].copy_from(@text[cell.start..][..copy_size])
  } else {
    out[at..][..cell.size()].copy_from(@text[cell.start..cell.end])
  }

  at + cell.size()
}
