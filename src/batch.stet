// Totals each crossing that a CSV file lists, so that many questions share one load of the index.
//
// All the questions are read before any is answered, since one bad line means no answers. Meanwhile
// each takes 8 bytes, and the answers are printed as they're made.

import csv
import ./index { Index, Tree, UnknownBranch }
import ./money
import ./outline { Branch, Outline }
import ./sheet { Sheet, Stretch }
import ./spellings { Spelling, Spellings }
import ./store { Band }
import ./tally { Span }

pub const columns: List<Text> = ["department", "purpose"]
pub const heading = "department,purpose,amount,lines\n"

// The paths that were asked about in one tree, and the branch that each of them names.
type Paths { spellings: Spellings = Spellings(), branches: List<Branch> = [] }

pub type Questions {
  departments: Paths = Paths {},
  purposes: Paths = Paths {},
  asked: List<(Spelling, Spelling)> = [],
}

pub fn Questions.new() -> Questions { Questions {} }

pub fn Questions.add_row(edit self, index: Index, sheet: Sheet) {
  @asked.push(
    (
      @departments.number(index, :department, sheet.cell(0)),
      @purposes.number(index, :purpose, sheet.cell(1)),
    ) catch unknown {
      fail sheet.bad_line(:unknown_branch(unknown))
    }
  )
}

fn Paths.number(edit self, index: Index, tree: Tree, path: Str) -> Spelling {
  edit branches = @branches
  @spellings.number_text(path, text => add_branch(edit branches, index.outline(tree), text))
    else fail UnknownBranch { tree, path }
}

// Adds no questions, and returns false, if `add_row` would refuse one.
pub fn Questions.add_stretch(edit self, index: Index, stretch: Stretch) -> Bool {
  before = @asked.size
  @asked.grow_by(stretch.row_count(), (0, 0))
  edit asked = @asked[before..]
  is_taken = @departments.number_all(index.outline(:department), stretch, 0, (row, path) => {
    asked[row].0 = path
  })
    and @purposes.number_all(index.outline(:purpose), stretch, 1, (row, path) => {
      asked[row].1 = path
    })

  if not is_taken { @asked.truncate(before) }
  is_taken
}

simd fn Paths.number_all(
  edit self,
  within: Outline,
  stretch: Stretch,
  position: Size,
  store: fn(Size, Spelling),
) -> Bool {
  edit branches = @branches
  edit paths = @spellings
  stretch.all_cells(position, (row, text, size) => {
    store(
      row,
      paths.number(text, size, path => add_branch(edit branches, within, path)) else return false,
    )
    true
  })
}

fn add_branch(edit branches: List<Branch>, within: Outline, path: Str) -> Bool {
  branches.push(within.find(path) else return false)
  true
}

// Questions, with all the work done that depends on just one of their paths.
pub type Batch {
  asked: List<(Spelling, Spelling)>,
  department_cells: Cells,
  purpose_cells: Cells,
  spans: List<Span>,
  bands: List<Band>,
}

pub fn Batch.new(index: Index, take questions: Questions) -> Batch {
  Batch {
    department_cells: Cells(questions.departments.spellings),
    purpose_cells: Cells(questions.purposes.spellings),
    spans: questions.departments.branches.map(branch => index.span(:whole(branch))),
    bands: questions.purposes.branches.map(branch => index.band(:whole(branch))),
    asked: take questions.asked,
  }
}

pub fn Batch.size(self) -> Size { @asked.size }

// Returns the rows of CSV that answer some of the questions.
pub fn Batch.answers(self, index: Index, numbers: Span) -> List<u8> {
  asked = @asked[numbers.start..numbers.end]
  tallies =
    asked.map(((department, purpose)) => index.lines.tally(@bands[purpose], @spans[department]))
  var out = List<u8>()
  for at, (department, purpose) in asked {
    out.extend(@department_cells.cell(department))
    out.extend(@purpose_cells.cell(purpose))
    money.write_cents(edit out, tallies[at].weight)
    out.push(',')
    out.extend_number(tallies[at].count, 10)
    out.push('\n')
  }

  out
}

// Each path as an answer repeats it: in quotes only if it needs them, and with a comma after it.
type Cells { text: List<u8>, bounds: List<Size> }

fn Cells.new(paths: Spellings) -> Cells {
  var writer = csv.Writer.for_programs(',', line_ending: :lf)
  var cells = Cells { text: [], bounds: [0] }
  for spelling in 0..paths.size() {
    writer.write_row([paths.text(Spelling(spelling))])
    cells.text.extend(writer.take_text().trim_suffix("\n"))
    cells.text.push(',')
    cells.bounds.push(cells.text.size)
  }

  cells
}

fn Cells.cell(self, spelling: Spelling) -> [u8] {
  @text[@bounds[spelling]..@bounds[Int(spelling) + 1]]
}
