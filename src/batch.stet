// Totals each crossing that a CSV file lists, so that many questions share one load of the index.
//
// All the questions are read before any is answered, since one bad line means no answers. They're
// then totaled a purpose at a time, which reads each part of the tree once, and each crossing once
// however often it's asked for. The answers are printed as they're written out.

part proofs/batch

import cores
import csv
import parallel
import ./budget_spec { Budget }
import ./columns
import ./crossing { Crossing, Scope, Tree, UnknownBranch }
import ./digits
import ./index { Index }
import ./money { Money }
import ./outline { Branch, Outline }
import ./sheet { Sheet, Stretch }
import ./spellings { Spelling, Spellings }
import ./tally { Span }
import ./total { Totals }

const heading = "department,purpose,amount,lines"
const comparison_heading = ",against_amount,against_lines,change"

// The paths that were asked about in one tree, and the branch that each of them names.
type Paths { spellings: Spellings = Spellings(), branches: List<Branch> = [] }

// `answer` is the question's place among its purpose's totals, once they've been made.
data Question { department: Spelling, purpose: Spelling, answer: u32 = 0 }

// The questions in one part of a file.
pub type Questions {
  departments: Paths = Paths {},
  purposes: Paths = Paths {},
  asked: List<Question> = [],
}

pub fn Questions.new() -> Questions { Questions {} }

pub fn Questions.add_row(edit self, index: Index, sheet: Sheet) {
  question = (Question {
    department: @departments.number(index, :department, sheet.cell(columns.department)),
    purpose: @purposes.number(index, :purpose, sheet.cell(columns.purpose)),
  }) catch unknown {
    fail sheet.bad_line(:unknown_branch(unknown))
  }

  @asked.push(question)
}

fn Paths.number(edit self, index: Index, tree: Tree, path: Str) -> Spelling {
  edit branches = @branches
  @spellings.number_text(path, text => add_branch(edit branches, index.outline(tree), text))
    else fail UnknownBranch { tree, path }
}

// Adds no questions, and returns false, if `add_row` would refuse one.
pub fn Questions.add_stretch(edit self, index: Index, stretch: Stretch) -> Bool {
  departments = @departments.number_all(index.outline(:department), stretch, columns.department)
    else return false
  purposes =
    @purposes.number_all(index.outline(:purpose), stretch, columns.purpose) else return false
  for row, department in departments {
    @asked.push(Question { department, purpose: purposes[row] })
  }

  true
}

fn Paths.number_all(edit self, within: Outline, stretch: Stretch, column: Size) -> List<Spelling>? {
  edit branches = @branches
  @spellings.number_all(
    stretch.window,
    stretch.cells(column),
    path => add_branch(edit branches, within, path),
  )
}

fn add_branch(edit branches: List<Branch>, within: Outline, path: Str) -> Bool {
  branches.push(within.find(path) else return false)
  true
}

// A part's questions, in order of their purposes' branches. `starts` says where each purpose's
// begin, and then where the last end.
data Sorted { starts: List<Size>, departments: List<Branch> }

// A counting sort.
fn Questions.sorted(self, purpose_count: Size) -> Sorted {
  claim result.has_starts(purpose_count) and result.has_questions(self)

  purposes = @purpose_branches()
  starts = starts_of(purposes, purpose_count)
  var departments = List.filled(purposes.size, Branch(0)), places = copy starts
  for at, purpose in purposes {
    invariant are_places(places, starts, purposes, at) and departments.size == purposes.size
    invariant every done in 0..at {
      place = place_of(purposes, starts, done)
      starts[purposes[done]] <= place < min(places[purposes[done]], starts[Int(purposes[done]) + 1])
        and @asked[done].department < @departments.branches.size
        and departments.get(place) == @departments.branches[@asked[done].department]
    }

    proof times_grow(purposes, at + 1, purposes.size, purpose)
    departments[places[purpose]] = @departments.branches[@asked[at].department]
    places[purpose] += 1
  }

  Sorted { starts, departments }
}

fn starts_of(purposes: [Branch], purpose_count: Size) -> List<Size> {
  claim are_starts(result, purpose_count) and every purpose in purposes { purpose < purpose_count }
  claim every purpose in 0..purpose_count {
    result[purpose + 1] == result[purpose] + times(purposes, purposes.size, purpose)
  }

  var starts = List.filled(purpose_count + 1, Size(0))
  for at, purpose in purposes {
    invariant starts.size == purpose_count + 1 and starts[0] == 0
    invariant every done in 0..at { purposes[done] < purpose_count }

    starts[Int(purpose) + 1] += 1
  }

  for purpose in 1..starts.size {
    invariant starts.size == purpose_count + 1 and are_starts(starts[..purpose], purpose - 1)
    invariant every other in 0..purpose_count {
      starts[other + 1]
        == times(purposes, purposes.size, other)
          + if other + 1 < purpose { starts[other] } else { 0 }
    }

    starts[purpose] += starts[purpose - 1]
  }

  starts
}

// Takes the answers in the order that `sorted` put the questions in.
fn Questions.set_answers(edit self, starts: [Size], answers: [u32]) {
  claim @asks_the_same(old self)
  claim every at, question in @asked {
    answers.get(place_of((old self).purposes_asked(), starts, at)) == question.answer
  }

  var places = copy starts
  purposes = @purpose_branches()
  for at, purpose in purposes {
    invariant are_places(places, starts, purposes, at) and @asks_the_same(old self)

    @asked[at].answer = answers[places[purpose]]
    places[purpose] += 1
  }
}

fn Questions.purpose_branches(self) -> List<Branch> {
  claim result == @purposes_asked()

  @asked.map(question => @purposes.branches[question.purpose])
}

// All of a file's questions, and the totals for each purpose.
pub type Answers { parts: List<Questions>, totals: List<Totals>, is_comparison: Bool }

// Whether each question leads to the true total of the crossing that it asks about.
spec fn Questions.are_answered(self, totals: [Totals], budget: Budget) -> Bool {
  every question in @asked {
    purpose = @purposes.branches.get(question.purpose) else 0
    department = @departments.branches.get(question.department) else 0
    totals.get(purpose) is some(listed)
      and is_answer(listed, question.answer, department, purpose, budget)
  }
}

spec fn is_answer(
  totals: Totals,
  answer: Int,
  department: Branch,
  purpose: Branch,
  budget: Budget,
) -> Bool {
  0 <= answer < totals.size()
    and budget.comes_to(
      Crossing { department: :whole(department), purpose: :whole(purpose) },
      totals.at(answer),
    )
}

spec fn Questions.asks_the_same(self, other: Questions) -> Bool {
  identical(@departments, other.departments)
    and identical(@purposes, other.purposes)
    and @asked.size == other.asked.size
    and every at, question in @asked {
      question.department == other.asked[at].department
        and question.purpose == other.asked[at].purpose
    }
}

pub fn Answers.new(index: Index, take parts: List<Questions>) -> Answers {
  claim if succeeds {
    result.parts.size == old parts.size
      and every at, part in result.parts { part.asks_the_same((old parts)[at]) }
  }

  claim every budget: Budget {
    if succeeds and index.is_of(budget) {
      every part in result.parts { part.are_answered(result.totals, budget) }
    }
  }

  purpose_count = index.outline(:purpose).size()
  var sorted = parallel.map(parts, part => part.sorted(purpose_count))
  counts: List<Size> = List.filled_by(purpose_count, purpose => {
    sorted.sum(part => part.starts[purpose + 1] - part.starts[purpose])
  })

  loaded = index.loaded_for(counts.count(count => count > 0))
  quickest: read Index = if loaded is some(in_memory) { in_memory } else { index }
  spans = share_out(counts, index.outline(:department).size())
  shares = total_all(quickest, spans, sorted)
  prove every budget: Budget {
    every number, part in sorted {
      if index.is_of(budget) {
        part.is_answered(
          Span { start: 0, end: purpose_count },
          answers_in(shares, number),
          totals_in(shares),
          budget,
        )
      }
    }
  } by {
    shares_join(shares, spans, shares.size, number, part, purpose_count, budget)
  }

  // The departments have done their job, so their lists are reused for the answers.
  spec asked = sorted
  sorted.parallel_each((number, edit part) => {
    invariant every done in 0..number {
      sorted[done].starts == asked[done].starts
        and sorted[done].departments == answers_in(shares, done)
    }

    join_answers(shares, number, edit part.departments)
  })

  spec all = shares
  totals = join_totals(shares)
  parts.parallel_each((number, edit part) => {
    invariant every done in 0..number {
      parts[done].asks_the_same((old parts)[done])
        and parts[done].has_answers(asked[done], answers_in(all, done))
    }

    invariant every later in number..parts.size { identical(parts[later], (old parts)[later]) }

    part.set_answers(sorted[number].starts, sorted[number].departments)
  })

  prove every budget: Budget {
    every number in 0..parts.size {
      if index.is_of(budget) { parts[number].are_answered(totals, budget) }
    }
  } by {
    answers_are_found(
      (old parts)[number],
      parts[number],
      asked[number],
      answers_in(all, number),
      totals,
      budget,
    )
  }

  Answers { parts, totals, is_comparison: index.periods.is_comparison() }
}

fn join_answers(shares: [Share], number: Size, edit answers: List<u32>) {
  claim answers == answers_in(shares, number)

  answers.clear()
  for share in shares { answers.extend(share.answers[number]) }
}

fn join_totals(take shares: List<Share>) -> List<Totals> {
  claim result == totals_in(old shares)

  var totals = List<Totals>()
  for share in take shares { totals.append(take share.totals) }
  totals
}

// Cuts the purposes into spans for the cores to take. A span needs a table of all the departments,
// so it has at least as many questions as that.
fn share_out(counts: [Size], department_count: Size) -> List<Span> {
  claim lead_to(result, counts.size)

  var spans = List<Span>(), start: Size = 0, questions = 0
  for purpose, count in counts {
    questions += count
    if questions >= max(department_count, 4096) or purpose == counts.size - 1 {
      spans.push(Span { start, end: purpose + 1 })
      (start, questions) = (purpose + 1, 0)
    }
  }

  spans
}

// The totals for each of some purposes. For each part, `answers` says which of them answers each
// question, in sorted order.
data Share { totals: List<Totals> = [], answers: List<List<u32>> }

fn total_all(index: Index, spans: [Span], parts: [Sorted]) -> List<Share> {
  claim every budget: Budget {
    if succeeds and index.is_of(budget) {
      result.size == spans.size
        and every at, purposes in spans { result[at].is_for(purposes, parts, budget) }
    }
  }

  cores.map(spans, purposes => total_each(index, purposes, parts))
}

fn total_each(index: Index, purposes: Span, parts: [Sorted]) -> Share {
  claim every budget: Budget {
    if succeeds and index.is_of(budget) { result.is_for(purposes, parts, budget) }
  }

  var share = Share { answers: List.filled(parts.size, []) }
  var distinct = Distinct { numbers: List.filled(index.outline(:department).size(), u32(0)) }
  for purpose in purposes.start..purposes.end {
    invariant share.answers.size == parts.size and distinct.is_numbered()
    invariant every budget: Budget {
      if index.is_of(budget) {
        every number, part in parts {
          part.is_answered(
            Span { start: purposes.start, end: purpose },
            share.answers[number],
            share.totals,
            budget,
          )
        }
      }
    }

    spec before = share
    distinct.clear()
    for number, part in parts {
      invariant share.answers.size == parts.size
        and distinct.is_numbered()
        and share.totals == before.totals
      invariant every done in 0..number {
        are_places_in(
          distinct.departments,
          parts[done].asked_for(purpose),
          before.answers[done],
          share.answers[done],
        )
      }

      invariant every done in 0..number { parts[done].has_range(purpose) }
      invariant every later in number..parts.size { share.answers[later] == before.answers[later] }

      distinct.add(
        part.departments[part.starts[purpose]..part.starts[purpose + 1]],
        edit share.answers[number],
      )
    }

    scopes = distinct.departments.map(department => Scope.whole(department))
    share.totals.push(
      if scopes.is_empty() { Totals() } else { index.totals(:whole(Branch(purpose)), scopes) }
    )
    spec totals = share.totals[before.totals.size]
    prove share.totals == before.totals + [totals]
    prove every budget: Budget {
      every number, part in parts {
        if index.is_of(budget) {
          part.is_answered(
            Span { start: purposes.start, end: purpose + 1 },
            share.answers[number],
            before.totals + [totals],
            budget,
          )
        }
      }
    } by {
      spec added = share.answers[number][before.answers[number].size..]
      prove share.answers[number] == before.answers[number] + added
      prove part.is_answered(Span { start: purpose, end: purpose + 1 }, added, [totals], budget)
      answers_join(
        part,
        Span { start: purposes.start, end: purpose },
        Span { start: purpose, end: purpose + 1 },
        before.answers[number],
        added,
        before.totals,
        [totals],
        budget,
      )
    }
  }

  share
}

// The departments that have come up for one purpose. `numbers` has each one's place among them,
// counting from 1, and 0 for any other.
type Distinct { departments: List<Branch> = [], numbers: List<u32> }

// Adds the place of each of these departments to `places`.
inline fn Distinct.add(edit self, departments: [Branch], edit places: List<u32>) {
  proved require @is_numbered()
  claim @is_numbered() and (old @departments).is_prefix_of(@departments)
  claim are_places_in(@departments, departments, old places, places)

  for department in departments {
    if @numbers[department] == 0 {
      @departments.push(department)
      @numbers[department] = u32(@departments.size)
    }

    places.push(@numbers[department] - 1)
  }
}

inline fn Distinct.clear(edit self) {
  proved require @is_numbered()
  claim @is_numbered() and @departments.size == 0

  for at, department in @departments {
    invariant every other, number in @numbers {
      number == 0 or (number > at and @departments.get(number - 1) == other)
    }

    @numbers[department] = 0
  }

  @departments.clear()
}

// The cores write out this many answers at a time.
pub const chunk_size = 2048

pub fn Answers.print(self) {
  cells =
    cores.map(@parts, part => (Cells(part.departments.spellings), Cells(part.purposes.spellings)))
  var chunks = List<(Size, Size)>()
  for number, part in @parts {
    for start in 0..part.asked.size by chunk_size { chunks.push((number, start)) }
  }

  Stdout.write("{heading}{if @is_comparison { comparison_heading } else { "" }}\n")
  cores.fold(
    chunks,
    :in_order,
    (),
    ((number, start)) => @rows(@parts[number], start, cells[number].0, cells[number].1),
    (edit _, take rows) => Stdout.write(rows),
  )
}

simd fn Answers.rows(
  self,
  part: Questions,
  start: Size,
  departments: Cells,
  purposes: Cells,
) -> List<u8> {
  asked = part.asked[start..].first_items(chunk_size)

  // In loops of their own, these waits for memory overlap.
  totals =
    asked.map(question => @totals[part.purposes.branches[question.purpose]].at(question.answer))
  cells =
    asked.map(question => (departments.span(question.department), purposes.span(question.purpose)))

  // A number may have a sign and a point, and has a comma or a line ending after it.
  numbers_size = (if @is_comparison { 5 } else { 2 }) * (digits.max_size + 3)
  most = cells.sum(((first, second)) => first.size() + second.size() + numbers_size)
  var out = List.filled(most + copy_size, u8(0)), end: Size = 0
  for at, (department, purpose) in cells {
    end = departments.put(department, edit out, end)
    end = purposes.put(purpose, edit out, end)
    total = totals[at]
    end = put_tally(total.amount, total.lines, edit out, end)
    if @is_comparison {
      out[end] = ','
      end = put_tally(total.against_amount, total.against_lines, edit out, end + 1)
      out[end] = ','
      end = money.put_cents(total.change().units, edit out, end + 1)
    }

    out[end] = '\n'
    end += 1
  }

  out.truncate(end)
  out
}

inline fn put_tally(amount: Money, lines: Int, edit out: [u8], at: Size) -> Size {
  end = money.put_cents(amount.units, edit out, at)
  out[end] = ','
  digits.put(lines, edit out, end + 1)
}

// Each path as an answer repeats it: in quotes only if it needs them, and with a comma after it.
type Cells { text: List<u8>, bounds: List<Size> }

// Copying this many bytes is quicker than copying just those of a shorter cell.
const copy_size = 64

fn Cells.new(paths: Spellings) -> Cells {
  var writer = csv.Writer.for_programs(',', line_ending: :lf)
  var cells = Cells { text: [], bounds: [0] }
  for spelling in 0..paths.size() {
    writer.write_row([paths.text(Spelling(spelling))])
    cells.text.extend(writer.take_text().trim_suffix("\n"))
    cells.text.push(',')
    cells.bounds.push(cells.text.size)
  }

  cells.text.grow_by(copy_size, 0)
  cells
}

inline fn Cells.span(self, spelling: Spelling) -> Span {
  Span { start: @bounds[spelling], end: @bounds[Int(spelling) + 1] }
}

// Writes a cell at `at`, and returns its end. The bytes after that are overwritten too.
inline fn Cells.put(self, cell: Span, edit out: [u8], at: Size) -> Size {
  if cell.size() <= copy_size {
    out[at..][..copy_size].copy_from(@text[cell.start..][..copy_size])
  } else {
    out[at..][..cell.size()].copy_from(@text[cell.start..cell.end])
  }

  at + cell.size()
}
