// Totals each crossing that a CSV file lists, so that many questions share one load of the index.

import csv
import ./index { Index }
import ./sheet { Sheet }

pub unique type Batch { questions: Sheet, answers: csv.Writer }

pub fn Batch.new() -> Batch {
  var answers = csv.Writer.for_programs(',', line_ending: :lf)
  answers.write_row(["department", "purpose", "amount", "lines"])
  Batch { questions: Sheet(["department", "purpose"]), answers }
}

pub fn Batch.add_line(edit self, index: Index, line: [u8]) {
  if not @questions.add_line(line) { return }
  (department, purpose) = (@questions.cell(0), @questions.cell(1))
  crossing = index.find(department, purpose) catch unknown {
    fail @questions.bad_line(:unknown_branch(unknown))
  }

  total = index.total(crossing)
  @answers.write_cell(department)
  @answers.write_cell(purpose)
  @answers.write_cell(total.amount.text())
  @answers.write_cell(total.lines.text())
  @answers.end_row()
}

pub fn Batch.finish(take self) -> Text {
  @questions.finish()
  @answers.take_text()
}
