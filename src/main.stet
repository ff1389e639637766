import cli
import io
import system
import ./batch { Answers, Questions }
import ./budget
import ./columns
import ./crossing { Tree }
import ./drill { Plan }
import ./explanation { Count, Goal, Percent }
import ./index { Index }
import ./index_file
import ./indexer
import ./ledger { Ledger }
import ./period { Periods }
import ./report
import ./sheet
import ./sheet_file

// No other code can spoil a budget or an index.
claim never uses files except [files.read, build]

// No other code can open an index without its check.
claim never uses Index.new except [index_file.open_checked]

// Totals city spending for any department and any purpose at once.
type Command =
  | build(budget: cli.FileOrDash, BuildOptions)    // index a CSV file of department,purpose,amount
  | total(index: cli.File, TotalOptions, Periods)  // print one crossing's total
  // total a CSV file of department,purpose
  | totals(index: cli.File, crossings: cli.FileOrDash, Periods)
  // list a branch's own lines and all of its children
  | split(index: cli.File, SplitOptions, Periods)
  // show the few branches that explain most of a total
  | drill(index: cli.File, DrillOptions, Periods)

data BuildOptions {
  out: cli.File,  // where to save the index
  date: Text?,    // the column that has each line's date, such as 2025-07-14 or 2025-07
}

data TotalOptions {
  department: Text = "/",  // a path, such as Safety/Police
  purpose: Text = "/",     // a path, such as Staff/Overtime
}

data SplitOptions {
  department: Text = "/",  // a path, such as Safety/Police
  purpose: Text = "/",     // a path, such as Staff/Overtime
  axis: Axis,              // what to split it by
  thousands: Bool,         // show amounts in whole thousands
}

type Axis = department | purpose | month

data DrillOptions {
  department: Text = "/",  // a path, such as Safety/Police
  purpose: Text = "/",     // a path, such as Staff/Overtime
  tree: Tree?,             // keep to one tree
  cover: Percent = 80,     // how much of each total to explain
  top: Count = 5,          // the most branches to show under each total
  depth: Count = 2,        // how many times to drill down
  thousands: Bool,         // show amounts in whole thousands
}

Command is cli.Cli
BuildOptions is cli.Cli { out as "-o --out INDEX", date as "--date COLUMN" }

TotalOptions is cli.Cli {
  department as "-d --department PATH", purpose as "-p --purpose PATH"
}

SplitOptions is cli.Cli {
  department as "-d --department PATH"
  purpose as "-p --purpose PATH"
  axis as "--by"
}

DrillOptions is cli.Cli {
  department as "-d --department PATH"
  purpose as "-p --purpose PATH"
  tree as "--by"
  cover as "--cover PERCENT"
}

data WouldOverwrite { name: Text }

WouldOverwrite is Shown {
  fn text(self) -> Text { "\"{@name}\" isn't an index, so it won't be replaced" }
}

fn main() -> u8 {
  command = cli.read<Command>("spending", reject_repeats: true) catch e { return cli.report(e) }
  if is_thousands_repeated() {
    return cli.report(cli.invalid("spending", "--thousands was given twice"))
  }

  if command is :split(_, options, periods) and options.axis is :month and periods.is_comparison() {
    return cli.report(cli.invalid("spending", "--by month can't be used with --against"))
  }

  answer = run(command) catch e {
    return io.report(1, "spending: {system.unquoted_line("{e}")}")
  }

  Stdout.write(answer)
  0
}

// `reject_repeats` only covers options that take a value, which this one doesn't. No value that
// stands alone may look like it, but an operand after `--` may.
fn is_thousands_repeated() -> Bool {
  words = Env.args()
  options = words[..words.find_where(word => word == "--") else words.size]
  options.count(word => word == "--thousands") > 1
}

// Returns what's left to print. Nothing is printed before that until nothing more can be refused,
// so that a command that fails prints no part of an answer.
fn run(command: Command) -> Text {
  // A drill-down's plan is the one that the analyst gave.
  claim before drill.drill(_, _, plan) {
    command is :drill(_, options, _)
      and (plan.goal.cover, plan.goal.top) == (options.cover, options.top)
      and (plan.depth, plan.tree) == (options.depth, options.tree)
  }

  // So are the periods of every question.
  claim before index_file.with_open(_, periods) {
    match command {
      :build(_, _) => false
      :total(_, _, given) | :totals(_, _, given) | :split(_, _, given) | :drill(_, _, given) =>
        periods == given
    }
  }

  match command {
    :build(source, options) => build(source, options.out, options.date)
    :total(file, options, periods) => index_file.with_open(file.path(), periods, index => {
      report.total_line(index, index.find(options.department, options.purpose))
    })
    :totals(file, crossings, periods) => {
      index_file
        .with_open(file.path(), periods, index => Answers(index, read_questions(index, crossings)))
        .print()
      ""
    }
    :split(file, options, periods) => index_file.with_open(file.path(), periods, index => {
      crossing = index.find(options.department, options.purpose)
      table = match options.axis {
        :department => report.split_table(index, crossing, :department)
        :purpose => report.split_table(index, crossing, :purpose)
        :month => report.month_table(index, crossing)
      }

      table.text(in_thousands: options.thousands)
    })
    :drill(file, options, periods) => index_file.with_open(file.path(), periods, index => {
      goal = Goal { top: options.top, cover: options.cover }
      plan = Plan { goal, depth: options.depth, tree: options.tree }
      report.drill_table(index, index.find(options.department, options.purpose), plan)
        .text(in_thousands: options.thousands)
    })
  }
}

fn build(source: cli.FileOrDash, target: cli.File, date: Text?) -> Text {
  // Nothing is written until the whole budget has been accepted, and its end checked.
  claim before io.save_with(_, _, _) { read_budget returned _ and sheet.Sheet.finish returned _ }

  // The file that's saved was found to be replaceable once the index was made. Reading and indexing
  // may take any time, so a check from before them doesn't count.
  claim before io.save_with(path, _, _) {
    indexer.build returned _ and after indexer.build returned _ { may_replace(path) returned true }
  }

  // It's replaced in one step.
  claim never uses files except [files.read, io.save_with]

  // The first check spares a long wait for a refusal.
  if not may_replace(target.path()) { fail WouldOverwrite { name: target.text() } }
  built = indexer.build(read_budget(source, date))
  if not may_replace(target.path()) { fail WouldOverwrite { name: target.text() } }
  io.save_with(target.path(), add => index_file.write(built.pieces, add))
  report.indexed_line(built.total, built.extent)
}

fn read_budget(source: cli.FileOrDash, date: Text?) -> List<Ledger> {
  claim if succeeds { ledger.fit_together(result) }

  sheet_file.read(
    source.path(),
    columns.of_budget(date),
    Ledger(is_dated: date is not none),
    budget.add_stretch,
    budget.add_row,
    ledger.fit_together,
  )
}

// A slip on the command line mustn't cost anyone a budget, so only an index or an empty file may be
// replaced.
fn may_replace(path: Path) -> Bool {
  found = io.stat(path) else return true
  if found.kind is not :file { return false }  // Reading a pipe could wait forever.

  var file = io.reader(path)
  file.fill(index_file.signature.size) == 0 or file.buffered().starts_with(index_file.signature)
}

fn read_questions(index: Index, crossings: cli.FileOrDash) -> List<Questions> {
  sheet_file.read(
    crossings.path(),
    columns.of_questions,
    Questions(),
    (edit questions, stretch) => questions.add_stretch(index, stretch),
    (edit questions, sheet) => questions.add_row(index, sheet),
    _ => true,
  )
}
