// What the tests in this folder share: machines to run commands on, budgets to index, and ways to
// read the tables that are printed.

import server/scenarios { CommandResult, run_command }
import ../main { with_files }
import ../model { BudgetLine, DatedLine, Name, PrintedRow, When, path_of }

pub const header = "department,purpose,amount\n"
pub const sample: [u8] = embed "../../sample/budget.csv"
const ledger: [u8] = embed "../../sample/ledger.csv"
pub const sample_v1: [u8] = embed "../../test/sample_v1.index"

const briefing = """
  paid,department,purpose,amount
  2025-02-14,Safety/Police,Staff,1456525.35
  2025-06-30,Safety/Fire,Staff,640210.00
  2025-03-10,Works/Streets,Capital,310900.00
  2025-03-28,Works/Fleet,Goods/Fuel,-96000.00
  2025-06-02,Culture,Goods,-120.00
  2024-03-15,Safety/Police,Staff,1299800.00
  2024-07-01,Safety/Fire,Staff,700100.00
  2024-09-09,Works/Streets,Capital,250000.00
  2024-12-20,Parks,Goods,-2500.00

  """

pub const goods = """
  department,purpose,amount
  Parks,Goods,"$1,450.00"
  Works,Goods/Fuel,1400
  Works,Goods/Salt,75.25
  Works,Goods/Salt,(75.25)

  """

pub const largest_change: Text =
  "paid,{header}2024-01,a,x,-46116860184273879.04\n2025-01,a,x,46116860184273879.03\n"

// The budgets whose answers are worked by hand. The last two have dates.
pub table Known | file: Str    | rows: [u8]     | options: Str  | indexed: Str {
  budget        | "budget.csv" | sample         | ""            | "21,442,187.75 in 31 lines"
  ledger        | "ledger.csv" | ledger         | "--date paid" | "13,100.00 in 12 lines, 2023-11 to 2025-07"
  briefing      | "ledger.csv" | briefing.bytes | "--date paid" | "4,558,915.35 in 9 lines, 2024-03 to 2025-06"
}

// Runs a test's commands on a machine that has a budget's file, and its index in `city`.
pub fn with_index(known: Known, scene: fn()) {
  with_files([(known.file, known.rows)], () => {
    expect output("build {known.file} -o city {known.options}") == "Indexed {known.indexed}\n"
    scene()
  })
}

pub fn on_empty_machine(scene: fn()) { with_files([], scene) }

// Returns what a command prints, and expects it to succeed.
pub fn output(arguments: Str, input: [u8] = []) -> Text {
  outcome = run_command(arguments, input)
  expect (outcome.exit_code, outcome.stderr) == (0, "")
  outcome.stdout
}

pub fn refused(message: Str) -> CommandResult {
  CommandResult { exit_code: 1, stderr: "spending: {message}\n" }
}

pub const no_dates = "this index has no dates. Build it with --date"

pub fn expect_bad_command_line(arguments: Str) {
  outcome = run_command(arguments)
  expect (outcome.exit_code, outcome.stdout) == (2, "")
}

pub const every_question: List<Text> = [
  "total city",
  "totals city ledger.csv",
  "split city --by purpose",
  "drill city",
]

pub type Few = Int where 1 <= it <= 4

pub table Along | option: Str {
  either        | ""
  department    | " --by department"
  purpose       | " --by purpose"
}

pub fn trees_of(along: Along) -> List<Text> {
  if along == :either { ["department", "purpose"] } else { [along.name] }
}

// Two periods that share no month.
pub table Pair | one: Str           | other: Str {
  years        | "2025"             | "2024"
  months       | "2024-06"          | "2024-07"
  fiscal       | "2024-07..2025-06" | "2023..2024-06"
  strays       | "1900..2024-01"    | "2024-12..9999"
  one_empty    | "2024-02..2024-05" | "2024-06..2025"
}

pub fn csv_of(lines: [BudgetLine]) -> Text {
  var text: Text = header
  for line in lines {
    (sign, cents) = (if line.cents < 0 { "-" } else { "" }, Int(line.cents).abs())
    text.add("{path_of(line.department)},{path_of(line.purpose)},")
    text.add("{sign}{cents / 100}.{(cents % 100).zero_pad(2)}\r\n")
  }

  text
}

// Builds an index of these lines. Two strays at the top of both trees are returned with them, so
// that no period is refused.
pub fn build_dated(drawn: [DatedLine]) -> List<DatedLine> {
  top = BudgetLine { department: [], purpose: [], cents: 1 }
  lines = drawn + [When.stray_late, When.stray_early].map(when => DatedLine { line: top, when })
  rows = csv_of(lines.map(dated => dated.line)).lines().map(row => row.text())
  dates = ["Paid"] + lines.map(dated => dated.when.date.text())
  file = List.filled_by(rows.size, at => "{dates[at]},{rows[at]}\n").join("")
  _ = output("build - -o city --date paid", file)
  lines
}

// Each amount is a small multiple of `step` cents.
pub fn bushy_ledger(step: Int) -> List<DatedLine> {
  List.filled_by(200, n => DatedLine {
    line: BudgetLine {
      department: [n % 3, n / 3 % 3, n / 9 % 3].map(at => Name.all[at]).first_items(1 + n % 4),
      purpose: [n / 27 % 3, n * 7 / 5 % 3].map(at => Name.all[at]),
      cents: (n * 37 % 11 - 3) * step,
    },
    when: When.all[n % When.all.size],
  })
}

// Some crossings of branches that the whole budget has.
pub fn crossings_of(lines: [DatedLine]) -> Text {
  var text = "department,purpose\n"
  for at, dated in lines.first_items(8) {
    department = path_of(dated.line.department.first_items(at % 4))
    text.add("{department},{path_of(lines[at / 2].line.purpose.first_items(at % 3))}\n")
  }

  text
}

// Reads a count, or an amount as cents.
pub fn number_in(text: Str) -> Int {
  text.replace(",", "").replace(".", "").to_int() else panic("expected a number")
}

// `money` is the position of the column to take cents from.
pub fn rows_in(table: Str, money: Size = 0) -> List<PrintedRow> {
  column = table.find_bytes("Branch") else panic("a table has a heading")
  table.lines()[1..].map(line => {
    words = line[..column].words().list()
    name = line[column..].trim_start()
    depth = (line.size - column - name.size) / 2
    PrintedRow {
      depth,
      name,
      cents: number_in(words[money]),
      lines: number_in(words[words.size - 1]),
    }
  })
}

// Checks the first row against a scan, and against the sum of the rows just under it, and so on
// down.
pub fn expect_true_rows(rows: [PrintedRow], lines: [BudgetLine], department: Str, purpose: Str) {
  top = rows[0]
  expect (top.cents, top.lines) == model.scan(lines, department, purpose)

  var under = List<PrintedRow>()
  for at in 1..rows.size {
    row = rows[at]
    if row.depth <= top.depth { break }
    if row.depth > top.depth + 1 { continue }
    under.push(row)
    if row.name.strip_prefix("department ") is some(label) {
      expect_true_rows(rows[at..], lines, label, purpose)
    } else if row.name.strip_prefix("purpose ") is some(label) {
      expect_true_rows(rows[at..], lines, department, label)
    } else {
      expect row.name.starts_with("remainder")
    }
  }

  if not under.is_empty() {
    expect (under.sum(row => row.cents), under.sum(row => row.lines)) == (top.cents, top.lines)
  }
}
