import csv
import random
import ./fixtures { everything, file_of, index_of }
import ./money { Money }
import ./rows
import ./sheet { BadLine, Problem }
import ./total { Total }

const header = "department,purpose,amount\n"

// The plain way to read a budget: every line goes through the csv library.
fn plain_ledger(file: [u8], date: Text? = none) -> Ledger {
  var sheet = Sheet(columns.of_budget(date)), ledger = Ledger(date is not none)
  for line in file.lines() {
    if sheet.add_line(line) { add_row(edit ledger, sheet) }
  }

  sheet.finish()
  ledger
}

fn quick_ledger(file: [u8], date: Text? = none) -> Ledger {
  var sheet = Sheet(columns.of_budget(date)), ledger = Ledger(date is not none), text = copy file
  text.grow_by(rows.window_size, 0)
  sheet.add_text(text, file.size, edit ledger, add_stretch, add_row)
  sheet.finish()
  ledger
}

fn grand_total(file: [u8]) -> Total { index_of([quick_ledger(file)]).total(everything) }

fn refusal(file: [u8]) -> (Int, Problem)? {
  _ = grand_total(file) catch BadLine(bad) { return (bad.number, bad.problem) }
  none
}

test "columns are found by name, and others are ignored" {
  file =
    "\u{feff}Amount,Note, PURPOSE ,Department\n\"1,000.10\",\"two\nlines\",Pay,Fire\n(0.20),,/,/"
  expect grand_total(file) == Total { amount: 999.90, lines: 2 }
}

test "empty rows aren't lines, but repeated rows and zeros are" {
  expect grand_total(header) == Total {}
  expect grand_total("\n{header}a,x,1\n\n,,\na,x,1\na,x,0") == Total { amount: 2, lines: 3 }
}

test "a header has to name each column once" {
  expect refusal("") == (1, :no_header)
  expect refusal("department,amount") == (1, :missing_column("purpose"))
  expect refusal("department,purpose,amount,Amount") == (1, :repeated_column("amount"))
}

test "a line that can't be read exactly is refused, by its number" {
  expect refusal("{header}a,x,1\n\na,x,1.005") == (4, :bad_amount("1.005"))
  expect refusal("{header}a,x,") == (2, :bad_amount(""))
  expect refusal("{header}a,x,1,234.50") == (2, :malformed(:wrong_cell_count))
  expect refusal("{header}a,x") == (2, :malformed(:wrong_cell_count))
  expect refusal("{header}\"a,x,1\nb,y,2") == (2, :malformed(:unclosed_quote))
  expect refusal(concat([header, [0xff], ",x,1"])) == (2, :malformed(:invalid_utf8))
  expect refusal("{header}a,x//y,1") == (2, :blank_name(:purpose))
  expect refusal("{header}a,x,92233720368547758.07\na,x,-0.01") == (3, :too_much_money)
}

test "a spreadsheet's unlabeled sum isn't counted as more spending" {
  expect refusal("{header}a,x,1\nb,y,2\n,,3") == (4, :blank_name(:department))
}

// Returns the line that's blamed for a stray quote, if one is.
fn stray_quote_line(file: Str) -> Int? {
  _ = quick_ledger(file) catch BadLine(bad) {
    return if bad.text().contains("stray quote") { bad.number } else { none }
  }

  none
}

const wide_header: List<Text> = ["before", "department", "amount", "purpose", "after"]

// Returns four good rows, with a quote before one cell and after another. The header is row 0.
fn with_stray_quotes(opening: (Int, Int), closing: (Int, Int), ending: Str) -> Text {
  var table = [wide_header].list() + List.filled(4, ["", "a", "1.00", "x", "memo"])
  table[opening.0][opening.1].insert(0, "\"")
  table[closing.0][closing.1].add("\"")
  table.map(row => row.join(",")).join(ending)
}

test "no good rows are lost between stray quotes in any two cells" {
  (opening, closing, ending) = (each(0..5), each(0..5), each("\n", "\r\n"))
  for first in 1..4 {
    for last in first + 1..5 {
      expect stray_quote_line(with_stray_quotes((first, opening), (last, closing), ending))
        == first + 1
    }
  }
}

test "a cell of the header can hide rows too" {
  expect stray_quote_line(with_stray_quotes((0, 4), (each(2..5), 4), "\n")) == 1
}

fn quoted(cell: Str) -> Text { "\"{cell.replace("\"", "\"\"")}\"" }

// The plain way to tell: write the row without one cell's quotes, and see what the library reads.
fn hides_rows(row: [Text], bare: Int) -> Bool {
  written = List.filled_by(row.size, at => {
    if at == bare { row[at].replace("\"", "'") } else { quoted(row[at]) }
  })

  csv.rows(written.join(","), ',')
      .count(cells => cells.size == wide_header.size and money.parse(cells[2]) is not none)
    >= 2
}

const scraps: List<Text> = ["1", "-2", " (2.50) ", "", "pipe", `"3"`]

// Returns up to four lines, each with up to six scraps between its commas.
fn random_cell(edit rng: random.Rng) -> Text {
  List
    .filled_by(1 + rng.below(4), _ => {
      List.filled_by(1 + rng.below(6), _ => scraps[rng.below(scraps.size)]).join(",")
    })
    .join("\n")
}

test "a row is blamed for a stray quote just if one of its cells hides rows" (seed: u64) {
  var rng = random.new(seed)
  for _ in 0..50 {
    row = List.filled_by([5, 5, 4, 6][rng.below(4)], _ => {
      if rng.below(2) == 0 { random_cell(edit rng) } else { "1" }
    })

    is_refused = any at in 0..row.size { row[at].has('\n') and hides_rows(row, at) }
    file = "{wide_header.join(",")}\n,a,1,x,\n\n{row.map(cell => quoted(cell)).join(",")}\n"
    expect (row, stray_quote_line(file)) == (row, if is_refused { 4 } else { none })
  }
}

// Returns the index that a ledger makes, or why there's none.
fn outcome(read_ledger: fn() -> Ledger fails BadLine) -> List<u8> {
  file_of([read_ledger()]) catch BadLine(bad) { copy bad.text().bytes }
}

fn expect_plain_outcome(file: [u8]) {
  expect outcome(() => quick_ledger(file)) == outcome(() => plain_ledger(file))
}

// Each of these lists starts with the ones that are usual, and ends with ones that are refused.
const paths: List<Text> = [
  "a",
  "a/b",
  "/",
  " a / b ",
  `"a/b"`,
  `"a,b"`,
  `"a""b"`,
  `"a""""b"`,
  "é",
  "\u{feff}a",
  "\"a\r\nb\"",
  "",
  "a//b",
  `a"b`,
  `"a`,
]

const amounts: List<Text> = [
  "1.25",
  "-300.00",
  "7",
  " 0.5",
  `"$1,234.50"`,
  "(2.00)",
  "123456789012.34",
  "50000000000000000.00",
  "",
  "1.005",
  "1,000.00",
]

const endings: List<Text> = ["\n", "\r\n", "\n\n", "\n,,\n", "", "\r"]

test "stretches give the index or the refusal that single lines do" (
  lines: List<(u8, u8, u8, u8)>,
  oddness: u8,
) {
  var file: Text = header
  for (department, purpose, amount, ending) in lines {
    file.add("{pick(paths, department, oddness)},{pick(paths, purpose, oddness)},")
    file.add("{pick(amounts, amount, oddness)}{pick(endings, ending, oddness / 4)}")
  }

  expect_plain_outcome(file)
}

fn pick(choices: [Text], number: u8, oddness: u8) -> Str {
  choices[Int(number) % min(choices.size, 2 + oddness % 16)]
}

test "one odd row among regular ones is read as it would be alone" {
  path = paths[each(0..paths.size)]
  for amount in amounts {
    expect_plain_outcome("{header}a,x,1.00\n{path},{path},{amount}\nb,y,2.00\n")
  }
}

test "lines are counted across stretches, and across a line that's longer than one" {
  (many, long) = ("Parks/Trees,Goods/Seeds,1.00\n".repeat(1500), "a".repeat(rows.max_stretch))
  file = "{header}{many}{long},x,1\n{many}\"a\n{long}\",x,1\n{many}"
  expect grand_total(file) == Total { amount: 4502, lines: 4502 }
  expect refusal("{file}a,x,y\n") == (4505, :bad_amount("y"))
}

// Every line that a ledger holds is counted toward its limit, however it was read.
test "the gross is that of the lines that were kept" (amounts_read: List<(i32, Bool)>) {
  var file: Text = header
  for (cents, is_regular) in amounts_read {
    file.add("a,x,{Money.units(cents)}\n{if is_regular { "" } else { "\n" }}")
  }

  var ledger = quick_ledger(file)
  ledger.pack()
  group = ledger.runs[0].lines_of(0)
  var owners = List.filled(group.size, u32(0)), kept = List.filled(group.size, 0)
  group.unpack(owner => u32(owner), edit owners, edit kept)
  expect kept == amounts_read.map(((cents, _)) => Int(cents))
  expect ledger.gross_cents == kept.sum(cents => cents.abs())
}

// Returns the month and the department of each slot, or why the budget is refused.
fn slots_read(file: [u8], date: Text = "paid") -> List<Text> {
  ledger = quick_ledger(file, date) catch BadLine(bad) { return [bad.text()] }
  ledger.slots.all.map(
    slot => "{period.month_text(slot.month)} {ledger.departments.text(slot.department)}"
  )
}

test "each line's month is read from the date column" {
  ending = each("\n", "\r\n", "\n\n")  // A blank line makes a stretch irregular.
  lines = ["a,x,1,2025-07-14", "a,x,1, 2025-07 ", `b,x,1,"2025-07-31"`, "a,x,1,0001-01", ",,,", ""]
  expect slots_read("department,purpose,amount,paid\n{lines[..4].join(ending)}{ending}")
    == ["2025-07 a", "2025-07 b", "0001-01 a"]
  expect slots_read("department,purpose,amount,paid\n{lines.join(ending)}").size == 3
}

test "a bad date refuses the budget, by its line and its cell" {
  cell = each("", " ", "2025-02-29", "2025", "0000-01", "July")
  expect slots_read("paid,{header}2025-01,a,x,1\n{cell},a,x,1\n2025-01,a,x,1\n")
    == ["line 3: \"{cell}\" isn't a date, such as 2025-07-14 or 2025-07"]
}

test "the date column is found by its whole name, in any case" {
  file = "paid_on, PAID ,Échéance,{header}2020-01,2021-01,2022-01,a,x,1\n"
  expect slots_read(file, each("paid", "Paid", " paid")) == ["2021-01 a"]
  expect slots_read(file, each("Échéance", "échéance")) == ["2022-01 a"]
  expect slots_read(file, "Pai") == [`line 1: no column is named "Pai"`]
  expect slots_read("paid,{file}") == [`line 1: more than one column is named "paid"`]
}
