// A plain version of the brief, for other tests to compare with. It scans every line and compares
// paths as text, so it shares nothing with the numbering or the wavelet tree.

// One name begins another, as "Park" does "Parking".
pub type Name = a | ab | b
pub type Names = List<Name> where it.size <= 3
type Cents = Int where -(1 << 31) <= it <= 1 << 31
pub data BudgetLine { department: Names, purpose: Names, cents: Cents }

pub fn path_of(names: [Name]) -> Text {
  if names.is_empty() { "/" } else { names.map(name => name.name).join("/") }
}

// `label` is a path, or a path and then " (own lines)".
fn is_within(names: [Name], label: Str) -> Bool {
  path = path_of(names)
  if label.strip_suffix(" (own lines)") is some(branch) { return path == branch }
  label == "/" or path == label or path.starts_with("{label}/")
}

// Returns the cents and the number of lines.
pub fn scan(lines: [BudgetLine], department: Str, purpose: Str) -> (Int, Int) {
  found = lines.filter(
    line => is_within(line.department, department) and is_within(line.purpose, purpose)
  )
  (found.sum(line => Int(line.cents)), found.size)
}

pub data PrintedRow { depth: Int, name: Text, cents: Int, lines: Int }

// What an analyst asks of a drill-down. `trees` has the names of those that it may use.
pub data Asked { cover: Int, top: Int, depth: Int, trees: List<Text> }

// A row, and the two labels that it's the total of.
data Piece { department: Text, purpose: Text, name: Text, cents: Int, lines: Int }

// One way to explain a total.
data Step { tree: Text, shown: List<Piece>, hidden: List<Piece> }

// Returns the rows under a crossing's own.
pub fn drill(
  lines: [BudgetLine],
  asked: Asked,
  department: Str = "/",
  purpose: Str = "/",
  depth: Int = 1,
) -> List<PrintedRow> {
  if depth > asked.depth { return [] }
  steps = asked.trees.map(tree => step(tree, fork(lines, tree, department, purpose), asked))
  best = steps.filter(way => way.shown.size + way.hidden.size > 0).min_by(way => rank(way))
    else return []

  var rows = List<PrintedRow>()
  for piece in best.shown {
    rows.push(PrintedRow { depth, name: piece.name, cents: piece.cents, lines: piece.lines })
    rows.append(drill(lines, asked, piece.department, piece.purpose, depth + 1))
  }

  if not best.hidden.is_empty() {
    rows.push(PrintedRow {
      depth,
      name: "remainder ({best.hidden.size} more by {best.tree})",
      cents: best.hidden.sum(piece => piece.cents),
      lines: best.hidden.sum(piece => piece.lines),
    })
  }

  rows
}

// Returns a branch's own lines and its children, passing over a child that has all of the lines.
fn fork(lines: [BudgetLine], tree: Str, department: Str, purpose: Str) -> List<Piece> {
  branch = if tree == "department" { department } else { purpose }
  if branch.ends_with(" (own lines)") { return [] }
  children = Name.all.map(name => "{branch}/{name.name}".trim_prefix("//").text())
  pieces = (["{branch} (own lines)"] + children).filter_map(label => {
    (across, down) = if tree == "department" {
      (label[..], purpose)
    } else {
      (department, label[..])
    }

    (cents, count) = scan(lines, across, down)
    if count == 0 { return none }
    Piece { department: across, purpose: down, name: "{tree} {label}", cents, lines: count }
  })

  [only] = pieces else return pieces
  if only.name.ends_with(" (own lines)") { return [] }
  further = fork(lines, tree, only.department, only.purpose)
  if further.is_empty() { pieces } else { further }
}

fn step(tree: Str, pieces: [Piece], asked: Asked) -> Step {
  var shown = List<Piece>(), hidden = pieces.sorted_by(piece => -piece.cents.abs())
  while shown.size < asked.top and 100 * weight(shown) < asked.cover * weight(pieces) {
    shown.push(hidden.remove(0))
  }

  Step { tree, shown, hidden }
}

fn weight(pieces: [Piece]) -> Int { pieces.sum(piece => piece.cents.abs()) }

fn rank(way: Step) -> (Bool, Bool, Int, F64) {
  all = way.shown + way.hidden
  (
    weight(all) == 0,
    all.size == 1,
    way.shown.size,
    F64(weight(way.hidden)) / F64(max(weight(all), 1)),
  )
}

// The months that generated lines are in: both ends of a year, a gap, and strays far from the rest.
pub table When | date: Str {
  stray_early  | "1900-01-01"
  january      | "2024-01-31"
  june         | "2024-06"
  july         | "2024-07-01"
  december     | "2024-12-31"
  next_january | "2025-01"
  stray_late   | "9999-12-31"
}

pub data DatedLine { line: BudgetLine, when: When }

// Compares dates as text. A year's start comes before all of its dates, and "~" after them.
pub fn lines_during(lines: [DatedLine], period: Str) -> List<BudgetLine> {
  (first, last) = period.cut_text("..")
  lines
    .filter(dated => first <= dated.when.date and dated.when.date < "{last else first}~")
    .map(dated => dated.line)
}

// A comparison has the lines of both periods. In each of its columns of money, a period's amounts
// are added, subtracted or left out.
pub table Column | times_during: Int | times_against: Int {
  amount         | 1                 | 0
  against        | 0                 | 1
  change         | 1                 | -1
}

pub fn compared(lines: [DatedLine], during: Str, against: Str, column: Column) -> List<BudgetLine> {
  times(lines_during(lines, during), column.times_during)
    + times(lines_during(lines, against), column.times_against)
}

fn times(lines: [BudgetLine], factor: Int) -> List<BudgetLine> {
  lines.map(line => BudgetLine { ..line, cents: line.cents * factor })
}

// Halves go away from zero.
pub fn nearest_thousand(cents: Int) -> Int { cents.sign() * ((cents.abs() + 50_000) / 100_000) }
