// The lines of a budget as they arrive, before its trees can be numbered.

import ./index { Tree }
import ./money { Money }
import ./outline { is_path }
import ./rows
import ./run { Lines, Run }
import ./sheet { Stretch }
import ./spellings { Spellings }

// Larger runs are quicker to gather a purpose from, and smaller ones to sort.
const least_run_size = 1 << 17

// `gross_cents` adds up the amounts without their signs. While that fits in an Int, so does the
// total of any choice of lines.
pub type Ledger {
  pub readonly departments: Spellings = Spellings(),
  pub readonly purposes: Spellings = Spellings(),
  pub readonly runs: List<Run> = [],
  // The lines that aren't in a run yet.
  lines: Lines = Lines {},
  pub readonly gross_cents: Int = 0,
}

pub type Refusal = blank_name(Tree) | too_much_money

pub fn Ledger.new() -> Ledger { Ledger {} }

pub fn Ledger.add(edit self, department_path: Str, purpose_path: Str, amount: Money) {
  cents = amount.units
  gross_cents = Int.of(@gross_cents + i128(cents).abs()) else fail Refusal.too_much_money
  department =
    @departments.number_text(department_path, is_path) else fail Refusal.blank_name(:department)
  purpose = @purposes.number_text(purpose_path, is_path) else fail Refusal.blank_name(:purpose)
  @lines.push(department, purpose, cents)
  @gross_cents = gross_cents
  @pack_if_full()
}

// Adds rows of department, purpose and amount. If `add` would refuse one, this adds no lines and
// returns false.
pub fn Ledger.add_stretch(edit self, stretch: Stretch) -> Bool {
  before = @lines.size()
  @lines.resize(before + stretch.row_count())
  if @departments.number_all(stretch, 0, edit @lines.departments[before..], is_path)
      and @purposes.number_all(stretch, 1, edit @lines.purposes[before..], is_path)
      and read_amounts(stretch, 2, edit @lines.cents[before..])
      and Int.of(@gross_cents + gross_of(@lines.cents[before..])) is some(gross_cents) {
    @gross_cents = gross_cents
    @pack_if_full()
    return true
  }

  @lines.resize(before)
  false
}

// A run has a count for each purpose, so it waits until it has at least as many lines.
fn Ledger.pack_if_full(edit self) {
  if @lines.size() >= max(least_run_size, @purposes.size()) { @pack() }
}

// Moves the latest lines into a run.
pub fn Ledger.pack(edit self) {
  @runs.push(Run(@lines, u32(@departments.size()), @purposes.size()))
  @lines.resize(0)
}

pub fn Ledger.into_runs(take self) -> List<Run> { take @runs }

// Whether the parts of a budget are still within `add`'s limit when they're taken together.
pub fn fit_together(parts: [Ledger]) -> Bool {
  parts.sum(part => i128(part.gross_cents)) <= Int.max_value()
}

simd fn read_amounts(stretch: Stretch, position: Size, edit amounts: [Int]) -> Bool {
  stretch.all_cells(position, (row, text, size) => {
    amounts[row] = money.parse_usual(text, size)
      else money.parse(rows.cell_text(text[..size]))?.units
      else return false
    true
  })
}

fn gross_of(amounts: [Int]) -> i128 { amounts.sum(cents => i128(cents).abs()) }
