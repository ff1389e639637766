// The lines of a budget as they arrive, before its trees can be numbered.

import ./index { Tree }
import ./money { Money }
import ./outline { is_path }
import ./run { Line, Lines, Run }
import ./sheet { Stretch }
import ./spellings { Spellings }

// Larger runs are quicker to gather a purpose from, and smaller ones to sort.
const least_run_size = 1 << 17

// `gross_cents` adds up the amounts without their signs. While that fits in an Int, so does the
// total of any choice of lines.
pub type Ledger {
  pub readonly departments: Spellings = Spellings(),
  pub readonly purposes: Spellings = Spellings(),
  pub readonly runs: List<Run> = [],
  // The lines that aren't in a run yet.
  lines: Lines = Lines(),
  pub readonly gross_cents: Int = 0,
}
  claim every line in @lines.all() { is_spelled(line, @departments, @purposes) }

pub spec fn is_spelled(line: Line, departments: Spellings, purposes: Spellings) -> Bool {
  line.department < departments.written.size and line.purpose < purposes.written.size
}

spec fn magnitude(cents: Int) -> Int { max(cents, -cents) }

// Whichever lines a crossing or a running sum takes in, their total is within the gross, and so
// fits in an Int.
pub proof fn no_total_overflows(amounts: [Int], is_taken: fn(Int) -> Bool) {
  spec gross = amounts.sum(cents => magnitude(cents))
  spec total = amounts.sum(cents => if is_taken(cents) { cents } else { 0 })
  claim -gross <= total <= gross
}

pub type Refusal = blank_name(Tree) | too_much_money

pub fn Ledger.new() -> Ledger { Ledger {} }

pub fn Ledger.add(edit self, department_path: Str, purpose_path: Str, amount: Money) {
  claim if succeeds { @gross_cents == old @gross_cents + magnitude(amount.units) }

  cents = amount.units
  gross_cents = Int.of(@gross_cents + i128(cents).abs()) else fail Refusal.too_much_money
  department =
    @departments.number_text(department_path, is_path) else fail Refusal.blank_name(:department)
  purpose = @purposes.number_text(purpose_path, is_path) else fail Refusal.blank_name(:purpose)
  @lines.extend([department], [purpose], [cents])
  @gross_cents = gross_cents
  @pack_if_full()
}

// Adds rows of department, purpose and amount. If `add` would refuse one, this adds no lines and
// returns false.
pub fn Ledger.add_stretch(edit self, stretch: Stretch) -> Bool {
  window = stretch.window
  departments = @departments.number_all(window, stretch.cells(0), is_path) else return false
  purposes = @purposes.number_all(window, stretch.cells(1), is_path) else return false
  cents = money.parse_all(window, stretch.cells(2)) else return false
  @gross_cents = Int.of(@gross_cents + gross_of(cents)) else return false
  @lines.extend(departments, purposes, cents)
  @pack_if_full()
  true
}

// A run has a count for each purpose, so it waits until it has at least as many lines.
fn Ledger.pack_if_full(edit self) {
  if @lines.size() >= max(least_run_size, @purposes.size()) { @pack() }
}

// Moves the latest lines into a run.
pub fn Ledger.pack(edit self) {
  @runs.push(Run(@lines, u32(@departments.size()), @purposes.size()))
  @lines.clear()
}

pub fn Ledger.into_runs(take self) -> List<Run> { take @runs }

// Whether the parts of a budget are still within `add`'s limit when they're taken together.
pub fn fit_together(parts: [Ledger]) -> Bool {
  parts.sum(part => i128(part.gross_cents)) <= Int.max_value()
}

// Adds up the amounts without their signs. Their halves are added apart, which vectors can do.
simd fn gross_of(amounts: [Int]) -> i128 {
  require amounts.size <= 1 << 30
  claim result == amounts.sum(cents => magnitude(cents))

  var high = 0, low = 0
  for cents in amounts {
    size = cents.abs()
    (high, low) = (high + (size >> 32), low + (size & 0xffff_ffff))
  }

  i128(high) * (1 << 32) + low
}
