// The lines of a budget as they arrive, before its trees can be numbered.

import ./columns
import ./crossing { Tree }
import ./money { Money }
import ./outline { is_path }
import ./period { Month }
import ./rows { unquoted }
import ./run { Line, Lines, Run }
import ./sheet { Stretch }
import ./slots { Slot, Slots }
import ./spellings { Spellings }

// Larger runs are quicker to gather a purpose from, and smaller ones to sort.
const least_run_size = 1 << 17

// `gross_cents` adds up the amounts without their signs. While that fits in an Int, so does the
// total of any choice of lines.
pub type Ledger {
  pub readonly is_dated: Bool,
  pub readonly departments: Spellings = Spellings(),
  pub readonly purposes: Spellings = Spellings(),
  pub readonly slots: Slots = Slots(),
  pub readonly runs: List<Run> = [],
  // The lines that aren't in a run yet.
  lines: Lines = Lines(),
  pub readonly gross_cents: Int = 0,
}
  claim @gross_cents == gross_in(@kept())
  claim every line in @kept() {
    line.owner < (if @is_dated { @slots.all.size } else { @departments.written.size })
      and line.purpose < @purposes.written.size
  }

  claim every slot in @slots.all { slot.department < @departments.written.size }

// All of a ledger's lines, in the order that they came.
pub spec fn Ledger.kept(self) -> List<Line> { lines_in(@runs) + @lines.all() }

pub spec fn lines_in(runs: [Run]) -> List<Line> { runs.flat_map(run => run.lines) }

// The lines of a whole budget.
pub spec fn kept_in(parts: [Ledger]) -> List<Line> { parts.flat_map(part => part.kept()) }

// The spelling of a line's department.
pub spec fn Ledger.department_of(self, line: Line) -> Int {
  if @is_dated and @slots.all.get(line.owner) is some(slot) { slot.department } else { line.owner }
}

pub spec fn Ledger.month_of(self, line: Line) -> Month? {
  if @is_dated { @slots.all.get(line.owner)?.month } else { none }
}

spec fn magnitude(cents: Int) -> Int { max(cents, -cents) }

spec fn gross_in(lines: [Line]) -> Int { lines.sum(line => magnitude(line.cents)) }

// Whichever of a budget's lines a crossing or a running sum takes in, their total fits in an Int.
pub proof fn no_total_overflows(parts: [Ledger], is_taken: fn(Line) -> Bool) {
  require gross_in(kept_in(parts)) <= Int.max_value()

  spec total = kept_in(parts).sum(line => if is_taken(line) { line.cents } else { 0 })
  claim -Int.max_value() <= total <= Int.max_value()

  prove -gross_in(kept_in(parts)) <= total <= gross_in(kept_in(parts))
}

pub type Refusal = blank_name(Tree) | too_much_money

pub fn Ledger.new(is_dated: Bool = false) -> Ledger {
  claim result.kept().size == 0 and result.is_dated == is_dated

  Ledger { is_dated }
}

pub fn Ledger.add(
  edit self,
  department_path: Str,
  purpose_path: Str,
  amount: Money,
  month: Month? = none,
) {
  require (month is not none) == @is_dated
  claim if succeeds { @gross_cents == old @gross_cents + magnitude(amount.units) }
  claim (fails :too_much_money) == (old @gross_cents + magnitude(amount.units) > Int.max_value())

  // It adds just this line, or nothing.
  claim @extends(old self, Int(succeeds))
  claim if succeeds {
    line = @kept()[@kept().size - 1]
    unquoted(@departments.written[@department_of(line)]) == department_path.bytes
      and unquoted(@purposes.written[line.purpose]) == purpose_path.bytes
      and line.cents == amount.units
      and @month_of(line) == month
  }

  cents = amount.units
  gross_cents = Int.of(@gross_cents + i128(cents).abs()) else fail Refusal.too_much_money
  department =
    @departments.number_text(department_path, is_path) else fail Refusal.blank_name(:department)
  purpose = @purposes.number_text(purpose_path, is_path) else fail Refusal.blank_name(:purpose)
  owner = if month is some(dated) {
    @slots.number(Slot { month: dated, department })
  } else {
    department
  }

  @lines.extend([owner], [purpose], [cents])
  @gross_cents = gross_cents
  @pack_if_full()
}

// Whether this has all the lines that it had before, with the same paths and months, and then
// `count` more.
pub spec fn Ledger.extends(self, before: Ledger, count: Int) -> Bool {
  before.kept().is_prefix_of(@kept())
    and @kept().size == before.kept().size + count
    and before.departments.written.is_prefix_of(@departments.written)
    and before.purposes.written.is_prefix_of(@purposes.written)
    and before.slots.all.is_prefix_of(@slots.all)
    and before.is_dated == @is_dated
}

// Adds a budget's rows. If one would be refused, this adds no lines and returns false.
pub fn Ledger.add_stretch(edit self, stretch: Stretch) -> Bool {
  // It adds a line for each row, with that row's paths, amount and month, or nothing.
  claim @extends(old self, if result { stretch.cells(columns.amount).size } else { 0 })
  claim if result {
    every row in 0..stretch.cells(columns.amount).size {
      line = @kept()[(old self).kept().size + row]
      @departments.spells(
        @department_of(line),
        stretch.cells(columns.department)[row].within(stretch.window),
      )
        and @purposes.spells(
          line.purpose,
          stretch.cells(columns.purpose)[row].within(stretch.window),
        )
        and money.is_read_as(stretch.cells(columns.amount)[row].within(stretch.window), line.cents)
        and if @is_dated {
          @month_of(line) is some(month)
            and period.is_read_as(stretch.cells(columns.date)[row].within(stretch.window), month)
        }
    }
  }

  window = stretch.window
  departments =
    @departments.number_all(window, stretch.cells(columns.department), is_path) else return false
  purposes = @purposes.number_all(window, stretch.cells(columns.purpose), is_path) else return false
  cents = money.parse_all(window, stretch.cells(columns.amount)) else return false
  gross_cents = Int.of(@gross_cents + gross_of(cents)) else return false
  owners = if @is_dated {
    months = period.months_of(window, stretch.cells(columns.date)) else return false
    @slots.number_all(months, departments)
  } else {
    take departments
  }

  @gross_cents = gross_cents
  spec added = run.lines_from(owners, purposes, cents)
  prove gross_in(added) == cents.sum(amount => magnitude(amount))
  @lines.extend(owners, purposes, cents)
  prove @kept() == (old self).kept() + added
  @pack_if_full()
  true
}

// A run has a count for each purpose, so it waits until it has at least as many lines.
fn Ledger.pack_if_full(edit self) {
  claim @kept() == (old self).kept()

  if @lines.size() >= max(least_run_size, @purposes.size()) { @pack() }
}

// Moves the latest lines into a run.
pub fn Ledger.pack(edit self) {
  claim @kept() == (old self).kept() and lines_in(@runs) == @kept()
  claim @departments.written == old @departments.written
    and @purposes.written == old @purposes.written

  owner_count = if @is_dated { @slots.all.size } else { @departments.size() }
  @runs.push(Run(@lines, u32(owner_count), @purposes.size()))
  @lines.clear()
}

pub fn Ledger.into_runs(take self) -> List<Run> { take @runs }

// Whether the parts of a budget are still within `add`'s limit when they're taken together.
pub fn fit_together(parts: [Ledger]) -> Bool {
  claim result == (gross_in(kept_in(parts)) <= Int.max_value())

  proof gross_adds_up(parts)
  parts.sum(part => i128(part.gross_cents)) <= Int.max_value()
}

// Adds up the amounts without their signs. Their halves are added apart, which vectors can do.
simd fn gross_of(amounts: [Int]) -> i128 {
  require amounts.size <= 1 << 30
  claim result == amounts.sum(cents => magnitude(cents))

  var high = 0, low = 0
  for cents in amounts {
    size = cents.abs()
    (high, low) = (high + (size >> 32), low + (size & 0xffff_ffff))
  }

  i128(high) * (1 << 32) + low
}

proof fn gross_adds_up(parts: [Ledger]) {
  claim gross_in(kept_in(parts)) == parts.sum(part => part.gross_cents)
}
