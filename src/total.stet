// The answers that an index gives: what some lines come to, in one period or in each of two.

import ./crossing { Crossing }
import ./money { Money }
import ./period { Month, Periods }
import ./tally { Span, Tally }

// The last two are zero unless periods are compared.
pub data Total {
  amount: Money = 0,
  lines: Int = 0,
  against_amount: Money = 0,
  against_lines: Int = 0,
}

// Claims say the same of each number in a total.
pub spec type Figure = amount | lines | against_amount | against_lines

pub spec fn Total.of(self, figure: Figure) -> Int {
  match figure {
    :amount => @amount.units
    :lines => @lines
    :against_amount => @against_amount.units
    :against_lines => @against_lines
  }
}

pub fn Total.from_tally(during: Tally, against: Tally = Tally {}) -> Total {
  Total {
    amount: Money.units(during.weight),
    lines: during.count,
    against_amount: Money.units(against.weight),
    against_lines: against.count,
  }
}

// No line is in both periods, so this is within the limit on a budget's amounts.
pub fn Total.change(self) -> Money {
  claim result.units == @of(:amount) - @of(:against_amount)

  @amount - @against_amount
}

pub fn Total.all_lines(self) -> Int {
  claim result == @of(:lines) + @of(:against_lines)

  @lines + @against_lines
}

// A list of totals. There may be millions, so `against` is empty unless periods are compared.
pub type Totals { during: List<Tally> = [], against: List<Tally> = [] }

pub fn Totals.new() -> Totals {
  claim result.size() == 0

  Totals {}
}

// Calls `add_up` with the months during, and in a comparison, again with the months against.
pub inline fn Totals.for_periods<E>(
  periods: Periods,
  add_up: fn(Span) -> List<Tally> fails E,
) -> Totals {
  during = add_up(periods.months())
  other = periods.against else return Totals { during }
  Totals { during, against: add_up(other.months) }
}

pub spec fn Totals.size(self) -> Int { @during.size }

pub inline fn Totals.at(self, position: Size) -> Total {
  require position < @during.size
  claim never panics

  Total.from_tally(@during[position], @against.get(position) else Tally {})
}

// One part of a split along a tree.
pub data Part { crossing: Crossing, total: Total }

pub spec fn sum_in(parts: [Part], figure: Figure) -> Int {
  parts.sum(part => part.total.of(figure))
}

// One part of a split by month.
pub data Monthly { month: Month, total: Total }
