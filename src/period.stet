// Months, and the periods that an analyst asks about.

import cli
import time
import unicode
import ./rows { Cell }
import ./tally { Span }

// A month's number is twelve times its year, plus the months that came before it in that year.
pub type Month = u32 where 12 <= it < 12 * 10_000

pub const all_months = Span { start: 12, end: 12 * 10_000 }

// Returns the month of a date such as 2025-07-14 or 2025-07, which may have spaces around it.
pub fn month_of(cell: Str) -> Month? {
  date = unicode.trim(cell)
  if time.Date.parse(date) is some(day) { number_of(day.year_month()) } else { read_month(date) }
}

// Whether `month_of` gives this month for a cell.
pub spec fn is_read_as(cell: [u8], month: Month) -> Bool {
  every text: Text {
    if text.bytes == rows.unquoted(cell) and month_of(text) returns found { found == month }
  }
}

// Reads some cells of a stretch as months. Returns none if `month_of` would refuse one.
pub fn months_of(window: [u8], cells: [Cell]) -> List<Month>? {
  require window.size == rows.window_size
  claim if result is some(months) {
    months.size == cells.size
      and every row, cell in cells { is_read_as(cell.within(window), months[row]) }
  }

  var months = List<Month>()
  for cell in cells {
    months.push(try month_of(rows.cell_text(window[cell.start..][..cell.size])))
  }

  months
}

fn read_month(text: Str) -> Month? { number_of(try time.YearMonth.parse(text)) }

fn number_of(written: time.YearMonth) -> Month? { Month.of(12 * written.year + written.month - 1) }

pub fn month_text(month: Month) -> Text {
  "{(month / 12).zero_pad(4)}-{(month % 12 + 1).zero_pad(2)}"
}

// One month or more. Answers repeat it as it was typed.
pub type Period { pub readonly months: Span, typed: Text }
  claim @months.start < @months.end

pub Period is Shown {
  fn text(self) -> Text { @typed }
}

pub Period is FromText {
  misfit = "has to be a year, a month or EARLIER..LATER, such as 2025 or 2024-07..2025-06"

  fn read(text: Str) -> Period? {
    (from, to) = text.cut_text("..")
    (start, end) = ((try months_in(from)).start, (try months_in(to else from)).end)
    if start < end { Period { months: Span { start, end }, typed: text } } else { none }
  }
}

// Takes a year or a month.
fn months_in(text: Str) -> Span? {
  if read_month(text) is some(month) { return Span { start: month, end: month + 1 } }
  january = try read_month("{text}-01")
  Span { start: january, end: january + 12 }
}

fn Period.overlaps(self, months: Span) -> Bool {
  claim result == any month: Int { @months.has(month) and months.has(month) }

  latest_start = max(@months.start, months.start)
  prove if latest_start < min(@months.end, months.end) {
    @months.has(latest_start) and months.has(latest_start)
  }

  latest_start < min(@months.end, months.end)
}

// The lines that a question is about. With no period, every line counts.
pub data Periods {
  during: Period? = none,   // count only this period, such as 2025, 2025-07 or 2024-07..2025-06
  against: Period? = none,  // compare it with this period
}
  where against is none or during is not none, "--against needs --during",
    not share_a_month(during, against), "--during and --against can't share a month"

fn share_a_month(first: Period?, second: Period?) -> Bool {
  first is some(one) and second is some(other) and one.overlaps(other.months)
}

pub Periods is cli.Cli { during as "--during PERIOD", against as "--against PERIOD" }

pub fn Periods.is_comparison(self) -> Bool { @against is not none }

// The months of the lines that count toward an amount.
pub fn Periods.months(self) -> Span { @during?.months else all_months }
