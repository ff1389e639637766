// Refuses a period that an index can't be asked about.

import ./calendar { Calendar, Extent }
import ./period { Period }

pub type WrongDates = undated | no_lines | outside(Period, Extent)

pub WrongDates is Shown {
  fn text(self) -> Text {
    match self {
      :undated => "this index has no dates. Build it with --date"
      :no_lines => "this budget has no lines in any period"
      :outside(wanted, extent) => "{wanted} is outside this budget, which runs from {extent}"
    }
  }
}

// A period that's wholly before the budget or after it is probably a typo.
pub fn check_period(asked: Period?, calendar: Calendar?) {
  claim succeeds == is_answerable(asked, calendar)

  wanted = asked else return
  dates = calendar else fail WrongDates.undated
  extent = dates.extent() else fail WrongDates.no_lines
  if wanted.months.end <= extent.first or wanted.months.start > extent.last {
    fail WrongDates.outside(wanted, extent)
  }
}

// Whether there's no period, or the budget starts before it ends, and ends after it starts.
pub spec fn is_answerable(asked: Period?, calendar: Calendar?) -> Bool {
  wanted = asked else return true
  calendar is some(dates)
    and dates.slots.any(slot => slot.month < wanted.months.end)
    and dates.slots.any(slot => slot.month >= wanted.months.start)
}
