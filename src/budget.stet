// Turns the rows of a budget in CSV into the lines of a ledger.

import ./ledger { Ledger }
import ./money
import ./period { Month }
import ./rows { unquoted }
import ./sheet { Sheet, Stretch }

// Takes the name of the column of dates, if the budget is dated.
pub fn columns(date: Text? = none) -> List<Text> {
  var names: List<Text> = ["department", "purpose", sheet.amount_heading]
  if date is some(name) { names.push(name) }
  names
}

pub fn add_stretch(edit ledger: Ledger, stretch: Stretch) -> Bool {
  // Rows that aren't taken here are read again, so a wrong answer would drop them or double them.
  claim ledger.extends(old ledger, if result { stretch.cells(2).size } else { 0 })

  ledger.add_stretch(stretch)
}

pub fn add_row(edit ledger: Ledger, sheet: Sheet) {
  // A row is refused, or else becomes one line with its paths, its amount and its month.
  claim ledger.extends(old ledger, Int(succeeds))
  claim if succeeds {
    line = ledger.kept()[ledger.kept().size - 1]
    unquoted(ledger.departments.written[ledger.department_of(line)]) == sheet.cell(0).bytes
      and unquoted(ledger.purposes.written[line.purpose]) == sheet.cell(1).bytes
      and money.parse(sheet.cell(2))?.units == line.cents
      and if ledger.is_dated { period.month_of(sheet.cell(3)) == ledger.month_of(line) }
  }

  (department, purpose, written) = (sheet.cell(0), sheet.cell(1), sheet.cell(2))
  amount = money.parse(written) else fail sheet.bad_line(:bad_amount(written))
  month: Month? = if ledger.is_dated {
    period.month_of(sheet.cell(3)) else fail sheet.bad_line(:bad_date(sheet.cell(3)))
  } else {
    none
  }

  ledger.add(department, purpose, amount, month) catch refusal {
    fail sheet.bad_line(match refusal {
      :blank_name(tree) => :blank_name(tree)
      :too_much_money => :too_much_money
    })
  }
}
