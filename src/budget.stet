// Turns the rows of a budget in CSV into the lines of a ledger.

import ./columns
import ./ledger { Ledger }
import ./money
import ./period { Month }
import ./rows { unquoted }
import ./sheet { Sheet, Stretch }

pub fn add_stretch(edit ledger: Ledger, stretch: Stretch) -> Bool {
  // Rows that aren't taken here are read again, so a wrong answer would drop them or double them.
  claim ledger.extends(old ledger, if result { stretch.cells(columns.amount).size } else { 0 })

  ledger.add_stretch(stretch)
}

pub fn add_row(edit ledger: Ledger, sheet: Sheet) {
  // A row is refused, or else becomes one line with its paths, its amount and its month.
  claim ledger.extends(old ledger, Int(succeeds))
  claim if succeeds {
    line = ledger.kept()[ledger.kept().size - 1]
    unquoted(ledger.departments.written[ledger.department_of(line)])
        == sheet.cell(columns.department).bytes
      and unquoted(ledger.purposes.written[line.purpose]) == sheet.cell(columns.purpose).bytes
      and money.parse(sheet.cell(columns.amount))?.units == line.cents
      and if ledger.is_dated {
        period.month_of(sheet.cell(columns.date)) == ledger.month_of(line)
      }
  }

  (department, purpose) = (sheet.cell(columns.department), sheet.cell(columns.purpose))
  written = sheet.cell(columns.amount)
  amount = money.parse(written) else fail sheet.bad_line(:bad_amount(written))
  month: Month? = if ledger.is_dated {
    date = sheet.cell(columns.date)
    period.month_of(date) else fail sheet.bad_line(:bad_date(date))
  } else {
    none
  }

  ledger.add(department, purpose, amount, month) catch refusal {
    fail sheet.bad_line(match refusal {
      :blank_name(tree) => :blank_name(tree)
      :too_much_money => :too_much_money
    })
  }
}
