// Turns the rows of a budget in CSV into the lines of a ledger.

import ./ledger { Ledger }
import ./money
import ./rows { unquoted }
import ./sheet { Sheet, Stretch }

pub const columns: List<Text> = ["department", "purpose", "amount"]

pub fn add_stretch(edit ledger: Ledger, stretch: Stretch) -> Bool {
  // Rows that aren't taken here are read again, so a wrong answer would drop them or double them.
  claim ledger.extends(old ledger, if result { stretch.cells(2).size } else { 0 })

  ledger.add_stretch(stretch)
}

pub fn add_row(edit ledger: Ledger, sheet: Sheet) {
  // A row is refused, or else becomes one line with its paths and its amount.
  claim ledger.extends(old ledger, Int(succeeds))
  claim if succeeds {
    line = ledger.kept()[ledger.kept().size - 1]
    unquoted(ledger.departments.written[line.department]) == sheet.cell(0).bytes
      and unquoted(ledger.purposes.written[line.purpose]) == sheet.cell(1).bytes
      and money.parse(sheet.cell(2))?.units == line.cents
  }

  (department, purpose, written) = (sheet.cell(0), sheet.cell(1), sheet.cell(2))
  amount = money.parse(written) else fail sheet.bad_line(:bad_amount(written))
  ledger.add(department, purpose, amount) catch refusal {
    fail sheet.bad_line(match refusal {
      :blank_name(tree) => :blank_name(tree)
      :too_much_money => :too_much_money
    })
  }
}
