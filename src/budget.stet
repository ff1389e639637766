// Turns a budget in CSV into an index.

import ./index { Builder, Index }
import ./money
import ./sheet { Sheet }

pub unique type Importer { sheet: Sheet, builder: Builder }

pub fn Importer.new() -> Importer {
  Importer { sheet: Sheet(["department", "purpose", "amount"]), builder: Builder() }
}

pub fn Importer.add_line(edit self, line: [u8]) {
  if not @sheet.add_line(line) { return }
  (department, purpose, written) = (@sheet.cell(0), @sheet.cell(1), @sheet.cell(2))
  amount = money.parse(written) else fail @sheet.bad_line(:bad_amount(written))
  @builder.add(department, purpose, amount) catch refusal {
    fail @sheet.bad_line(match refusal {
      :blank_name(tree) => :blank_name(tree)
      :too_much_money => :too_much_money
    })
  }
}

pub fn Importer.finish(take self) -> Index {
  @sheet.finish()
  (take @builder).finish()
}
