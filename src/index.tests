import ./index_file
import ./indexer
import ./ledger { Ledger }
import ./model { BudgetLine, path_of }

fn index_of(lines: [BudgetLine]) -> Index {
  var ledger = Ledger()
  for line in lines {
    ledger.add(path_of(line.department), path_of(line.purpose), Money.units(line.cents))
  }

  index_file.decode(indexer.build([ledger]).pieces.flatten())
}

// Each scope comes with the model's name for it.
fn all_scopes(within: Outline) -> List<(Scope, Text)> {
  var scopes = List<(Scope, Text)>()
  for number in 0..within.size() {
    branch = Branch(number)
    scopes.push((:whole(branch), within.path(branch)))
    scopes.push((:own_lines(branch), "{within.path(branch)} (own lines)"))
  }

  scopes
}

test "every crossing's total agrees with a scan" (lines: List<BudgetLine>) {
  index = index_of(lines)
  for (department, department_label) in all_scopes(index.departments) {
    for (purpose, purpose_label) in all_scopes(index.purposes) {
      total = index.total(Crossing { department, purpose })
      expect (total.amount.units, total.lines) == model.scan(lines, department_label, purpose_label)
    }
  }
}

test "a branch equals its own lines plus its children" (lines: List<BudgetLine>, tree: Tree) {
  index = index_of(lines)
  for (department, _) in all_scopes(index.departments) {
    for (purpose, _) in all_scopes(index.purposes) {
      crossing = Crossing { department, purpose }
      parts = index.split(crossing, tree)
      expect parts.sum(part => part.total.amount) == index.total(crossing).amount
      expect parts.sum(part => part.total.lines) == index.total(crossing).lines
    }
  }
}

test "a split keeps a child whose lines cancel, and leaves out one that has none" {
  var ledger = Ledger()
  ledger.add("Fire", "Fuel", 10)
  ledger.add("Fire", "Fuel", -10)
  ledger.add("Parks", "Seeds", 3)
  fuel = Crossing { department: :whole(outline.root), purpose: :whole(1) }
  expect index_file.decode(indexer.build([ledger]).pieces.flatten()).split(fuel, :department)
    == [Part { crossing: Crossing { ..fuel, department: :whole(1) }, total: Total { lines: 2 } }]
}

test "a budget is refused one cent before any total could overflow" {
  var ledger = Ledger()
  sign = each(1, -1)
  ledger.add("a", "x", Money.units(sign * (Int.max_value() - 1)))
  ledger.add("b", "y", Money.units(sign))
  expect ledger.add("c", "z", Money.units(each(1, -1, Int.min_value()))) fails :too_much_money
  expect index_file.decode(indexer.build([ledger]).pieces.flatten())
      .total(Crossing.everything()).amount.units
    == sign * Int.max_value()
}

test "a split of very many purposes skips only those with no lines" {
  var ledger = Ledger(), expected = List<Int>()
  spacing = each(1, 37, 299)
  for n in 0..3 * few_purposes {
    ledger.add("all", "{n.zero_pad(3)}/under", 0.01)
    if n % spacing == 0 or n == 3 * few_purposes - 1 {
      ledger.add("some", "{n.zero_pad(3)}{if n % 2 == 0 { "/under" } else { "" }}", Money.units(n))
      expected.push(n)
    }
  }

  index = index_file.decode(indexer.build([ledger]).pieces.flatten())
  expect index.split(index.find("some", "/"), :purpose).map(part => part.total.amount.units)
    == expected
}

test "a comparison of very many purposes keeps those with lines in either period" {
  var ledger = Ledger(is_dated: true)
  for n in 0..3 * few_purposes {
    date = match n {
      5 => "2024-06"
      700 => "2025-06"
      else => "2023-06"
    }

    ledger.add("a", n.zero_pad(3), Money.units(n), period.month_of(date))
  }

  var index = index_file.decode(indexer.build([ledger]).pieces.flatten())
  index.keep_to(Periods { during: Period.read("2025"), against: Period.read("2024") })
  expect index.split(Crossing.everything(), :purpose).map(part => part.total.change().units)
    == [-5, 700]
}
