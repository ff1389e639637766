import random
import ./fixtures { everything, index_of }
import ./ledger { Ledger }
import ./model { BudgetLine, path_of }
import ./money { Money }
import ./outline { Branch }
import ./period { Month, Period }
import ./split_choice { few_purposes }

fn index_of_lines(lines: [BudgetLine]) -> Index {
  var ledger = Ledger()
  for line in lines {
    ledger.add(path_of(line.department), path_of(line.purpose), Money.units(line.cents))
  }

  index_of([ledger])
}

// Each scope comes with the model's name for it.
fn all_scopes(within: Outline) -> List<(Scope, Text)> {
  var scopes = List<(Scope, Text)>()
  for number in 0..within.size() {
    branch = Branch(number)
    scopes.push((:whole(branch), within.path(branch)))
    scopes.push((:own_lines(branch), "{within.path(branch)} (own lines)"))
  }

  scopes
}

test "every crossing's total agrees with a scan" (lines: List<BudgetLine>) {
  index = index_of_lines(lines)
  for (department, department_label) in all_scopes(index.departments) {
    for (purpose, purpose_label) in all_scopes(index.purposes) {
      total = index.total(Crossing { department, purpose })
      expect (total.amount.units, total.lines) == model.scan(lines, department_label, purpose_label)
    }
  }
}

test "a branch equals its own lines plus its children" (lines: List<BudgetLine>, tree: Tree) {
  index = index_of_lines(lines)
  for (department, _) in all_scopes(index.departments) {
    for (purpose, _) in all_scopes(index.purposes) {
      crossing = Crossing { department, purpose }
      parts = index.split(crossing, tree)
      expect parts.sum(part => part.total.amount) == index.total(crossing).amount
      expect parts.sum(part => part.total.lines) == index.total(crossing).lines
    }
  }
}

test "a split keeps a child whose lines cancel, and leaves out one that has none" {
  var ledger = Ledger()
  ledger.add("Fire", "Fuel", 10)
  ledger.add("Fire", "Fuel", -10)
  ledger.add("Parks", "Seeds", 3)
  fuel = Crossing { department: :whole(outline.root), purpose: :whole(1) }
  expect index_of([ledger]).split(fuel, :department)
    == [Part { crossing: Crossing { ..fuel, department: :whole(1) }, total: Total { lines: 2 } }]
}

test "a budget is refused one cent before any total could overflow" {
  var ledger = Ledger()
  sign = each(1, -1)
  ledger.add("a", "x", Money.units(sign * (Int.max_value() - 1)))
  ledger.add("b", "y", Money.units(sign))
  expect ledger.add("c", "z", Money.units(each(1, -1, Int.min_value()))) fails :too_much_money
  expect index_of([ledger]).total(everything).amount.units == sign * Int.max_value()
}

test "a split of very many purposes skips only those with no lines" {
  var ledger = Ledger(), expected = List<Int>()
  spacing = each(1, 37, 299)
  for n in 0..3 * few_purposes {
    ledger.add("all", "{n.zero_pad(3)}/under", 0.01)
    if n % spacing == 0 or n == 3 * few_purposes - 1 {
      ledger.add("some", "{n.zero_pad(3)}{if n % 2 == 0 { "/under" } else { "" }}", Money.units(n))
      expected.push(n)
    }
  }

  index = index_of([ledger])
  expect index.split(index.find("some", "/"), :purpose).map(part => part.total.amount.units)
    == expected
}

test "a comparison of very many purposes keeps those with lines in either period" {
  var ledger = Ledger(is_dated: true)
  for n in 0..3 * few_purposes {
    date = match n {
      5 => "2024-06"
      700 => "2025-06"
      else => "2023-06"
    }

    ledger.add("a", n.zero_pad(3), Money.units(n), period.month_of(date))
  }

  var index = index_of([ledger])
  index.keep_to(Periods { during: Period.read("2025"), against: Period.read("2024") })
  expect index.split(everything, :purpose).map(part => part.total.change().units) == [-5, 700]
}

// Two trees of wide branches, with lines at every level. Most branches have lines in few months.
fn scattered_lines(seed: u64) -> List<(Text, Text, Int, Month)> {
  var rng = random.new(seed)
  widths = [1 + rng.below(100), 1 + rng.below(100)]
  List.filled_by(rng.below(400), _ => {
    paths = widths.map(width => {
      names = [rng.below(2), rng.below(width), rng.below(3)].map(name => name.text())
      if rng.below(20) == 0 { "/" } else { names[..[1, 2, 2, 2, 3][rng.below(5)]].join("/") }
    })

    (paths[0], paths[1], rng.below(2001) - 1000, Month(12 * 2020 + rng.below(72)))
  })
}

fn is_within(path: Str, scope: Scope, within: Outline) -> Bool {
  match scope {
    :own_lines(branch) => path == within.path(branch)
    :whole(branch) => branch == outline.root or "{path}/".starts_with("{within.path(branch)}/")
  }
}

test "a dated split of wide trees has just the parts that a scan finds" (seed: u64, tree: Tree) {
  lines = scattered_lines(seed) + [("0", "0", 1, Month(12 * 2020)), ("1", "1", 1, Month(12 * 2026))]
  var ledger = Ledger(is_dated: true)
  for (department, purpose, cents, month) in lines {
    ledger.add(department, purpose, Money.units(cents), month)
  }

  var index = index_of([ledger])
  for periods in [
    Periods {},
    Periods { during: Period.read("2021-03") },
    Periods { during: Period.read("2020-02..2022"), against: Period.read("2023-06..2025") },
  ] {
    index.keep_to(periods)
    for (department, purpose) in [("/", "/"), ("0", "/"), ("/", "1"), ("1", "0")] {
      crossing = index.find(department, purpose)
      parts = crossing.scope(tree).parts(index.outline(tree)).map(scope => {
        part = crossing.narrowed(tree, scope)
        Part { crossing: part, total: scanned_total(lines, index, part) }
      })

      expect index.split(crossing, tree) == parts.filter(part => part.total.all_lines() > 0)
    }

    // The departments of `totals` come in any order, and one may be under another.
    scopes = all_scopes(index.departments).reversed().map(((scope, _)) => scope)
    purpose = index.find("/", "0").purpose
    totals = index.totals(purpose, scopes)
    for at, department in scopes {
      expect totals.at(at) == index.total(Crossing { department, purpose })
    }
  }
}

fn scanned_total(lines: [(Text, Text, Int, Month)], index: Index, crossing: Crossing) -> Total {
  var during = Tally {}, against = Tally {}
  for (department, purpose, cents, month) in lines {
    if not is_within(department, crossing.department, index.departments)
        or not is_within(purpose, crossing.purpose, index.purposes) {
      continue
    }

    line = Tally { count: 1, weight: cents }
    if is_in(month, index.periods.months()) { during = during.plus(line) }
    if index.periods.against is some(other) and is_in(month, other.months) {
      against = against.plus(line)
    }
  }

  Total.from_tally(during, against)
}

fn is_in(month: Month, months: Span) -> Bool { months.start <= month < months.end }
