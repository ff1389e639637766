import ./fixtures { everything, index_of }
import ./model { BudgetLine, DatedLine, path_of }
import ./money { Money }
import ./period

test "an index is the same however its lines were divided into parts and runs" (
  lines: List<(BudgetLine, u8)>,
) {
  var whole = Ledger(), parts = List.filled(3, Ledger())
  for (line, choice) in lines {
    (department, purpose) = (path_of(line.department), path_of(line.purpose))
    whole.add(department, purpose, Money.units(line.cents))
    edit part = parts[choice % 3]
    part.add(
      if choice % 2 == 0 { department } else { " {department}" },
      " ".repeat(choice % 2) + purpose,
      Money.units(line.cents),
    )
    if choice % 5 == 0 { part.pack() }
  }

  (from_parts, from_whole) = (build(parts), build([whole]))
  expect (from_parts.pieces, from_parts.total) == (from_whole.pieces, from_whole.total)
}

test "parts that each fit may be too much together" {
  var parts = List.filled(2, Ledger())
  parts[0].add("a", "x", Money.units(Int.max_value() - 1))
  parts[1].add("a", "x", -0.01)
  expect ledger.fit_together(parts)
  expect index_of(parts).total(everything).amount.units == Int.max_value() - 2
  parts[1].add("a", "x", 0.01)
  expect not ledger.fit_together(parts)
}

test "leaves part where their purposes do" {
  (purposes, _) = outline.from_paths(["a/b/c", "a/b/d", "a/e", "f/g"])
  expect leaves_of(purposes, [0, 1, 0, 1, 1, 1, 0, 1]).map(leaf => leaf.fork_depth)
    == [0, 2, 3, 2, 1]
}

test "a dated index is the same however its lines were divided" (lines: List<(DatedLine, u8)>) {
  var whole = Ledger(is_dated: true), parts = List.filled(3, Ledger(is_dated: true))
  for (dated, choice) in lines {
    (department, purpose) = (path_of(dated.line.department), path_of(dated.line.purpose))
    (amount, month) = (Money.units(dated.line.cents), period.month_of(dated.when.date))
    whole.add(department, purpose, amount, month)
    edit part = parts[choice % 3]
    part.add(" ".repeat(choice % 2) + department, purpose, amount, month)
    if choice % 5 == 0 { part.pack() }
  }

  expect build(parts).pieces == build([whole]).pieces
}
