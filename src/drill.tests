import ./fixtures { everything, index_of }
import ./ledger { Ledger }
import ./money { Money }

// Returns the top rows of a drill-down that's free to choose its tree.
fn top_rows(lines: [(Str, Str, Money)], top: Count = 5) -> List<Text> {
  var ledger = Ledger()
  for (department, purpose, amount) in lines { ledger.add(department, purpose, amount) }
  index = index_of([ledger])
  plan = Plan { goal: Goal { top, cover: 80 }, depth: 1, tree: none }
  drill(index, everything, plan).map(row => match row.subject {
    :remainder(count) => "{count} more = {row.total.amount}"
    :part(crossing) => match crossing.scope(row.tree) {
      :whole(branch) => index.outline(row.tree).path(branch)
      :own_lines(branch) => "{index.outline(row.tree).path(branch)} itself"
    }
  })
}

test "the tree that needs fewer branches is chosen" {
  expect top_rows([("a", "x", 45), ("b", "x", 45), ("c", "y", 10)]) == ["x", "1 more = 10.00"]
}

test "if both trees need as many branches, the one that explains more wins, then departments" {
  expect top_rows([("a", "x", 30), ("b", "x", 30), ("c", "y", 40)], top: 1)
    == ["x", "1 more = 40.00"]
  expect top_rows([("a", "x", 50), ("b", "y", 50)]) == ["a", "b"]
}

test "a child that has every line is passed over" {
  expect top_rows([("a/b/c", "x", 60), ("a/b", "x", 40)]) == ["a/b/c", "a/b itself"]
  expect top_rows([("a/b/c", "/", 60)]) == ["a/b/c"]
}

test "a transfer is shown along the tree where it doesn't cancel" {
  expect top_rows([("a", "x", 50), ("b", "x", -50), ("a", "y", 0)]) == ["a", "b"]
}

test "what's left out has a row, even if it cancels" {
  expect top_rows([("a", "x", 90), ("b", "x", 5), ("c", "x", -5)]) == ["a", "2 more = 0.00"]
  expect top_rows([("a", "x", 5), ("a", "x", -5)]) == ["1 more = 0.00"]
}

test "there are no rows if there's nothing further down" {
  expect top_rows([]).is_empty()
  expect top_rows([("/", "/", 1)]).is_empty()
}
