import ./fixtures { everything }
import ./money { Money }

// Returns the cents of each part that's shown, and of the remainder.
fn explained(cents: [Int], top: Count = 5, cover: Percent = 80) -> (List<Int>, Int) {
  parts = cents.map(each => Part {
    crossing: everything,
    total: Total { amount: Money.units(each), lines: 1 },
  })

  found = explain(parts, Goal { top, cover })
  (found.shown.map(part => part.total.amount.units), found.remainder.amount.units)
}

test "an explanation stops as soon as its goal is met" {
  expect explained([20, 80]) == ([80], 20)
  expect explained([10, 79, 11]) == ([79, 11], 10)
  expect explained([10, 79, 11], top: 1) == ([79], 21)
  expect explained([1, 0, 1000], cover: 100) == ([1000, 1], 0)
}

test "a large refund is shown, even if the total is zero" {
  expect explained([5, -90, 5]) == ([-90], 10)
  expect explained([-50, 1, 50, -1]) == ([-50, 50], 0)
}

test "ties keep their order" { expect explained([7, -7, 7], top: 2) == ([7, -7], 7) }

test "there may be nothing to explain" {
  expect explained([]) == ([], 0)
  expect explained([0, 0]) == ([], 0)
}

test "the largest budget doesn't overflow" {
  expect explained([-1, Int.max_value() - 1]) == ([Int.max_value() - 1], -1)
}
