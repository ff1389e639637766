// Chooses the few parts of a total that explain most of it.

import ./total { Figure, Part, Total, sum_in }

pub type Count = Int where it >= 1
pub type Percent = Int where 1 <= it <= 100

// Parts are shown until they cover this share of the weight, or there are `top` of them.
pub data Goal { top: Count, cover: Percent }

// `remainder` is the total of the parts that are left out. Other modules can't make or change one
// of these, so what `explain` claims holds of any that they have.
pub type Explanation {
  pub readonly shown: List<Part>,
  pub readonly left_out: List<Part>,
  pub readonly remainder: Total,
}

pub fn explain(parts: [Part], goal: Goal) -> Explanation {
  // Every part is either shown or left out, and not a cent or a line goes missing.
  claim is_permutation(result.shown + result.left_out, parts)
  claim every figure: Figure {
    sum_in(result.shown, figure) + result.remainder.of(figure) == sum_in(parts, figure)
  }

  claim result.left_out.size > 0 or result.remainder == Total {}

  // A large payment, refund or change is never hidden behind a smaller one.
  claim every shown in result.shown {
    every hidden in result.left_out { magnitude(hidden) <= magnitude(shown) }
  }

  // It shows enough to meet the goal, and no more.
  claim result.shown.size <= goal.top
  claim result.shown.size == goal.top or covers(result.shown, parts, goal.cover)
  claim every fewer in 0..result.shown.size { not covers(result.shown[..fewer], parts, goal.cover) }

  ranked = parts.sorted_by(part => -weight(part))
  whole = total_weight(ranked)
  prove whole == parts.sum(part => magnitude(part)) by {
    permutation_sum(ranked, parts, part => magnitude(part))
  }

  needed = i128(whole) * goal.cover
  var count = 0, covered = 0
  while count < min(ranked.size, goal.top) and i128(covered) * 100 < needed {
    invariant covered == ranked[..count].sum(part => magnitude(part))
    invariant every fewer in 0..count { not covers(ranked[..fewer], parts, goal.cover) }

    covered += weight(ranked[count])
    count += 1
  }

  prove count == goal.top or covers(ranked[..count], parts, goal.cover) by {
    sum_bounds(ranked, part => magnitude(part), 0, 1 << 63)
    prove whole * goal.cover <= whole * 100
  }

  prove every fewer in 0..count { ranked[..count][..fewer] == ranked[..fewer] }
  left_out = ranked[count..]
  remainder = sum_of(left_out)
  prove every figure: Figure {
    sum_in(ranked[..count], figure) + remainder.of(figure) == sum_in(parts, figure)
  } by {
    sum_join(ranked[..count], left_out, part => part.total.of(figure))
    prove ranked[..count] + left_out == ranked
    permutation_sum(ranked, parts, part => part.total.of(figure))
  }

  Explanation { shown: ranked[..count], left_out, remainder }
}

fn sum_of(parts: [Part]) -> Total {
  claim every figure: Figure { result.of(figure) == sum_in(parts, figure) }

  Total {
    amount: parts.sum(part => part.total.amount),
    lines: parts.sum(part => part.total.lines),
    against_amount: parts.sum(part => part.total.against_amount),
    against_lines: parts.sum(part => part.total.against_lines),
  }
}

pub fn total_weight(parts: [Part]) -> Int { parts.sum(part => weight(part)) }

// A refund explains as much as a payment of the same size, and a cut as much as a rise. With
// nothing to compare it with, a part's change is its amount.
fn weight(part: Part) -> Int { part.total.change().units.abs() }

spec fn magnitude(part: Part) -> Int {
  (amount, against) = (part.total.amount.units, part.total.against_amount.units)
  max(amount - against, against - amount)
}

spec fn covers(chosen: [Part], parts: [Part], percent: Int) -> Bool {
  100 * chosen.sum(part => magnitude(part)) >= percent * parts.sum(part => magnitude(part))
}
