// Why gathering a purpose finds each of its lines once, in whichever parts and runs they are.

part of indexer

spec fn is_packed(ledger: Ledger, before: Ledger) -> Bool {
  lines_in(ledger.runs) == before.kept()
    and ledger.kept() == before.kept()
    and ledger.departments.written == before.departments.written
    and ledger.purposes.written == before.purposes.written
}

spec fn numbered_from(
  ledgers: [Ledger],
  position_of: [List<Position>],
  purpose_of: [List<Branch>],
) -> List<Numbered> {
  range_list(0, ledgers.size).map(number => Numbered {
    lines: if ledgers.get(number) is some(ledger) { lines_in(ledger.runs) } else { [] },
    position_of: position_of.get(number) else [],
    purpose_of: purpose_of.get(number) else [],
  })
}

spec fn are_parts(parts: [PlacedRuns], numbered: [Numbered]) -> Bool {
  parts.size <= numbered.size and every number, part in parts {
    lines_in(part.runs) == numbered[number].lines
      and part.position_of == numbered[number].position_of
  }
}

spec fn are_counted(counts: [Size], points: [Point]) -> Bool {
  every point in points { 0 <= point.value < counts.size and counts[point.value] > 0 }
}

proof fn one_more_part(numbered: [Numbered], number: Int) {
  require 0 <= number < numbered.size

  spec part = numbered[number]
  claim points_in(numbered[..number + 1])
    == points_in(numbered[..number]) + part.lines.map(line => part.point(line))
}

// What a line adds to the sum before a position.
spec fn share_of(line: Line, position_of: [Position], end: Int, measure: Measure) -> Int {
  if (position_of.get(line.owner) else 0) >= end { return 0 }
  if measure is :count { 1 } else { line.cents }
}

spec fn lines_sum(lines: [Line], position_of: [Position], end: Int, measure: Measure) -> Int {
  lines.sum(line => share_of(line, position_of, end, measure))
}

spec fn listed_sum(
  listed: [(Size, Spelling)],
  numbered: [Numbered],
  end: Int,
  measure: Measure,
) -> Int {
  decreases listed.size

  (number, spelling) = listed.last() else return 0
  earlier = listed_sum(listed[..listed.size - 1], numbered, end, measure)
  part = numbered.get(number) else return earlier
  earlier + lines_sum(with_purpose(part.lines, spelling), part.position_of, end, measure)
}

// Adds up a purpose's lines among those that have a part's first few spellings.
spec fn Numbered.sum(self, few: Int, purpose: Int, end: Int, measure: Measure) -> Int {
  @lines.sum(line => if line.purpose < few and @point(line).value == purpose {
    share_of(line, @position_of, end, measure)
  } else {
    0
  })
}

// Whether the lists cover the parts before this one, and its first few spellings.
spec fn are_listed(
  spellings: [List<(Size, Spelling)>],
  numbered: [Numbered],
  number: Int,
  few: Int,
) -> Bool {
  0 <= number <= numbered.size and every purpose, listed in spellings {
    every end: Size {
      every measure: Measure {
        listed_sum(listed, numbered, end, measure)
          == scan_before(points_in(numbered[..number]), end, purpose, purpose + 1, measure)
            + if few > 0 and number < numbered.size {
              numbered[number].sum(few, purpose, end, measure)
            } else {
              0
            }
      }
    }
  }
}

proof fn one_more_spelling(
  part: Numbered,
  spelling: Int,
  purpose: Int,
  end: Int,
  measure: Measure,
) {
  require 0 <= spelling < part.purpose_of.size
  claim part.sum(0, purpose, end, measure) == 0
  claim part.sum(spelling + 1, purpose, end, measure)
    == part.sum(spelling, purpose, end, measure)
      + if part.purpose_of[spelling] == purpose {
        lines_sum(with_purpose(part.lines, spelling), part.position_of, end, measure)
      } else {
        0
      }
}

proof fn spelling_is_listed(
  before: [List<(Size, Spelling)>],
  after: [List<(Size, Spelling)>],
  numbered: [Numbered],
  number: Size,
  spelling: Spelling,
) {
  require are_listed(before, numbered, number, spelling),
    number < numbered.size,
    spelling < numbered[number].purpose_of.size
  require after.size == before.size,
    every purpose, listed in before {
      after[purpose]
        == if purpose == numbered[number].purpose_of[spelling] {
          listed + [(number, spelling)]
        } else {
          listed
        }
    }

  claim are_listed(after, numbered, number, Int(spelling) + 1)

  prove every purpose, listed in after {
    every end: Size {
      every measure: Measure {
        listed_sum(listed, numbered, end, measure)
          == scan_before(points_in(numbered[..number]), end, purpose, purpose + 1, measure)
            + numbered[number].sum(Int(spelling) + 1, purpose, end, measure)
      }
    }
  } by {
    one_more_spelling(numbered[number], spelling, purpose, end, measure)
  }
}

proof fn all_spellings(part: Numbered, purpose: Int, end: Int, measure: Measure) {
  require every line in part.lines { line.purpose < part.purpose_of.size }
  claim part.sum(0, purpose, end, measure) == 0
  claim part.sum(part.purpose_of.size, purpose, end, measure)
    == scan_before(part.lines.map(line => part.point(line)), end, purpose, purpose + 1, measure)
}

proof fn part_is_listed(spellings: [List<(Size, Spelling)>], numbered: [Numbered], number: Size) {
  require number < numbered.size,
    are_listed(spellings, numbered, number, numbered[number].purpose_of.size)
  require every line in numbered[number].lines { line.purpose < numbered[number].purpose_of.size }
  claim are_listed(spellings, numbered, number + 1, 0)

  prove every purpose, listed in spellings {
    every end: Size {
      every measure: Measure {
        listed_sum(listed, numbered, end, measure)
          == scan_before(points_in(numbered[..number + 1]), end, purpose, purpose + 1, measure)
      }
    }
  } by {
    all_spellings(numbered[number], purpose, end, measure)
  }
}

// Adds up those of a batch's first few lines that are before a position.
spec fn Batch.sum(self, few: Int, end: Int, measure: Measure) -> Int {
  decreases few

  position = @positions.get(few - 1) else return 0
  @sum(few - 1, end, measure)
    + if position >= end { 0 } else if measure is :count { 1 } else { @cents.get(few - 1) else 0 }
}

spec fn Batch.sum_with(self, merger: Merger, end: Int, measure: Measure) -> Int {
  merger.before(end, measure) + @sum(@size, end, measure)
}

spec fn Batch.tallies(self, few: Int) -> List<Tally> {
  range_list(0, few).map(at => Tally { count: 1, weight: @cents.get(at) else 0 })
}

proof fn batch_is_sparse(batch: Batch, few: Int, end: Int, measure: Measure) {
  require 0 <= few <= batch.size
  claim wavelet_tree.sparse_sum(batch.positions[..batch.size], batch.tallies(few), end, measure)
    == batch.sum(few, end, measure)
  decreases few

  if few > 0 { batch_is_sparse(batch, few - 1, end, measure) }
}

proof fn group_is_added(
  before: Batch,
  after: Batch,
  lines: [Line],
  position_of: [Position],
  few: Int,
  end: Int,
  measure: Measure,
) {
  require 0 <= few <= lines.size, after.size == before.size + lines.size
  require every at in 0..before.size {
    after.positions[at] == before.positions[at] and after.cents[at] == before.cents[at]
  }

  require every at, line in lines {
    position_of.get(line.owner) == after.positions[before.size + at]
      and after.cents[before.size + at] == line.cents
  }

  claim after.sum(before.size + few, end, measure)
    == before.sum(before.size, end, measure) + lines_sum(lines[..few], position_of, end, measure)
  decreases few

  if few > 0 {
    group_is_added(before, after, lines, position_of, few - 1, end, measure)
  }
}

// Whether the leaves are, in order, all of the purposes before `end` that have lines.
spec fn are_nonzero(leaves: [Leaf], counts: [Size], end: Int) -> Bool {
  are_zero(counts, 0, if leaves.first() is some(first) { first.value } else { end })
    and (every at in 1..leaves.size {
      are_zero(counts, Int(leaves[at - 1].value) + 1, leaves[at].value)
    })
    and if leaves.last() is some(last) { are_zero(counts, Int(last.value) + 1, end) }
}

spec fn are_zero(counts: [Size], low: Int, high: Int) -> Bool {
  low <= high and every at, count in counts {
    if low <= at < high { count == 0 }
  }
}

proof fn leaves_have_points(leaves: [Leaf], counts: [Size], points: [Point]) {
  require are_nonzero(leaves, counts, counts.size), are_counted(counts, points)
  claim wavelet_tree.are_leaves_of(leaves, points)
}

// Whether each position is that of its slot, given the branch that each spelling names.
spec fn are_slots(
  positions: [Position],
  dates: Calendar,
  slots: [Slot],
  branches: [Branch],
) -> Bool {
  positions.size == slots.size and every at, slot in slots {
    dates.slots.get(positions[at]) is some(found)
      and found.month == slot.month
      and branches.get(slot.department) == found.department
  }
}

proof fn points_have_departments(budget: Budget, numbered: [Numbered], parts: [Ledger]) {
  require numbered.size == parts.size,
    every at, part in parts {
      numbered[at].lines == part.kept() and are_placed(numbered[at].position_of, budget, part)
    }

  claim every point in points_in(numbered) {
    0 <= budget.department_of(point) < budget.departments.count()
  }

  prove every part in numbered {
    every line in part.lines {
      0 <= budget.department_of(part.point(line)) < budget.departments.count()
    }
  }
}
