# Notes

## Open questions
None.

## Rules that must always hold
1. A total is the sum of exactly the lines that are under both of its crossing's branches, and dated in
   its period if it has one, to the cent, refunds included.
2. Every table adds up as it's printed, in each column of money and in Lines, whether it's exact or in
   thousands. So a branch equals its own lines plus its children along either tree, a crossing equals its
   months, and what a drill-down shows, plus its remainder, equals the row that it explains. In a
   comparison, every row's change is its amount less its amount against.
3. A drill-down never leaves out a branch that's larger than one it shows beside it. That goes by their
   exact amounts without their signs, or in a comparison by their exact changes.
4. Every level of a drill-down follows the analyst's `--cover`, `--top` and `--by`.
5. A table in thousands has the same branches as the exact one, in the same order, with the same shares
   and lines. Each figure is the nearest thousand, with halves away from zero, unless the nearest ones
   would break rule 2. None is ever more than a thousand away from its exact amount.
6. A build counts every row of its budget exactly once, with none rounded, dropped or guessed at, or else it
   fails, and spoils neither the budget nor the last index. That holds whichever read fails, and wherever a
   cell hides rows by README.md's rule for stray quotes. An index that's damaged anywhere is refused, even
   for a question that doesn't need the damaged part.
7. A column is found by its whole name, in any case, and other columns are ignored. That goes for a
   budget, its `--date` column included, and for the questions of `totals`.
8. All spellings of one name, by README.md's rule, are one branch with one total.

## Other rules
- A budget is one CSV file, and its trees are whatever its paths spell out. So a name can't contain a
  slash: `Fire/EMS` is EMS under Fire.
- CR LF inside a name counts as LF.
- A blank department or purpose is refused, so that a spreadsheet's unlabeled sum isn't counted as
  more spending. A row whose cells are all blank is skipped.
- The rule for stray quotes covers the header's cells too, but not the questions of `totals`. It takes one
  cell at a time, and a CR alone isn't a line break. A row that breaks it is refused for that, whatever
  else is wrong with its cells.
- Repeated rows and amounts of zero each count as a line.
- A CSV file that only grows while it's read has changed, and is refused. One that was already cut
  short, or a pipe whose writer died, can't be told from a whole one.
- A date or a period has all of its digits, so `2025-7` and `25` are refused. So is a date with a time
  after it, and a period with a space in it or a day. Leap years are Gregorian in every year.
- A period is backward only if it has no months, so `2025..2025-03` and `2025-07..2025` are fine.
- The months that a period has to reach are the whole budget's, and not the crossing's. That goes for
  `--against` too.
- A dated budget with no lines can be split by month, and has no months to list.
- An amount with an exponent or a decimal comma is refused.
- An option that's given twice is refused, so that `-d Fire -d Police` isn't taken for both.
- A command that's refused prints no part of its answer.
- Children are listed in the byte order of their names, after the branch's own lines. Ties in a
  drill-down keep that order.
- A part with no lines in the crossing isn't listed, or counted in a remainder. One whose lines
  cancel is, so a remainder can be 0.00.
- A drill-down's `--cover` is a share of its parts' net amounts without their signs, or in a comparison of
  their changes.
- Drilling down to tens of thousands of branches in one step may be slow, and needs no tuning. Showing
  all of 80,000 departments, against as many purposes, takes 22 s.
- A drill-down passes over a child that has all of the lines, and goes on to where they divide.
- A drill-down that's free to choose prefers a tree in which something doesn't cancel, then one that
  divides the total, then fewer branches, then a smaller share left out, and then departments.
- Shares are rounded, so they needn't add up. A total of zero has `-` for its shares.
- Thousands are settled from the top row down, so a deeper `--depth` never changes the rows above.
  Among the rows under one row, those closest to whole thousands choose first, and each stays as close
  as the rest allow. Of two equal amounts there, the earlier never gets the smaller figure, ignoring
  signs, unless periods are compared.
- In a comparison in thousands, the first row's Amount and Against are the nearest, and its Change is
  their difference. If that would be a full thousand off, as for 500.00 against -500.00, Against gives way.
- `build` replaces only an empty file or one that begins as an index does. Any other has to be
  removed by hand. It looks when it starts and again just before it saves, but takes no lock, so
  what's put there during the save itself is replaced.
- If the disk fails at the very end of a save, `build` exits with 1 though the whole new index is
  in place.
- If another program writes over a large index in place during a command, the command fails, and says
  that the file changed or is damaged. A `build` replaces the file, and so doesn't disturb a command that's
  running.
