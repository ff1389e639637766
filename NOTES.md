# Notes

## Open questions
None.

## Rules that must always hold
1. A crossing's total is the sum of exactly the lines that are under both of its branches, to the
   cent, refunds included.
2. A branch equals its own lines plus its children, along either tree.
3. What a drill-down shows, plus its remainder, equals the total that it explains.
4. A drill-down never leaves out a branch that's larger than one it shows beside it. In a
   comparison, rule 12 says what's larger.
5. No line is rounded, dropped or guessed at. A budget that can't be read exactly is refused.
6. A damaged index is refused, and a build that fails never spoils the budget or the last index.
7. Every row of a budget counts exactly once, or the build fails. Whichever read fails, a build either
   indexes the whole budget exactly, or fails and keeps the last index.
8. A column is found by its whole name, in any case, and other columns are ignored. That goes for a
   budget, its `--date` column included, and for the questions of `totals`.
9. Every level of a drill-down follows the analyst's `--cover`, `--top` and `--by`.
10. A period's total is exactly that of the crossing's lines dated in it, so a crossing's months add
    up to its total.
11. In a comparison, every row's change is its amount less its amount against. In each of those
    columns, and in Lines, the rows just under a row add up to it, remainder included.
12. A comparison's drill-down never leaves out a larger change than one it shows beside it.
13. No figure in thousands is more than a thousand away from the exact amount that it stands for.
14. A table in thousands has the same branches as the exact one, in the same order, with the same
    shares and lines. So rules 4 and 12 go by the exact amounts.
15. A table in thousands adds up as it's printed, as rules 2, 3, 10 and 11 ask. Each figure is the nearest
    thousand, with halves away from zero, unless the nearest ones wouldn't add up.
16. A cell that hides rows, by README.md's rule for stray quotes, refuses the budget wherever it lies in
    the file, and the last index is kept.
17. All spellings of one name, by README.md's rule, are one branch with one total.

## Other rules
- A budget is one CSV file, and its trees are whatever its paths spell out. So a name can't contain a
  slash: `Fire/EMS` is EMS under Fire.
- CR LF inside a name counts as LF. The names of columns have no rule for invisible characters or accents.
- A blank department or purpose is refused, so that a spreadsheet's unlabeled sum isn't counted as
  more spending. A row whose cells are all blank is skipped.
- The rule for stray quotes covers the header's cells too, but not the questions of `totals`. It takes one
  cell at a time, and a CR alone isn't a line break. A row that breaks it is refused for that, whatever
  else is wrong with its cells.
- Repeated rows and amounts of zero each count as a line.
- A CSV file whose size or time changes while it's read is refused, even if it only grew. One that was
  already cut short, or a pipe whose writer died, can't be told from a whole one.
- A date or a period has all of its digits, so `2025-7` and `25` are refused. So is a date with a time
  after it, and a period with a space in it or a day. Leap years are Gregorian in every year.
- A period is backward only if it has no months, so `2025..2025-03` and `2025-07..2025` are fine.
- A period is refused for being outside the months of the whole budget, and not those of the crossing.
  That goes for `--against` too. One that's partly outside is answered.
- A dated budget with no lines can be split by month, and has no months to list.
- An amount with an exponent or a decimal comma is refused.
- Asking for a branch that the budget doesn't have is an error, and not a total of zero.
- An option that's given twice is refused, so that `-d Fire -d Police` isn't taken for both.
- A command that's refused prints no part of its answer.
- Children are listed in the byte order of their names, after the branch's own lines. Ties in a
  drill-down keep that order.
- A part with no lines in the crossing isn't listed, or counted in a remainder. One whose lines
  cancel is, so a remainder can be 0.00.
- A drill-down weighs branches by their net amounts without their signs, or in a comparison by their
  changes. By default, "most" is 80% of those weights, and "few" is five.
- Drilling down to tens of thousands of branches in one step may be slow, and needs no tuning. Showing
  all of 80,000 departments, against as many purposes, takes 22 s.
- With dates, a question takes longer for each month of its period that has lines, and with no period
  that's all of them. `totals` may pay that for each purpose that it's asked about, so 300,000 of them
  over twenty years take 3 s.
- A drill-down passes over a child that has all of the lines, and goes on to where they divide.
- A drill-down that's free to choose prefers a tree in which something doesn't cancel, then one that
  divides the total, then fewer branches, then a smaller share left out, and then departments.
- Shares are rounded, so they needn't add up. A total of zero has `-` for its shares.
- Thousands are settled from the top row down, so a deeper `--depth` never changes the rows above.
  Among the rows under one row, those closest to whole thousands choose first, and each stays as close
  as the rest allow. Of two equal amounts there, the earlier never gets the smaller figure, ignoring
  signs, unless periods are compared.
- In a comparison in thousands, the first row's Amount and Against are the nearest, and its Change is
  their difference. If that would be a full thousand off, as for 500.00 against -500.00, Against gives way.
- `build` replaces only an empty file or one that begins as an index does. Any other has to be
  removed by hand. It looks when it starts and again just before it saves, but takes no lock, so
  what's put there during the save itself is replaced.
- If the disk fails at the very end of a save, `build` exits with 1 though the whole new index is
  in place.
- Every command checks every byte of its index. So damage anywhere refuses every question, even one
  that doesn't need the damaged part.
- An index from the first release is read as it is, and never rewritten. That release calls a newer
  index damaged, and so does any release from before `--date` that's given a dated one.
- If another program writes over a large index in place during a command, the command fails, and says
  that the file changed or is damaged. A `build` replaces the file, and so doesn't disturb a command that's running.
