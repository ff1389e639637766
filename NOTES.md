# Notes

## Open questions
SPEC.md is a short brief, so these were decided without the owner.

- **How does a budget arrive?** As one CSV file, in which each line names its department and its
  purpose by a path, such as `Safety/Police`. The trees are whatever those paths spell out. So a
  name can't contain a slash: `Fire/EMS` is EMS under Fire.
- **What is "most" of a total that has refunds in it?** Branches are weighed by their net amount
  without its sign, so a large refund explains as much as a large payment. "Most" is 80% of those
  weights, and "few" is five, unless the analyst says otherwise.
- **Is `1.500` a dollar and a half?** It's read so, since zeros after the cents lose nothing. A budget
  that marks thousands with a point would be read a thousand times too small, if all such amounts end
  in a zero. Refusing three decimals would stop that, and also stop exports that pad their amounts.
- **Is a line break inside a quoted name part of it, byte for byte?** CR LF is read as LF there, so
  converting a file's line endings changes no name. Keeping the CR would make two branches of them.
- **May an index or a list of crossings come from someone who isn't trusted?** It's assumed not. An
  index that's forged to match its checksum can give wrong totals, crash or use up memory, and only a
  signature would stop the first. `totals` repeats a path such as `=1+1`, which a spreadsheet would run.
- **Does anyone drill down to thousands of branches?** It's assumed not. Each row that's explained
  looks at every child of its branches, so showing all of 80,000 departments, against as many purposes,
  takes 22 s. Skipping the children that have no lines would mend that.

## Rules that must always hold
1. A crossing's total is the sum of exactly the lines that are under both of its branches, to the
   cent, refunds included.
2. A branch equals its own lines plus its children, along either tree.
3. What a drill-down shows, plus its remainder, equals the total that it explains.
4. A drill-down never leaves out a branch that's larger than one it shows beside it.
5. No line is rounded, dropped or guessed at. A budget that can't be read exactly is refused.
6. A damaged index is refused, and a build that fails never spoils the budget or the last index.

## Other rules
- Names are compared exactly, so `Fire` and `fire` are two branches. Spaces around a name don't count,
  and CR LF inside one counts as LF.
- A blank department or purpose is refused, so that a spreadsheet's unlabeled sum isn't counted as
  more spending. A row whose cells are all blank is skipped.
- Repeated rows and amounts of zero each count as a line.
- A CSV file whose size or time changes while it's read is refused, even if it only grew. One that was
  already cut short, or a pipe whose writer died, can't be told from a whole one.
- An amount with an exponent or a decimal comma is refused.
- Asking for a branch that the budget doesn't have is an error, and not a total of zero.
- An option that's given twice is refused, so that `-d Fire -d Police` isn't taken for both.
- A command that's refused prints no part of its answer.
- Children are listed in the byte order of their names, after the branch's own lines. Ties in a
  drill-down keep that order.
- A part with no lines in the crossing isn't listed, or counted in a remainder. One whose lines
  cancel is, so a remainder can be 0.00.
- A drill-down passes over a child that has all of the lines, and goes on to where they divide.
- A drill-down that's free to choose prefers a tree in which something doesn't cancel, then one that
  divides the total, then fewer branches, then a smaller share left out, and then departments.
- Shares are rounded, so they needn't add up. A total of zero has `-` for its shares.
- `totals` repeats each path as it was asked, and doesn't guard it against a spreadsheet's formulas.
- `build` replaces only an empty file or one that begins as an index does. Any other has to be
  removed by hand. It looks when it starts and again just before it saves, but takes no lock, so
  what's put there during the save itself is replaced.
- Damage anywhere in an index refuses every question, even one that doesn't need the damaged part.
- An index from the first release is read as it is, and never rewritten. That release calls a newer
  index damaged.
- If another program writes over a large index in place during a command, the command fails, and says
  that the file changed or is damaged. A `build` replaces the file, and so doesn't disturb a command that's running.
