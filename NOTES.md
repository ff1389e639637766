# Notes

## Open questions
SPEC.md is a short brief, so these were decided without the owner.

- **How does a budget arrive?** As one CSV file, in which each line names its department and its
  purpose by a path, such as `Safety/Police`. The trees are whatever those paths spell out. So a
  name can't contain a slash: `Fire/EMS` is EMS under Fire.
- **What is "most" of a total that has refunds in it?** Branches are weighed by their net amount
  without its sign, so a large refund explains as much as a large payment. "Most" is 80% of those
  weights, and "few" is five, unless the analyst says otherwise.

## Rules that must always hold
1. A crossing's total is the sum of exactly the lines that are under both of its branches, to the
   cent, refunds included.
2. A branch equals its own lines plus its children, along either tree.
3. What a drill-down shows, plus its remainder, equals the total that it explains.
4. A drill-down never leaves out a branch that's larger than one it shows beside it.
5. No line is rounded, dropped or guessed at. A budget that can't be read exactly is refused.
6. A damaged index is refused, and a build that fails never spoils the budget or the last index.
