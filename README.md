# spending

`spending` is a command for people who analyze a city's budget. Each line of a budget belongs somewhere in
a tree of departments, such as `Safety/Police/Patrol`, and somewhere in a tree of purposes, such as
`Staff/Overtime`. A *crossing* is one branch of each tree, with all that's under it. The command totals
any crossing to the cent, and drills down to the few branches that explain most of it. If the lines have
dates, it does that for any period, and explains what changed between two.

## A first example
Run these from the top of this project. First build the program.

    stet build -o tmp/spending

A budget is a CSV file. These are the sample's headings, and its four lines of overtime. One is a refund.

    $ grep -e amount -e Overtime sample/budget.csv
    department,purpose,amount,note
    Safety/Police/Patrol,Staff/Overtime,910450.25,
    Safety/Police/Investigations,Staff/Overtime,120300.00,
    Safety/Fire,Staff/Overtime,640775.10,
    Safety/Fire,Staff/Overtime,-215000.00,State refund for wildfire crews

`build` reads a budget once, and saves an *index* of it, which answers every question.

    $ tmp/spending build sample/budget.csv -o tmp/city
    Indexed 21,442,187.75 in 31 lines

`total` adds up the crossing of a department (`-d`) and a purpose (`-p`), which here is those four lines.
Leave out `-d` or `-p` to take the whole tree.

    $ tmp/spending total tmp/city -d Safety -p Staff/Overtime
    1,456,525.35 in 4 lines

Before you index a budget of your own, read [Preparing a budget](#preparing-a-budget). To see how far you
can rely on an answer, read [What's proved, and what's only tested](#whats-proved-and-whats-only-tested).

## Asking more
### Splitting a total
`split` lists a branch's own lines and its children, along either tree.

    $ tmp/spending split tmp/city -d Culture -p Goods --by purpose
        Amount   Share  Lines  Branch
    187,820.66  100.0%      3  department Culture, purpose Goods
     13,000.00    6.9%      1    purpose Goods (own lines)
    152,340.66   81.1%      1    purpose Goods/Books
     22,480.00   12.0%      1    purpose Goods/Fuel

### Drilling down
`drill` shows the largest parts, whether payments or refunds, until they cover 80% (`--cover`) or
there are five (`--top`), and a remainder for the rest. It does the same for each part that it shows,
two levels deep (`--depth`). Each step takes the tree that explains it better, unless `--by` names
one. Shares are of the first row.

    $ tmp/spending drill tmp/city
           Amount   Share  Lines  Branch
    21,442,187.75  100.0%     31  department /, purpose /
    13,725,525.35   64.0%     15    purpose Staff
    12,205,000.00   56.9%     10      purpose Staff/Salaries
     1,520,525.35    7.1%      5      remainder (2 more by purpose)
     6,190,000.00   28.9%      4    purpose Capital
     5,410,000.00   25.2%      3      department Works
       780,000.00    3.6%      1      remainder (1 more by department)
     1,526,662.40    7.1%     12    remainder (2 more by purpose)

### Many totals at once
`totals` answers a CSV file of crossings, in CSV. Here and in `build`, `-` is standard input.

    $ printf 'department,purpose\nWorks,Goods/Fuel\n/,Capital\n' | tmp/spending totals tmp/city -
    department,purpose,amount,lines
    Works,Goods/Fuel,-96000.00,1
    /,Capital,6190000.00,4

### Periods
`build --date COLUMN` reads each line's month from the column of that name, in any case. A date is
`2025-07-14` or `2025-07`, in the years 0001 to 9999. Any other cell refuses the budget.

    $ head -3 sample/ledger.csv
    Paid,department,purpose,amount
    2024-01-31,Safety/Police,Staff/Salaries,"5,000.00"
    2024-06-30,Safety/Fire,Staff/Overtime,200.00

    $ tmp/spending build sample/ledger.csv -o tmp/years --date paid
    Indexed 13,100.00 in 12 lines, 2023-11 to 2025-07

`total`, `split`, `drill` and `totals` then take `--during PERIOD`, and answer as if the budget had only
that period's lines, though any of its branches may still be asked for. A period is a year (`2025`), a
month (`2025-07`), or `A..B`, from the start of A to the end of B. So a fiscal year is `2024-07..2025-06`.
A period that's wholly before the budget's first month or after its last is refused, as a likely typo.

`split --by month` lists the months in which a crossing has lines.

    $ tmp/spending split tmp/years -d Safety/Fire --by month --during 2024-07..2025-06
    Amount   Share  Lines  Branch
    800.00  100.0%      2  department Safety/Fire, purpose /, during 2024-07..2025-06
    100.00   12.5%      1    month 2024-07
    700.00   87.5%      1    month 2025-06

### Comparing two periods
`--against PERIOD` compares `--during` with a period that shares no month with it, earlier or later.
The change is the amount during, less the amount against.

    $ tmp/spending total tmp/years -d Safety/Fire --during 2024-07..2025-06 --against 2023..2024-06
    800.00 in 2 lines against 200.00 in 1 line, a change of 600.00

`drill` then looks for the parts that changed most, up or down. In its table and that of `split`, shares
are of the first row's change, and Lines counts both periods. A split by month can't be compared.

    $ tmp/spending drill tmp/years --during 2025 --against 2024
      Amount   Against   Change   Share  Lines  Branch
    6,350.00  5,850.00   500.00  100.0%     11  department /, purpose /, during 2025, against 2024
    6,200.00  5,300.00   900.00  180.0%      6    purpose Staff
    1,200.00    300.00   900.00  180.0%      4      department Safety/Fire
    5,000.00  5,000.00     0.00    0.0%      2      remainder (1 more by department)
      150.00    550.00  -400.00  -80.0%      5    purpose Goods
       30.00    400.00  -370.00  -74.0%      2      purpose Goods (own lines)
      120.00    150.00   -30.00   -6.0%      3      remainder (1 more by purpose)

`totals` adds the columns `against_amount,against_lines,change`.

### In thousands
`split` and `drill` take `--thousands`, with any of their other options. The exact amounts still decide
the branches, their order and their shares. `total` and `totals` are always exact.

    $ tmp/spending drill tmp/city --thousands
    Amount   Share  Lines  Branch
    21,442  100.0%     31  department /, purpose /, in thousands
    13,725   64.0%     15    purpose Staff
    12,205   56.9%     10      purpose Staff/Salaries
     1,520    7.1%      5      remainder (2 more by purpose)
     6,190   28.9%      4    purpose Capital
     5,410   25.2%      3      department Works
       780    3.6%      1      remainder (1 more by department)
     1,527    7.1%     12    remainder (2 more by purpose)

The table adds up as it's printed: the rows just under a row make that row, and Change is Amount less
Against. Each figure is the nearest thousand, with halves away from zero, unless the nearest ones
wouldn't add up. Then some are rounded the other way, so a branch can differ by 1 between two tables.
Here Staff's 13,725,525.35 is shown as 13,725, since 13,726 would make the parts come to 21,443. The
first row's Amount is always the nearest.

## Preparing a budget
A budget is a CSV file in UTF-8 with the columns `department`, `purpose` and `amount`, in any order and
any case. Other columns are ignored. The first two are paths, such as `Safety/Police/Patrol`. A line may
name any branch, or `/` for the top of a tree.

### Amounts
An amount is written as `1234.5`, `-1,234.50`, `$1,234.50` or `(1,234.50)`. Without their signs, a
budget's amounts may add up to 2^63 - 1 cents.

A point is always the decimal point, so `1.500` is 1.50. A budget that marks thousands with points has
to be converted first, or its amounts may be read a thousand times too small.

Put quotes around an amount that has a comma. Without them, `1,234.50` is two cells. That's usually
refused, but in a row that's one cell short, it can be read as 1.00.

### Names
Some spellings of a name count as the same branch. The invisible characters U+200B, U+200E, U+200F,
U+2060 and U+FEFF are dropped wherever they are in a path, and then each name loses the spaces around it
and takes its composed form (Unicode NFC). That's the name that's compared, ordered and shown, and if
nothing is left, it's blank. This goes for a budget, `-d`, `-p` and the questions of `totals`. Case and
every other difference still count, so `Café`, `café` and `Cafe` are three branches.

### Stray quotes
Two stray quotes, such as ditto marks, can make one cell of the rows between them. So `build` takes each
quoted cell that has a line break, in any column, and imagines its two enclosing quotes gone, so that its
commas and line breaks cut its row into several. If at least two of those have as many cells as the
header, and an amount in the amount column, the budget is refused, with the line where that row begins.

That rule has limits. A memo that really does quote such rows is refused too, and has to be reworded.
Stray quotes can go unnoticed if they're on one line, or if fewer than two of the rows that they join look
whole, as when one lacks a cell or an amount, or is the header. So compare the total and the count of
lines that `build` reports with those that you expect.

## Older indexes
An index from any earlier release still opens, and is read as it is, without being rewritten.
- One from the first release keeps that release's speed and size, so build it again when you can.
- One from before the rule for [names](#names) keeps its names as they were spelled. Build it again, or
  spellings of one name stay apart, and a name that isn't already in its one form can't be asked for.
- A dated one is as quick as a new one, without being built again.

The reverse doesn't hold. The first release calls a newer index damaged, and so does any release from
before `--date` that's given a dated one.

## Trust and exit codes
Indexes and lists of crossings are trusted, so take them only from people you trust. An index that's
forged to match its checksum can give wrong totals, crash or use up memory. `totals` repeats each path
as it was asked, even one such as `=1+1`, which a spreadsheet would run.

The exit code is 1 for a bad file, an unknown branch, a period outside the budget, or a period or
`--by month` on an index without dates. It's 2 for a bad command line, 101 if the output can't be
written, and 141 if its pipe was closed. A `build` has saved its index by then.

## Speed
These times are all from one machine. They're for ten million lines in 900 MB of CSV, with about 10,000
departments and 5,000 purposes, over sixty months and two stray dates. The index takes 28 MB, or 98 MB
with dates, and then each question compares half of those months with the other half.
`python3 bench/city.py FOLDER tmp/spending` measures the times, and takes `--dated` after the folder.

| | Four cores | One core | Peak memory |
|-|-:|-:|-:|
| `build` | 0.3 s | 0.8 s | 120 MB |
| 100 runs of `total`, `split` and `drill` | 0.3 s | 0.4 s | 4 MB |
| `totals`, for a million crossings | 0.09 s | 0.24 s | 45 MB |
| `build`, with dates | 1.6 s | 2.7 s | 365 MB |
| 100 runs of `total`, `split` and `drill`, with dates | 1.3 s | 2.5 s | 15 MB |
| `totals`, for a million crossings, with dates | 0.9 s | 3 s | 160 MB |

Every command checks the whole index first, so most of a single total's time goes to that. A budget is
read on all cores, unless it comes through a pipe, or would be cut inside a quoted cell.

With dates, a question takes longer for each month of its period that has lines, and with no period that's
all of them. `totals` may pay that for each purpose that it's asked about, so 300,000 of them over twenty
years take a few seconds. A split doesn't pay it for each of its parts. With 2,000,000 lines over twenty
years, and 300,000 branches in either tree, a split or a drill-down takes a second or two.

## What's proved, and what's only tested
What's proved holds for every input, whenever the program gets as far as an answer and its files stay as
they are while they're read. What's only tested has been tried on many inputs.

In short, the arithmetic is proved: an index has each line that was read, each total is the sum of just
the right lines, and each table's figures add up. Reading what you wrote, choosing what to show and
printing it are mostly only tested.

### Proved
**Of the answers,** from an index that this release built:
- A crossing's total is the sum of just the lines whose two paths begin with those of its branches, in
  cents and in lines. That goes for each total that `total`, `totals`, `split` and `drill` work out.
- With `--during` or `--against`, a period's total counts just the lines that are dated in it. No line
  is in both periods, and a change is the one amount less the other. The sums below hold in each period,
  in cents and in lines.
- A split by month has each month in which the crossing has lines, oldest first, with the total of just
  those lines. The months add up to the crossing.
- A split has a part for the branch's own lines and for each child, unless that has no lines in
  either period, and its parts add up to the branch, along either tree.
- A drill-down's top rows, with their remainder, add up to the crossing. The rows just under any row
  add up to that row.
- A step of a drill-down never leaves out a part that's larger than one it shows, ignoring signs. In a
  comparison, that goes by their changes. It shows just enough parts to reach `--cover` or `--top`, and
  a remainder row counts the rest.
- Every step uses the `--cover` and `--top` that were given, and no row is deeper than `--depth`. With
  `--by`, every row is labeled with that tree. That a step's parts really are the branches of that tree,
  under the row above, is only tested.
- Every question uses the periods that were given. An index refuses a period just if it has no months,
  or the period is wholly before its first month or after its last.
- The branch that's found for a path has that path's names.

**Of a build**
- Each byte of a budget is taken in once, in order and in whole lines, less any byte-order mark. A large
  file is read in parts, and then that holds of each part, and the parts leave no gap or overlap up to the
  file's end. A failed read is never ignored: the build fails, or starts the file again. All that goes for
  the questions of `totals` too.
- A header is accepted just if each column that's needed is named once, by its whole name in any case,
  and the column that's found has that name. That also goes for `totals`.
- Most rows are read by a shortcut. It takes only valid CSV of the header's width, and finds the cells and
  the amounts that a plain reader does. Two different paths are never taken for each other.
- Each row that's accepted becomes one line, with its paths, its amount and, with `--date`, the month
  that's read from its date. The index has each of those lines once, at the branches that its paths name
  and in its month, and has no others.
- A budget is accepted only if all its amounts, without their signs, add up to at most 2^63 - 1 cents.
  So no total of its lines can overflow.
- `build` saves only after it has read the budget to its end, indexed it, and then checked again that
  the file at `-o` may be replaced. No other code writes to a file.

**Of any index**
- It's opened only if its checksum matches, whatever its size or release. A change to any one byte
  spoils that match.

**Of a table in thousands**
- No figure is more than a thousand from the exact amount that it stands for.
- It has the same rows as the exact table, in the same order, with the same shares, lines and names.
  The headings, adding `, in thousands` and lining up the columns are only tested.
- The rounding always finds figures that add up, down each column and across each row. They're all the
  nearest thousands if those add up, and the first row's Amount is always the nearest. That the table
  prints these same figures, and which ones are rounded the other way, are only tested.

### Checked as the program runs
The program stops or refuses if one of these doesn't hold.
- In an index's two trees, each branch is made of just itself and its children, with no gap or overlap.
  Its paths are in order when it's built, and each line's month and department are among those that it
  lists. A dated index lists those in order when it's opened.
- No sum overflows, and no lookup is out of range. The checksum is for accidents, so a file that's forged
  to match it can give wrong totals or stop the program.
- The exact rows of a table add up, before they're rounded to thousands.
- A CSV file has the same size and time once it's read, and so has a large index after each read. A change
  in place that keeps both isn't noticed, and can do what a forged file can.

### Only tested
**Any total** rests on these.
- The steps fit together. Reading a budget, indexing it, opening the index and answering are each proved
  by themselves, but handing each one's result to the next isn't. Nor is writing each of an index's bytes
  once.
- Every row of the file is counted once. The proofs leave out skipping blank rows, where a large file's
  parts start and are cut, reading each part just once, and that the shortcut and the usual CSV reader
  share out the rows and agree on them. A build is also tried with each of its disk's calls failing in
  turn.
- Each row's cells come from the columns that were found, and those are the ones that this page names.
- An amount is read as what it says. That's proved only for a plain one such as `-1234.50`, with up to
  eight digits before the point, and not for `$1,234.50` or `(1,234.50)`.
- A path is cut into the right names, and the spellings of a name become one.
- The command line is understood, and the right figures are printed, including the total that `build`
  reports. Printed answers are compared with a plain scan of generated budgets, and with a table of all
  crossings on a million lines.

**Some answers** also rest on these.
- With dates, each date is put in the right month, and a period that you type covers the right months. The
  first and last months that `build` reports, and that a period is checked against, do have lines.
- In `totals`, each row becomes the question that it asks, about the branches that its paths name.
- A drill-down picks the better tree when `--by` doesn't name one, passes over a child that has every
  line, goes all the way to `--depth`, and has rows wherever there's something to explain. Whole
  drill-downs and comparisons are compared with a plain model.
- An index from the first release gives the same answers as a new one.

**Refusals, safety and speed** rest on these.
- A good budget, index or path is accepted, and a cell that isn't a date is refused.
- A cell that hides rows is refused. That's compared with taking its quotes off and reading the row again.
- `build` can tell an index from a file that it mustn't replace.
- A crash, a power cut or a second command during a build leaves the old index or the new one.
- Dates don't make a split or a drill-down much slower.

## How it works
This section is for programmers. NOTES.md has the rules that a change has to keep.

**The tree.** Both trees are numbered in preorder, which makes each branch a range (src/outline.stet) and
each crossing a rectangle (src/index.stet). The lines go into a wavelet tree (src/wavelet_tree.stet),
whose nodes divide the purposes, up to 32 ways and along the outline where they can (src/tree_shape.stet).
A node has one entry for each department that has lines of its own there. Its bit vector says which of its
parent's entries those are (src/bit_vector.stet), and its running sums are sampled once in 64
(src/running_sums.stet). A total is usually one walk down a few levels, however many lines it covers.

**Dates.** In a dated index, each department in each month takes the place of a department
(src/slots.stet). Those that have lines are numbered by month first (src/calendar.stet), so a crossing is
a rectangle in each month. A total takes a walk for each of its months that has lines, however far apart
those are.

**Splits.** There are six ways to add up a split's parts, and src/split_choice.stet says which runs when.
A drill-down is a series of splits (src/drill.stet). A table in thousands is rounded from the top row down
(src/thousands.stet). Each of a row's parts in turn takes its closest figures that still let the other
parts make up the rest, in all three columns at once.

**Files.** A CSV file is read in parts, on all cores (src/sheet_file.stet). Regular rows are read with
vector instructions (src/rows.stet), and any others by the csv library. Once an index is checked, a
command reads just the nodes that it needs (src/index_file.stet, src/store.stet). src/first_format/ reads
the first release's indexes.

**Checks.** The claims are beside the code, and most of their lemmas are in src/proofs/. Those about
answers are stated in terms of src/budget_spec.stet. A module's tests are beside it, and those of whole
commands are in src/commands/, which compares them with the plain model in src/model.tests. The scripts in
test/ try the built program on large budgets. To check a change, run `stet prove --thorough`, and then
`stet test --thorough --scripts`.
