# spending

Totals a city's spending for any department and any purpose at once, exactly, and drills down to the
few branches that explain most of it. With dates, it does that for any period, and explains what
changed between two.

    stet build -o tmp/spending

## Using it
A budget is a CSV file in UTF-8 with the columns `department`, `purpose` and `amount`, in any order
and any case. Other columns are ignored. The first two are paths, such as `Safety/Police/Patrol`. A
line may name any branch, or `/` for the top of a tree. An amount is written as `1234.5`, `-1,234.50`,
`$1,234.50` or `(1,234.50)`. Without their signs, the amounts may add up to 2^63 - 1 cents.

Some spellings of a name count as the same branch. The invisible characters U+200B, U+200E, U+200F,
U+2060 and U+FEFF are dropped wherever they are in a path, and then each name loses the spaces around it
and takes its composed form (Unicode NFC). That's the name that's compared, ordered and shown, and if
nothing is left, it's blank. This goes for a budget, `-d`, `-p` and the questions of `totals`. Case and
every other difference still count, so `Café`, `café` and `Cafe` are three branches.

An index from before that rule keeps its names as they were spelled. Build it again, or such names stay
apart, and one that isn't already in that form can't be asked for.

A point is always the decimal point, so `1.500` is 1.50. A budget that marks thousands with points has
to be converted first, or its amounts may be read a thousand times too small.

Two stray quotes, such as ditto marks, can make one cell of the rows between them. So `build` takes each
quoted cell that has a line break, in any column, and imagines its two enclosing quotes gone, so that its
commas and line breaks cut its row into several. If at least two of those have as many cells as the
header, and an amount in the amount column, the budget is refused, with the line where that row begins.

That rule has limits. A memo that really does quote such rows is refused too, and has to be reworded.
Stray quotes can go unnoticed if they're on one line, or if fewer than two of the rows that they join look
whole, as when one lacks a cell or an amount, or is the header. So compare the total and the count of
lines that `build` reports with those that you expect.

Put quotes around an amount that has a comma. Without them, `1,234.50` is two cells. That's usually
refused, but in a row that's one cell short, it can be read as 1.00.

Index the budget once, and then ask for any crossing. Leave out `-d` or `-p` to take the whole tree.

    $ tmp/spending build sample/budget.csv -o tmp/city
    Indexed 21,442,187.75 in 31 lines

    $ tmp/spending total tmp/city -d Safety -p Staff/Overtime
    1,456,525.35 in 4 lines

`split` lists a branch's own lines and its children, along either tree.

    $ tmp/spending split tmp/city -d Culture -p Goods --by purpose
        Amount   Share  Lines  Branch
    187,820.66  100.0%      3  department Culture, purpose Goods
     13,000.00    6.9%      1    purpose Goods (own lines)
    152,340.66   81.1%      1    purpose Goods/Books
     22,480.00   12.0%      1    purpose Goods/Fuel

`drill` shows the largest parts, whether payments or refunds, until they cover 80% (`--cover`) or
there are five (`--top`), and a remainder for the rest. It does the same for each part that it shows,
two levels deep (`--depth`). Each step takes the tree that explains it better, unless `--by` names
one. Shares are of the first row.

    $ tmp/spending drill tmp/city
           Amount   Share  Lines  Branch
    21,442,187.75  100.0%     31  department /, purpose /
    13,725,525.35   64.0%     15    purpose Staff
    12,205,000.00   56.9%     10      purpose Staff/Salaries
     1,520,525.35    7.1%      5      remainder (2 more by purpose)
     6,190,000.00   28.9%      4    purpose Capital
     5,410,000.00   25.2%      3      department Works
       780,000.00    3.6%      1      remainder (1 more by department)
     1,526,662.40    7.1%     12    remainder (2 more by purpose)

`totals` answers a CSV file of crossings, in CSV. Here and in `build`, `-` is standard input.

    $ printf 'department,purpose\nWorks,Goods/Fuel\n/,Capital\n' | tmp/spending totals tmp/city -
    department,purpose,amount,lines
    Works,Goods/Fuel,-96000.00,1
    /,Capital,6190000.00,4

### Periods
`build --date COLUMN` reads each line's month from that column, which is found as the others are. A
date is `2025-07-14` or `2025-07`, in the years 0001 to 9999. Any other cell refuses the budget.

    $ tmp/spending build sample/ledger.csv -o tmp/years --date paid
    Indexed 13,100.00 in 12 lines, 2023-11 to 2025-07

All four questions take `--during PERIOD`, and answer as if the budget had only that period's lines,
though any of its branches may still be asked for. A period is a year (`2025`), a month (`2025-07`), or
`A..B`, from the start of A to the end of B. So a fiscal year is `2024-07..2025-06`. One that's wholly
before the budget's first month or after its last is refused, as a likely typo.

`split --by month` lists the months in which a crossing has lines.

    $ tmp/spending split tmp/years -d Safety/Fire --by month --during 2024-07..2025-06
    Amount   Share  Lines  Branch
    800.00  100.0%      2  department Safety/Fire, purpose /, during 2024-07..2025-06
    100.00   12.5%      1    month 2024-07
    700.00   87.5%      1    month 2025-06

### Comparing
`--against PERIOD` compares `--during` with a period that shares no month with it, earlier or later.
The change is the amount during, less the amount against.

    $ tmp/spending total tmp/years -d Safety/Fire --during 2024-07..2025-06 --against 2023..2024-06
    800.00 in 2 lines against 200.00 in 1 line, a change of 600.00

`drill` then looks for the parts that changed most, up or down. In its table and that of `split`, shares
are of the first row's change, and Lines counts both periods. A split by month can't be compared.

    $ tmp/spending drill tmp/years --during 2025 --against 2024
      Amount   Against   Change   Share  Lines  Branch
    6,350.00  5,850.00   500.00  100.0%     11  department /, purpose /, during 2025, against 2024
    6,200.00  5,300.00   900.00  180.0%      6    purpose Staff
    1,200.00    300.00   900.00  180.0%      4      department Safety/Fire
    5,000.00  5,000.00     0.00    0.0%      2      remainder (1 more by department)
      150.00    550.00  -400.00  -80.0%      5    purpose Goods
       30.00    400.00  -370.00  -74.0%      2      purpose Goods (own lines)
      120.00    150.00   -30.00   -6.0%      3      remainder (1 more by purpose)

`totals` adds the columns `against_amount,against_lines,change`.

### In thousands
`split` and `drill` take `--thousands`, with any of their other options. The exact amounts still decide
the branches, their order and their shares. `total` and `totals` are always exact.

    $ tmp/spending drill tmp/city --thousands
    Amount   Share  Lines  Branch
    21,442  100.0%     31  department /, purpose /, in thousands
    13,725   64.0%     15    purpose Staff
    12,205   56.9%     10      purpose Staff/Salaries
     1,520    7.1%      5      remainder (2 more by purpose)
     6,190   28.9%      4    purpose Capital
     5,410   25.2%      3      department Works
       780    3.6%      1      remainder (1 more by department)
     1,527    7.1%     12    remainder (2 more by purpose)

The table adds up as it's printed: the rows just under a row make that row, and Change is Amount less
Against. Each figure is the nearest thousand, with halves away from zero, unless the nearest ones
wouldn't add up. Then some are rounded the other way, so a branch can differ by 1 between two tables.
Here Staff's 13,725,525.35 is shown as 13,725, since 13,726 would make the parts come to 21,443. The
first row's Amount is always the nearest.

### Trust and exit codes
Indexes and lists of crossings are trusted, so take them only from people you trust. An index that's
forged to match its checksum can give wrong totals, crash or use up memory. `totals` repeats each path
as it was asked, even one such as `=1+1`, which a spreadsheet would run.

The exit code is 1 for a bad file, an unknown branch, a period outside the budget, or a period or
`--by month` on an index without dates. It's 2 for a bad command line, 101 if the output can't be
written, and 141 if its pipe was closed. A `build` has saved its index by then.

## How it works
Both trees are numbered in preorder, which makes each branch a range (src/outline.stet) and each
crossing a rectangle (src/index.stet). The lines go into a wavelet tree (src/wavelet_tree.stet), whose
nodes divide the purposes, up to 32 ways and along the outline where they can (src/tree_shape.stet).
A node has one entry for each department that has lines of its own there. Its bit vector says which of
its parent's entries those are (src/bit_vector.stet), and its running sums are sampled once in 64
(src/running_sums.stet). A total is usually one walk down a few levels, however many lines it covers.

In a dated index, each department in each month takes the place of a department (src/slots.stet). Those
that have lines are numbered by month first (src/calendar.stet), so a crossing is a rectangle in each
month. A total takes a walk for each of its months that has lines, however far apart those are.
A split doesn't take that long for each of its parts. Many departments are added up in one pass over the
months that each has lines in, and many purposes in one descent of the tree, which drops a month where its
lines run out (src/wavelet_tree_descent.stet). So with 2,000,000 lines over twenty years, and 300,000
branches in either tree, a split or a drill-down takes a second or two, with any period or none. Dated
indexes from earlier releases are as quick, without being built again.

A table in thousands is rounded from the top row down (src/thousands.stet). Each of a row's parts in turn
takes its closest figures that still let the other parts make up the rest, in all three columns at once.

Every command checks the whole index first, so most of a single total's time goes to that. It then
reads just the nodes that it needs (src/index_file.stet, src/store.stet). Indexes from the first release
still open, at their old speed and size (src/first_format/), so build them again when you can.

A CSV file is read in parts, on all cores (src/sheet_file.stet). Regular rows are read with vector
instructions (src/rows.stet), and any others by the csv library. A pipe is read on one core, and so is
a file that would be cut inside a quoted cell.

These times are for ten million lines in 900 MB of CSV, with about 10,000 departments and 5,000
purposes, whose index takes 28 MB. `python3 bench/city.py FOLDER tmp/spending` measures them.

| | Four cores | One core | Peak memory |
|-|-:|-:|-:|
| `build` | 0.2 s | 0.6 s | 115 MB |
| 100 runs of `total`, `split` and `drill` | 0.27 s | 0.46 s | 4 MB |
| `totals`, for a million | 0.06 s | 0.15 s | 45 MB |

With `--dated`, it indexes the same ledger's sixty months and two stray dates in 98 MB, and each question
compares half of those months with the other half. These times are from a machine that takes about three
times as long over the table above.

| | Four cores | One core | Peak memory |
|-|-:|-:|-:|
| `build --date` | 4 s | 7 s | 370 MB |
| 100 runs of `total`, `split` and `drill` | 2.6 s | 5 s | 15 MB |
| `totals`, for a million | 2.2 s | 11 s | 165 MB |

## What's proved, and what isn't
The proofs are about calls that return, and about a file that stays as it is while it's read. The
claims are beside the code, and most of their lemmas are in src/proofs/.

**Proved of an index that `build` wrote,** in the present format, whether it's read whole or in place:
- A crossing's total is the sum of just the lines whose two paths begin with those of its branches, in
  cents and in lines. That goes for each total that `total`, `totals`, `split` and `drill` work out.
- With `--during` or `--against`, a period's total counts just the lines that are dated in it. No line
  is in both periods, and a change is the one amount less the other. The sums below hold in each period,
  in cents and in lines.
- A split by month has each month in which the crossing has lines, oldest first, with the total of just
  those lines. The months add up to the crossing.
- A split has a part for the branch's own lines and for each child, unless that has no lines in
  either period, and its parts add up to the branch, along either tree.
- A drill-down's top rows, with their remainder, add up to the crossing. The rows just under any row
  add up to that row.
- A step of a drill-down never leaves out a part that's larger than one it shows, ignoring signs. In a
  comparison, that goes by their changes. It shows just enough parts to reach `--cover` or `--top`, and
  a remainder row counts the rest.
- Every step uses the `--cover` and `--top` that were given, and no row is deeper than `--depth`. With
  `--by`, every row is labeled with that tree. That a step's parts really are the branches of that tree,
  under the row above, is only tested.
- Every question uses the periods that were given. An index refuses a period just if it has no months,
  or the period is wholly before its first month or after its last.
- The branch that's found for a path has that path's names.

**Proved of a build**
- Each byte of a budget goes to the parser once, in order and in whole lines, less any byte-order mark.
  Where a large file is read in parts, that holds of each part, and the parts leave no gap or overlap up
  to the file's end. A failed read is never ignored: the build fails, or starts the file again. All that
  goes for the questions of `totals` too.
- A header is accepted just if each column that's needed is named once, by its whole name in any case,
  and the column that's found has that name. That also goes for `totals`.
- The quick reader of rows takes only valid CSV of the header's width, and finds the cells that a
  byte-at-a-time reader does. The quick reader of amounts gives what `money.parse` does, and two
  different paths never share a number.
- Each row that's accepted becomes one line, with its paths, its amount and, with `--date`, the month
  that's read from its date. The index has each of those lines once, at the branches that its paths name
  and in its month, and has no others.
- A budget is accepted only if all its amounts, without their signs, add up to at most 2^63 - 1 cents.
  So no total of its lines can overflow.
- `build` saves only after it has read the budget to its end, indexed it, and then checked again that
  the file at `-o` may be replaced. No other code writes to a file.

**Proved of any index**
- It's opened only if its checksum matches, whatever its size or release. A change to any one byte
  spoils that match.

**Proved of a table in thousands**
- No figure is more than a thousand from the exact amount that it stands for.
- It has the same rows as the exact table, in the same order, with the same shares, lines and names.
  The headings, adding `, in thousands` and lining up the columns are only tested.
- The rounding always finds figures that add up, down each column and across each row. They're all the
  nearest thousands if those add up, and the first row's Amount is always the nearest. That the table
  prints these same figures, and which ones are rounded the other way, are only tested.

**Where the proofs stop.** Each is of one stage: reading, indexing, opening or answering. That
src/main.stet hands each stage's result to the next is only tested. So is that a good budget, index or
path is accepted, and that a drill-down has rows wherever there's something to explain.

**Checked at run time**
- Whenever an index is built or loaded, each branch's range is its own number and then its children's
  ranges, with no gap or overlap. A build also checks that its paths come in order. A dated
  index's months and departments are checked to be in order when it's loaded, and a build checks that
  each line's are among them.
- Sums and positions are in range. The checksum is for accidents, so a file that's forged to match it
  can give wrong totals or stop the program.
- The exact rows of a table add up, before they're rounded to thousands.
- A CSV file has the same size and time once it's read, and so has a large index after each read of its
  tree. A change in place that keeps both isn't noticed, and can do what a forged file can.

**Only tested**
- That a budget's first part starts just after its header, that each cut is at a line's end, and that
  each part goes to a core once. A build is also tried with each of its disk's calls failing in turn.
- That each byte of an index is written once.
- Which names each command asks for, and taking each row's cells from the columns that were found.
- Refusing a cell that hides rows. That's compared with taking its quotes off and reading the row again.
- Skipping blank rows, and passing each line once to either the quick reader or the csv library. Also
  that the byte-at-a-time reader agrees with that library.
- Cutting a path into names, and giving each its one spelling. The proofs take a path's names from that.
- What `money.parse` makes of an amount, unless that's a plain one such as `-1234.50`, with up to eight
  digits before the point.
- Which cells are dates, which month each one is in, and which months a typed period covers.
- That an index lists no month without lines, which the report of `build` and the refusal of a period
  rely on.
- Turning rows into the questions of `totals`, and matching their paths to branches.
- All other printing, including the total that `build` reports. Printed answers are compared with a plain
  scan on generated budgets, and the built program with a table of all crossings on a million lines.
- Reading the command line, choosing a drill-down's tree when `--by` doesn't, passing over a child that
  has every line, and going all the way to `--depth`. Whole drill-downs are compared with a plain model,
  and so are comparisons.
- That dates don't make a split or a drill-down much slower. test/dated_speed.py times both kinds of index.
- That indexes from the first release give the same answers.
- Telling an index from a file that mustn't be replaced.
- That a crash, a power cut or a second command during a build leaves the old index or the new one.
