# spending

Totals a city's spending for any department and any purpose at once, exactly, and drills down to the
few branches that explain most of it.

    stet build -o tmp/spending

## Using it
A budget is a CSV file in UTF-8 with the columns `department`, `purpose` and `amount`, in any order
and any case. Other columns are ignored. The first two are paths, such as `Safety/Police/Patrol`. A
line may name any branch, or `/` for the top of a tree. An amount is written as `1234.5`, `-1,234.50`,
`$1,234.50` or `(1,234.50)`. Without their signs, the amounts may add up to 2^63 - 1 cents.

Index the budget once, and then ask for any crossing. Leave out `-d` or `-p` to take the whole tree.

    $ tmp/spending build sample/budget.csv -o tmp/city
    Indexed 21,442,187.75 in 31 lines

    $ tmp/spending total tmp/city -d Safety -p Staff/Overtime
    1,456,525.35 in 4 lines

`split` lists a branch's own lines and its children, along either tree.

    $ tmp/spending split tmp/city -d Culture -p Goods --by purpose
        Amount   Share  Lines  Branch
    187,820.66  100.0%      3  department Culture, purpose Goods
     13,000.00    6.9%      1    purpose Goods (own lines)
    152,340.66   81.1%      1    purpose Goods/Books
     22,480.00   12.0%      1    purpose Goods/Fuel

`drill` shows the largest parts, whether payments or refunds, until they cover 80% (`--cover`) or
there are five (`--top`), and a remainder for the rest. It does the same for each part that it shows,
two levels deep (`--depth`). Each step takes the tree that explains it better, unless `--by` names
one. Shares are of the first row.

    $ tmp/spending drill tmp/city
           Amount   Share  Lines  Branch
    21,442,187.75  100.0%     31  department /, purpose /
    13,725,525.35   64.0%     15    purpose Staff
    12,205,000.00   56.9%     10      purpose Staff/Salaries
     1,520,525.35    7.1%      5      remainder (2 more by purpose)
     6,190,000.00   28.9%      4    purpose Capital
     5,410,000.00   25.2%      3      department Works
       780,000.00    3.6%      1      remainder (1 more by department)
     1,526,662.40    7.1%     12    remainder (2 more by purpose)

`totals` answers a CSV file of crossings, in CSV. Here and in `build`, `-` is standard input.

    $ printf 'department,purpose\nWorks,Goods/Fuel\n/,Capital\n' | tmp/spending totals tmp/city -
    department,purpose,amount,lines
    Works,Goods/Fuel,-96000.00,1
    /,Capital,6190000.00,4

The exit code is 1 for a bad file or an unknown branch, and 2 for a bad command line.

## How it works
Both trees are numbered in preorder, which makes each branch a range (src/outline.stet) and each
crossing a rectangle (src/index.stet). The lines go into a wavelet tree (src/wavelet_tree.stet), whose
nodes divide the purposes, up to 32 ways and along the outline where they can (src/tree_shape.stet).
A node has one entry for each department that has lines of its own there. Its bit vector says which of
its parent's entries those are (src/bit_vector.stet), and its running sums are sampled once in 64
(src/running_sums.stet). A total is usually one walk down a few levels, however many lines it covers.

Every command checks the whole index first, so most of a single total's time goes to that. It then
reads just the nodes that it needs (src/index_file.stet, src/store.stet). Indexes from the first release
still open, at their old speed and size (src/first_format/), so build them again when you can.

A CSV file is read in parts, on all cores (src/sheet_file.stet). Regular rows are read with vector
instructions (src/rows.stet), and any others by the csv library. A pipe is read on one core, and so is
a file that would be cut inside a quoted cell.

These times are for ten million lines in 900 MB of CSV, with about 10,000 departments and 5,000
purposes, whose index takes 28 MB. `python3 bench/city.py FOLDER tmp/spending` measures them.

| | Four cores | One core | Peak memory |
|-|-:|-:|-:|
| `build` | 0.2 s | 0.6 s | 115 MB |
| 100 runs of `total`, `split` and `drill` | 0.27 s | 0.46 s | 4 MB |
| `totals`, for a million | 0.06 s | 0.15 s | 45 MB |

## What's proved, and what isn't
**Proved**
- Given a crossing's parts, those that a drill-down shows plus its remainder equal all of the parts,
  in cents and in lines, and there's a remainder row whenever one is left out.
- No part that's left out is larger than one that's shown beside it, and just enough are shown to
  reach `--cover` or `--top`.
- The total of any choice of amounts is no larger than their sum without signs, which is the sum that
  a build limits to 64 bits.
- `build` saves only after reading the budget has succeeded and its check of the output file has passed.
- An index that's read whole, as one of up to 1 MB is, is loaded only if its checksum matches.

**Checked at run time**
- Whenever an index is built or loaded, each branch's range is its own number and then its children's
  ranges, with no gap or overlap.
- Sums and positions are in range. The checksum is for accidents, so a file that's forged to match it
  can give wrong totals or stop the program. So can one that's written over, in place, during a command,
  though that's refused if its size or time has changed.

**Only tested**
- That totals are right, and that a branch equals its own lines plus its children. The wavelet tree,
  the index and the printed tables are compared with a plain scan on generated budgets, and the built
  program with a table of all crossings on a million lines.
- That every line which a build keeps is counted toward its limit, so that no total overflows.
- That a larger index, which is checked in pieces, is refused if it's damaged anywhere.
- That indexes from the first release give the same answers.
- Finding a drill-down's parts, choosing its tree, and nesting and printing its rows.
- Reading CSV and amounts, where the quick ways are compared with the plain ones, and telling an index
  from a file that mustn't be replaced.
- That a crash, a power cut or a second command during a build leaves the old index or the new one.
