# Reviews

## 2027-01-09, at d3a0607
One bug, which is a slow answer. No wrong total, lost data or panic was found.

**Tried**
- About 4,500 generated budgets of up to 200,000 lines, against a separate model in Python: `build`,
  `totals`, `split` and `drill`, with periods, comparisons and `--thousands`. They had ties, halves,
  refunds, amounts near the limit, odd names, and memos that look like rows. Every answer matched.
- Odd amounts, dates and paths, stray quotes and CRs, a repeated header, 30 MB cells, paths 200,000
  deep, links, pipes, the program piped into itself, and a first-release index in thousands.
- 680 cut or altered indexes, an index replaced or written over during a question, a budget cut during
  a build, two builds at once, and a killed build. Each gave a right answer or a refusal.

### Bug: a drill-down of a dated budget with many purposes takes minutes
The input is twenty years of payments, with each vendor as a purpose: 2,000,000 lines, 900 departments
and 300,000 vendors.

    python3 - > tmp/paid.csv <<'END'
    import random
    k = random.Random(1).randrange
    print('department,purpose,amount,paid')
    for _ in range(2000000):
        print(f'D{k(30)}/U{k(30)},Goods/V{k(300000)},{k(100000)}.00,{2025-k(20)}-{k(12)+1:02}')
    END
    tmp/main build tmp/paid.csv -o tmp/plain
    tmp/main build tmp/paid.csv -o tmp/dated --date paid

| | Rows printed | tmp/plain | tmp/dated |
|-|-:|-:|-:|
| `drill INDEX` | 37 | 1.8 s | 83 s |
| `drill INDEX --depth 3` | 187 | 4.3 s | 229 s |

It should take seconds: no period is asked for, and the undated index prints the same bytes in seconds.
With half the lines, 100,000 vendors and ten years, a plain `drill` takes 13 s against 0.6 s. NOTES.md
says that each month adds time, but its example is 26 s for 9,999 years. Its other allowance is for
showing tens of thousands of branches in a step, and these steps show five.

### For the owner to decide
README.md or NOTES.md names each of these, so they aren't counted as bugs. Each exits with 0 and no warning.
- **A figure in thousands can be far from the nearest, so that the table adds up.** Take `A/x` 10,000,
  `A/w`, `A/y` and `A/z` 120 each, and `C` 300. `drill --by department --cover 100 --thousands` shows
  A's 10,360 as 11 and A/w's 120 as 1. `split -d A --by department --thousands` shows them as 10 and 0.
  In a comparison, 1,499.99 against 500.00 is shown as 1 against 1, so a change of 999.99 reads as 0.
  Should a table say when a figure gave way? See also the open question in NOTES.md.
- **Points that mark thousands are read as decimal points.** `1.500` and `12.000` come to 13.50.
- **A budget that was cut inside its last amount is accepted.** `98765.43` cut to `987`, with no line
  ending, is indexed as 987.00.
- **Names that look the same can be two branches.** With `Café` written once with `é` and once with `e`
  and a combining accent, `total -d Café` counts just one of the two lines.

## 2027-01-09, a second look, at f1ccb76
The slow drill-down above also happens with many departments. No other bug was found.

**Tried**
- 60 budgets of 131,071 to 600,000 lines, with flat, bushy and deep trees of up to 33,000 branches, in
  sorted and random order. Each was indexed by the first release, by the last one before dates, and by
  this one with and without `--date`. All four indexes gave the first release's answers to `totals`,
  `split` and `drill`, and a dozen crossings of each matched a plain scan, in a comparison too.
- Builds on one, three and four cores, and without AVX-512. They wrote the same bytes.
- The line that a refusal names, in 200 files with blank rows, CR LF and memos of several lines, leap
  days, names that look like options, and the largest `--top` and `--depth`.
- NOTES.md's rules for equal amounts and for a deeper `--depth` in thousands, on 1,500 budgets.
- An `-o` that leads to a budget by way of `..` or a link, an index's permissions, closed and full
  outputs, half-read standard input, a limit on file size, and Ctrl-C during a build.
- Times for seven shapes of budget, of two to ten million lines, with and without dates.

### Bug: a drill-down of a dated budget with many departments takes a minute
It's the bug above along the other tree, so a cure should be tried on both inputs. This one is twenty
years of public works, with each job as a department: 2,000,000 lines, 300,000 jobs and 900 purposes.

    python3 - > tmp/jobs.csv <<'END'
    import random
    k = random.Random(1).randrange
    print('department,purpose,amount,paid')
    for _ in range(2000000):
        print(f'Works/Job {k(300000)},P{k(30)}/Q{k(30)},{k(100000)}.00,{2025-k(20)}-{k(12)+1:02}')
    END
    tmp/main build tmp/jobs.csv -o tmp/plain
    tmp/main build tmp/jobs.csv -o tmp/dated --date paid

| | Rows printed | tmp/plain | tmp/dated |
|-|-:|-:|-:|
| `drill INDEX` | 37 | 0.2 s | 17 s |
| `drill INDEX --depth 3` | 187 | 0.6 s | 68 s |

It should take seconds at most, since no period is asked for, and the undated index answers in under one.

### For the owner to decide
These files are valid CSV, so they aren't counted as bugs. Each exits with 0 and no warning.
- **Two stray quotes can swallow the rows between them.** Here the memos are ditto marks, and the four
  rows come to 15.00. `build` says `Indexed 11.00 in 3 lines`, since it takes the third row for part of
  the second's memo. A memo of `"Big`, with `pipe 6"` on a later row, does the same to all the rows between.
  Should a build say when a cell has a line in it that looks like a whole row?

      department,purpose,amount,memo
      A,B,1,pipe
      A,B,2,"
      A,B,4,"
      A,B,8,x
- **A comma in an unquoted amount can pass for the next column.** Under that header, `A,B,1,234.50`, with
  its memo left off, is indexed as 1.00.
- **Invisible characters make two branches too,** as accents do above. `A`, and `A` with a zero-width
  space or a left-to-right mark after it, are listed as three departments that look the same.
