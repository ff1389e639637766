// `--thousands`, which rounds a table so that it still adds up.

import server/scenarios { write_file }
import ../explanation { Percent }
import ../model { BudgetLine, DatedLine, PrintedRow }
import ./helpers {
  Few, Pair, build_dated, bushy_ledger, header, largest_change, on_empty_machine, output, rows_in,
  sample_v1, with_index,
}

// Returns each row's words from Share on, which the option mustn't change.
fn all_but_money(table: Str, columns: Size) -> List<Text> {
  table.lines()[1..].map(line => line.words().list()[columns..].join(" "))
}

// Whether the rows just under each row add up to it, in each of these columns of money, and a
// change is the difference of the other two.
fn adds_up(columns: [List<PrintedRow>]) -> Bool {
  for rows in columns {
    for at, row in rows {
      after = rows[at + 1..]
      end = after.find_where(other => other.depth <= row.depth) else after.size
      under = after[..end].filter(other => other.depth == row.depth + 1)
      if under.size > 0 and under.sum(part => part.cents) != row.cents { return false }
    }
  }

  [amounts, against, changes] = columns else return true
  every at in 0..changes.size { amounts[at].cents - against[at].cents == changes[at].cents }
}

// Compares a command's table in thousands with its exact one.
fn expect_true_thousands(command: Str) {
  (exact, rounded) = (output(command), output("{command} --thousands"))
  count = if command.contains("--against") { 3 } else { 1 }
  expect rounded.lines()[0].words().list() == exact.lines()[0].words().list()
  var rest = all_but_money(exact, count)
  rest[0].add(", in thousands")
  expect all_but_money(rounded, count) == rest

  cents = List.filled_by(count, column => rows_in(exact, column))
  figures = List.filled_by(count, column => rows_in(rounded, column))
  expect adds_up(figures)
  for column, rows in figures {
    for at, row in rows {
      expect row.depth == cents[column][at].depth
      expect (100_000 * row.cents - cents[column][at].cents).abs() < 100_000
    }
  }

  nearest = cents.map(rows => rows.map(row => {
    PrintedRow { ..row, cents: model.nearest_thousand(row.cents) }
  }))

  expect figures[0][0].cents == nearest[0][0].cents
  if adds_up(nearest) {
    for column, rows in figures {
      expect rows.map(row => row.cents) == nearest[column].map(row => row.cents)
    }
  }
}

fn expect_true_tables(pair: Pair, drill_options: Str) {
  for periods in ["", "--during {pair.one}", "--during {pair.one} --against {pair.other}"] {
    expect_true_thousands("split city --by department {periods}")
    expect_true_thousands("split city --by purpose {periods}")
    expect_true_thousands("drill city {drill_options} {periods}")
  }

  expect_true_thousands("split city --by month")
}

// Generated amounts are often too small to show in thousands. Halves are common among these.
fn in_hundreds(dated: DatedLine) -> DatedLine {
  DatedLine { ..dated, line: BudgetLine { ..dated.line, cents: dated.line.cents % 30 * 10_000 } }
}

test "a split is in thousands just if that's asked for" with scenarios {
  with_index(:briefing, () => {
    expect output("split city --by department --during 2025 --thousands") == """
      Amount   Share  Lines  Branch
       2,312  100.0%      5  department /, purpose /, during 2025, in thousands
           0    0.0%      1    department Culture
       2,097   90.7%      2    department Safety
         215    9.3%      2    department Works

      """
    expect output("split city --by department --during 2024 --thousands") == """
      Amount   Share  Lines  Branch
       2,247  100.0%      4  department /, purpose /, during 2024, in thousands
          -3   -0.1%      1    department Parks
       2,000   89.0%      2    department Safety
         250   11.1%      1    department Works

      """
    expect output("split city -d Safety/Fire --by month --thousands") == """
      Amount   Share  Lines  Branch
       1,340  100.0%      2  department Safety/Fire, purpose /, in thousands
         700   52.2%      1    month 2024-07
         640   47.8%      1    month 2025-06

      """
    expect output("split city --by department --during 2025") == """
            Amount   Share  Lines  Branch
      2,311,515.35  100.0%      5  department /, purpose /, during 2025
           -120.00    0.0%      1    department Culture
      2,096,735.35   90.7%      2    department Safety
        214,900.00    9.3%      2    department Works

      """
  })
}

test "a drill-down can be in thousands, with or without a comparison" with scenarios {
  with_index(:briefing, () => {
    expect output("drill city --by department --during 2025 --thousands") == """
      Amount   Share  Lines  Branch
       2,312  100.0%      5  department /, purpose /, during 2025, in thousands
       2,097   90.7%      2    department Safety
       1,457   63.0%      1      department Safety/Police
         640   27.7%      1      department Safety/Fire
         215    9.3%      3    remainder (2 more by department)

      """
    expect output("drill city -d Safety --during 2025 --against 2024 --thousands") == """
      Amount  Against  Change   Share  Lines  Branch
       2,097    2,000      97  100.0%      4  department Safety, purpose /, during 2025, against 2024, in thousands
       1,457    1,300     157  161.8%      2    department Safety/Police
       1,457    1,300     157  161.8%      2      purpose Staff
         640      700     -60  -61.8%      2    department Safety/Fire
         640      700     -60  -61.8%      2      purpose Staff

      """
  })
}

test "a table in thousands adds up where the nearest ones wouldn't" with scenarios {
  on_empty_machine(() => {
    _ = output("build - -o city", "{header}a,x,1400\nb,x,1400\n")
    expect output("drill city --top 1 --depth 1 --thousands") == """
      Amount   Share  Lines  Branch
           3  100.0%      2  department /, purpose /, in thousands
           2   50.0%      1    department a
           1   50.0%      1    remainder (1 more by department)

      """
  })
}

test "an index of any age or size can be shown in thousands" with scenarios {
  with_index(:budget, () => {
    write_file("first", sample_v1)
    expect output("drill first --thousands") == output("drill city --thousands")
    _ = output("build - -o city", header)
    expect rows_in(output("drill city --thousands")).map(row => row.cents) == [0]
    _ = output("build - -o city --date paid", largest_change)
    expect output("split city --by purpose --during 2025 --against 2024 --thousands")
      .lines()[2]
      .starts_with("46,116,860,184,274  -46,116,860,184,274  92,233,720,368,548  100.0%")
  })
}

test "a table in thousands is close to the exact one, adds up, and is otherwise the same" (
  drawn: List<DatedLine>,
  pair: Pair,
  top: Few,
  depth: Few,
  cover: Percent,
) with scenarios {
  on_empty_machine(() => {
    _ = build_dated(drawn.map(dated => in_hundreds(dated)))
    expect_true_tables(pair, "--top {top} --depth {depth} --cover {cover}")
  })
}

test "a bushy table in thousands is close and adds up, with the same top at any depth"
    with scenarios {
  pair = each(Pair.all)
  on_empty_machine(() => {
    _ = build_dated(bushy_ledger(step: 13_750))
    expect_true_tables(pair, "--top 2 --depth 4")
    drilling = "drill city --during {pair.one} --against {pair.other} --thousands"
    for column in 0..3 {
      expect rows_in(output("{drilling} --depth 4"), column).filter(row => row.depth <= 1)
        == rows_in(output("{drilling} --depth 1"), column)
    }
  })
}
