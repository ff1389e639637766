import server/scenarios { CommandResult, run_command, write_file }
import ./commands/helpers {
  Few, Pair, build_dated, bushy_ledger, every_question, expect_bad_command_line, header,
  largest_change, on_empty_machine, output, refused, rows_in, sample_v1, with_index,
}
import ./model { BudgetLine, DatedLine, PrintedRow }

// Runs a test's commands on a simulated machine that has these files.
pub fn with_files(files: [(Str, [u8])], scene: fn()) {
  scenarios.run(main, autostart: false, files: files, scene)
}

test "a command line that makes no sense exits with 2" with scenarios {
  options = each("--top 0", "--depth 0", "--cover 0", "--cover 101", "--by year")
  with_index(:budget, () => { expect run_command("drill city {options}").exit_code == 2 })
}

test "a second branch is refused, and doesn't silently replace the first" with scenarios {
  command = each("total city", "split city --by purpose", "drill city")
  options = each("-d Safety -d Works", "-p Nothing --purpose Staff")
  with_index(:budget, () => {
    outcome = run_command("{command} {options}")
    expect (outcome.exit_code, outcome.stdout) == (2, "")
    expect outcome.stderr.contains("was given twice")
  })
}

// The help lists the options, so one that's added later is tried too.
test "every option of every command is refused if it's given twice" with scenarios {
  command = each(
    "build ledger.csv -o city",
    "total city",
    "totals city ledger.csv",
    "split city --by purpose",
    "drill city",
  )

  values = Map.of_pairs([("--by", "purpose"), ("--during", "2025"), ("--against", "2024")])
  with_index(:ledger, () => {
    for line in output("{command} --help").lines() {
      if not line.starts_with("  -") or line.contains("--help") { continue }
      words = line.trim().cut_text("  ").0.words().list()
      name = words.first_where(word => word.starts_with("--")) else panic("it has a long name")
      option = if name == words[words.size - 1] {
        name
      } else {
        "{name} {values.get(name) else "1"}"
      }

      outcome = run_command("{command} {option} {option}")
      expect (option, outcome.exit_code, outcome.stdout) == (option, 2, "")
      expect outcome.stderr.contains("was given twice")
    }
  })
}

test "a malformed, backward or repeated period is a bad command line" with scenarios {
  question = every_question[each(0..every_question.size)]
  with_index(:ledger, () => {
    for typed in ["25", "2025-13", "2025-07-14", "2025..2024", "2024 --during 2025"] {
      expect_bad_command_line("{question} --during {typed}")
    }

    expect run_command("{question} --during 25").stderr.contains("--during has to be a year")
  })
}

test "a split in thousands, and without the option" with scenarios {
  with_index(:briefing, () => {
    expect output("split city --by department --during 2025 --thousands") == """
      Amount   Share  Lines  Branch
       2,312  100.0%      5  department /, purpose /, during 2025, in thousands
           0    0.0%      1    department Culture
       2,097   90.7%      2    department Safety
         215    9.3%      2    department Works

      """
    expect output("split city --by department --during 2024 --thousands") == """
      Amount   Share  Lines  Branch
       2,247  100.0%      4  department /, purpose /, during 2024, in thousands
          -3   -0.1%      1    department Parks
       2,000   89.0%      2    department Safety
         250   11.1%      1    department Works

      """
    expect output("split city -d Safety/Fire --by month --thousands") == """
      Amount   Share  Lines  Branch
       1,340  100.0%      2  department Safety/Fire, purpose /, in thousands
         700   52.2%      1    month 2024-07
         640   47.8%      1    month 2025-06

      """
    expect output("split city --by department --during 2025") == """
            Amount   Share  Lines  Branch
      2,311,515.35  100.0%      5  department /, purpose /, during 2025
           -120.00    0.0%      1    department Culture
      2,096,735.35   90.7%      2    department Safety
        214,900.00    9.3%      2    department Works

      """
  })
}

test "a drill-down and a comparison in thousands" with scenarios {
  with_index(:briefing, () => {
    expect output("drill city --by department --during 2025 --thousands") == """
      Amount   Share  Lines  Branch
       2,312  100.0%      5  department /, purpose /, during 2025, in thousands
       2,097   90.7%      2    department Safety
       1,457   63.0%      1      department Safety/Police
         640   27.7%      1      department Safety/Fire
         215    9.3%      3    remainder (2 more by department)

      """
    expect output("drill city -d Safety --during 2025 --against 2024 --thousands") == """
      Amount  Against  Change   Share  Lines  Branch
       2,097    2,000      97  100.0%      4  department Safety, purpose /, during 2025, against 2024, in thousands
       1,457    1,300     157  161.8%      2    department Safety/Police
       1,457    1,300     157  161.8%      2      purpose Staff
         640      700     -60  -61.8%      2    department Safety/Fire
         640      700     -60  -61.8%      2      purpose Staff

      """
  })
}

test "only a table can be in thousands" with scenarios {
  with_index(:briefing, () => {
    expect_bad_command_line("total city --thousands")
    expect_bad_command_line("totals city ledger.csv --thousands")
  })
}

test "a second --thousands is refused" with scenarios {
  command = each("drill city", "split city --by month")
  with_index(:briefing, () => {
    expect run_command("{command} --thousands --thousands") == CommandResult {
      exit_code: 2,
      stderr: "spending: --thousands was given twice (see --help)\n",
    }
  })
}

test "a value or a file that's spelled like --thousands isn't a second one" with scenarios {
  on_empty_machine(() => {
    _ = output("build - --out=--thousands", "{header}--thousands,x,1000\n")
    expect rows_in(output("drill --thousands --department=--thousands -- --thousands"))[0].cents
      == 1
  })
}

test "a table in thousands adds up where the nearest ones wouldn't" with scenarios {
  on_empty_machine(() => {
    _ = output("build - -o city", "{header}a,x,1400\nb,x,1400\n")
    expect output("drill city --top 1 --depth 1 --thousands") == """
      Amount   Share  Lines  Branch
           3  100.0%      2  department /, purpose /, in thousands
           2   50.0%      1    department a
           1   50.0%      1    remainder (1 more by department)

      """
  })
}

test "an index of any age or size can be shown in thousands" with scenarios {
  with_index(:budget, () => {
    write_file("first", sample_v1)
    expect output("drill first --thousands") == output("drill city --thousands")
    _ = output("build - -o city", header)
    expect rows_in(output("drill city --thousands")).map(row => row.cents) == [0]
    _ = output("build - -o city --date paid", largest_change)
    expect output("split city --by purpose --during 2025 --against 2024 --thousands")
      .lines()[2]
      .starts_with("46,116,860,184,274  -46,116,860,184,274  92,233,720,368,548  100.0%")
  })
}

// Returns each row's words from Share on, which the option mustn't change.
fn all_but_money(table: Str, columns: Size) -> List<Text> {
  table.lines()[1..].map(line => line.words().list()[columns..].join(" "))
}

// Whether the rows just under each row add up to it, in each of these columns of money, and a
// change is the difference of the other two.
fn adds_up(columns: [List<PrintedRow>]) -> Bool {
  for rows in columns {
    for at, row in rows {
      after = rows[at + 1..]
      end = after.find_where(other => other.depth <= row.depth) else after.size
      under = after[..end].filter(other => other.depth == row.depth + 1)
      if under.size > 0 and under.sum(part => part.cents) != row.cents { return false }
    }
  }

  [amounts, against, changes] = columns else return true
  every at in 0..changes.size { amounts[at].cents - against[at].cents == changes[at].cents }
}

// Compares a command's table in thousands with its exact one.
fn expect_true_thousands(command: Str) {
  (exact, rounded) = (output(command), output("{command} --thousands"))
  count = if command.contains("--against") { 3 } else { 1 }
  expect rounded.lines()[0].words().list() == exact.lines()[0].words().list()
  var rest = all_but_money(exact, count)
  rest[0].add(", in thousands")
  expect all_but_money(rounded, count) == rest

  cents = List.filled_by(count, column => rows_in(exact, column))
  figures = List.filled_by(count, column => rows_in(rounded, column))
  expect adds_up(figures)
  for column, rows in figures {
    for at, row in rows {
      expect row.depth == cents[column][at].depth
      expect (100_000 * row.cents - cents[column][at].cents).abs() < 100_000
    }
  }

  nearest = cents.map(rows => rows.map(row => {
    PrintedRow { ..row, cents: model.nearest_thousand(row.cents) }
  }))

  expect figures[0][0].cents == nearest[0][0].cents
  if adds_up(nearest) {
    for column, rows in figures {
      expect rows.map(row => row.cents) == nearest[column].map(row => row.cents)
    }
  }
}

// Generated amounts are often too small to show in thousands. Halves are common among these.
fn in_hundreds(dated: DatedLine) -> DatedLine {
  DatedLine { ..dated, line: BudgetLine { ..dated.line, cents: dated.line.cents % 30 * 10_000 } }
}

fn expect_true_tables(pair: Pair, drill_options: Str) {
  for periods in ["", "--during {pair.one}", "--during {pair.one} --against {pair.other}"] {
    expect_true_thousands("split city --by department {periods}")
    expect_true_thousands("split city --by purpose {periods}")
    expect_true_thousands("drill city {drill_options} {periods}")
  }

  expect_true_thousands("split city --by month")
}

test "a table in thousands is close to the exact one, adds up, and is otherwise the same" (
  drawn: List<DatedLine>,
  pair: Pair,
  top: Few,
  depth: Few,
  cover: Percent,
) with scenarios {
  on_empty_machine(() => {
    _ = build_dated(drawn.map(dated => in_hundreds(dated)))
    expect_true_tables(pair, "--top {top} --depth {depth} --cover {cover}")
  })
}

test "so is that of a bushy budget, whose upper rows don't depend on the depth" with scenarios {
  pair = each(Pair.all)
  on_empty_machine(() => {
    _ = build_dated(bushy_ledger(step: 13_750))
    expect_true_tables(pair, "--top 2 --depth 4")
    drilling = "drill city --during {pair.one} --against {pair.other} --thousands"
    for column in 0..3 {
      expect rows_in(output("{drilling} --depth 4"), column).filter(row => row.depth <= 1)
        == rows_in(output("{drilling} --depth 1"), column)
    }
  })
}
