import csv
import server/scenarios { CommandResult, run_command, write_file }
import ./commands/helpers {
  Along, Few, Pair, build_dated, bushy_ledger, crossings_of, csv_of, every_question,
  expect_bad_command_line, expect_true_rows, header, largest_change, no_dates, number_in,
  on_empty_machine, output, refused, rows_in, sample_v1, trees_of, with_index,
}
import ./model { Asked, BudgetLine, Column, DatedLine, PrintedRow, When, lines_during }
import ./money { Money }

// Runs a test's commands on a simulated machine that has these files.
pub fn with_files(files: [(Str, [u8])], scene: fn()) {
  scenarios.run(main, autostart: false, files: files, scene)
}

test "a command line that makes no sense exits with 2" with scenarios {
  options = each("--top 0", "--depth 0", "--cover 0", "--cover 101", "--by year")
  with_index(:budget, () => { expect run_command("drill city {options}").exit_code == 2 })
}

test "a second branch is refused, and doesn't silently replace the first" with scenarios {
  command = each("total city", "split city --by purpose", "drill city")
  options = each("-d Safety -d Works", "-p Nothing --purpose Staff")
  with_index(:budget, () => {
    outcome = run_command("{command} {options}")
    expect (outcome.exit_code, outcome.stdout) == (2, "")
    expect outcome.stderr.contains("was given twice")
  })
}

test "without a period, a dated index gives the answers that an undated one does" with scenarios {
  with_index(:ledger, () => {
    expect output("build ledger.csv -o undated") == "Indexed 13,100.00 in 12 lines\n"
    for (name, options) in [
      ("total", "-d Safety -p Staff/Overtime"),
      ("split", "--by purpose -d Works"),
      ("split", "--by department -d Safety"),
      ("drill", "--cover 100 --top 99 --depth 9"),
      ("totals", "ledger.csv"),
    ] {
      expect output("{name} city {options}") == output("{name} undated {options}")
    }
  })
}

test "a period's total, worked by hand" with scenarios {
  with_index(:ledger, () => {
    expect output("total city --during 2024") == "5,850.00 in 5 lines\n"
    expect output("total city --during 2025-03") == "120.00 in 2 lines\n"
    expect output("total city -d Safety/Fire --during 2024-07..2025-06") == "800.00 in 2 lines\n"
    expect output("total city --during 0001..9999") == "13,100.00 in 12 lines\n"
    expect output("drill city -d Works --during 2025..2025-03 --by purpose") == """
      Amount   Share  Lines  Branch
      120.00  100.0%      2  department Works, purpose /, during 2025..2025-03
      120.00  100.0%      2    purpose Goods/Fuel

      """
  })
}

test "a period or a branch without lines totals zero" with scenarios {
  with_index(:ledger, () => {
    expect output("total city --during 2024-03..2024-05") == "0.00 in 0 lines\n"
    expect output("total city -d Culture/Festival --during 2025") == "0.00 in 0 lines\n"
  })
}

test "a period outside the budget is refused, with the budget's months" with scenarios {
  question = every_question[each(0..every_question.size)]
  with_index(:ledger, () => {
    for typed in ["2026", "2025-08", "2023-10", "0001..2023-10", "2025-08..9999"] {
      expect run_command("{question} --during {typed}")
        == refused("{typed} is outside this budget, which runs from 2023-11 to 2025-07")
    }

    for typed in ["2023", "2023-11", "2025-07..2026"] { _ = output("{question} --during {typed}") }
    _ = output("build - -o city --date paid", "paid,{header}")
    expect run_command("{question} --during 0001..9999")
      == refused("this budget has no lines in any period")
  })
}

test "a period needs an index that was built with dates" with scenarios {
  question = every_question[each(0..every_question.size)]
  with_index(:ledger, () => {
    _ = output("build ledger.csv -o city")
    expect run_command("{question} --during 2025") == refused(no_dates)
    write_file("city", sample_v1)
    expect run_command("{question} --during 2025") == refused(no_dates)
  })
}

// The help lists the options, so one that's added later is tried too.
test "every option of every command is refused if it's given twice" with scenarios {
  command = each(
    "build ledger.csv -o city",
    "total city",
    "totals city ledger.csv",
    "split city --by purpose",
    "drill city",
  )

  values = Map.of_pairs([("--by", "purpose"), ("--during", "2025"), ("--against", "2024")])
  with_index(:ledger, () => {
    for line in output("{command} --help").lines() {
      if not line.starts_with("  -") or line.contains("--help") { continue }
      words = line.trim().cut_text("  ").0.words().list()
      name = words.first_where(word => word.starts_with("--")) else panic("it has a long name")
      option = if name == words[words.size - 1] {
        name
      } else {
        "{name} {values.get(name) else "1"}"
      }

      outcome = run_command("{command} {option} {option}")
      expect (option, outcome.exit_code, outcome.stdout) == (option, 2, "")
      expect outcome.stderr.contains("was given twice")
    }
  })
}

test "a malformed, backward or repeated period is a bad command line" with scenarios {
  question = every_question[each(0..every_question.size)]
  with_index(:ledger, () => {
    for typed in ["25", "2025-13", "2025-07-14", "2025..2024", "2024 --during 2025"] {
      expect_bad_command_line("{question} --during {typed}")
    }

    expect run_command("{question} --during 25").stderr.contains("--during has to be a year")
  })
}

test "a period is answered as if the budget had only its lines" (drawn: List<DatedLine>, pair: Pair)
    with scenarios {
  on_empty_machine(() => {
    lines = build_dated(drawn)
    for typed in [pair.one, pair.other] {
      kept = lines_during(lines, typed)
      _ = output("build - -o only", csv_of(kept))
      for (name, options) in [
        ("split", "--by department"),
        ("split", "--by purpose"),
        ("drill", ""),
      ] {
        expect output("{name} city {options} --during {typed}").replace(", during {typed}\n", "\n")
          == output("{name} only {options}")
      }

      for row in csv.rows(output("totals city - --during {typed}", crossings_of(lines)), ',')[1..] {
        expect (number_in(row[2]), number_in(row[3])) == model.scan(kept, row[0], row[1])
      }
    }
  })
}

test "a split by month lists the months that have lines, oldest first" with scenarios {
  with_index(:ledger, () => {
    expect output("split city --by month --during 2024-12..2025") == """
        Amount   Share  Lines  Branch
      6,500.00  100.0%      7  department /, purpose /, during 2024-12..2025
        150.00    2.3%      1    month 2024-12
      5,000.00   76.9%      1    month 2025-01
        120.00    1.8%      2    month 2025-03
        730.00   11.2%      2    month 2025-06
        500.00    7.7%      1    month 2025-07

      """
    expect output("split city --by month -d Works -p Goods") == """
      Amount   Share  Lines  Branch
      270.00  100.0%      3  department Works, purpose Goods
      150.00   55.6%      1    month 2024-12
      120.00   44.4%      2    month 2025-03

      """
  })
}

test "a split by month needs dates, though not lines, and a drill-down can't use it"
    with scenarios {
  with_index(:ledger, () => {
    expect_bad_command_line("drill city --by month")
    _ = output("build ledger.csv -o city")
    expect run_command("split city --by month") == refused(no_dates)
    _ = output("build - -o city --date paid", "paid,{header}")
    expect rows_in(output("split city --by month")).size == 1
  })
}

test "a crossing's months agree with a scan, and add up to it" (drawn: List<DatedLine>, pair: Pair)
    with scenarios {
  on_empty_machine(() => {
    lines = build_dated(drawn)
    for asked in csv.rows(crossings_of(lines), ',')[1..].first_items(3) {
      for (option, typed) in [("", "0001..9999"), ("--during {pair.other}", pair.other)] {
        kept = lines.filter(dated => not lines_during([dated], typed).is_empty())
        expected = When.all.filter_map(when => {
          month = when.date[..7]
          (cents, count) = model.scan(lines_during(kept, month), asked[0], asked[1])
          if count == 0 { return none }
          PrintedRow { depth: 1, name: "month {month}", cents, lines: count }
        })

        rows = rows_in(output("split city --by month -d {asked[0]} -p {asked[1]} {option}"))
        expect rows[1..] == expected
        expect (rows[0].cents, rows[0].lines)
          == (expected.sum(row => row.cents), expected.sum(row => row.lines))
      }
    }
  })
}

test "a comparison's total, with either period the earlier" with scenarios {
  with_index(:ledger, () => {
    expect output("total city -d Safety/Fire --during 2024-07..2025-06 --against 2023..2024-06")
      == "800.00 in 2 lines against 200.00 in 1 line, a change of 600.00\n"
    expect output("total city --during 2023 --against 2025")
      == "900.00 in 1 line against 6,350.00 in 6 lines, a change of -5,450.00\n"
    asked = "department,purpose\nCulture,/\nSafety,Staff\nWorks,Capital\n"
    expect output("totals city - --during 2025 --against 2024", asked) == """
      department,purpose,amount,lines,against_amount,against_lines,change
      Culture,/,0.00,0,400.00,1,-400.00
      Safety,Staff,6200.00,3,5300.00,3,900.00
      Works,Capital,0.00,0,0.00,0,0.00

      """
  })
}

test "a comparison's tables have shares of the change" with scenarios {
  with_index(:ledger, () => {
    expect output("split city -d Safety --by department --during 2025 --against 2024") == """
        Amount   Against  Change   Share  Lines  Branch
      6,230.00  5,300.00  930.00  100.0%      7  department Safety, purpose /, during 2025, against 2024
         30.00      0.00   30.00    3.2%      1    department Safety (own lines)
      1,200.00    300.00  900.00   96.8%      4    department Safety/Fire
      5,000.00  5,000.00    0.00    0.0%      2    department Safety/Police

      """
    expect output("drill city --during 2025 --against 2024") == """
        Amount   Against   Change   Share  Lines  Branch
      6,350.00  5,850.00   500.00  100.0%     11  department /, purpose /, during 2025, against 2024
      6,200.00  5,300.00   900.00  180.0%      6    purpose Staff
      1,200.00    300.00   900.00  180.0%      4      department Safety/Fire
      5,000.00  5,000.00     0.00    0.0%      2      remainder (1 more by department)
        150.00    550.00  -400.00  -80.0%      5    purpose Goods
         30.00    400.00  -370.00  -74.0%      2      purpose Goods (own lines)
        120.00    150.00   -30.00   -6.0%      3      remainder (1 more by purpose)

      """
    expect output("drill city -d Safety/Police --during 2025 --against 2024") == """
        Amount   Against  Change  Share  Lines  Branch
      5,000.00  5,000.00    0.00      -      2  department Safety/Police, purpose /, during 2025, against 2024
      5,000.00  5,000.00    0.00      -      2    remainder (1 more by purpose)

      """
  })
}

test "a comparison needs two periods that share no month, and are in the budget" with scenarios {
  question = every_question[each(0..every_question.size)]
  with_index(:ledger, () => {
    for options in [
      "--against 2024",
      "--during 2025 --against 2025",
      "--during 2024-12..2025 --against 2024",
      "--during 2024-06 --against 2023..2025",
      "--during 2025 --against 2024..2023",
    ] {
      expect_bad_command_line("{question} {options}")
    }

    expect_bad_command_line("split city --by month --during 2025 --against 2024")
    expect run_command("{question} --during 2025 --against 2022")
      == refused("2022 is outside this budget, which runs from 2023-11 to 2025-07")
  })
}

// Checks every column of each command's comparison, and the drill-down's choice of rows.
fn expect_plain_comparison(lines: [DatedLine], during: Str, against: Str, asked: Asked) {
  periods = "--during {during} --against {against}"
  along = if asked.trees is [tree] { "--by {tree}" } else { "" }
  drilled = output(
    "drill city --top {asked.top} --depth {asked.depth} --cover {asked.cover} {along} {periods}"
  )
  splits = asked.trees.map(tree => output("split city --by {tree} {periods}"))
  for column in Column.all {
    for table in splits + [drilled] {
      expect_true_rows(
        rows_in(table, Int(column)),
        model.compared(lines, during, against, column),
        "/",
        "/",
      )
    }
  }

  changes = model.compared(lines, during, against, :change)
  expect rows_in(drilled, Int(Column.change))[1..] == model.drill(changes, asked)
  for row in csv.rows(output("totals city - {periods}", crossings_of(lines)), ',')[1..] {
    numbers = row[2..].map(cell => number_in(cell))
    expect (numbers[0], numbers[1]) == model.scan(lines_during(lines, during), row[0], row[1])
    expect (numbers[2], numbers[3]) == model.scan(lines_during(lines, against), row[0], row[1])
    expect numbers[4..] == [model.scan(changes, row[0], row[1]).0]
  }
}

test "a comparison agrees with a plain one" (
  drawn: List<DatedLine>,
  pair: Pair,
  top: Few,
  depth: Few,
  cover: Percent,
  along: Along,
) with scenarios {
  on_empty_machine(() => {
    asked = Asked { cover, top, depth, trees: trees_of(along) }
    expect_plain_comparison(build_dated(drawn), pair.one, pair.other, asked)
  })
}

// Generated budgets often have few lines in either period.
test "so does that of a bushy budget, whichever period is the earlier" with scenarios {
  (pair, along) = (each(Pair.all), each(Along.all))
  on_empty_machine(() => {
    (lines, asked) = (
      build_dated(bushy_ledger(step: 100)),
      Asked { cover: 80, top: 2, depth: 3, trees: trees_of(along) },
    )
    expect_plain_comparison(lines, pair.one, pair.other, asked)
    expect_plain_comparison(lines, pair.other, pair.one, asked)
  })
}

test "the largest change that a budget can have is exact" with scenarios {
  on_empty_machine(() => {
    _ = output("build - -o city --date paid", largest_change)
    asked = "department,purpose\n" + "/,/\n".repeat(100)
    expect output("totals city - --during 2024 --against 2025", asked).lines()[100]
      == "/,/,-46116860184273879.04,1,46116860184273879.03,1,-92233720368547758.07"
    expect rows_in(output("drill city --during 2025 --against 2024"), Int(Column.change))
      .all(row => row.cents == Int.max_value())
  })
}

test "a split in thousands, and without the option" with scenarios {
  with_index(:briefing, () => {
    expect output("split city --by department --during 2025 --thousands") == """
      Amount   Share  Lines  Branch
       2,312  100.0%      5  department /, purpose /, during 2025, in thousands
           0    0.0%      1    department Culture
       2,097   90.7%      2    department Safety
         215    9.3%      2    department Works

      """
    expect output("split city --by department --during 2024 --thousands") == """
      Amount   Share  Lines  Branch
       2,247  100.0%      4  department /, purpose /, during 2024, in thousands
          -3   -0.1%      1    department Parks
       2,000   89.0%      2    department Safety
         250   11.1%      1    department Works

      """
    expect output("split city -d Safety/Fire --by month --thousands") == """
      Amount   Share  Lines  Branch
       1,340  100.0%      2  department Safety/Fire, purpose /, in thousands
         700   52.2%      1    month 2024-07
         640   47.8%      1    month 2025-06

      """
    expect output("split city --by department --during 2025") == """
            Amount   Share  Lines  Branch
      2,311,515.35  100.0%      5  department /, purpose /, during 2025
           -120.00    0.0%      1    department Culture
      2,096,735.35   90.7%      2    department Safety
        214,900.00    9.3%      2    department Works

      """
  })
}

test "a drill-down and a comparison in thousands" with scenarios {
  with_index(:briefing, () => {
    expect output("drill city --by department --during 2025 --thousands") == """
      Amount   Share  Lines  Branch
       2,312  100.0%      5  department /, purpose /, during 2025, in thousands
       2,097   90.7%      2    department Safety
       1,457   63.0%      1      department Safety/Police
         640   27.7%      1      department Safety/Fire
         215    9.3%      3    remainder (2 more by department)

      """
    expect output("drill city -d Safety --during 2025 --against 2024 --thousands") == """
      Amount  Against  Change   Share  Lines  Branch
       2,097    2,000      97  100.0%      4  department Safety, purpose /, during 2025, against 2024, in thousands
       1,457    1,300     157  161.8%      2    department Safety/Police
       1,457    1,300     157  161.8%      2      purpose Staff
         640      700     -60  -61.8%      2    department Safety/Fire
         640      700     -60  -61.8%      2      purpose Staff

      """
  })
}

test "only a table can be in thousands" with scenarios {
  with_index(:briefing, () => {
    expect_bad_command_line("total city --thousands")
    expect_bad_command_line("totals city ledger.csv --thousands")
  })
}

test "a second --thousands is refused" with scenarios {
  command = each("drill city", "split city --by month")
  with_index(:briefing, () => {
    expect run_command("{command} --thousands --thousands") == CommandResult {
      exit_code: 2,
      stderr: "spending: --thousands was given twice (see --help)\n",
    }
  })
}

test "a value or a file that's spelled like --thousands isn't a second one" with scenarios {
  on_empty_machine(() => {
    _ = output("build - --out=--thousands", "{header}--thousands,x,1000\n")
    expect rows_in(output("drill --thousands --department=--thousands -- --thousands"))[0].cents
      == 1
  })
}

test "a table in thousands adds up where the nearest ones wouldn't" with scenarios {
  on_empty_machine(() => {
    _ = output("build - -o city", "{header}a,x,1400\nb,x,1400\n")
    expect output("drill city --top 1 --depth 1 --thousands") == """
      Amount   Share  Lines  Branch
           3  100.0%      2  department /, purpose /, in thousands
           2   50.0%      1    department a
           1   50.0%      1    remainder (1 more by department)

      """
  })
}

test "an index of any age or size can be shown in thousands" with scenarios {
  with_index(:budget, () => {
    write_file("first", sample_v1)
    expect output("drill first --thousands") == output("drill city --thousands")
    _ = output("build - -o city", header)
    expect rows_in(output("drill city --thousands")).map(row => row.cents) == [0]
    _ = output("build - -o city --date paid", largest_change)
    expect output("split city --by purpose --during 2025 --against 2024 --thousands")
      .lines()[2]
      .starts_with("46,116,860,184,274  -46,116,860,184,274  92,233,720,368,548  100.0%")
  })
}

// Returns each row's words from Share on, which the option mustn't change.
fn all_but_money(table: Str, columns: Size) -> List<Text> {
  table.lines()[1..].map(line => line.words().list()[columns..].join(" "))
}

// Whether the rows just under each row add up to it, in each of these columns of money, and a
// change is the difference of the other two.
fn adds_up(columns: [List<PrintedRow>]) -> Bool {
  for rows in columns {
    for at, row in rows {
      after = rows[at + 1..]
      end = after.find_where(other => other.depth <= row.depth) else after.size
      under = after[..end].filter(other => other.depth == row.depth + 1)
      if under.size > 0 and under.sum(part => part.cents) != row.cents { return false }
    }
  }

  [amounts, against, changes] = columns else return true
  every at in 0..changes.size { amounts[at].cents - against[at].cents == changes[at].cents }
}

// Compares a command's table in thousands with its exact one.
fn expect_true_thousands(command: Str) {
  (exact, rounded) = (output(command), output("{command} --thousands"))
  count = if command.contains("--against") { 3 } else { 1 }
  expect rounded.lines()[0].words().list() == exact.lines()[0].words().list()
  var rest = all_but_money(exact, count)
  rest[0].add(", in thousands")
  expect all_but_money(rounded, count) == rest

  cents = List.filled_by(count, column => rows_in(exact, column))
  figures = List.filled_by(count, column => rows_in(rounded, column))
  expect adds_up(figures)
  for column, rows in figures {
    for at, row in rows {
      expect row.depth == cents[column][at].depth
      expect (100_000 * row.cents - cents[column][at].cents).abs() < 100_000
    }
  }

  nearest = cents.map(rows => rows.map(row => {
    PrintedRow { ..row, cents: model.nearest_thousand(row.cents) }
  }))

  expect figures[0][0].cents == nearest[0][0].cents
  if adds_up(nearest) {
    for column, rows in figures {
      expect rows.map(row => row.cents) == nearest[column].map(row => row.cents)
    }
  }
}

// Generated amounts are often too small to show in thousands. Halves are common among these.
fn in_hundreds(dated: DatedLine) -> DatedLine {
  DatedLine { ..dated, line: BudgetLine { ..dated.line, cents: dated.line.cents % 30 * 10_000 } }
}

fn expect_true_tables(pair: Pair, drill_options: Str) {
  for periods in ["", "--during {pair.one}", "--during {pair.one} --against {pair.other}"] {
    expect_true_thousands("split city --by department {periods}")
    expect_true_thousands("split city --by purpose {periods}")
    expect_true_thousands("drill city {drill_options} {periods}")
  }

  expect_true_thousands("split city --by month")
}

test "a table in thousands is close to the exact one, adds up, and is otherwise the same" (
  drawn: List<DatedLine>,
  pair: Pair,
  top: Few,
  depth: Few,
  cover: Percent,
) with scenarios {
  on_empty_machine(() => {
    _ = build_dated(drawn.map(dated => in_hundreds(dated)))
    expect_true_tables(pair, "--top {top} --depth {depth} --cover {cover}")
  })
}

test "so is that of a bushy budget, whose upper rows don't depend on the depth" with scenarios {
  pair = each(Pair.all)
  on_empty_machine(() => {
    _ = build_dated(bushy_ledger(step: 13_750))
    expect_true_tables(pair, "--top 2 --depth 4")
    drilling = "drill city --during {pair.one} --against {pair.other} --thousands"
    for column in 0..3 {
      expect rows_in(output("{drilling} --depth 4"), column).filter(row => row.depth <= 1)
        == rows_in(output("{drilling} --depth 1"), column)
    }
  })
}

// Forty jobs of a line each, over two years, and then a second line for two of them.
fn jobs_ledger() -> Text {
  var text: Text = "{header.trim()},paid\n"
  for n in 0..40 {
    amount = Money.units((37 * n * n % 1000 - 100) * 100 + n)
    month = "{2024 + n / 12 % 2}-{(n % 12 + 1).zero_pad(2)}"
    text.add("Works/Job {n.zero_pad(2)},{if n % 3 == 0 { "Goods" } else { "Capital" }},")
    text.add("{amount},{month}\n")
  }

  text + "Works/Job 07,Capital,5000.00,2025-09\nWorks/Job 12,Goods,4200.00,2024-02\n"
}

test "a comparison of many short jobs shows those that changed most" with scenarios {
  on_empty_machine(() => {
    expect output("build - -o city --date paid", jobs_ledger())
      == "Indexed 24,187.80 in 42 lines, 2024-01 to 2025-12\n"
    expect output("drill city -d Works --by department --top 3 --during 2025 --against 2024") == """
         Amount    Against     Change     Share  Lines  Branch
      11,979.60  12,208.20    -228.60    100.0%     42  department Works, purpose /, during 2025, against 2024
       5,000.00     713.07   4,286.93  -1875.3%      2    department Works/Job 07
         228.12   4,200.00  -3,971.88   1737.5%      2    department Works/Job 12
           0.00     897.09    -897.09    392.4%      1    department Works/Job 09
       6,751.48   6,398.04     353.44   -154.6%     37    remainder (37 more by department)

      """
  })
}
