// `--against`, which compares one period with another.

import csv
import server/scenarios { run_command }
import ../explanation { Percent }
import ../model { Asked, Column, DatedLine, lines_during }
import ../money { Money }
import ./helpers {
  Along, Few, Pair, build_dated, bushy_ledger, crossings_of, every_question,
  expect_bad_command_line, expect_true_rows, header, largest_change, number_in, on_empty_machine,
  output, refused, rows_in, trees_of, with_index,
}

// Checks every column of each command's comparison, and the drill-down's choice of rows.
fn expect_plain_comparison(lines: [DatedLine], during: Str, against: Str, asked: Asked) {
  periods = "--during {during} --against {against}"
  along = if asked.trees is [tree] { "--by {tree}" } else { "" }
  drilled = output(
    "drill city --top {asked.top} --depth {asked.depth} --cover {asked.cover} {along} {periods}"
  )
  splits = asked.trees.map(tree => output("split city --by {tree} {periods}"))
  for column in Column.all {
    for table in splits + [drilled] {
      expect_true_rows(
        rows_in(table, Int(column)),
        model.compared(lines, during, against, column),
        "/",
        "/",
      )
    }
  }

  changes = model.compared(lines, during, against, :change)
  expect rows_in(drilled, Int(Column.change))[1..] == model.drill(changes, asked)
  for row in csv.rows(output("totals city - {periods}", crossings_of(lines)), ',')[1..] {
    numbers = row[2..].map(cell => number_in(cell))
    expect (numbers[0], numbers[1]) == model.scan(lines_during(lines, during), row[0], row[1])
    expect (numbers[2], numbers[3]) == model.scan(lines_during(lines, against), row[0], row[1])
    expect numbers[4..] == [model.scan(changes, row[0], row[1]).0]
  }
}

// Forty jobs of a line each, over two years, and then a second line for two of them.
fn jobs_ledger() -> Text {
  var text: Text = "{header.trim()},paid\n"
  for n in 0..40 {
    amount = Money.units((37 * n * n % 1000 - 100) * 100 + n)
    month = "{2024 + n / 12 % 2}-{(n % 12 + 1).zero_pad(2)}"
    text.add("Works/Job {n.zero_pad(2)},{if n % 3 == 0 { "Goods" } else { "Capital" }},")
    text.add("{amount},{month}\n")
  }

  text + "Works/Job 07,Capital,5000.00,2025-09\nWorks/Job 12,Goods,4200.00,2024-02\n"
}

test "a comparison's total has both periods and the change, whichever is the earlier"
    with scenarios {
  with_index(:ledger, () => {
    expect output("total city -d Safety/Fire --during 2024-07..2025-06 --against 2023..2024-06")
      == "800.00 in 2 lines against 200.00 in 1 line, a change of 600.00\n"
    expect output("total city --during 2023 --against 2025")
      == "900.00 in 1 line against 6,350.00 in 6 lines, a change of -5,450.00\n"
    asked = "department,purpose\nCulture,/\nSafety,Staff\nWorks,Capital\n"
    expect output("totals city - --during 2025 --against 2024", asked) == """
      department,purpose,amount,lines,against_amount,against_lines,change
      Culture,/,0.00,0,400.00,1,-400.00
      Safety,Staff,6200.00,3,5300.00,3,900.00
      Works,Capital,0.00,0,0.00,0,0.00

      """
  })
}

test "a comparison's tables have shares of the change" with scenarios {
  with_index(:ledger, () => {
    expect output("split city -d Safety --by department --during 2025 --against 2024") == """
        Amount   Against  Change   Share  Lines  Branch
      6,230.00  5,300.00  930.00  100.0%      7  department Safety, purpose /, during 2025, against 2024
         30.00      0.00   30.00    3.2%      1    department Safety (own lines)
      1,200.00    300.00  900.00   96.8%      4    department Safety/Fire
      5,000.00  5,000.00    0.00    0.0%      2    department Safety/Police

      """
    expect output("drill city --during 2025 --against 2024") == """
        Amount   Against   Change   Share  Lines  Branch
      6,350.00  5,850.00   500.00  100.0%     11  department /, purpose /, during 2025, against 2024
      6,200.00  5,300.00   900.00  180.0%      6    purpose Staff
      1,200.00    300.00   900.00  180.0%      4      department Safety/Fire
      5,000.00  5,000.00     0.00    0.0%      2      remainder (1 more by department)
        150.00    550.00  -400.00  -80.0%      5    purpose Goods
         30.00    400.00  -370.00  -74.0%      2      purpose Goods (own lines)
        120.00    150.00   -30.00   -6.0%      3      remainder (1 more by purpose)

      """
    expect output("drill city -d Safety/Police --during 2025 --against 2024") == """
        Amount   Against  Change  Share  Lines  Branch
      5,000.00  5,000.00    0.00      -      2  department Safety/Police, purpose /, during 2025, against 2024
      5,000.00  5,000.00    0.00      -      2    remainder (1 more by purpose)

      """
  })
}

test "a comparison of many short jobs shows those that changed most" with scenarios {
  on_empty_machine(() => {
    expect output("build - -o city --date paid", jobs_ledger())
      == "Indexed 24,187.80 in 42 lines, 2024-01 to 2025-12\n"
    expect output("drill city -d Works --by department --top 3 --during 2025 --against 2024") == """
         Amount    Against     Change     Share  Lines  Branch
      11,979.60  12,208.20    -228.60    100.0%     42  department Works, purpose /, during 2025, against 2024
       5,000.00     713.07   4,286.93  -1875.3%      2    department Works/Job 07
         228.12   4,200.00  -3,971.88   1737.5%      2    department Works/Job 12
           0.00     897.09    -897.09    392.4%      1    department Works/Job 09
       6,751.48   6,398.04     353.44   -154.6%     37    remainder (37 more by department)

      """
  })
}

test "the largest change that a budget can have is exact" with scenarios {
  on_empty_machine(() => {
    _ = output("build - -o city --date paid", largest_change)
    asked = "department,purpose\n" + "/,/\n".repeat(100)
    expect output("totals city - --during 2024 --against 2025", asked).lines()[100]
      == "/,/,-46116860184273879.04,1,46116860184273879.03,1,-92233720368547758.07"
    expect rows_in(output("drill city --during 2025 --against 2024"), Int(Column.change))
      .all(row => row.cents == Int.max_value())
  })
}

test "a comparison needs two periods that share no month, and are in the budget" with scenarios {
  question = every_question[each(0..every_question.size)]
  with_index(:ledger, () => {
    for options in [
      "--against 2024",
      "--during 2025 --against 2025",
      "--during 2024-12..2025 --against 2024",
      "--during 2024-06 --against 2023..2025",
      "--during 2025 --against 2024..2023",
    ] {
      expect_bad_command_line("{question} {options}")
    }

    expect_bad_command_line("split city --by month --during 2025 --against 2024")
    expect run_command("{question} --during 2025 --against 2022")
      == refused("2022 is outside this budget, which runs from 2023-11 to 2025-07")
  })
}

test "a comparison agrees with a plain one" (
  drawn: List<DatedLine>,
  pair: Pair,
  top: Few,
  depth: Few,
  cover: Percent,
  along: Along,
) with scenarios {
  on_empty_machine(() => {
    asked = Asked { cover, top, depth, trees: trees_of(along) }
    expect_plain_comparison(build_dated(drawn), pair.one, pair.other, asked)
  })
}

// Generated budgets often have few lines in either period.
test "a bushy budget's comparison agrees with a plain one, in either order" with scenarios {
  (pair, along) = (each(Pair.all), each(Along.all))
  on_empty_machine(() => {
    (lines, asked) = (
      build_dated(bushy_ledger(step: 100)),
      Asked { cover: 80, top: 2, depth: 3, trees: trees_of(along) },
    )
    expect_plain_comparison(lines, pair.one, pair.other, asked)
    expect_plain_comparison(lines, pair.other, pair.one, asked)
  })
}
