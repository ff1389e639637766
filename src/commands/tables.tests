// The exact tables of `split` and `drill`, without periods.

import server/scenarios { write_file }
import ../explanation { Percent }
import ../model { Asked, BudgetLine, Name }
import ./helpers {
  Along, Few, csv_of, expect_true_rows, goods, header, on_empty_machine, output, rows_in, sample,
  trees_of, with_index,
}

fn expect_plain_drill(lines: [BudgetLine], cover: Int, top: Int, depth: Int, along: Along) {
  trees = trees_of(along)
  printed = output("drill city --top {top} --depth {depth} --cover {cover}{along.option}")
  expect rows_in(printed)[1..] == model.drill(lines, Asked { cover, top, depth, trees })
}

// Returns the names in a drill-down that's given no options.
fn drilled_by_default(rows: Str) -> List<Text> {
  _ = output("build - -o city", "{header}{rows}")
  rows_in(output("drill city"))[1..].map(row => row.name.trim_prefix("department ").text())
}

test "a split lists a branch's own lines and then its children" with scenarios {
  with_index(:budget, () => {
    expect output("split city --by purpose -d Culture -p Goods") == """
          Amount   Share  Lines  Branch
      187,820.66  100.0%      3  department Culture, purpose Goods
       13,000.00    6.9%      1    purpose Goods (own lines)
      152,340.66   81.1%      1    purpose Goods/Books
       22,480.00   12.0%      1    purpose Goods/Fuel

      """
    expect output("split city --by department -p Goods/Fuel") == """
          Amount   Share  Lines  Branch
      195,500.75  100.0%      5  department /, purpose Goods/Fuel
       22,480.00   11.5%      1    department Culture
      269,020.75  137.6%      3    department Safety
      -96,000.00  -49.1%      1    department Works

      """
  })
}

test "a child whose lines cancel keeps its row, and a total of zero has no shares" with scenarios {
  on_empty_machine(() => {
    expect output("build - -o city", goods) == "Indexed 2,850.00 in 4 lines\n"
    expect output("split city -p Goods --by purpose") == """
        Amount   Share  Lines  Branch
      2,850.00  100.0%      4  department /, purpose Goods
      1,450.00   50.9%      1    purpose Goods (own lines)
      1,400.00   49.1%      1    purpose Goods/Fuel
          0.00    0.0%      2    purpose Goods/Salt

      """
    expect output("split city -p Goods --by purpose --thousands") == """
      Amount   Share  Lines  Branch
           3  100.0%      4  department /, purpose Goods, in thousands
           2   50.9%      1    purpose Goods (own lines)
           1   49.1%      1    purpose Goods/Fuel
           0    0.0%      2    purpose Goods/Salt

      """
    expect output("drill city -p Goods/Salt") == """
      Amount  Share  Lines  Branch
        0.00      -      2  department /, purpose Goods/Salt
        0.00      -      2    remainder (1 more by department)

      """
  })
}

test "each printed row agrees with a scan, and with the rows under it" (
  lines: List<BudgetLine>,
  top: Few,
  depth: Few,
  cover: Percent,
  along: Along,
) with scenarios {
  on_empty_machine(() => {
    _ = output("build - -o city", csv_of(lines))
    rows = rows_in(output("drill city --top {top} --depth {depth} --cover {cover}{along.option}"))
    expect_true_rows(rows, lines, "/", "/")
    expect rows.all(row => row.depth <= depth)
    if along != :either {
      expect rows.all(row => row.name.contains(along.name))
      expect_true_rows(rows_in(output("split city{along.option}")), lines, "/", "/")
    }
  })
}

test "the sample's drill-down shows its largest parts, two levels deep" with scenarios {
  with_index(:budget, () => {
    expect output("drill city -p Staff/Overtime") == """
            Amount   Share  Lines  Branch
      1,456,525.35  100.0%      4  department /, purpose Staff/Overtime
      1,030,750.25   70.8%      2    department Safety/Police
        910,450.25   62.5%      1      department Safety/Police/Patrol
        120,300.00    8.3%      1      remainder (1 more by department)
        425,775.10   29.2%      2    department Safety/Fire

      """
  })
}

test "by default, a drill-down covers 80% with at most five branches" with scenarios {
  on_empty_machine(() => {
    expect drilled_by_default("a,/,-80\nb,/,20\n") == ["a", "remainder (1 more by department)"]
    expect drilled_by_default("a,/,-79.99\nb,/,20.01\n") == ["a", "b"]
    expect drilled_by_default(List.filled_by(7, n => "{n},/,1\n").join(""))
      == ["0", "1", "2", "3", "4", "remainder (2 more by department)"]
  })
}

test "a drill-down's cover holds below its first level" with scenarios {
  budget = """
    department,purpose,amount
    Safety/Police,Staff,540.00
    Safety/Fire,Staff,300.00
    Safety/Animals,Staff,60.00
    Works/Streets,Capital,105.00
    Works/Streets,Goods,-20.00
    Works/Water,Capital,15.00

    """
  on_empty_machine(() => {
    write_file("budget.csv", budget)
    expect output("build budget.csv -o city") == "Indexed 1,000.00 in 6 lines\n"
    expect output("drill city --by department --cover 100") == """
        Amount   Share  Lines  Branch
      1,000.00  100.0%      6  department /, purpose /
        900.00   90.0%      3    department Safety
        540.00   54.0%      1      department Safety/Police
        300.00   30.0%      1      department Safety/Fire
         60.00    6.0%      1      department Safety/Animals
        100.00   10.0%      3    department Works
         85.00    8.5%      2      department Works/Streets
         15.00    1.5%      1      department Works/Water

      """
    expect output("drill city --by department --cover 50") == """
        Amount   Share  Lines  Branch
      1,000.00  100.0%      6  department /, purpose /
        900.00   90.0%      3    department Safety
        540.00   54.0%      1      department Safety/Police
        360.00   36.0%      2      remainder (2 more by department)
        100.00   10.0%      3    remainder (1 more by department)

      """
    expect output("drill city -d Works --depth 1") == """
      Amount   Share  Lines  Branch
      100.00  100.0%      3  department Works, purpose /
      120.00  120.0%      2    purpose Capital
      -20.00  -20.0%      1    remainder (1 more by purpose)

      """
  })
}

test "a drill-down has just the rows that a plain one does" (
  lines: List<BudgetLine>,
  top: Few,
  depth: Few,
  cover: Percent,
  along: Along,
) with scenarios {
  on_empty_machine(() => {
    _ = output("build - -o city", csv_of(lines))
    expect_plain_drill(lines, cover, top, depth, along)
  })
}

// Generated budgets are often too thin for an option to matter at their deeper levels.
test "every level of a bushy budget's drill-down follows the options" with scenarios {
  (cover, top, along) = (each(50, 80, 100), each(1, 2, 5), each(Along.all))
  lines = List.filled_by(81, n => BudgetLine {
    department: [n % 3, n / 3 % 3, n / 9 % 3].map(at => Name.all[at]),
    purpose: [n / 27, n * 7 / 5 % 3, n * 5 / 7 % 3].map(at => Name.all[at]),
    cents: i32((n * 37 % 101 - 30).pow(3)),
  })

  on_empty_machine(() => {
    _ = output("build - -o city", csv_of(lines))
    for depth in 1..=4 { expect_plain_drill(lines, cover, top, depth, along) }
  })
}
