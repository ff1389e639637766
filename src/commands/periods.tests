// `--during`, and a split by month.

import csv
import server/scenarios { run_command, write_file }
import ../model { DatedLine, PrintedRow, When, lines_during }
import ./helpers {
  Pair, build_dated, crossings_of, csv_of, every_question, expect_bad_command_line, header,
  no_dates, number_in, on_empty_machine, output, refused, rows_in, sample_v1, with_index,
}

test "without a period, a dated index gives the answers that an undated one does" with scenarios {
  with_index(:ledger, () => {
    expect output("build ledger.csv -o undated") == "Indexed 13,100.00 in 12 lines\n"
    for (name, options) in [
      ("total", "-d Safety -p Staff/Overtime"),
      ("split", "--by purpose -d Works"),
      ("split", "--by department -d Safety"),
      ("drill", "--cover 100 --top 99 --depth 9"),
      ("totals", "ledger.csv"),
    ] {
      expect output("{name} city {options}") == output("{name} undated {options}")
    }
  })
}

test "a period's totals are those that were worked by hand" with scenarios {
  with_index(:ledger, () => {
    expect output("total city --during 2024") == "5,850.00 in 5 lines\n"
    expect output("total city --during 2025-03") == "120.00 in 2 lines\n"
    expect output("total city -d Safety/Fire --during 2024-07..2025-06") == "800.00 in 2 lines\n"
    expect output("total city --during 0001..9999") == "13,100.00 in 12 lines\n"
    expect output("drill city -d Works --during 2025..2025-03 --by purpose") == """
      Amount   Share  Lines  Branch
      120.00  100.0%      2  department Works, purpose /, during 2025..2025-03
      120.00  100.0%      2    purpose Goods/Fuel

      """
  })
}

test "a period or a branch without lines totals zero" with scenarios {
  with_index(:ledger, () => {
    expect output("total city --during 2024-03..2024-05") == "0.00 in 0 lines\n"
    expect output("total city -d Culture/Festival --during 2025") == "0.00 in 0 lines\n"
  })
}

test "a period is answered as if the budget had only its lines" (drawn: List<DatedLine>, pair: Pair)
    with scenarios {
  on_empty_machine(() => {
    lines = build_dated(drawn)
    for typed in [pair.one, pair.other] {
      kept = lines_during(lines, typed)
      _ = output("build - -o only", csv_of(kept))
      for (name, options) in [
        ("split", "--by department"),
        ("split", "--by purpose"),
        ("drill", ""),
      ] {
        expect output("{name} city {options} --during {typed}").replace(", during {typed}\n", "\n")
          == output("{name} only {options}")
      }

      for row in csv.rows(output("totals city - --during {typed}", crossings_of(lines)), ',')[1..] {
        expect (number_in(row[2]), number_in(row[3])) == model.scan(kept, row[0], row[1])
      }
    }
  })
}

test "a period outside the budget is refused, with the budget's months" with scenarios {
  question = every_question[each(0..every_question.size)]
  with_index(:ledger, () => {
    for typed in ["2026", "2025-08", "2023-10", "0001..2023-10", "2025-08..9999"] {
      expect run_command("{question} --during {typed}")
        == refused("{typed} is outside this budget, which runs from 2023-11 to 2025-07")
    }

    for typed in ["2023", "2023-11", "2025-07..2026"] { _ = output("{question} --during {typed}") }
    _ = output("build - -o city --date paid", "paid,{header}")
    expect run_command("{question} --during 0001..9999")
      == refused("this budget has no lines in any period")
  })
}

test "a period needs an index that was built with dates" with scenarios {
  question = every_question[each(0..every_question.size)]
  with_index(:ledger, () => {
    _ = output("build ledger.csv -o city")
    expect run_command("{question} --during 2025") == refused(no_dates)
    write_file("city", sample_v1)
    expect run_command("{question} --during 2025") == refused(no_dates)
  })
}

test "a split by month lists the months that have lines, oldest first" with scenarios {
  with_index(:ledger, () => {
    expect output("split city --by month --during 2024-12..2025") == """
        Amount   Share  Lines  Branch
      6,500.00  100.0%      7  department /, purpose /, during 2024-12..2025
        150.00    2.3%      1    month 2024-12
      5,000.00   76.9%      1    month 2025-01
        120.00    1.8%      2    month 2025-03
        730.00   11.2%      2    month 2025-06
        500.00    7.7%      1    month 2025-07

      """
    expect output("split city --by month -d Works -p Goods") == """
      Amount   Share  Lines  Branch
      270.00  100.0%      3  department Works, purpose Goods
      150.00   55.6%      1    month 2024-12
      120.00   44.4%      2    month 2025-03

      """
  })
}

test "a split by month needs dates, though not lines, and a drill-down can't use it"
    with scenarios {
  with_index(:ledger, () => {
    expect_bad_command_line("drill city --by month")
    _ = output("build ledger.csv -o city")
    expect run_command("split city --by month") == refused(no_dates)
    _ = output("build - -o city --date paid", "paid,{header}")
    expect rows_in(output("split city --by month")).size == 1
  })
}

test "a crossing's months agree with a scan, and add up to it" (drawn: List<DatedLine>, pair: Pair)
    with scenarios {
  on_empty_machine(() => {
    lines = build_dated(drawn)
    for asked in csv.rows(crossings_of(lines), ',')[1..].first_items(3) {
      for (option, typed) in [("", "0001..9999"), ("--during {pair.other}", pair.other)] {
        kept = lines.filter(dated => not lines_during([dated], typed).is_empty())
        expected = When.all.filter_map(when => {
          month = when.date[..7]
          (cents, count) = model.scan(lines_during(kept, month), asked[0], asked[1])
          if count == 0 { return none }
          PrintedRow { depth: 1, name: "month {month}", cents, lines: count }
        })

        rows = rows_in(output("split city --by month -d {asked[0]} -p {asked[1]} {option}"))
        expect rows[1..] == expected
        expect (rows[0].cents, rows[0].lines)
          == (expected.sum(row => row.cents), expected.sum(row => row.lines))
      }
    }
  })
}
