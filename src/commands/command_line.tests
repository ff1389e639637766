// Command lines that are refused with exit code 2, before any file is read.

import server/scenarios { CommandResult, run_command }
import ./helpers {
  every_question, expect_bad_command_line, header, on_empty_machine, output, refused, rows_in,
  with_index,
}

fn given_twice(option: Str) -> CommandResult {
  CommandResult { exit_code: 2, stderr: "spending: {option} was given twice (see --help)\n" }
}

test "a drill-down's option that's out of range is a bad command line" with scenarios {
  options = each("--top 0", "--depth 0", "--cover 0", "--cover 101", "--by year")
  with_index(:budget, () => { expect run_command("drill city {options}").exit_code == 2 })
}

test "a malformed or backward period is a bad command line" with scenarios {
  question = every_question[each(0..every_question.size)]
  with_index(:ledger, () => {
    for typed in ["25", "2025-13", "2025-07-14", "2025..2024"] {
      expect_bad_command_line("{question} --during {typed}")
    }

    expect run_command("{question} --during 25").stderr.contains("--during has to be a year")
  })
}

test "only a table can be in thousands" with scenarios {
  with_index(:briefing, () => {
    expect_bad_command_line("total city --thousands")
    expect_bad_command_line("totals city ledger.csv --thousands")
  })
}

// The help lists the options, so one that's added later is tried too.
test "every option of every command is refused if it's given twice" with scenarios {
  command = each(
    "build ledger.csv -o city",
    "total city",
    "totals city ledger.csv",
    "split city --by purpose",
    "drill city",
  )

  values = Map.of_pairs([("--by", "purpose"), ("--during", "2025"), ("--against", "2024")])
  with_index(:ledger, () => {
    for line in output("{command} --help").lines() {
      if not line.starts_with("  -") or line.contains("--help") { continue }
      words = line.trim().cut_text("  ").0.words().list()
      name = words.first_where(word => word.starts_with("--")) else panic("it has a long name")
      option = if name == words[words.size - 1] {
        name
      } else {
        "{name} {values.get(name) else "1"}"
      }

      expect run_command("{command} {option} {option}") == given_twice(name)
    }
  })
}

test "a second option never replaces the first, however it's spelled" with scenarios {
  with_index(:ledger, () => {
    for command in ["total city", "split city --by purpose", "drill city"] {
      expect run_command("{command} -d Safety -d Works") == given_twice("--department")
      expect run_command("{command} -p Nothing --purpose Staff") == given_twice("--purpose")
    }

    for question in every_question {
      expect run_command("{question} --during 2024 --during 2025") == given_twice("--during")
    }

    expect run_command("split city --by month --thousands --thousands")
      == given_twice("--thousands")
  })
}

test "a value or a file that's spelled like --thousands isn't a second one" with scenarios {
  on_empty_machine(() => {
    _ = output("build - --out=--thousands", "{header}--thousands,x,1000\n")
    expect rows_in(output("drill --thousands --department=--thousands -- --thousands"))[0].cents
      == 1
  })
}
