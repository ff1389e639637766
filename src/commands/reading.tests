// How `build` reads a budget: its columns, amounts, quotes and dates.

import server/scenarios { read_file_bytes, run_command, write_file }
import ./helpers { header, on_empty_machine, output, refused, with_index }

// Names that are nearly this one.
fn lookalikes(name: Str) -> List<Text> {
  [
    "{name}_code",
    "{name} 2026",
    "{name}s",
    "old_{name}",
    "old {name}",
    "{name}.",
    name[..name.size - 1],
    name[1..],
    "",
  ]
}

// Takes each column's name, its cell, and a wrong cell that would be accepted too. That goes in a
// lookalike on either side of it.
fn among_lookalikes(columns: [(Str, Str, Str)], lookalike: Int) -> Text {
  var headings = List<Text>(), cells = List<Text>()
  for (name, right, wrong) in columns {
    other = lookalikes(name)[lookalike]
    headings.extend([other, " {name.upper_ascii()} ", other])
    cells.extend([wrong, right, wrong])
  }

  "{headings.join(",")}\n{cells.join(",")}"
}

const ditto_marks = """
  department,purpose,amount,memo
  A,B,1,pipe
  A,B,2,"
  A,B,4,"
  A,B,8,x

  """

const inch_marks = """
  department,memo,purpose,amount
  Works,"Big,Goods,1.00
  Works,x,Goods,2.00
  Works,pipe 6",Goods,"1,004.00"
  Works,x,Goods,8.00

  """

test "an export's codes and budgeted amounts aren't taken for its columns" with scenarios {
  export = """
    department_code,Department,purpose_code,purpose,amount_budgeted,Amount
    210,Safety/Fire,51,Staff/Overtime,500.00,640.25
    310,Works,62,Goods/Fuel,100.00,-96.00

    """
  on_empty_machine(() => {
    write_file("export.csv", export)
    expect output("build export.csv -o city") == "Indexed 544.25 in 2 lines\n"
    expect output("total city -d Safety -p Staff") == "640.25 in 1 line\n"
    expect output("totals city export.csv") == """
      department,purpose,amount,lines
      Safety/Fire,Staff/Overtime,640.25,1
      Works,Goods/Fuel,-96.00,1

      """
    write_file("plan.csv", "department,purpose,amount_budgeted\nWorks,Goods/Fuel,100.00\n")
    expect run_command("build plan.csv -o city") == refused(`line 1: no column is named "amount"`)
    expect run_command("totals city -", "department_code,purpose\nWorks,Goods\n")
      == refused(`line 1: no column is named "department"`)
  })
}

test "a column is found by its whole name, wherever it is" with scenarios {
  // Only a row that ends is read as a stretch.
  (lookalike, ending) = (each(0..lookalikes("name").size), each("\n", ""))
  department = ("department", "Works", "/")
  purpose = ("purpose", "Goods", "/")
  amount = ("amount", "1.00", "2.00")
  on_empty_machine(() => {
    for columns in [
      [department, purpose, amount],
      [amount, department, purpose],
      [purpose, amount, department],
    ] {
      file = among_lookalikes(columns, lookalike) + ending
      expect output("build - -o city", file) == "Indexed 1.00 in 1 line\n"
      expect output("totals city -", file)
        == "department,purpose,amount,lines\nWorks,Goods,1.00,1\n"
    }
  })
}

test "a lookalike can't stand in for a missing column" with scenarios {
  missing = each("department", "purpose", "amount")
  refusal = refused("line 1: no column is named \"{missing}\"")
  with_index(:budget, () => {
    for other in lookalikes(missing) {
      file = header.replace(missing, other)
      expect run_command("build - -o city", file) == refusal
      if missing != "amount" { expect run_command("totals city -", file) == refusal }
    }
  })
}

test "a point is always the decimal point" with scenarios {
  on_empty_machine(() => {
    write_file("padded.csv", "{header}Works,Goods,1.500\nWorks,Goods,20.2500\n")
    expect output("build padded.csv -o city") == "Indexed 21.75 in 2 lines\n"
  })
}

test "stray quotes that swallow rows refuse the budget, and keep the last index" with scenarios {
  (budget, line) = each((ditto_marks, 3), (inch_marks, 2))
  with_index(:budget, () => {
    before = read_file_bytes("city")
    write_file("budget.csv", budget)
    expect run_command("build budget.csv -o city")
      == refused("line {line}: a quoted cell seems to hold other rows. Look for a stray quote")
    expect read_file_bytes("city") == before
  })
}

test "other cells of several lines are read, and so is any question" with scenarios {
  budget = "memo,department,purpose,amount,address\n"
    + "\"two\nlines\",A,B,1,x\n"
    + "x,A,B,2,\"Acme\nSuite 1, Floor 2, Main St, Springfield, IL\"\n"
    + `"x,A,B,4,x",A,B,4,x`
    + "\n"
    + `"""",A,B,8,""""`
    + "\n"
  on_empty_machine(() => {
    expect output("build - -o city", budget) == "Indexed 15.00 in 4 lines\n"
    expect output("totals city -", ditto_marks).lines()[1..] == List.filled(3, "A,B,15.00,4")
  })
}

test "a build reports its months, if it has lines" with scenarios {
  on_empty_machine(() => {
    building = "build - -o city --date paid"
    expect output(building, "paid,{header}") == "Indexed 0.00 in 0 lines\n"
    expect output("total city") == "0.00 in 0 lines\n"
    expect output(building, "paid,{header}2025-07,a,x,0\n")
      == "Indexed 0.00 in 1 line, 2025-07 to 2025-07\n"
    expect output(building, "paid,{header}9999-12-31,a,x,1\n0001-01-01,a,x,1\n")
      == "Indexed 2.00 in 2 lines, 0001-01 to 9999-12\n"
  })
}

test "a day that doesn't exist refuses the budget, and keeps the last index" with scenarios {
  with_index(:ledger, () => {
    write_file("bad.csv", "paid,{header}2025-02-28,Works,Goods,1.00\n2025-02-29,Works,Goods,2.00\n")
    expect run_command("build bad.csv -o city --date paid")
      == refused(`line 3: "2025-02-29" isn't a date, such as 2025-07-14 or 2025-07`)
    expect output("total city") == "13,100.00 in 12 lines\n"
  })
}
