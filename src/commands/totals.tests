// `total` and `totals`, without periods.

import csv
import server/scenarios { read_file_bytes, run_command }
import ../batch
import ../index { Index }
import ../index_file
import ../model { BudgetLine, path_of }
import ./helpers {
  csv_of, goods, header, number_in, on_empty_machine, output, refused, sample, with_index,
}

// The plain way to answer `totals`: the csv library reads and writes every row.
fn plain_totals(index: Index, asked: Str) -> Text {
  var answers = csv.Writer.for_programs(',', line_ending: :lf)
  answers.write_row(["department", "purpose", "amount", "lines"])
  for row in csv.rows(asked, ',')[1..] {
    total = index.total(index.find(row[0], row[1]))
    answers.write_row([row[0], row[1], total.amount.text(), total.lines.text()])
  }

  answers.take_text()
}

const odd_paths: List<Text> = [
  "/",
  "a",
  " a ",
  `"a"`,
  "a/b",
  `"a,b"`,
  `"a""b"`,
  "=1",
  "\u{feff}a",
  "#a",
  "a".repeat(63),
  "a".repeat(64),
  "\ta",
  "\"a\nb\"",
]

test "the sample's totals are those that were worked by hand" with scenarios {
  with_index(:budget, () => {
    expect output("total city") == "21,442,187.75 in 31 lines\n"
    expect output("total city -d Safety -p Staff/Overtime") == "1,456,525.35 in 4 lines\n"
    expect output("total city --department Works --purpose Goods/Fuel") == "-96,000.00 in 1 line\n"
    expect output("total city -d Finance -p Capital") == "0.00 in 0 lines\n"
  })
}

test "a printed total agrees with a scan" (lines: List<BudgetLine>) with scenarios {
  on_empty_machine(() => {
    _ = output("build - -o city", csv_of(lines))
    for line in lines.first_items(3) {
      department = path_of(line.department.first_items(1))
      purpose = path_of(line.purpose.first_items(2))
      printed = output("total city -d {department} -p {purpose}")
      words = printed.words().list()
      expect (number_in(words[0]), number_in(words[2])) == model.scan(lines, department, purpose)
    }
  })
}

test "a mistyped branch is an error, and not a total of zero" with scenarios {
  with_index(:budget, () => {
    expect run_command("total city -d Police") == refused(`there's no department "Police"`)
    expect run_command("total city -p Staff/Over") == refused(`there's no purpose "Staff/Over"`)
  })
}

test "many totals are answered in the order that they were asked" with scenarios {
  with_index(:budget, () => {
    expect output("totals city -", "purpose,department\nGoods/Fuel,Works\n/,/\nCapital,Finance")
      == """
        department,purpose,amount,lines
        Works,Goods/Fuel,-96000.00,1
        /,/,21442187.75,31
        Finance,Capital,0.00,0

        """
  })
}

test "each of many totals agrees with a scan" (lines: List<BudgetLine>) with scenarios {
  var asked = List<(Text, Text)>()
  for at, line in lines.first_items(8) {
    other = lines[lines.size - 1 - at]
    asked.push(
      (path_of(line.department.first_items(at % 4)), path_of(other.purpose.first_items(2)))
    )
  }

  asked.extend(asked.reversed())
  on_empty_machine(() => {
    _ = output("build - -o city", csv_of(lines))
    questions = asked.map(((department, purpose)) => "{department},{purpose}\n").join("")
    answers = csv.rows(output("totals city -", "department,purpose\n{questions}"), ',')[1..]
    expect answers.map(row => (row[0], row[1])) == asked
    for row in answers {
      expect (number_in(row[2]), number_in(row[3])) == model.scan(lines, row[0], row[1])
    }
  })
}

test "one unknown branch among many gives no totals" with scenarios {
  with_index(:budget, () => {
    expect run_command("totals city -", "department,purpose\n/,/\nWorks,Fuel\n")
      == refused(`line 3: there's no purpose "Fuel"`)
    _ = output("build - -o city", goods)
    expect run_command("totals city -", "department,purpose\nWorks,Goods\nWorks,Salt\n")
      == refused(`line 3: there's no purpose "Salt"`)
  })
}

test "many totals repeat each path as the csv library writes it" with scenarios {
  paths = odd_paths[..odd_paths.size - each(0, 1)]  // The last one makes a stretch irregular.
  var budget: Text = header, asked = "department,purpose\n"
  for i, department in paths {
    for j, purpose in paths {
      budget.add("{department},{purpose},{(i - j) * 7}.{(i * j % 100).zero_pad(2)}\n")
      asked.add("{department},{purpose}\n")
    }
  }

  asked.add("a,/\n".repeat(2 * batch.chunk_size))
  on_empty_machine(() => {
    _ = output("build - -o city", budget)
    index = index_file.decode(read_file_bytes("city") else panic("it was just built"))
    expect output("totals city -", asked) == plain_totals(index, asked)
  })
}
