// Which spellings of a name are one branch, and how names are shown.

import csv
import random
import server/scenarios { read_file_bytes, run_command }
import ./helpers { header, on_empty_machine, output, refused, rows_in }

// Each is a name's composed form, and two other ways to write it. They all differ from each other,
// though some only in case, by compatibility, or by an invisible character that isn't dropped.
const spelled_names: List<[Str; 3]> = [
  ["Caf\u{e9}", "Cafe\u{301}", "Cafe\u{341}"],
  ["caf\u{e9}", "cafe\u{301}", "cafe\u{341}"],
  ["Caff", "Caff", "Caff"],
  ["Ca\u{fb00}", "Ca\u{fb00}", "Ca\u{fb00}"],
  ["Caff\u{200d}", "Caff\u{200d}", "Caff\u{200d}"],
  ["\u{c5}", "\u{212b}", "A\u{30a}"],
  ["\u{1ec7}", "e\u{302}\u{323}", "\u{ea}\u{323}"],
  ["\u{d55c}", "\u{1112}\u{1161}\u{11ab}", "\u{d558}\u{11ab}"],
]

// Returns a path as it should be shown, and another spelling of it.
fn random_spelling(edit rng: random.Rng) -> (Text, Text) {
  names = List.filled_by(rng.below(3), _ => spelled_names[rng.below(spelled_names.size)])
  if names.is_empty() { return ("/", with_invisibles("\u{a0}/", edit rng)) }
  padded = names.map(
    forms => "\u{a0}".repeat(rng.below(2)) + forms[rng.below(3)] + "\u{2003}".repeat(rng.below(2))
  )
  (names.map(forms => forms[0]).join("/"), with_invisibles(padded.join("/"), edit rng))
}

fn with_invisibles(path: Str, edit rng: random.Rng) -> Text {
  invisibles = ["\u{200b}", "\u{200e}", "\u{200f}", "\u{2060}", "\u{feff}"]
  var text: Text = invisibles.get(rng.below(12)) else ""
  for char in path.chars {
    text.push_char(char)
    text.add(invisibles.get(rng.below(12)) else "")
  }

  text
}

test "names that look the same are one branch" with scenarios {
  budget = """
    department,purpose,amount
    Caf\u{e9},Goods,1
    Cafe\u{301},Goods,2
    Caf\u{e9} \u{200b},Go\u{2060}ods,4
    caf\u{e9},Goods,8
    \u{feff}Works,Staff,16
    Works\u{200e}/Fleet,\u{200f}Goods,32

    """
  on_empty_machine(() => {
    expect output("build - -o city", budget) == "Indexed 63.00 in 6 lines\n"
    expect output("total city -d Caf\u{e9}") == "7.00 in 3 lines\n"
    expect output("split city --by department") == """
      Amount   Share  Lines  Branch
       63.00  100.0%      6  department /, purpose /
        7.00   11.1%      3    department Caf\u{e9}
       48.00   76.2%      2    department Works
        8.00   12.7%      1    department caf\u{e9}

      """
    asked = "department,purpose\nCafe\u{301},Goods\nWorks\u{200b},/\ncaf\u{e9},Goods\n"
    expect output("totals city -", asked) == """
      department,purpose,amount,lines
      Cafe\u{301},Goods,7.00,3
      Works\u{200b},/,48.00,2
      caf\u{e9},Goods,8.00,1

      """
  })
}

test "however its paths are spelled, a budget has the same branches and totals" (seed: u64)
    with scenarios {
  var rng = random.new(seed)
  paths = List.filled_by(12, _ => (random_spelling(edit rng), random_spelling(edit rng)))
  ending = ["\n", "\n\n"][rng.below(2)]  // A blank line makes a stretch irregular.
  var plain: Text = "{header.trim()},paid\n", spelled = copy plain
  for at, (department, purpose) in paths {
    plain.add("{department.0},{purpose.0},{1 << at},2025-0{1 + at % 2}\n")
    spelled.add("{department.1},{purpose.1},{1 << at},2025-0{1 + at % 2}{ending}")
  }

  dates = ["", "--date paid"][rng.below(2)]
  on_empty_machine(() => {
    _ = output("build - -o plain {dates}", plain)
    _ = output("build - -o city {dates}", spelled)
    expect read_file_bytes("city") == read_file_bytes("plain")
    tops = Set.of(paths.map(((department, _)) => department.0.cut('/').0.text())).keys().sorted()
    expect rows_in(output("split city --by department"))[1..].map(row => row.name)
      == tops.map(name => {
        if name == "" { "department / (own lines)" } else { "department {name}" }
      })

    answers = csv.rows(output("totals city -", spelled), ',')[1..]
    expect answers.map(row => copy row[..2])
      == paths.map(((department, purpose)) => [department.1, purpose.1].list())
    expect answers.map(row => copy row[2..])
      == csv.rows(output("totals city -", plain), ',')[1..].map(row => copy row[2..])
    for (department, purpose) in paths[..2] {
      expect output("drill city -d {department.1} -p {purpose.1}")
        == output("drill city -d {department.0} -p {purpose.0}")
    }
  })
}

test "a name that's only invisible is blank" with scenarios {
  on_empty_machine(() => {
    expect run_command("build - -o city", "{header}Works,Goods,1\n\u{200b},Goods,1\n")
      == refused("line 3: the department has a blank name. Write / for the top of the tree")
  })
}

test "a line break in a name is an LF, however the file ends its lines" with scenarios {
  on_empty_machine(() => {
    _ = output("build - -o city", "{header}\"a\r\nb\",x,1\r\n\"a\nb\",x,2\n")
    expect output("totals city -", "department,purpose\r\n\"a\r\nb\",x\r\n")
      == "department,purpose,amount,lines\n\"a\nb\",x,3.00,2\n"
  })
}

test "a name can't add a row to a table, or control the terminal" with scenarios {
  on_empty_machine(() => {
    _ = output("build - -o city", "{header}\"a\nb\u{1b}[2J\",x,1\n")
    table = output("split city --by department")
    expect table.lines().size == 3 and not table.contains("\u{1b}")
  })
}
