import ./index { Crossing, Total }
import ./sheet { BadLine, Problem }

const header = "department,purpose,amount\n"

fn grand_total(file: [u8]) -> Total {
  var importer = Importer()
  for line in file.split('\n') { importer.add_line(line) }
  importer.finish().total(Crossing.everything())
}

fn refusal(file: [u8]) -> (Int, Problem)? {
  _ = grand_total(file) catch BadLine(bad) { return (bad.number, bad.problem) }
  none
}

test "columns are found by name, and others are ignored" {
  file =
    "\u{feff}Amount,Note, PURPOSE ,Department\n\"1,000.10\",\"two\nlines\",Pay,Fire\n(0.20),,/,/"
  expect grand_total(file) == Total { amount: 999.90, lines: 2 }
}

test "empty rows aren't lines, but repeated rows and zeros are" {
  expect grand_total(header) == Total {}
  expect grand_total("\n{header}a,x,1\n\n,,\na,x,1\na,x,0") == Total { amount: 2, lines: 3 }
}

test "a header has to name each column once" {
  expect refusal("") == (1, :no_header)
  expect refusal("department,amount") == (1, :missing_column("purpose"))
  expect refusal("department,purpose,amount,Amount") == (1, :repeated_column("amount"))
}

test "a line that can't be read exactly is refused, by its number" {
  expect refusal("{header}a,x,1\n\na,x,1.005") == (4, :bad_amount("1.005"))
  expect refusal("{header}a,x,") == (2, :bad_amount(""))
  expect refusal("{header}a,x,1,234.50") == (2, :malformed(:wrong_cell_count))
  expect refusal("{header}a,x") == (2, :malformed(:wrong_cell_count))
  expect refusal("{header}\"a,x,1\nb,y,2") == (2, :malformed(:unclosed_quote))
  expect refusal(concat([header, [0xff], ",x,1"])) == (2, :malformed(:invalid_utf8))
  expect refusal("{header}a,x//y,1") == (2, :blank_name(:purpose))
  expect refusal("{header}a,x,92233720368547758.07\na,x,-0.01") == (3, :too_much_money)
}

test "a spreadsheet's unlabeled sum isn't counted as more spending" {
  expect refusal("{header}a,x,1\nb,y,2\n,,3") == (4, :blank_name(:department))
}
