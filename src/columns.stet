// The columns that are read from a CSV file, which may have them in any order.

import ./sheet { Wanted }

// A sheet gives a column's cells by its place in the lists below.
pub const department = 0
pub const purpose = 1
pub const amount = 2
pub const date = 3

// Takes the name of the column of dates, if the budget is dated.
pub fn of_budget(date_name: Text? = none) -> Wanted {
  var names: List<Text> = ["department", "purpose", "amount"]
  if date_name is some(name) { names.push(name) }
  Wanted { names, check_quotes_by: amount }
}

pub const of_questions = Wanted { names: ["department", "purpose"] }
