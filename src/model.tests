// A plain version of the brief, for other tests to compare with. It scans every line and compares
// paths as text, so it shares nothing with the numbering or the wavelet tree.

// One name begins another, as "Park" does "Parking".
pub type Name = a | ab | b
pub type Names = List<Name> where it.size <= 3
pub data BudgetLine { department: Names, purpose: Names, cents: i32 }

pub fn path_of(names: [Name]) -> Text {
  if names.is_empty() { "/" } else { names.map(name => name.name).join("/") }
}

// `label` is a path, or a path and then " (own lines)".
fn is_within(names: [Name], label: Str) -> Bool {
  path = path_of(names)
  if label.strip_suffix(" (own lines)") is some(branch) { return path == branch }
  label == "/" or path == label or path.starts_with("{label}/")
}

// Returns the cents and the number of lines.
pub fn scan(lines: [BudgetLine], department: Str, purpose: Str) -> (Int, Int) {
  found = lines.filter(
    line => is_within(line.department, department) and is_within(line.purpose, purpose)
  )
  (found.sum(line => Int(line.cents)), found.size)
}
