fn run_of(lines: [Line], department_count: u32) -> Run {
  var columns = Lines {}
  for line in lines {
    columns.extend([line.department], [line.purpose], [line.cents])
  }

  Run(columns, department_count, 3)
}

fn expect_same_lines(lines: [Line], department_count: u32) {
  run = run_of(lines, department_count)
  for purpose in 0..5 {
    group = run.lines_of(Spelling(purpose))
    var departments = List.filled(group.size, u32(0)), cents = List.filled(group.size, 0)
    group.unpack(department => u32(department), edit departments, edit cents)
    expect List.filled_by(group.size, at => (departments[at], cents[at]))
      == lines.filter(line => line.purpose == purpose).map(line => (line.department, line.cents))
  }
}

test "each purpose's lines read back in order" (drawn: List<(u16, u8, Int)>) {
  lines =
    drawn.map(((department, purpose, cents)) => Line { department, purpose: purpose % 3, cents })
  expect_same_lines(lines, 1 << 16)
}

test "amounts read back on both sides of the largest that's narrow" {
  department = u32(each(0, 1, 9999, 0xffff_fffe))
  for bits in 0..63 {
    for cents in [(1 << bits) - 1, 1 << bits, -(1 << bits), -(1 << bits) - 1] {
      expect_same_lines([Line { department, cents }, Line { cents: -1 }], department + 1)
    }
  }
}

test "a large city's usual lines are narrow" {
  expect run_of([Line { department: 9999, cents: 5_000_000_000 }], 10_000).is_narrow
}
