fn run_of(lines: [Line], owner_count: u32) -> Run {
  var columns = Lines {}
  for line in lines { columns.extend([line.owner], [line.purpose], [line.cents]) }

  Run(columns, owner_count, 3)
}

fn expect_same_lines(lines: [Line], owner_count: u32) {
  run = run_of(lines, owner_count)
  for purpose in 0..5 {
    group = run.lines_of(Spelling(purpose))
    var positions = List.filled(group.size, u32(0)), cents = List.filled(group.size, 0)
    group.unpack(owner => u32(owner), edit positions, edit cents)
    expect List.filled_by(group.size, at => (positions[at], cents[at]))
      == lines.filter(line => line.purpose == purpose).map(line => (line.owner, line.cents))
  }
}

test "each purpose's lines read back in order" (drawn: List<(u16, u8, Int)>) {
  lines = drawn.map(((owner, purpose, cents)) => Line { owner, purpose: purpose % 3, cents })
  expect_same_lines(lines, 1 << 16)
}

test "amounts read back on both sides of the largest that's narrow" {
  owner = u32(each(0, 1, 9999, 0xffff_fffe))
  for bits in 0..63 {
    for cents in [(1 << bits) - 1, 1 << bits, -(1 << bits), -(1 << bits) - 1] {
      expect_same_lines([Line { owner, cents }, Line { cents: -1 }], owner + 1)
    }
  }
}

test "a large city's usual lines are narrow" {
  expect run_of([Line { owner: 9999, cents: 5_000_000_000 }], 10_000).is_narrow
}
