fn leaves_at(depths: [Int]) -> List<Leaf> {
  List.filled_by(depths.size, at => Leaf { value: u32(at), fork_depth: depths[at], point_count: 1 })
}

fn children_of(leaves: [Leaf], level: Size) -> List<[Leaf]> {
  divide(leaves, level).map(span => leaves[span.start..span.end])
}

fn height(leaves: [Leaf], level: Size) -> Int {
  if leaves.size == 1 { return 0 }
  var tallest = 0
  for child in children_of(leaves, level) { tallest = max(tallest, height(child, level + 1)) }
  tallest + 1
}

test "each leaf goes to one child, in order, and no child has them all" (
  depths: List<u8>,
  level: u8,
) {
  leaves = leaves_at(([1, 2] + depths).map(depth => Int(depth % 3)))
  children = children_of(leaves, level % 10)
  expect children.flat_map(child => copy child) == leaves
  expect 2 <= children.size <= max_children and children.all(child => not child.is_empty())
}

test "children follow the outline's highest forks" {
  expect divide(leaves_at([0, 3, 2, 3, 4, 2]), 0).map(child => child.size()) == [2, 3, 1]
}

test "a wide or a deep outline still makes a short tree" {
  expect height(leaves_at(List.filled(5000, 1)), 0) == 3
  expect height(leaves_at(List.filled_by(5000, at => at)), 0) == outline_levels + 3
}
