import ./model { Name, path_of }

// These go a level deeper than the model's.
type Names = List<Name> where it.size <= 4

test "a branch's range holds just the paths that begin with its own" (paths: List<Names>) {
  (outline, branches) = from_paths(paths.map(names => path_of(names)))
  for i, upper in paths {
    expect outline.find(path_of(upper)) == branches[i]
    expect outline.path(branches[i]) == path_of(upper)
    for j, lower in paths {
      is_under = lower.first_items(upper.size) == upper
      expect (branches[i] <= branches[j] < outline.end(branches[i])) == is_under
    }
  }
}

test "numbers follow the names, and not the order of arrival" {
  (outline, branches) = from_paths(["b", "a/y", "a/x"])
  expect branches == [4, 3, 2]
  expect outline.children(root) == [1, 4]
  expect outline.find(each("c", "A", "a/w", "a/z", "b/x", "x")) is none
}

test "spaces around a name don't count" {
  (outline, branches) = from_paths(["Parks/Tree care", " Parks / Tree care\u{a0}", " / "])
  expect branches == [2, 2, 0] and outline.size() == 3
}

test "a blank name is refused" {
  path = each("", " ", "a/", "/a", "a//b", "a/ /b", "//", "a/\u{200e} \u{feff}", "\u{2060}")
  expect not is_path(path)
  expect from_paths(["a/b"]).0.find(path) is none
}

test "a text is a path just if it can be taken apart" (symbols: List<u8>) {
  path =
    symbols.map(symbol => ["a", "/", " ", "\u{a0}", "\u{200b}", "\u{301}"][symbol % 6]).join("")
  expect is_path(path) == (names_in(path) is not none)
}

test "a gap, an overlap or a loop isn't an outline" {
  var bytes = copy from_paths(["a/x", "b"]).0.bytes
  expect Outline.from_bytes(bytes) is not none
  (branch, offset, value) = each(
    (1, end_field, 2),
    (root, end_field, 0),
    (root, end_field, 5),
    (1, end_field, 4),
    (2, end_field, 1),
    (2, parent_field, 2),
    (3, end_field, 5),
  )

  bytes.store_le32(branch * record_size + offset, u32(value))
  expect Outline.from_bytes(bytes) is none
}

expect Outline.from_bytes([]) is none

test "keys sort as their names do" (a: List<Text>, b: List<Text>) {
  for (first, second) in [(a, b), (a + ["a", "b"], a + ["a\u{0}"]), (a + ["a b"], a + ["a"] + b)] {
    expect (sort_key(first) < sort_key(second)) == (first < second)
  }
}

test "a child is found however many siblings it has" {
  count = each(few_children - 1, few_children, few_children + 1, 100)
  paths = List.filled_by(2 * count, n => "{n % 2}/{n / 2}")
  (outline, branches) = from_paths(paths)
  for at, path in paths {
    expect outline.find(path) == branches[at] and outline.find("{path}x") is none
  }
}
