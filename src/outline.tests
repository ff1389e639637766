// One name begins another, as "Park" does "Parking", and the two must not be confused.
type Name = a | ab | b
type Names = List<Name> where it.size <= 4

fn path_of(names: [Name]) -> Text {
  if names.is_empty() { "/" } else { names.map(name => name.name).join("/") }
}

fn outline_of(paths: [Text]) -> (Outline, List<Branch>) {
  var builder = Builder()
  drafts = paths.map(path => builder.add(path) else panic("the test's paths are valid"))
  (outline, branches) = builder.finish()
  (outline, drafts.map(draft => branches[draft]))
}

test "a branch's range holds just the paths that begin with its own" (paths: List<Names>) {
  (outline, branches) = outline_of(paths.map(names => path_of(names)))
  for i, upper in paths {
    expect outline.find(path_of(upper)) == branches[i]
    expect outline.path(branches[i]) == path_of(upper)
    for j, lower in paths {
      is_under = lower.first_items(upper.size) == upper
      expect (branches[i] <= branches[j] < outline.end(branches[i])) == is_under
    }
  }
}

test "numbers follow the names, and not the order of arrival" {
  (outline, branches) = outline_of(["b", "a/y", "a/x"])
  expect branches == [4, 3, 2]
  expect outline.children(root) == [1, 4]
  expect outline.find(each("c", "A", "a/w", "a/z", "b/x", "x")) is none
}

test "spaces around a name don't count" {
  (outline, branches) = outline_of(["Parks/Tree care", " Parks / Tree care\u{a0}", " / "])
  expect branches == [2, 2, 0] and outline.size() == 3
}

test "a blank name is refused, and adds nothing" {
  path = each("", " ", "a/", "/a", "a//b", "a/ /b", "//")
  var builder = Builder()
  expect builder.add(path) is none and not is_path(path)
  expect builder.finish().0.size() == 1
  expect outline_of(["a/b"]).0.find(path) is none
}

test "a gap, an overlap or a loop isn't an outline" {
  var nodes = copy outline_of(["a/x", "b"]).0.nodes
  match each(0..5) {
    0 => nodes[root].children = [1]
    1 => nodes[1].end = 4
    2 => nodes[2].children = [1]
    3 => nodes[2].parent = 2
    else => nodes.clear()
  }

  expect not is_in_preorder(nodes)
}
