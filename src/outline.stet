// A tree of named branches, such as a city's departments, numbered in preorder. A branch comes just
// before all that's under it, so together they're one range of numbers.

import bytes { Bytes }
import unicode

pub const root = 0
pub const root_path = "/"

// A branch's position in its outline.
pub type Branch = u32

// `end` is the number after the last one under this branch. Children are in order of their names.
// The root has no name, and is its own parent.
data Node { name: Text, parent: Branch, end: Size, children: List<Branch> }

pub type Outline { nodes: List<Node> } where is_in_preorder(nodes)

pub Outline is Bytes

// Whether each branch's range is its own number and then its children's ranges, with no gap and no
// overlap. That's what makes a branch equal its own lines plus its children.
fn is_in_preorder(nodes: [Node]) -> Bool {
  for branch, node in nodes {
    var next = branch + 1
    for child in node.children {
      if child != next or child >= nodes.size or nodes[child].parent != branch { return false }
      next = nodes[child].end
    }

    if next != node.end { return false }
  }

  nodes.size > 0 and nodes[root].end == nodes.size
}

pub fn Outline.size(self) -> Size { @nodes.size }

pub fn Outline.end(self, branch: Branch) -> Size { @nodes[branch].end }

pub fn Outline.children(self, branch: Branch) -> [Branch] { @nodes[branch].children }

pub fn Outline.find(self, path: Str) -> Branch? {
  var branch: Branch = root
  for name in try names_in(path) {
    children = @children(branch)
    branch = try children.get(children.partition_point(child => @nodes[child].name < name))
    if @nodes[branch].name != name { return none }
  }

  branch
}

pub fn Outline.path(self, branch: Branch) -> Text {
  if branch == root { return root_path }
  var names = List<Str>(), ancestor = branch
  while ancestor != root {
    names.push(@nodes[ancestor].name)
    ancestor = @nodes[ancestor].parent
  }

  names.reversed().join("/")
}

pub fn is_path(path: Str) -> Bool {
  unicode.trim(path) == root_path or path.split('/').all(name => not unicode.trim(name).is_empty())
}

// Returns a path's names from the top down, or none if one of them is blank.
fn names_in(path: Str) -> List<Str>? {
  if unicode.trim(path) == root_path { return [] }
  var names = List<Str>()
  for name in path.split('/') { names.push(unicode.trim(name)) }
  if names.has("") { none } else { names }
}

// Collects paths in any order. A branch can't be numbered until they're all in, so till then it has
// a draft number, which is always greater than its parent's.
pub type Builder { children: List<Map<Text, Draft>> = [Map()] }

pub type Draft = u32

pub fn Builder.new() -> Builder { Builder {} }

// Adds the branch and its ancestors if they're new. Returns none if a name is blank.
pub fn Builder.add(edit self, path: Str) -> Draft? {
  var draft: Draft = root
  for name in try names_in(path) {
    unused = Draft(@children.size)
    draft = @children[draft].get_or_insert(name, unused)
    if draft == unused { @children.push(Map()) }
  }

  draft
}

// Returns the outline, and the branch that each draft number became.
pub fn Builder.finish(self) -> (Outline, List<Branch>) {
  var sizes = List.filled(@children.size, 1)
  for draft, children in reverse @children {
    for _, child in children { sizes[draft] += sizes[child] }
  }

  var branches = List.filled(sizes.size, Branch(root))
  var nodes =
    List.filled(sizes.size, Node { name: "", parent: root, end: sizes.size, children: [] })
  for draft, children in @children {
    parent = branches[draft]
    var next = Int(parent) + 1
    for child in children.entry_list().sorted_by(entry => entry.key[..]) {
      end = next + sizes[child.value]
      branches[child.value] = Branch(next)
      nodes[parent].children.push(Branch(next))
      nodes[next] = Node { name: child.key, parent, end, children: [] }
      next = end
    }
  }

  // allow(slow-guard): the numbering is checked once in a build.
  (Outline { nodes }, branches)
}
