// A tree of named branches, such as a city's departments, numbered in preorder. A branch comes just
// before all that's under it, so together they're one range of numbers.

part proofs/outline

import parallel
import unicode
import ./tally { Span, tile }

pub const root = 0
pub const root_path = "/"

// A branch's position in its outline.
pub type Branch = u32

// Every command loads two outlines, so they're used in the form that they're saved in: a record for
// each branch, and then all the names, end to end.
//
// Children are in order of their names. The root has no name, and is its own parent.
pub type Outline { pub readonly bytes: List<u8> } where is_in_preorder(bytes)

// Where a record has its fields, which are little-endian. The first three take 4 bytes.
const end_field = 0  // The number after the last one under this branch.
const parent_field = 4
const sorted_field = 8     // The nth record has the nth branch in order of parent and then name.
const name_end_field = 12  // Where the branch's name ends among the bytes.
const record_size = 20

fn field(bytes: [u8], branch: Size, offset: Size) -> u32 {
  bytes.load_le32(branch * record_size + offset)
}

// Whether each branch's range is its own number and then its children's ranges, with no gap and no
// overlap. That's what makes a branch equal its own lines plus its children.
fn is_in_preorder(bytes: [u8]) -> Bool {
  claim if result { is_nested(bytes) }

  size = Int(bytes.le32(end_field) else 0)
  if size == 0 or size * record_size > bytes.size { return false }
  for branch in 0..size {
    end = field(bytes, branch, end_field)
    if end > size { return false }
    var child = branch + 1
    while child < end {
      invariant if are_children(bytes, branch, child) { are_children(bytes, branch, branch + 1) }

      next = field(bytes, child, end_field)
      if next <= child or field(bytes, child, parent_field) != branch { return false }
      child = next
    }

    if child != end { return false }
  }

  true
}

spec fn end_in(bytes: [u8], branch: Int) -> Size {
  bytes.le32(branch * record_size + end_field) else 0
}

spec fn is_nested(bytes: [u8]) -> Bool {
  end_in(bytes, root) > 0 and every branch in 0..end_in(bytes, root) { is_divided(bytes, branch) }
}

spec fn is_divided(bytes: [u8], branch: Int) -> Bool {
  branch < end_in(bytes, branch) <= end_in(bytes, root) and are_children(bytes, branch, branch + 1)
}

// Whether the rest of a branch's range, from `next` on, is the ranges of some of its children.
spec fn are_children(bytes: [u8], branch: Int, next: Int) -> Bool {
  decreases end_in(bytes, branch) - next

  next == end_in(bytes, branch)
    or (next < end_in(bytes, next) <= end_in(bytes, branch)
      and bytes.le32(next * record_size + parent_field) is some(parent)
      and parent == branch
      and are_children(bytes, branch, end_in(bytes, next)))
}

pub spec fn Outline.count(self) -> Size { end_in(@bytes, root) }

// The numbers of a branch and all that's under it.
pub spec fn Outline.span(self, branch: Branch) -> Span {
  Span { start: branch, end: max(end_in(@bytes, branch), branch) }
}

// A branch's names, from the top down.
pub spec fn Outline.route(self, branch: Int) -> List<List<u8>> {
  decreases branch

  parent = @parent_of(branch)
  if parent < branch { @route(parent) + [@name_of(branch)] } else { [] }
}

pub spec fn Outline.parent_of(self, branch: Int) -> Int {
  claim result >= 0

  @bytes.le32(branch * record_size + parent_field) else 0
}

spec fn Outline.name_of(self, branch: Int) -> List<u8> {
  at = branch * record_size + name_end_field
  (start, end) = (Int(@bytes.le64(at - record_size) else 0), Int(@bytes.le64(at) else 0))
  if start <= end <= @bytes.size { @bytes[start..end] } else { [] }
}

spec fn as_route(names: [Text]) -> List<List<u8>> { names.map(name => name.bytes) }

// Whether a path names this branch.
pub spec fn Outline.is_named(self, branch: Int, path: [u8]) -> Bool {
  0 <= branch < @count() and every text: Text {
    if text.bytes == path and names_in(text) returns some(names) {
      @route(branch) == as_route(names)
    }
  }
}

pub spec fn Outline.has_no_twins(self) -> Bool {
  every later in 1..@count() {
    every earlier in 1..later {
      @parent_of(earlier) != @parent_of(later) or @name_of(earlier) != @name_of(later)
    }
  }
}

// A branch's range has just the branches whose paths begin with its own.
pub proof fn ranges_follow_paths(outline: Outline, upper: Branch, lower: Branch) {
  require outline.has_no_twins(), upper < outline.count(), lower < outline.count()
  claim outline.span(upper).has(lower) == outline.route(upper).is_prefix_of(outline.route(lower))

  if outline.span(upper).has(lower) { range_is_under(outline, upper, lower) }
  if outline.route(upper).is_prefix_of(outline.route(lower)) {
    under_is_in_range(outline, upper, lower)
  }
}

pub fn Outline.from_bytes(take bytes: List<u8>) -> Outline? {
  claim if result is some(outline) { outline.bytes == old bytes }

  if is_in_preorder(bytes) { Outline { bytes } } else { none }
}

// Takes each branch's parent and name, in preorder.
pub fn Outline.from_branches(branches: [(Branch, Str)]) -> Outline {
  claim result.count() == branches.size
  claim every branch in 1..branches.size {
    result.parent_of(branch) == branches[branch].0
      and result.name_of(branch) == branches[branch].1.bytes
  }

  var ends = List.filled_by(branches.size, branch => u32(branch + 1))
  for branch, (parent, _) in reverse branches { ends[parent] = max(ends[parent], ends[branch]) }
  if ends[root] != branches.size { panic("every branch is under the root") }

  var sorted = List.filled_by(branches.size, branch => Branch(branch))
  sorted.sort_by_int(branch => branches[branch].0)

  var bytes = List<u8>(), name_end = branches.size * record_size
  for branch, (parent, name) in branches {
    invariant bytes.size == branch * record_size and name_end == names_end(branches, branch)
    invariant branch == 0 or end_in(bytes, root) == branches.size
    invariant every done in 0..branch { has_record(bytes, branches, done) }

    name_end += name.size
    put_record(edit bytes, ends[branch], parent, sorted[branch], name_end)
  }

  spec records = bytes
  for branch, (_, name) in branches {
    invariant records.is_prefix_of(bytes) and bytes.size == names_end(branches, branch)
    invariant every done in 0..branch {
      appears_at(bytes, branches[done].1.bytes, names_end(branches, done))
    }

    bytes.extend(name)
  }

  // allow(slow-guard): the numbering is checked once in a build.
  Outline { bytes }
}

inline fn put_record(
  edit bytes: List<u8>,
  end: u32,
  parent: Branch,
  sorted: Branch,
  name_end: Int,
) {
  spec at = old bytes.size
  claim (old bytes).is_prefix_of(bytes) and bytes.size == at + record_size
  claim bytes.load_le32(at + end_field) == end and bytes.load_le32(at + parent_field) == parent
  claim bytes.load_le64(at + name_end_field) == name_end

  bytes.put_le32(end)
  bytes.put_le32(parent)
  bytes.put_le32(sorted)
  bytes.put_le64(u64(name_end))
}

pub fn Outline.size(self) -> Size {
  claim result == @count()

  field(@bytes, root, end_field)
}

pub fn Outline.end(self, branch: Branch) -> Size {
  require branch < @size()
  claim result == @span(branch).end and branch < result <= @count()

  field(@bytes, branch, end_field)
}

fn Outline.parent(self, branch: Branch) -> Branch {
  require branch < @size()

  field(@bytes, branch, parent_field)
}

fn Outline.name(self, branch: Branch) -> [u8] {
  claim result == if branch == root { [] } else { @name_of(branch) }

  if branch == root { return [] }
  at = Int(branch) * record_size + name_end_field
  @bytes[Int(@bytes.load_le64(at - record_size))..Int(@bytes.load_le64(at))]
}

pub spec fn own_span(branch: Branch) -> Span { Span { start: branch, end: Int(branch) + 1 } }

pub fn Outline.children(self, branch: Branch) -> List<Branch> {
  // A branch's own number and its children's ranges make up its range.
  claim tile([own_span(branch)] + result.map(child => @span(child)), branch, @span(branch).end)
  claim every child in result { @parent_of(child) == branch }

  var children = List<Branch>(), next = Int(branch) + 1
  end = @end(branch)
  while next < end {
    invariant next <= end and are_children(@bytes, branch, next)
    invariant tile([own_span(branch)] + children.map(child => @span(child)), branch, next)

    children.push(Branch(next))
    next = @end(Branch(next))
  }

  children
}

// Returns how far each branch is below the root.
pub fn Outline.depths(self) -> List<Size> {
  claim result.size == @size()

  var depths = List.filled(@size(), Size(0))
  for branch in 1..@size() { depths[branch] = depths[@parent(Branch(branch))] + 1 }
  depths
}

pub fn Outline.find(self, path: Str) -> Branch? {
  claim if result is some(found) { @is_named(found, path.bytes) }

  var branch: Branch = root
  names = try names_in(path)
  for depth, name in names {
    invariant branch < @count() and @route(branch) == as_route(names[..depth])

    branch = try @child(branch, name)
    proof parent_is_above(self, branch)
  }

  branch
}

const few_children = 24

fn Outline.child(self, parent: Branch, name: [u8]) -> Branch? {
  claim if result is some(child) and name.size > 0 {
    0 < child < @count() and @parent_of(child) == parent and @name_of(child) == name
  }

  // Most branches have few children, and those are quicker to go through than to search for.
  var next = Int(parent) + 1
  for _ in 0..few_children {
    invariant next > parent and (parent >= @count() or are_children(@bytes, parent, next))

    if next == @end(parent) { return none }
    if @name(Branch(next)) == name { return Branch(next) }
    next = @end(Branch(next))
  }

  var low: Size = 1, high = @size()
  while low < high {
    middle = (low + high) / 2
    branch = field(@bytes, middle, sorted_field)
    if @parent(branch) == parent and @name(branch) == name { return branch }
    if @parent(branch) < parent or (@parent(branch) == parent and @name(branch).less(name)) {
      low = middle + 1
    } else {
      high = middle
    }
  }

  none
}

pub fn Outline.path(self, branch: Branch) -> Text {
  if branch == root { return root_path }
  var names = List<Str>(), ancestor = branch
  while ancestor != root {
    names.push(@name(ancestor).utf8() else panic("names are saved as UTF-8"))
    ancestor = @parent(ancestor)
  }

  names.reversed().join("/")
}

// These come along when a name is pasted, and don't count anywhere in a path.
fn is_invisible(char: Char) -> Bool {
  char is '\u{200b}' | '\u{200e}' | '\u{200f}' | '\u{2060}' | '\u{feff}'
}

fn trimmed(text: Str) -> Str {
  unicode.trim_where(text, char => char.is_space() or is_invisible(char))
}

pub fn is_path(path: Str) -> Bool {
  trimmed(path) == root_path or path.split('/').all(name => not trimmed(name).is_empty())
}

// Returns a path's names from the top down, or none if one of them is blank.
fn names_in(path: Str) -> List<Text>? {
  claim if result is some(names) {
    every name in names { name.size > 0 }
  }

  if trimmed(path) == root_path { return [] }
  var names = List<Text>()
  for written in path.split('/') { names.push(name_from(trimmed(written))) }
  if names.has("") { none } else { names }
}

// Returns the one spelling of a name that's compared, ordered and shown. An invisible character
// would keep an accent from its letter, so those go first.
fn name_from(written: Str) -> Text {
  if written.bytes.is_ascii() { return written }
  var visible = ""
  visible.reserve(written.size)
  for char in written.chars {
    if not is_invisible(char) { visible.push_char(char) }
  }

  unicode.nfc(visible)
}

// Returns the outline that the paths spell out, and the branch that each of them names.
pub fn from_paths(paths: [Text]) -> (Outline, List<Branch>) {
  claim result.0.has_no_twins()
  claim result.1.size == paths.size
    and every at, path in paths { result.0.is_named(result.1[at], path.bytes) }

  // Sorting the paths, name by name, puts their branches in preorder.
  routes = parallel.map(paths, path => names_in(path) else panic("a path has no blank names"))
  var sorted = List.filled_by(paths.size, at => (sort_key(routes[at]), at))
  sorted.sort_by(((key, _)) => key[..])

  var draft = Draft {}, named = List.filled(paths.size, Branch(root))
  for place, (_, at) in sorted {
    invariant every done in 0..place {
      0 <= sorted[done].1 < paths.size
        and draft.routes.get(named[sorted[done].1]) == as_route(routes[sorted[done].1])
    }

    named[at] = draft.add(routes[at])
  }

  outline = Outline.from_branches(draft.branches)
  proof draft_is_saved(draft, outline, draft.branches.size)
  (outline, named)
}

// The branches so far, each with its parent and name. `ancestors` leads from the root to the last.
type Draft {
  branches: List<(Branch, Str)> = [(root, "")],
  ancestors: List<Branch> = [root],
  routes: ProofOnly<List<List<List<u8>>>> = proof_only([[]]),
}

// Adds the branches that a path needs, and returns the one that it names.
fn Draft.add(edit self, names: [Text]) -> Branch {
  from names
  proved require @is_tree()
  claim @is_tree()
    and (old @routes).is_prefix_of(@routes)
    and @routes.get(result) == as_route(names)

  var shared: Size = 0
  while shared < min(names.size, @ancestors.size - 1)
      and @branches[@ancestors[shared + 1]].1 == names[shared] {
    invariant shared <= names.size
      and shared < @ancestors.size
      and @routes[@ancestors[shared]] == as_route(names[..shared])

    shared += 1
  }

  if shared + 1 < @ancestors.size
      and not @branches[@ancestors[shared + 1]].1.bytes.less(names[shared].bytes) {
    panic("the paths are sorted")
  }

  for depth in shared..names.size {
    invariant depth < @ancestors.size and @routes[@ancestors[depth]] == as_route(names[..depth])

    @add_child(depth, names[depth])
  }

  @ancestors[names.size]
}

// Gives the ancestor at this depth a new last child.
fn Draft.add_child(edit self, depth: Size, name: Str) {
  from name
  proved require @is_tree() and depth < @ancestors.size
  proved require depth + 1 == @ancestors.size
    or @branches[@ancestors[depth + 1]].1.bytes.less(name.bytes)
  claim @is_tree() and (old @routes).is_prefix_of(@routes) and @ancestors.size == depth + 2
  claim @routes[@ancestors[depth + 1]] == (old @routes)[(old @ancestors)[depth]] + [name.bytes]

  parent = @ancestors[depth]

  // Siblings come in order of their names, so the new child has no twin.
  prove every earlier in 1..@branches.size {
    if @branches[earlier].0 == parent { @branches[earlier].1.bytes.less(name.bytes) }
  }

  @ancestors.truncate(depth + 1)
  @ancestors.push(Branch(@branches.size))
  @branches.push((parent, name))
  @routes = proof_only(@routes + [@routes[parent] + [name.bytes]])
}

// Keys are in the same order as lists of names, and are quicker to compare. Each name ends in a
// zero, and its own bytes go up by one, which can't overflow in UTF-8.
fn sort_key(names: [Text]) -> List<u8> {
  var key = List<u8>()
  key.reserve(names.sum(name => name.size + 1))
  for name in names {
    for byte in name.bytes { key.push(byte + 1) }
    key.push(0)
  }

  key
}
