// Why a branch's range and its path agree about what's under it.

part of outline

// Returns the child, from `next` on, whose range has a number that's under `branch`.
spec fn child_toward(bytes: [u8], branch: Int, next: Int, lower: Int) -> Int {
  claim if are_children(bytes, branch, next) and next <= lower < end_in(bytes, branch) {
    next <= result <= lower < end_in(bytes, result) <= end_in(bytes, branch)
      and bytes.le32(result * record_size + parent_field) is some(parent)
      and parent == branch
  }

  decreases lower - next

  if next < end_in(bytes, next) <= lower {
    child_toward(bytes, branch, end_in(bytes, next), lower)
  } else {
    next
  }
}

proof fn range_is_under(outline: Outline, upper: Int, lower: Int) {
  require 0 <= upper <= lower < end_in(outline.bytes, upper), upper < outline.count()

  spec parent = outline.parent_of(lower)
  claim outline.route(upper).is_prefix_of(outline.route(lower))
  claim upper == lower
    or (upper <= parent < lower and end_in(outline.bytes, lower) <= end_in(outline.bytes, parent))

  decreases lower - upper

  if upper < lower {
    child = child_toward(outline.bytes, upper, upper + 1, lower)
    range_is_under(outline, child, lower)
  }
}

proof fn parent_is_above(outline: Outline, branch: Int) {
  require 0 < branch < outline.count()

  spec parent = outline.parent_of(branch)
  claim parent < branch < end_in(outline.bytes, branch) <= end_in(outline.bytes, parent)
  claim outline.route(branch) == outline.route(parent) + [outline.name_of(branch)]

  range_is_under(outline, root, branch)
}

proof fn routes_differ(outline: Outline, a: Int, b: Int) {
  require outline.has_no_twins(), 0 <= a < outline.count(), 0 <= b < outline.count()
  require outline.route(a) == outline.route(b)
  claim a == b
  decreases a

  if a > 0 { parent_is_above(outline, a) }
  if b > 0 { parent_is_above(outline, b) }
  if a > 0 and b > 0 {
    routes_differ(outline, outline.parent_of(a), outline.parent_of(b))
  }
}

proof fn under_is_in_range(outline: Outline, upper: Int, lower: Int) {
  require outline.has_no_twins(), 0 <= upper < outline.count(), 0 <= lower < outline.count()
  require outline.route(upper).is_prefix_of(outline.route(lower))
  claim upper <= lower < end_in(outline.bytes, lower) <= end_in(outline.bytes, upper)
  decreases lower

  if outline.route(upper).size == outline.route(lower).size {
    routes_differ(outline, upper, lower)
  } else {
    parent_is_above(outline, lower)
    under_is_in_range(outline, upper, outline.parent_of(lower))
  }
}

// Where the names of the first few branches end among an outline's bytes.
spec fn names_end(branches: [(Branch, Str)], few: Int) -> Int {
  decreases few

  (_, name) = branches.get(few - 1) else return branches.size * record_size
  names_end(branches, few - 1) + name.size
}

spec fn has_record(bytes: [u8], branches: [(Branch, Str)], branch: Int) -> Bool {
  at = branch * record_size
  0 <= branch < branches.size
    and at + record_size <= bytes.size
    and bytes.load_le32(at + parent_field) == branches[branch].0
    and bytes.load_le64(at + name_end_field) == names_end(branches, branch + 1)
}

// Whether `routes` has each branch's names, siblings are in order of their names, and each of the
// `ancestors` is the last child of the one before.
spec fn Draft.is_tree(self) -> Bool {
  size = @branches.size
  size > 0
    and @routes.size == size
    and @routes[root].size == 0
    and (every branch in 1..size {
      @branches[branch].0 < branch
        and @routes[branch] == @routes[@branches[branch].0] + [@branches[branch].1.bytes]
    })
    and (every later in 1..size {
      every earlier in 1..later {
        @branches[earlier].0 != @branches[later].0
          or @branches[earlier].1.bytes.less(@branches[later].1.bytes)
      }
    })
    and @ancestors.first() == root
    and @ancestors[@ancestors.size - 1] == size - 1
    and (every ancestor in @ancestors { ancestor < size })
    and (every later in 0..@ancestors.size {
      every earlier in 0..later { @ancestors[earlier] < @ancestors[later] }
    })
    and every depth in 1..@ancestors.size {
      @branches[@ancestors[depth]].0 == @ancestors[depth - 1]
        and every later in Int(@ancestors[depth]) + 1..size {
          @branches[later].0 != @ancestors[depth - 1]
        }
    }
}

proof fn draft_is_saved(draft: Draft, outline: Outline, few: Int) {
  require draft.is_tree(), outline.count() == draft.branches.size, 0 <= few <= draft.branches.size
  require every branch in 1..draft.branches.size {
    outline.parent_of(branch) == draft.branches[branch].0
      and outline.name_of(branch) == draft.branches[branch].1.bytes
  }

  claim outline.has_no_twins()
  claim every branch in 0..few { outline.route(branch) == draft.routes[branch] }
  decreases few

  if few > 0 { draft_is_saved(draft, outline, few - 1) }
}
