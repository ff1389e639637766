// What a question is about: a part of the tree of departments, and a part of the tree of purposes.

import ./outline { Branch, Outline }
import ./tally { Span }

pub type Tree = department | purpose

// A branch with all that's under it, or just the lines that name the branch itself.
pub type Scope = whole(Branch) | own_lines(Branch)

pub data Crossing { department: Scope, purpose: Scope }

pub data UnknownBranch { tree: Tree, path: Text }

pub UnknownBranch is Shown {
  fn text(self) -> Text { "there's no {@tree.name} \"{@path}\"" }
}

pub fn Crossing.scope(self, tree: Tree) -> Scope {
  match tree {
    :department => @department
    :purpose => @purpose
  }
}

pub fn Crossing.narrowed(self, tree: Tree, scope: Scope) -> Crossing {
  match tree {
    :department => Crossing { ..self, department: scope }
    :purpose => Crossing { ..self, purpose: scope }
  }
}

pub spec fn Scope.numbers(self, within: Outline) -> Span {
  match self {
    :whole(branch) => within.span(branch)
    :own_lines(branch) => outline.own_span(branch)
  }
}

pub fn Scope.branch(self) -> Branch {
  match self {
    :whole(branch) | :own_lines(branch) => branch
  }
}

pub fn Scope.span(self, within: Outline) -> Span {
  require @branch() < within.size()
  claim result == @numbers(within) and result.end <= within.count()

  match self {
    :whole(branch) => Span { start: branch, end: within.end(branch) }
    :own_lines(branch) => Span { start: branch, end: Int(branch) + 1 }
  }
}

// Whether each scope's numbers start where those of the one before it end.
pub spec fn are_neighbors(scopes: [Scope], within: Outline) -> Bool {
  every at in 1..scopes.size {
    scopes[at].numbers(within).start == scopes[at - 1].numbers(within).end
  }
}

// Returns a branch's own lines, and then each of its children.
pub fn Scope.parts(self, within: Outline) -> List<Scope> {
  // The claims of `split` rest on this list, so these leave it no choice.
  claim result.size > 0 and result[0] == :own_lines(@branch())
  claim every part in result[1..] {
    part is :whole(child) and within.parent_of(child) == @branch()
  }

  claim are_neighbors(result, within)
  claim result[0].numbers(within).start == @numbers(within).start
  claim result[result.size - 1].numbers(within).end == @numbers(within).end

  :whole(branch) = self else return [self]
  children = within.children(branch)
  var parts: List<Scope> = [:own_lines(branch)]
  parts.append(children.map(child => Scope.whole(child)))
  parts
}
