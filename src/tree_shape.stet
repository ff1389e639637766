// Decides how a node of the wavelet tree divides its values among its children.
//
// Any division gives the right totals. This one follows the outline that the values come from, so
// that a branch is usually a single node, a few levels down.

import ./tally { Span, tile }

// Each child has a bit for every entry of its parent, so many children would be costly.
pub const max_children = 32

// A point is stored at each level, so below this many, a deep outline is divided evenly instead.
const outline_levels = 6

// A value that has points. `fork_depth` says how far down the outline it parts from the one before.
pub data Leaf { value: u32, fork_depth: Size, point_count: Size }

// Returns which leaves go to each child of a node at this level.
pub fn divide(leaves: [Leaf], level: Size) -> List<Span> {
  require leaves.size >= 2
  claim tile(result, 0, leaves.size)

  var highest_fork = leaves[1].fork_depth
  for leaf in leaves[2..] { highest_fork = min(highest_fork, leaf.fork_depth) }

  var bounds = List<Size>()
  for at, leaf in leaves {
    invariant if at == 0 { bounds.is_empty() } else { bounds.first() == 0 }

    if at == 0 or leaf.fork_depth == highest_fork or level >= outline_levels { bounds.push(at) }
  }

  // Too many branches are gathered into groups, which the next level divides.
  branches = bounds.size
  bounds.push(leaves.size)
  children = if branches <= max_children {
    branches
  } else {
    min(branches.ceil_div(max_children), max_children)
  }

  List.filled_by(children, child => Span {
    start: bounds[child * branches / children],
    end: bounds[(child + 1) * branches / children],
  })
}
