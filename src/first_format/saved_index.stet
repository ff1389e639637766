// An index as the first release saved it. These are still read, but no longer written.
//
// Its lines are sorted by department, and each is a point of a binary wavelet tree.

import bytes { Bytes }
import ../outline
import ../tally { Span, Tally }
import ./wavelet_tree { WaveletTree }

// `first_lines` has the position of each department's first line, and then the number of lines.
pub type Index {
  pub readonly departments: Outline,
  pub readonly purposes: Outline,
  first_lines: List<Size>,
  lines: WaveletTree,
}

pub Index is Bytes { is_saved = true }

pub fn Index.tally(self, departments: Span, purposes: Span) -> Tally {
  positions = Span { start: @first_lines[departments.start], end: @first_lines[departments.end] }
  @lines.tally(positions, purposes)
}

const root = 0

type Branch = u32

data Node { name: Text, parent: Branch, end: Size, children: List<Branch> }

pub type Outline { nodes: List<Node> } where is_in_preorder(nodes)

pub Outline is Bytes

pub fn Outline.upgraded(self) -> outline.Outline {
  outline.Outline.from_branches(@nodes.map(node => (node.parent, node.name[..])))
}

fn is_in_preorder(nodes: [Node]) -> Bool {
  for branch, node in nodes {
    var next = branch + 1
    for child in node.children {
      if child != next or child >= nodes.size or nodes[child].parent != branch { return false }
      next = nodes[child].end
    }

    if next != node.end { return false }
  }

  nodes.size > 0 and nodes[root].end == nodes.size
}
