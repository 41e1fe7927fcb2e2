// Finds a node's link from its two halves, mostly without hashing.

import ./trees { Link, Node }

// A node comes after its children, and most come straight after the later one, where they can be
// found just by looking. So only the others are kept here.
pub type NodeIndex { pub readonly scattered: Map<Node, Link> }

pub fn NodeIndex.new() -> NodeIndex { NodeIndex { scattered: Map() } }

pub inline fn NodeIndex.add(edit self, node: Node, link: Link) {
  if later_child(node) + 1 != link { @scattered[node] = link }
}

// Returns none if there's no such node. Each node up to the last link has to have been added, and
// `node_at` returns the one that has a link, or none for a leaf.
pub inline fn NodeIndex.find(
  self,
  node: Node,
  last_link: Int,
  node_at: fn(Link) -> Node?,
) -> Link? {
  if later_child(node) >= last_link { return none }  // The last link has no parent yet.
  usual_link = Link(later_child(node) + 1)
  if node_at(usual_link) == node { usual_link } else { @scattered.get(node) }
}

fn later_child(node: Node) -> Int { max(node[0], node[1]) }
