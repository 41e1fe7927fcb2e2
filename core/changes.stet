// Lists the blocks whose answers differ between two tables.

import addr { Net }
import ./pairs { Walk }
import ./sections { Sections }
import ./trees { Link, Node }

// All of the block's addresses had the old record and now have the new one. The two differ, and
// either may be none. Each is a slice of its table's bytes.
pub data Change { block: Net, old_record: [u8]?, new_record: [u8]? }

// The changes from one table to another, in address order with IPv4 first.
pub type Changes { walk: Walk }

pub fn start(before: Sections, after: Sections) -> Changes {
  from before, after

  var matches = match_leaves(before, after)
  match_nodes(before, after, edit matches)
  Changes { walk: Walk.new(before, after, matches) }
}

// Returns the new table's leaf for each of the old one's, if it has one with the same answer.
fn match_leaves(before: Sections, after: Sections) -> List<Link?> {
  var leaves = Map<List<u8>, Link>()
  for i in 0..after.record_count { leaves[after.record(i + 1)] = i + 1 }

  var matches: List<Link?> = [trees.no_record]
  for i in 0..before.record_count { matches.push(leaves.get(before.record(i + 1))) }

  matches
}

// Does the same for the nodes. A table stores no subtree twice, so this finds all that are equal,
// however they're numbered. Any block that the walk then enters has a change, which keeps it from
// searching a shared subtree's countless blocks in vain.
fn match_nodes(before: Sections, after: Sections, edit matches: List<Link?>) {
  var nodes = Map<Node, Link>()
  nodes.reserve(after.node_count)
  for i in 0..after.node_count {
    link = after.record_count + i + 1
    nodes[after.node(link)] = link
  }

  // Children come before their parents, so one pass is enough.
  matches.reserve(before.node_count)
  for i in 0..before.node_count {
    node = before.node(before.record_count + i + 1)
    matches.push(find_match(nodes, matches[node[0]], matches[node[1]]))
  }
}

fn find_match(nodes: Map<Node, Link>, lower: Link?, upper: Link?) -> Link? {
  nodes.get([try lower, try upper])
}

pub Changes is Iterator {
  fn next(edit self) -> Change? {
    found = try @walk.next()
    Change { block: found.block, old_record: found.left, new_record: found.right }
  }
}
