// Turns a folded tree into a table, without the records that it doesn't use.

part proofs/compaction

import addr { Addr }
import ./encoding
import ./prefixes { Prefix }
import ./proofs/paths { path_of, tree_of }
import ./record_store { Records, record_named }
import ./tables { Table }
import ./trees { Link, Node, Tree }

// Leaves out the records that longer prefixes hide completely, and numbers the rest in sorted
// order, so that the bytes keep no trace of how the prefixes were given.
pub fn compact(records: Records, tree: Tree, roots: Node) -> Table {
  proved require tree.record_count == records.size()
    and max(roots[0], roots[1]) <= records.size() + tree.nodes.size
  claim every visitor: Addr {
    result.record_of(visitor) == record_named(records, leaf_for(tree, roots, visitor))
  }

  is_used = mark_used(tree, roots)
  used = sort_used(records, is_used)
  leaves = number_leaves(records.size(), used)

  // The nodes keep their order, and move down to close the gap.
  dropped = records.size() - used.size
  kept = used.map(each => each.record)
  nodes = tree.nodes.map(node => renumber_both(node, leaves, dropped))
  new_roots = renumber_both(roots, leaves, dropped)
  table = Table.open(encoding.encode(kept, nodes, new_roots)) catch damage {
    panic("the builder wrote a bad table: {damage}")
  }

  proof tables.reads_back(table, kept, nodes, new_roots)
  prove every visitor: Addr {
    trees.record_in(kept, nodes, new_roots, visitor)
      == record_named(records, leaf_for(tree, roots, visitor))
  } by {
    renumbering_keeps_records(
      records,
      tree,
      is_used,
      leaves,
      kept,
      nodes,
      roots[Int(tree_of(visitor))],
      path_of(visitor),
      0,
    )
  }

  table
}

// A record that the tree links to, and its link there.
type Used { record: [u8], link: Int }

fn mark_used(tree: Tree, roots: Node) -> List<Bool> {
  claim result.size == tree.record_count + tree.nodes.size + 1
  claim are_marked(result, roots) and every node in tree.nodes { are_marked(result, node) }

  var is_used = List.filled(Int(tree.record_count) + tree.nodes.size + 1, false)
  is_used[roots[0]] = true
  is_used[roots[1]] = true
  for node in tree.nodes {
    is_used[node[0]] = true
    is_used[node[1]] = true
  }

  is_used
}

fn sort_used(records: Records, is_used: [Bool]) -> List<Used> {
  from records
  claim result.size <= records.size() and lists_used(records, is_used, result, records.size())

  var used = List<Used>()
  for link in 1..records.size() + 1 {
    if is_used[link] { used.push(Used { record: records.record(link), link }) }
  }

  used.sort_by(each => each.record)
  used
}

// Returns the new link for each leaf that's used.
fn number_leaves(record_count: Size, used: [Used]) -> List<Link> {
  proved require every each in used { 1 <= each.link <= record_count }
  claim result.size == record_count + 1 and result[0] == trees.no_record
  claim every each in used { is_numbered(result, used, each.link) }

  var leaves = List.filled(record_count + 1, trees.no_record)
  for position, each in used { leaves[each.link] = Link(position + 1) }

  leaves
}

fn renumber_both(node: Node, leaves: [Link], dropped: Size) -> Node {
  claim is_renumbered(node, leaves, dropped, result)

  [renumber(node[0], leaves, dropped), renumber(node[1], leaves, dropped)]
}

fn renumber(link: Link, leaves: [Link], dropped: Size) -> Link {
  if link < leaves.size { leaves[link] } else { Link(link - dropped) }
}

// The leaf that an address reaches in a tree that hasn't been compacted yet.
pub spec fn leaf_for(tree: Tree, roots: Node, visitor: Addr) -> Link {
  trees.follow(tree.record_count, tree.nodes, roots[Int(tree_of(visitor))], path_of(visitor), 0)
}
