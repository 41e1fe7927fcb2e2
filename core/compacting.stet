// Turns a folded tree into a table, without the records that it doesn't use.

part of builders

// Leaves out the records that longer prefixes hide completely, and numbers the rest in sorted
// order, so that the bytes keep no trace of how the prefixes were given.
pub fn compact(records: Records, tree: Tree, roots: Node) -> Table {
  proved require tree.record_count == records.size
    and max(roots[0], roots[1]) <= records.size + tree.nodes.size
  claim every visitor: Addr {
    result.record_of(visitor) == record_named(records, leaf_for(tree, roots, visitor))
  }

  is_used = mark_used(tree, roots)
  used = sort_used(records, is_used)
  leaves = number_leaves(records.size, used)

  // The nodes keep their order, and move down to close the gap.
  dropped = records.size - used.size
  kept = used.map(each => each.record)
  nodes = tree.nodes.map(node => renumber_both(node, leaves, dropped))
  new_roots = renumber_both(roots, leaves, dropped)
  table = Table.open(encoding.encode(kept, nodes, new_roots)) catch damage {
    panic("the builder wrote a bad table: {damage}")
  }

  proof tables.reads_back(table, kept, nodes, new_roots)
  prove every visitor: Addr {
    trees.record_in(kept, nodes, new_roots, visitor)
      == record_named(records, leaf_for(tree, roots, visitor))
  } by {
    renumbering_keeps_records(
      records,
      tree,
      is_used,
      leaves,
      kept,
      nodes,
      roots[Int(tree_of(visitor))],
      path_of(visitor),
      0,
    )
  }

  table
}

// A record that the tree links to, and its link there.
type Used { record: [u8], link: Int }

fn mark_used(tree: Tree, roots: Node) -> List<Bool> {
  claim result.size == tree.record_count + tree.nodes.size + 1
  claim are_marked(result, roots) and every node in tree.nodes { are_marked(result, node) }

  var is_used = List.filled(Int(tree.record_count) + tree.nodes.size + 1, false)
  is_used[roots[0]] = true
  is_used[roots[1]] = true
  for node in tree.nodes {
    is_used[node[0]] = true
    is_used[node[1]] = true
  }

  is_used
}

fn sort_used(records: Records, is_used: [Bool]) -> List<Used> {
  from records
  claim result.size <= records.size and lists_used(records, is_used, result, records.size)

  var used = List<Used>()
  for position in 0..records.size {
    if is_used[position + 1] {
      used.push(Used { record: records.key_at(position), link: position + 1 })
    }
  }

  used.sort_by(each => each.record)
  used
}

// Returns the new link for each leaf that's used.
fn number_leaves(record_count: Size, used: [Used]) -> List<Link> {
  proved require every each in used { 1 <= each.link <= record_count }
  claim result.size == record_count + 1 and result[0] == trees.no_record
  claim every each in used { is_numbered(result, used, each.link) }

  var leaves = List.filled(record_count + 1, trees.no_record)
  for position, each in used { leaves[each.link] = Link(position + 1) }

  leaves
}

fn renumber_both(node: Node, leaves: [Link], dropped: Size) -> Node {
  claim is_renumbered(node, leaves, dropped, result)

  [renumber(node[0], leaves, dropped), renumber(node[1], leaves, dropped)]
}

fn renumber(link: Link, leaves: [Link], dropped: Size) -> Link {
  if link < leaves.size { leaves[link] } else { Link(link - dropped) }
}

pub spec fn leaf_for(tree: Tree, roots: Node, visitor: Addr) -> Link {
  trees.follow(tree.record_count, tree.nodes, roots[Int(tree_of(visitor))], path_of(visitor), 0)
}

spec fn are_marked(is_used: [Bool], node: Node) -> Bool {
  is_used.get(node[0]) == true and is_used.get(node[1]) == true
}

// Whether these are records with their links, and include each used one among the first few.
spec fn lists_used(records: Records, is_used: [Bool], used: [Used], count: Int) -> Bool {
  (every each in used {
    1 <= each.link <= records.size and record_named(records, each.link) == each.record
  })
    and every link in 1..=count {
      is_used.get(link) != true or any each in used { each.link == link }
    }
}

spec fn is_numbered(leaves: [Link], used: [Used], link: Int) -> Bool {
  leaves.get(link) is some(number) and 1 <= number <= used.size and used[number - 1].link == link
}

spec fn new_link(link: Link, leaves: [Link], dropped: Int) -> Int {
  if link < leaves.size { Int(leaves[link]) } else { link - dropped }
}

spec fn is_renumbered(node: Node, leaves: [Link], dropped: Int, new: Node) -> Bool {
  new[0] == new_link(node[0], leaves, dropped) and new[1] == new_link(node[1], leaves, dropped)
}

spec fn keeps_records(records: Records, is_used: [Bool], leaves: [Link], kept: [[u8]]) -> Bool {
  kept.size <= records.size
    and leaves.size == records.size + 1
    and leaves[0] == trees.no_record
    and every link in 1..=records.size {
      if is_used.get(link) == true {
        1 <= leaves[link] <= kept.size and record_named(records, link) == kept[leaves[link] - 1]
      }
    }
}

spec fn keeps_nodes(
  nodes: [Node],
  is_used: [Bool],
  leaves: [Link],
  dropped: Int,
  new: [Node],
) -> Bool {
  new.size == nodes.size and every i, node in nodes {
    are_marked(is_used, node) and is_renumbered(node, leaves, dropped, new[i])
  }
}

proof fn renumbering_keeps_records(
  records: Records,
  tree: Tree,
  is_used: [Bool],
  leaves: [Link],
  kept: [[u8]],
  nodes: [Node],
  link: Link,
  path: Prefix,
  depth: Int,
) {
  spec dropped = records.size - kept.size

  require tree.record_count == records.size,
    link <= records.size + tree.nodes.size,
    is_used.get(link) == true
  require keeps_records(records, is_used, leaves, kept),
    keeps_nodes(tree.nodes, is_used, leaves, dropped, nodes)

  claim kept.get(
    trees.follow(kept.size, nodes, Link(new_link(link, leaves, dropped)), path, depth) - 1
  ) == record_named(records, trees.follow(records.size, tree.nodes, link, path, depth))

  decreases 128 - depth

  if depth < 128 and link > records.size {
    child = tree.nodes[link - records.size - 1][paths.bit_of(path, depth)]
    renumbering_keeps_records(records, tree, is_used, leaves, kept, nodes, child, path, depth + 1)
  }
}
