// Why renumbering a tree's links leaves each address with its record.

part of compaction

spec fn are_marked(is_used: [Bool], node: Node) -> Bool {
  is_used.get(node[0]) == true and is_used.get(node[1]) == true
}

// Whether these are records with their links, and include each used one among the first few.
spec fn lists_used(records: Records, is_used: [Bool], used: [Used], count: Int) -> Bool {
  (every each in used {
    1 <= each.link <= records.size() and record_named(records, each.link) == each.record
  })
    and every link in 1..=count {
      is_used.get(link) != true or any each in used { each.link == link }
    }
}

spec fn is_numbered(leaves: [Link], used: [Used], link: Int) -> Bool {
  leaves.get(link) is some(number) and 1 <= number <= used.size and used[number - 1].link == link
}

spec fn new_link(link: Link, leaves: [Link], dropped: Int) -> Int {
  if link < leaves.size { Int(leaves[link]) } else { link - dropped }
}

spec fn is_renumbered(node: Node, leaves: [Link], dropped: Int, new: Node) -> Bool {
  new[0] == new_link(node[0], leaves, dropped) and new[1] == new_link(node[1], leaves, dropped)
}

spec fn keeps_records(records: Records, is_used: [Bool], leaves: [Link], kept: [[u8]]) -> Bool {
  kept.size <= records.size()
    and leaves.size == records.size() + 1
    and leaves[0] == trees.no_record
    and every link in 1..=records.size() {
      if is_used.get(link) == true {
        1 <= leaves[link] <= kept.size and record_named(records, link) == kept[leaves[link] - 1]
      }
    }
}

spec fn keeps_nodes(
  nodes: [Node],
  is_used: [Bool],
  leaves: [Link],
  dropped: Int,
  new: [Node],
) -> Bool {
  new.size == nodes.size and every i, node in nodes {
    are_marked(is_used, node) and is_renumbered(node, leaves, dropped, new[i])
  }
}

proof fn renumbering_keeps_records(
  records: Records,
  tree: Tree,
  is_used: [Bool],
  leaves: [Link],
  kept: [[u8]],
  nodes: [Node],
  link: Link,
  path: Prefix,
  depth: Int,
) {
  spec dropped = records.size() - kept.size

  require tree.record_count == records.size(),
    link <= records.size() + tree.nodes.size,
    is_used.get(link) == true
  require keeps_records(records, is_used, leaves, kept),
    keeps_nodes(tree.nodes, is_used, leaves, dropped, nodes)

  claim kept.get(
    trees.follow(kept.size, nodes, Link(new_link(link, leaves, dropped)), path, depth) - 1
  ) == record_named(records, trees.follow(records.size(), tree.nodes, link, path, depth))

  decreases 128 - depth

  if depth < 128 and link > records.size() {
    child = tree.nodes[link - records.size() - 1][paths.bit_of(path, depth)]
    renumbering_keeps_records(records, tree, is_used, leaves, kept, nodes, child, path, depth + 1)
  }
}
