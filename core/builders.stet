// Collects prefixes and their records, and turns them into a table.

import addr { Net }
import ./encoding
import ./paths
import ./prefixes { Family }
import ./tables { Table }
import ./trees { Entry, Link, Node, TooLarge, Tree }

// Collects prefixes in any order. The table's bytes depend only on which record each address has.
pub type Builder {
  // The entries for each Family. A record's link is one more than its position in `records`.
  entries: [List<Entry>; 2],

  records: Map<List<u8>, ()>,
}
  claim are_foldable(@entries[0], @records.size) and are_foldable(@entries[1], @records.size)

// This prefix was added with different records. If there are several such, it's the lowest.
pub data Conflict { prefix: Net }

Conflict is Shown {
  fn text(self) -> Text { "{@prefix} was given more than one record" }
}

pub fn Builder.new() -> Builder { Builder { entries: [[], []], records: Map() } }

// Gives a record to each address of the prefix that no longer prefix contains. A record is any
// bytes or text, even empty.
pub fn Builder.add(edit self, prefix: Net, record: [u8]) fails TooLarge {
  // The proofs rely on this. std makes no other networks, but its type doesn't say so.
  if Net.new(prefix.first, prefix.prefix_length) != prefix { panic("a malformed network") }
  prove paths.is_proper(prefix)

  link = Link.of(@records.position_or_insert(record, ()) + 1) else fail TooLarge {}
  net = prefixes.unmapped(prefix)
  path = prefixes.of_net(net)
  proof paths.unmapping_is_right(prefix, net)
  proof paths.network_is_a_block(prefix)
  edit entries = @entries[Int(prefixes.family_of(net.first))]
  entries.push(Entry { prefix: path, record: link })

  // No lookup enters the mapped range of the IPv6 tree. Making it a copy of its sibling keeps it
  // from splitting the blocks around it.
  if path.mapped_twin() is some(twin) {
    proof paths.twin_is_mapped(paths.family_for(prefix), path, twin)
    entries.push(Entry { prefix: twin, record: link })
  }
}

// Fails if a prefix has two different records, since choosing one would make the order matter.
pub fn Builder.build(take self) -> Table fails Conflict | TooLarge {
  var tree = Tree.new(u32.of(@records.size) else fail TooLarge {})
  v4 = fold_family(edit tree, replace(edit @entries[0], []), :v4)
  v6 = fold_family(edit tree, replace(edit @entries[1], []), :v6)
  bytes = encode_used(@records, tree, [v4, v6])
  Table.open(bytes) catch damage { panic("the builder wrote a bad table: {damage}") }
}

fn fold_family(edit tree: Tree, take entries: List<Entry>, family: Family) -> Link
    fails Conflict | TooLarge {
  proved require are_foldable(entries, tree.record_count)
  claim tree.record_count == old tree.record_count

  trees.sort(edit entries)
  refuse_conflicts(entries, family)
  tree.fold(entries)
}

fn refuse_conflicts(sorted: [Entry], family: Family) fails Conflict {
  for i in 1..sorted.size {
    if sorted[i].prefix == sorted[i - 1].prefix and sorted[i].record != sorted[i - 1].record {
      fail Conflict { prefix: sorted[i].prefix.to_net(family) }
    }
  }
}

// Leaves out the records that longer prefixes hide completely, and numbers the rest in sorted
// order, so that the bytes keep no trace of how the prefixes were given.
fn encode_used(records: Map<List<u8>, ()>, tree: Tree, roots: Node) -> List<u8> {
  var is_used = List.filled(records.size + tree.nodes.size + 1, false)
  for link in roots { is_used[link] = true }
  for node in tree.nodes {
    for link in node { is_used[link] = true }
  }

  var used = List<([u8], Int)>()
  for position in 0..records.size {
    if is_used[position + 1] { used.push((records.key_at(position), position + 1)) }
  }

  used.sort_by(((record, _)) => record)

  // The nodes keep their order, and move down to close the gap.
  dropped = records.size - used.size
  var renumbered = List.filled(records.size + 1, trees.no_record)
  for position, (_, link) in used { renumbered[link] = Link(position + 1) }

  encoding.encode(
    used.map(((record, _)) => record),
    tree.nodes.map(node => renumber_both(node, renumbered, dropped)),
    renumber_both(roots, renumbered, dropped),
  )
}

fn renumber_both(node: Node, leaves: [Link], dropped: Size) -> Node {
  [renumber(node[0], leaves, dropped), renumber(node[1], leaves, dropped)]
}

fn renumber(link: Link, leaves: [Link], dropped: Size) -> Link {
  if link < leaves.size { leaves[link] } else { Link(link - dropped) }
}

spec fn are_foldable(entries: [Entry], record_count: Int) -> Bool {
  every entry in entries {
    paths.is_trimmed(entry.prefix) and 1 <= entry.record <= record_count
  }
}
