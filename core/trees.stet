// Folds prefixes into a binary tree in which identical subtrees are one and the same.

part proofs/trees

import addr { Addr }
import ./node_index { NodeIndex }
import ./prefixes { Prefix }
import ./proofs/paths { agree, bit_of, covers, is_trimmed }

// Says what a block of addresses holds. 0 is no record, the numbers from 1 are the records, and
// those after them are the nodes. A link that isn't a node is a leaf.
pub type Link = u32

pub const no_record: Link = 0

// The links for the two halves of a block, in address order.
pub type Node = [Link; 2]

pub data Entry { prefix: Prefix, record: Link }

// There are more records and nodes than a Link can number.
pub data TooLarge {}

TooLarge is Shown {
  fn text(self) -> Text {
    "a table can't have more than 4,294,967,295 records and nodes"
  }
}

pub type Tree {
  pub readonly record_count: u32,

  // A node always comes after its children.
  pub readonly nodes: List<Node>,

  index: NodeIndex,
}
  claim Int(@record_count) + @nodes.size < 1 << 32 and children_come_first(@record_count, @nodes)
  claim every node, link in @index.scattered { @nodes.get(Int(link) - @record_count - 1) == node }

pub fn Tree.new(record_count: u32) -> Tree {
  Tree { record_count, nodes: [], index: NodeIndex.new() }
}

// Puts entries in the order that `fold` needs: by first address, and wider blocks first.
pub fn sort(edit entries: [Entry]) {
  claim is_in_order(entries) and is_permutation(entries, old entries)

  entries.sort_by(entry => (entry.prefix.high, entry.prefix.low, entry.prefix.length))
}

// Adds the nodes for one family's sorted entries, and returns the link for all of its addresses. If
// a prefix is repeated, it must have the same record each time.
pub fn Tree.fold(edit self, entries: [Entry]) -> Link fails TooLarge {
  proved require is_in_order(entries)
  proved require every entry in entries {
    is_trimmed(entry.prefix) and entry.record <= @record_count
  }

  claim @record_count == old @record_count and (old @nodes).is_prefix_of(@nodes)
  claim @nodes.size <= old @nodes.size + 128 * entries.size and (succeeds or @is_full())
  claim if succeeds { result <= @record_count + @nodes.size }
  claim if succeeds {
    every path: Prefix {
      follow(@record_count, @nodes, result, path, 0) == last_match(entries, no_record, path)
    }
  }

  @fold_block(entries, 0, no_record)
}

// The entries are those inside one block at this depth, and `inherited` is the record of the
// longest prefix around it.
fn Tree.fold_block(edit self, entries: [Entry], depth: Int, inherited: Link) -> Link
    fails TooLarge {
  decreases 128 - depth
  require 0 <= depth <= 128
  proved require is_one_block(entries, depth)
  proved require inherited <= @record_count
    and every entry in entries { entry.record <= @record_count }
  claim @record_count == old @record_count and (old @nodes).is_prefix_of(@nodes)
  claim @nodes.size <= old @nodes.size + (128 - depth) * entries.size and (succeeds or @is_full())
  claim if succeeds { result <= @record_count + @nodes.size }
  claim if succeeds {
    is_folded(@record_count, @nodes, result, entries, depth, inherited)
  }

  var record = inherited, inside = entries
  while inside.first() is some(entry) and entry.prefix.length == depth {
    invariant hands_down(entries, entries.size - inside.size, depth, inherited, record)
    invariant inside == entries[entries.size - inside.size..]

    record = entry.record
    inside = inside[1..]
  }

  spec count = entries.size - inside.size
  if inside.is_empty() { return record }

  proof rest_is_partitioned(entries, count, depth)
  middle = inside.partition_point(entry => entry.prefix.bit(depth) == 0)
  prove every entry in inside { entry.prefix.bit(depth) == bit_of(entry.prefix, depth) }

  prove splits_at(inside, middle, depth)
  proof halves_are_blocks(inside, middle, depth)

  first = @fold_block(inside[..middle], depth + 1, record)
  spec with_first = @nodes
  second = @fold_block(inside[middle..], depth + 1, record)
  spec with_second = @nodes
  link = @join(first, second)

  proof stays_folded(@record_count, with_first, @nodes, first, inside[..middle], depth + 1, record)
  proof stays_folded(
    @record_count,
    with_second,
    @nodes,
    second,
    inside[middle..],
    depth + 1,
    record,
  )
  proof joining_is_folding(
    @record_count,
    @nodes,
    link,
    [first, second],
    inside,
    middle,
    depth,
    record,
  )
  proof handing_down_is_folding(
    @record_count, @nodes, link, entries, count, depth, inherited, record,
  )
  link
}

// Returns the link for a block with these halves, and adds a node only if there's none like it.
pub fn Tree.join(edit self, first: Link, second: Link) -> Link fails TooLarge {
  proved require max(first, second) <= @record_count + @nodes.size
  claim @record_count == old @record_count and (old @nodes).is_prefix_of(@nodes)
  claim @nodes.size <= old @nodes.size + 1 and (succeeds or @is_full())
  claim if succeeds { joins(@record_count, @nodes, result, [first, second]) }

  // Two equal halves that are nodes still need a parent, to use up a bit of the address.
  if first == second and first <= @record_count { return first }

  node: Node = [first, second]
  last = Int(@record_count) + @nodes.size
  if @index.find(node, last, link => @node(link)) is some(link) { return link }

  link = Link.of(last + 1) else fail TooLarge {}
  @nodes.push(node)
  @index.add(node, link)
  link
}

// Returns none if the link is a leaf.
pub fn Tree.node(self, link: Int) -> Node? { @nodes.get(link - @record_count - 1) }

// Whether every link is taken.
pub spec fn Tree.is_full(self) -> Bool { @record_count + @nodes.size == (1 << 32) - 1 }

pub spec fn children_come_first(record_count: Int, nodes: [Node]) -> Bool {
  every i, node in nodes { node[0] <= record_count + i and node[1] <= record_count + i }
}

// Whether the link stands for a block with these halves.
spec fn joins(record_count: Int, nodes: [Node], link: Link, halves: Node) -> Bool {
  if link <= record_count {
    halves == [link, link]
  } else {
    nodes.get(link - record_count - 1) == halves
  }
}

// Where a path ends up, from a link at this depth.
pub spec fn follow(record_count: Int, nodes: [Node], link: Link, path: Prefix, depth: Int) -> Link {
  decreases 128 - depth

  if depth >= 128 or link <= record_count or link > record_count + nodes.size { return link }
  follow(record_count, nodes, nodes[link - record_count - 1][bit_of(path, depth)], path, depth + 1)
}

// The record that a tree gives an address.
pub spec fn record_in(records: [[u8]], nodes: [Node], roots: Node, visitor: Addr) -> [u8]? {
  root = roots[Int(paths.tree_of(visitor))]
  records.get(follow(records.size, nodes, root, paths.path_of(visitor), 0) - 1)
}
