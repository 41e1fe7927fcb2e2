// Folds prefixes into a binary tree in which identical subtrees are one and the same.

import addr { Addr }
import ./paths { bit_of }
import ./prefixes { Prefix }

// Says what a block of addresses holds. 0 is no record, the numbers from 1 are the records, and
// those after them are the nodes. A link that isn't a node is a leaf.
pub type Link = u32

pub const no_record: Link = 0

// The links for the lower and upper halves of a block.
pub type Node = [Link; 2]

pub data Entry { prefix: Prefix, record: Link }

// There are more records and nodes than a Link can number.
pub data TooLarge {}

TooLarge is Shown {
  fn text(self) -> Text {
    "a table can't have more than 4,294,967,295 records and nodes"
  }
}

pub type Tree {
  pub readonly record_count: u32,

  // A node always comes after its children.
  pub readonly nodes: List<Node>,

  // Most nodes come straight after their later child, and are found there without hashing. This has
  // the links of the others.
  scattered: Map<Node, Link>,
}

pub fn Tree.new(record_count: u32) -> Tree { Tree { record_count, nodes: [], scattered: Map() } }

// Puts entries in the order that `fold` needs: by first address, and wider blocks first.
pub fn sort(edit entries: [Entry]) {
  entries.sort_by(entry => (entry.prefix.high, entry.prefix.low, entry.prefix.length))
}

// Adds the nodes for one family's sorted entries, and returns the link for all of its addresses. If
// a prefix is repeated, it must have the same record each time.
pub fn Tree.fold(edit self, entries: [Entry]) -> Link fails TooLarge {
  @fold_block(entries, 0, no_record)
}

// The entries are those inside one block at this depth, and `inherited` is the record of the
// longest prefix around it.
fn Tree.fold_block(edit self, entries: [Entry], depth: Int, inherited: Link) -> Link
    fails TooLarge {
  decreases 128 - depth
  require 0 <= depth <= 128

  var record = inherited, inside = entries
  while inside.first() is some(entry) and entry.prefix.length == depth {
    record = entry.record
    inside = inside[1..]
  }

  if inside.is_empty() { return record }

  middle = inside.partition_point(entry => entry.prefix.bit(depth) == 0)
  lower = @fold_block(inside[..middle], depth + 1, record)
  upper = @fold_block(inside[middle..], depth + 1, record)
  @join(lower, upper)
}

// Returns the link for a block with these halves, and adds a node only if there's none like it.
fn Tree.join(edit self, lower: Link, upper: Link) -> Link fails TooLarge {
  // Two equal halves that are nodes still need a parent, to use up a bit of the address.
  if lower == upper and lower <= @record_count { return lower }

  node: Node = [lower, upper]
  last = Int(@record_count) + @nodes.size
  later_child = max(lower, upper)
  is_scattered = later_child != last
  if is_scattered {
    if @node(Int(later_child) + 1) == node { return later_child + 1 }
    if @scattered.get(node) is some(link) { return link }
  }

  link = Link.of(last + 1) else fail TooLarge {}
  @nodes.push(node)
  if is_scattered { @scattered[node] = link }
  link
}

// Returns none if the link is a leaf.
pub fn Tree.node(self, link: Int) -> Node? { @nodes.get(link - @record_count - 1) }

// Where a path ends up, from a link at this depth.
pub spec fn walk(record_count: Int, nodes: [Node], link: Link, path: Prefix, depth: Int) -> Link {
  decreases 128 - depth

  if depth >= 128 or link <= record_count or link > record_count + nodes.size { return link }
  walk(record_count, nodes, nodes[link - record_count - 1][bit_of(path, depth)], path, depth + 1)
}

// The record that a tree gives an address.
pub spec fn record_in(records: [[u8]], nodes: [Node], roots: Node, visitor: Addr) -> [u8]? {
  root = roots[Int(paths.tree_of(visitor))]
  records.get(walk(records.size, nodes, root, paths.path_of(visitor), 0) - 1)
}
