// Says what a stored tree means, for the proofs: which leaf each address reaches.

import addr { Addr }
import ../checks { ends_within, has_sound_tree, is_in_place }
import ../encoding
import ../prefixes { Bit, Family, Prefix, mapped_range }
import ../sections { Sections }
import ../trees { Link, Node }
import ./paths { agree, bit_of, first_address, is_block, is_in, path_of, tree_of }

// Where a path is after this many steps down from the root. Once it's at a leaf, it stays there.
pub spec fn descend(stored: Sections, family: Family, path: Prefix, depth: Int) -> Link {
  decreases depth

  if depth <= 0 { return stored.root(family) }
  link = descend(stored, family, path, depth - 1)
  if is_node(stored, link) { stored.child(link, bit_of(path, depth - 1)) } else { link }
}

// Where one more bit leads. A type's claim has to use this, and not `Sections.half`. Every importer
// proves such claims, but can only rely on the `proved require` of a function that it runs.
pub spec fn link_below(stored: Sections, link: Link, bit: Bit) -> Link {
  if is_node(stored, link) { stored.child(link, bit) } else { link }
}

pub spec fn is_node(stored: Sections, link: Int) -> Bool {
  stored.record_count < link <= stored.last_link()
}

pub spec fn leaf_of(stored: Sections, visitor: Addr) -> Link {
  opaque

  descend(stored, tree_of(visitor), path_of(visitor), 128)
}

pub spec fn record_at(stored: Sections, leaf: Link) -> [u8]? {
  if is_in_place(stored, leaf) { stored.record(leaf) } else { none }
}

pub spec fn record_of(stored: Sections, visitor: Addr) -> [u8]? {
  record_at(stored, leaf_of(stored, visitor))
}

// Whether the prefix is a block with addresses in it, and its bits lead to the link.
pub spec fn leads_to(stored: Sections, family: Family, prefix: Prefix, link: Link) -> Bool {
  is_block(family, prefix) and link == descend(stored, family, prefix, prefix.length)
}

pub proof fn same_bits_same_link(
  stored: Sections,
  family: Family,
  a: Prefix,
  b: Prefix,
  depth: Int,
) {
  require agree(a, b, depth)
  claim descend(stored, family, a, depth) == descend(stored, family, b, depth)
  decreases depth

  if depth > 0 { same_bits_same_link(stored, family, a, b, depth - 1) }
}

pub proof fn stays_at_leaf(stored: Sections, family: Family, path: Prefix, depth: Int, later: Int) {
  require 0 <= depth <= later, descend(stored, family, path, depth) <= stored.record_count
  claim descend(stored, family, path, later) == descend(stored, family, path, depth)
  decreases later

  if later > depth { stays_at_leaf(stored, family, path, depth, later - 1) }
}

// A path reaches a leaf by the end of the address.
pub proof fn stays_in_tree(stored: Sections, family: Family, path: Prefix, depth: Int) {
  require has_sound_tree(stored), 0 <= depth <= family.address_bits
  claim ends_within(stored, descend(stored, family, path, depth), family.address_bits - depth)
  claim descend(stored, family, path, depth) <= stored.last_link()
  claim depth < family.address_bits or descend(stored, family, path, depth) <= stored.record_count
  decreases depth

  if depth > 0 { stays_in_tree(stored, family, path, depth - 1) }
}

pub proof fn reaches_a_leaf(stored: Sections, visitor: Addr) {
  require has_sound_tree(stored)
  claim leaf_of(stored, visitor) <= stored.record_count

  stays_in_tree(stored, tree_of(visitor), path_of(visitor), tree_of(visitor).address_bits)
  stays_at_leaf(stored, tree_of(visitor), path_of(visitor), tree_of(visitor).address_bits, 128)
}

pub proof fn leaf_is_uniform(stored: Sections, family: Family, prefix: Prefix, leaf: Link) {
  require leads_to(stored, family, prefix, leaf), leaf <= stored.record_count
  claim every visitor: Addr {
    if is_in(visitor, family, prefix) { leaf_of(stored, visitor) == leaf }
  }

  prove every visitor: Addr {
    if is_in(visitor, family, prefix) { leaf_of(stored, visitor) == leaf }
  } by {
    same_bits_same_link(stored, family, prefix, path_of(visitor), prefix.length)
    stays_at_leaf(stored, family, path_of(visitor), prefix.length, 128)
  }
}

// Each half of a node's block leads to a child, unless it's the mapped range.
pub proof fn node_splits(stored: Sections, family: Family, prefix: Prefix, node: Link, bit: Bit) {
  require has_sound_tree(stored), checks.mirrors_mapped_range(stored)
  require leads_to(stored, family, prefix, node), node > stored.record_count
  claim is_node(stored, node) and prefix.length < family.address_bits
  claim stored.child(node, bit) < node
  claim if prefix.half(bit) == mapped_range {
    family == :v6 and bit == 1 and stored.child(node, 0) == stored.child(node, 1)
  } else {
    leads_to(stored, family, prefix.half(bit), stored.child(node, bit))
  }

  stays_in_tree(stored, family, prefix, prefix.length)
  half = prefix.half(bit)
  paths.half_adds_a_bit(prefix, bit)
  paths.mapped_range_bits()
  same_bits_same_link(stored, family, prefix, half, prefix.length)
  if paths.is_mapped(family, half) { paths.same_bits_same_prefix(mapped_range, half) }
}

// The same goes for a leaf's block, whose halves both lead to that leaf.
pub proof fn block_splits(stored: Sections, family: Family, prefix: Prefix, link: Link, bit: Bit) {
  require leads_to(stored, family, prefix, link), link <= stored.last_link()
  require prefix.length < family.address_bits
  claim descend(stored, family, prefix.half(bit), prefix.length) == link
  claim if prefix.half(bit) == mapped_range {
    family == :v6
  } else {
    leads_to(stored, family, prefix.half(bit), stored.half(link, bit))
  }

  half = prefix.half(bit)
  paths.half_adds_a_bit(prefix, bit)
  if paths.is_mapped(family, half) { paths.same_bits_same_prefix(mapped_range, half) }
}

// Returns an address of the block that doesn't reach this leaf.
pub spec fn other_than(
  stored: Sections,
  family: Family,
  prefix: Prefix,
  link: Link,
  leaf: Link,
) -> Addr {
  decreases 128 - prefix.length

  if not is_node(stored, link) or prefix.length >= 128 { return first_address(family, prefix) }
  bit = if stored.child(link, 0) != leaf { 0 } else { 1 }
  other_than(stored, family, prefix.half(bit), stored.child(link, bit), leaf)
}

// Only the leaf's own link stands for a block whose addresses all reach that leaf.
pub proof fn has_another_leaf(
  stored: Sections,
  family: Family,
  prefix: Prefix,
  link: Link,
  leaf: Link,
) {
  require has_sound_tree(stored), checks.mirrors_mapped_range(stored), checks.is_merged(stored)
  require leads_to(stored, family, prefix, link), link != leaf, leaf <= stored.record_count
  claim is_in(other_than(stored, family, prefix, link, leaf), family, prefix)
  claim leaf_of(stored, other_than(stored, family, prefix, link, leaf)) != leaf
  decreases link

  if link <= stored.record_count {
    paths.has_its_first_address(family, prefix)
    leaf_is_uniform(stored, family, prefix, link)
  } else {
    node_splits(stored, family, prefix, link, 0)
    bit = if stored.child(link, 0) != leaf { 0 } else { 1 }
    node_splits(stored, family, prefix, link, bit)
    paths.half_adds_a_bit(prefix, bit)
    has_another_leaf(stored, family, prefix.half(bit), stored.child(link, bit), leaf)
  }
}

pub proof fn records_differ(stored: Sections, a: Link, b: Link) {
  require checks.has_sound_records(stored), checks.has_sorted_records(stored)
  require a < b <= stored.record_count
  claim record_at(stored, a) != record_at(stored, b)
  claim a == 0 or stored.record(a).less(stored.record(b))
  decreases b

  if 0 < a < b - 1 { records_differ(stored, a, b - 1) }
}

// The block that a lookup returns, if it first met a leaf at this depth.
pub proof fn block_is_widest(stored: Sections, visitor: Addr, depth: Int, block: addr.Net) {
  require checks.is_valid(stored), addr.Net.new(visitor.unmapped(), depth) == block
  require descend(stored, tree_of(visitor), path_of(visitor), depth) <= stored.record_count
  require depth == 0
    or descend(stored, tree_of(visitor), path_of(visitor), depth - 1) > stored.record_count
  claim leaf_of(stored, visitor) == descend(stored, tree_of(visitor), path_of(visitor), depth)
  claim paths.is_plain(block)
  claim every other: Addr {
    if block.contains(other) { leaf_of(stored, other) == leaf_of(stored, visitor) }
  }

  claim if paths.widened(block) is some(wider) {
    any other: Addr {
      wider.contains(other)
        and record_at(stored, leaf_of(stored, other)) != record_at(stored, leaf_of(stored, visitor))
    }
  }

  family = tree_of(visitor)
  leaf = descend(stored, family, path_of(visitor), depth)
  paths.block_around(visitor.unmapped(), depth, block)
  leaf_is_uniform(stored, family, prefixes.of_net(block), leaf)
  if paths.widened(block) is some(wider) {
    paths.block_around(block.first, depth - 1, wider)
    parent = prefixes.of_net(wider)
    same_bits_same_link(stored, family, parent, path_of(visitor), depth - 1)
    node = descend(stored, family, parent, depth - 1)
    has_another_leaf(stored, family, parent, node, leaf)
    other = other_than(stored, family, parent, node, leaf)
    reaches_a_leaf(stored, other)
    records_differ(stored, min(leaf, leaf_of(stored, other)), max(leaf, leaf_of(stored, other)))
  }
}

// The stored tree gives each address the same record as the tree that was encoded.
pub proof fn tree_reads_back(
  stored: Sections,
  records: [[u8]],
  nodes: [Node],
  roots: Node,
  visitor: Addr,
) {
  require checks.is_valid(stored), encoding.spells(stored.bytes, records, nodes, roots)
  claim record_at(stored, leaf_of(stored, visitor))
    == trees.record_in(records, nodes, roots, visitor)

  sections.links_read_back(stored, records, nodes, roots, 0, 0)
  rest_reads_back(stored, records, nodes, roots, tree_of(visitor), path_of(visitor), 0)
  reaches_a_leaf(stored, visitor)
  leaf = leaf_of(stored, visitor)
  if leaf > 0 {
    prove is_in_place(stored, leaf)
    sections.record_reads_back(stored, records, nodes, roots, leaf)
  }
}

proof fn rest_reads_back(
  stored: Sections,
  records: [[u8]],
  nodes: [Node],
  roots: Node,
  family: Family,
  path: Prefix,
  depth: Int,
) {
  require encoding.spells(stored.bytes, records, nodes, roots), 0 <= depth <= 128
  claim descend(stored, family, path, 128)
    == trees.follow(records.size, nodes, descend(stored, family, path, depth), path, depth)
  decreases 128 - depth

  if depth < 128 {
    link = descend(stored, family, path, depth)
    sections.links_read_back(
      stored,
      records,
      nodes,
      roots,
      max(Int(link) - stored.record_count - 1, 0),
      bit_of(path, depth),
    )
    rest_reads_back(stored, records, nodes, roots, family, path, depth + 1)
  }
}
