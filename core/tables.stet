// Answers questions about a table, from its bytes.

import addr { Addr, Net }
import ./all_blocks { AllBlocks }
import ./changes { Changes }
import ./checks
import ./encoding
import ./label_blocks { Blocks }
import ./minimal
import ./overlays { TooMuchWork, WorkLimit }
import ./prefixes { family_of, of_address }
import ./proofs/descents
import ./proofs/paths { widened }
import ./sections { Damaged, Sections }
import ./shortcuts { Shortcuts }
import ./trees { Link, Node, TooLarge }

// A map from addresses to records, which never changes once it's built.
pub type Table { stored: Sections, shortcuts: Shortcuts }
  claim checks.is_valid(@stored)
  claim minimal.is_all_used(@stored) and minimal.has_no_repeats(@stored)
  claim @shortcuts.suit(@stored)

// What a lookup finds. The record is a slice of the table's bytes, or none if no prefix contains
// the address. The block is the widest around the address in which every address gets that same
// answer.
pub data Found { record: [u8]?, block: Net }

// Checks all of the bytes once, so that nothing can go wrong later, and keeps them as they are.
pub fn Table.open(take bytes: List<u8>) -> Table fails Damaged {
  claim never panics
  claim terminates
  claim if succeeds {
    result.bytes() == old bytes and encoding.matches_checksum(old bytes)
  }

  stored = Sections.locate(bytes)
  checks.check_records(stored)
  checks.check_tree(stored)
  minimal.check(stored)
  checks.check_mapped_range(stored)

  Table { shortcuts: Shortcuts.new(stored, shortcuts.bits_for(stored.node_count)), stored }
}

// Finds the record of the longest prefix that contains the address. ::ffff:192.0.2.1 counts as
// 192.0.2.1, and gets an IPv4 block.
pub fn Table.lookup(self, visitor: Addr) -> Found {
  claim never panics
  claim terminates
  claim never allocates
  claim result.record == @record_of(visitor)
  claim result.block.contains(visitor) and paths.is_plain(result.block)

  // The block is uniform, and the next wider one isn't.
  claim every other: Addr {
    if result.block.contains(other) { @record_of(other) == result.record }
  }

  claim if widened(result.block) is some(wider) {
    any other: Addr { wider.contains(other) and @record_of(other) != result.record }
  }

  address = visitor.unmapped()
  (leaf, depth) = @shortcuts.find_leaf(@stored, family_of(address), of_address(address))
  block = Net.new(address, depth) else never
  proof descents.block_is_widest(@stored, visitor, depth, block)
  Found { record: @stored.answer(leaf), block }
}

// Lists the fewest blocks that cover just the addresses that have this record. It first makes one
// pass over the whole table.
pub fn Table.blocks(self, label: [u8]) -> Blocks {
  from self
  claim never panics
  claim every visitor: Addr { result.has_label(visitor) == (@record_of(visitor) == label) }
  claim every visitor: Addr { result.is_to_come(visitor) == result.has_label(visitor) }

  @blocks_where(record => record == label)
}

// Does the same for a label that several records share, such as a region with many providers.
// Neighboring blocks are joined even if their records differ. It tests each record once.
pub fn Table.blocks_where(self, has_label: fn([u8]) -> Bool) -> Blocks {
  from self
  claim every visitor: Addr {
    result.has_label(visitor) == (@record_of(visitor) is some(record) and has_label(record))
  }

  claim every visitor: Addr { result.is_to_come(visitor) == result.has_label(visitor) }

  label_blocks.start(@stored, has_label)
}

// Lists all that lookups can find, each once, including the blocks that have no record.
pub fn Table.all_blocks(self) -> AllBlocks {
  from self
  claim never panics
  claim every visitor: Addr {
    result.record_of(visitor) == @record_of(visitor) and result.is_to_come(visitor)
  }

  all_blocks.start(@stored)
}

// Lists the widest blocks whose answers differ in a newer table, with both answers. It first makes
// one pass over each table.
pub fn Table.changes_to(self, newer: Table) -> Changes {
  from self, newer
  claim never panics
  claim every visitor: Addr {
    result.old_record(visitor) == @record_of(visitor)
      and result.new_record(visitor) == newer.record_of(visitor)
      and result.is_to_come(visitor) == (@record_of(visitor) != newer.record_of(visitor))
  }

  changes.start(@stored, newer.stored)
}

// Returns a new table, in which an address has the upper table's record if it has one there, and
// otherwise this table's answer. If that upper record is the eraser, the address has none. The
// bytes are those that a build with the same answers would give.
pub fn Table.overlaid_with(self, upper: Table, eraser: [u8]? = none) -> Table fails TooLarge {
  claim if succeeds {
    every visitor: Addr {
      result.record_of(visitor)
        == overlays.answer(@record_of(visitor), upper.record_of(visitor), eraser)
    }
  }

  overlays.overlay(@stored, upper.stored, eraser, limit: none) catch TooMuchWork(_) { never }
}

// Returns the same table as `overlaid_with`, or fails if that takes too much work. An overlay takes
// a step for each different pair of subtrees that lie over each other. It may take one for each of
// the two tables' nodes, and `limit` more.
pub fn Table.overlaid_within(self, upper: Table, limit: WorkLimit, eraser: [u8]? = none) -> Table
    fails TooLarge | TooMuchWork {
  claim if succeeds {
    every visitor: Addr {
      result.record_of(visitor)
        == overlays.answer(@record_of(visitor), upper.record_of(visitor), eraser)
    }
  }

  overlays.overlay(@stored, upper.stored, eraser, limit)
}

// Returns each record that some address has, once, in the order of their bytes.
pub fn Table.records(self) -> List<[u8]> {
  claim never panics
  claim every record in result {
    any visitor: Addr { @record_of(visitor) == record }
  }

  claim every visitor: Addr {
    if @record_of(visitor) is some(record) { result.has(record) }
  }

  claim every i in 1..result.size { result[i - 1].less(result[i]) }

  prove every leaf in 1..=@stored.record_count { minimal.has_an_address(@stored, leaf) } by {
    minimal.some_address_has(@stored, leaf)
  }

  List.filled_by(@stored.record_count, i => @stored.record(Link(i + 1)))
}

// Returns what to save or send. `Table.open` turns it back into a table.
pub fn Table.bytes(self) -> [u8] { @stored.bytes }

// Returns how many nodes are stored. Each has two links.
pub fn Table.node_count(self) -> Int { @stored.node_count }

// Returns the width of a link, in bits.
pub fn Table.link_width(self) -> Int {
  // The last link is in use, and needs all of the bits.
  claim (1 << result) / 2 <= @stored.last_link() < 1 << result

  @stored.link_width
}

// The record that the stored tree gives an address. The claims on building, looking up and listing
// are all in terms of this.
pub spec fn Table.record_of(self, visitor: Addr) -> [u8]? {
  descents.record_at(@stored, descents.leaf_of(@stored, visitor))
}

pub proof fn reads_back(table: Table, records: [[u8]], nodes: [Node], roots: Node) {
  require encoding.spells(table.bytes(), records, nodes, roots)
  claim every visitor: Addr {
    table.record_of(visitor) == trees.record_in(records, nodes, roots, visitor)
  }

  prove every visitor: Addr {
    table.record_of(visitor) == trees.record_in(records, nodes, roots, visitor)
  } by {
    descents.tree_reads_back(table.stored, records, nodes, roots, visitor)
  }
}
