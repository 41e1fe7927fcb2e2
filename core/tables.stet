// Reads a table in place, from the bytes that encoding.stet describes.

import addr { Addr, Net }
import crc
import ./encoding { Layout, RecordsSize, checksum_size, header_size }
import ./listing { Blocks }
import ./packed { Width }
import ./prefixes { Bit, Family }
import ./trees

// A map from addresses to records, which never changes once it's built.
pub type Table {
  // Save or send these, and pass them to `Table.open` to get the table back.
  pub readonly bytes: List<u8>,

  pub readonly record_count: Size,
  pub readonly node_count: Size,
  pub readonly link_width: Width,  // In bits.
  offset_width: Width,
  offsets_start: Size,
  records_start: Size,
}

// What a lookup finds. The record is a slice of the table's bytes, or none if no prefix contains
// the address. The block is the widest around the address in which every address gets that same
// answer.
pub data Found { record: [u8]?, block: Net }

// Why some bytes couldn't be opened as a table.
pub type Damaged =
  | not_a_table
  | unknown_version(u8)
  | wrong_size
  | bad_checksum
  | bad_records
  | bad_tree

Damaged is Shown {
  fn text(self) -> Text {
    match self {
      :not_a_table => "this isn't a table of address labels"
      :unknown_version(version) =>
        "the table is in version {version} of the format, which is unknown"
      :wrong_size => "the table is cut short, or has extra bytes"
      :bad_checksum => "the table doesn't match its checksum"
      :bad_records => "the table's records are out of place or out of order"
      :bad_tree => "the table's tree is malformed"
    }
  }
}

// Checks all of the bytes once, so that nothing can go wrong later, and keeps them as they are.
pub fn Table.open(take bytes: List<u8>) -> Table fails Damaged {
  layout = read_header(bytes)
  if layout.size() != bytes.size { fail :wrong_size }
  end = bytes.size - checksum_size
  if crc.crc64(0, bytes[..end]) != bytes.load_le64(end) { fail :bad_checksum }

  // Anyone can compute a checksum, so it says nothing about bytes that were forged.
  table = Table {
    bytes,
    record_count: layout.record_count,
    node_count: layout.node_count,
    link_width: layout.link_width(),
    offset_width: layout.offset_width(),
    offsets_start: layout.offsets_start(),
    records_start: layout.records_start(),
  }

  table.check_records(layout.records_size)
  table.check_tree()
  table
}

fn read_header(bytes: [u8]) -> Layout fails Damaged {
  if not bytes.starts_with(encoding.magic) { fail :not_a_table }
  version = bytes.get(7) else fail :wrong_size
  if version != encoding.version { fail :unknown_version(version) }
  if bytes.size < header_size { fail :wrong_size }
  records_size = RecordsSize.of(bytes.load_le64(16)) else fail :wrong_size
  Layout { record_count: bytes.load_le32(8), node_count: bytes.load_le32(12), records_size }
}

// Records in strict order are all different. A repeated one could split a uniform block in two.
fn Table.check_records(self, records_size: Size) fails Damaged {
  if @offset(0) != 0 or @offset(@record_count) != records_size { fail :bad_records }
  for link in 1..=@record_count {
    if not (@offset(link - 1) <= @offset(link) <= records_size) { fail :bad_records }
    if link > 1 and not @record(link - 1).less(@record(link)) { fail :bad_records }
  }
}

// Checks that every path ends in a leaf before the address runs out of bits, and that no equal
// leaves were left unmerged.
fn Table.check_tree(self) fails Damaged {
  var heights = List.filled(@record_count + 1, u8(0))
  heights.reserve(@node_count)
  for node in @record_count + 1..=@record_count + @node_count {
    lower = @child(node, 0)
    upper = @child(node, 1)
    if lower >= node or upper >= node or (lower == upper and @is_leaf(lower)) { fail :bad_tree }
    height = max(heights[lower], heights[upper]) + 1
    if height > Family.v6.address_bits { fail :bad_tree }
    heights.push(height)
  }

  for family in Family.all {
    height = heights.get(@root(family)) else fail :bad_tree
    if height > family.address_bits { fail :bad_tree }
  }
}

// Finds the record of the longest prefix that contains the address.
// ::ffff:192.0.2.1 counts as 192.0.2.1, and gets an IPv4 block.
pub fn Table.lookup(self, visitor: Addr) -> Found {
  address = visitor.unmapped()
  path = prefixes.of_address(address)
  var link = @root(prefixes.family_of(address)), depth = 0
  while not @is_leaf(link) {
    link = @child(link, path.bit(depth))
    depth += 1
  }

  Found {
    record: if link == trees.no_record { none } else { @record(link) },
    block: Net.new(address, depth) else panic("open checked the tree's height"),
  }
}

// Lists the fewest blocks that cover just the addresses that have this record. It first makes one
// pass over the whole table.
pub fn Table.blocks(self, label: [u8]) -> Blocks {
  from self

  @blocks_where(record => record == label)
}

// Does the same for a label that several records share, such as a region with many providers.
// Neighboring blocks are joined even if their records differ. It tests each record once.
pub fn Table.blocks_where(self, has_label: fn([u8]) -> Bool) -> Blocks {
  from self

  Blocks.new(self, has_label)
}

// Returns each record that some address has, once, in the order of their bytes.
pub fn Table.records(self) -> List<[u8]> { List.filled_by(@record_count, i => @record(i + 1)) }

internal fn Table.is_leaf(self, link: Int) -> Bool { link <= @record_count }

internal fn Table.root(self, family: Family) -> Int { @link(2 * @node_count + Int(family)) }

internal fn Table.child(self, node: Int, bit: Bit) -> Int {
  @link(2 * (node - @record_count - 1) + bit)
}

internal fn Table.record(self, link: Int) -> [u8] {
  @bytes[@records_start + @offset(link - 1)..@records_start + @offset(link)]
}

fn Table.link(self, index: Size) -> Int { packed.read_at(@bytes, header_size, @link_width, index) }

fn Table.offset(self, index: Size) -> Int {
  packed.read_at(@bytes, @offsets_start, @offset_width, index)
}
