// Reads a table in place, from the bytes that encoding.stet describes.

import addr { Addr, Net }
import crc
import ./encoding { Layout, LinkWidth, RecordsSize, checksum_size, header_size }
import ./listing { Blocks }
import ./packed { Width }
import ./prefixes { Bit, Family }
import ./trees { Link }

// A map from addresses to records, which never changes once it's built.
pub type Table {
  // Save or send these, and pass them to `Table.open` to get the table back.
  pub readonly bytes: List<u8>,

  pub readonly record_count: u32,
  pub readonly node_count: u32,
  pub readonly link_width: LinkWidth,  // In bits.
  offset_width: Width,
  offsets_start: Size,
  records_start: Size,

  // Where each value of an address's first few bits leads, for IPv4 and then for IPv6.
  shortcuts: List<Shortcut>,
  shortcut_bits: ShortcutBits,
}

// The depth is less than `shortcut_bits` if the path reached a leaf first.
type Shortcut { link: Link, depth: u8 }
type ShortcutBits = Int where 0 <= it <= 26

// What a lookup finds. The record is a slice of the table's bytes, or none if no prefix contains
// the address. The block is the widest around the address in which every address gets that same
// answer.
pub data Found { record: [u8]?, block: Net }

// Why some bytes couldn't be opened as a table.
pub type Damaged =
  | not_a_table
  | unknown_version(u8)
  | wrong_size
  | bad_checksum
  | bad_records
  | bad_tree

Damaged is Shown {
  fn text(self) -> Text {
    match self {
      :not_a_table => "this isn't a table of address labels"
      :unknown_version(version) =>
        "the table is in version {version} of the format, which is unknown"
      :wrong_size => "the table is cut short, or has extra bytes"
      :bad_checksum => "the table doesn't match its checksum"
      :bad_records => "the table's records are out of place or out of order"
      :bad_tree => "the table's tree is malformed"
    }
  }
}

// Checks all of the bytes once, so that nothing can go wrong later, and keeps them as they are.
pub fn Table.open(take bytes: List<u8>) -> Table fails Damaged {
  layout = read_header(bytes)
  if layout.size() != bytes.size { fail :wrong_size }
  end = bytes.size - checksum_size
  if crc.crc64(0, bytes[..end]) != bytes.load_le64(end) { fail :bad_checksum }

  // Anyone can compute a checksum, so it says nothing about bytes that were forged.
  var table = Table {
    bytes,
    record_count: layout.record_count,
    node_count: layout.node_count,
    link_width: layout.link_width(),
    offset_width: layout.offset_width(),
    offsets_start: layout.offsets_start(),
    records_start: layout.records_start(),
    shortcuts: [],
    shortcut_bits: 0,
  }

  table.check_records(layout.records_size)
  table.check_tree()

  // This many shortcuts take at most half a byte for each node.
  table.add_shortcuts(max(u64(layout.node_count).bit_width() - 6, 0))
  table
}

fn read_header(bytes: [u8]) -> Layout fails Damaged {
  if not bytes.starts_with(encoding.magic) { fail :not_a_table }
  version = bytes.get(7) else fail :wrong_size
  if version != encoding.version { fail :unknown_version(version) }
  if bytes.size < header_size { fail :wrong_size }
  records_size = RecordsSize.of(bytes.load_le64(16)) else fail :wrong_size
  record_count = bytes.load_le32(8)
  node_count = bytes.load_le32(12)
  if record_count.checked_add(node_count) is none { fail :wrong_size }
  Layout { record_count, node_count, records_size }
}

// Records in strict order are all different. A repeated one could split a uniform block in two.
fn Table.check_records(self, records_size: Size) fails Damaged {
  if @offset(0) != 0 or @offset(@record_count) != records_size { fail :bad_records }
  for link in 1..=@record_count {
    if not (@offset(link - 1) <= @offset(link) <= records_size) { fail :bad_records }
    if link > 1 and not @record(Link(link - 1)).less(@record(Link(link))) { fail :bad_records }
  }
}

// Checks that every path ends in a leaf before the address runs out of bits, and that no equal
// leaves were left unmerged.
fn Table.check_tree(self) fails Damaged {
  var heights = List.filled(Int(@record_count) + 1, u8(0))
  heights.reserve(@node_count)
  for i in 0..@node_count {
    node = Link(Int(@record_count) + 1 + i)
    lower = @child(node, 0)
    upper = @child(node, 1)
    if lower >= node or upper >= node or (lower == upper and @is_leaf(lower)) { fail :bad_tree }
    height = max(heights[lower], heights[upper]) + 1
    if height > Family.v6.address_bits { fail :bad_tree }
    heights.push(height)
  }

  for family in Family.all {
    height = heights.get(@root(family)) else fail :bad_tree
    if height > family.address_bits { fail :bad_tree }
  }
}

// Each step down the tree waits for the one before, so skipping the top levels saves much of a
// lookup's time.
fn Table.add_shortcuts(edit self, bits: ShortcutBits) {
  var level = Family.all.map(family => Shortcut { link: @root(family), depth: 0 })
  for _ in 0..bits {
    level = List.filled_by(2 * level.size, i => @followed(level[i / 2], i % 2))
  }

  @shortcuts = level
  @shortcut_bits = bits
}

fn Table.followed(self, shortcut: Shortcut, bit: Bit) -> Shortcut {
  if @is_leaf(shortcut.link) { return shortcut }
  Shortcut { link: @child(shortcut.link, bit), depth: shortcut.depth + 1 }
}

// Finds the record of the longest prefix that contains the address.
// ::ffff:192.0.2.1 counts as 192.0.2.1, and gets an IPv4 block.
pub fn Table.lookup(self, visitor: Addr) -> Found {
  address = visitor.unmapped()
  path = prefixes.of_address(address)
  family = prefixes.family_of(address)
  start = @shortcuts[((Int(family) << 32) | Int(path.high >> 32)) >> (32 - @shortcut_bits)]
  var link = start.link, depth = Int(start.depth)
  if not @is_leaf(link) { @prefetch_below(link) }
  while not @is_leaf(link) {
    link = @child(link, path.bit(depth))
    depth += 1
  }

  Found {
    record: if link == trees.no_record { none } else { @record(link) },
    block: Net.new(address, depth) else panic("open checked the tree's height"),
  }
}

// A node's subtree is mostly stored just before it, so its cache misses can all overlap.
fn Table.prefetch_below(self, node: Link) {
  end = header_size + (Int(node) - @record_count) * @link_width / 4
  for line in 1..=8 { @bytes.prefetch(end - 64 * line) }
}

// Lists the fewest blocks that cover just the addresses that have this record. It first makes one
// pass over the whole table.
pub fn Table.blocks(self, label: [u8]) -> Blocks {
  from self

  @blocks_where(record => record == label)
}

// Does the same for a label that several records share, such as a region with many providers.
// Neighboring blocks are joined even if their records differ. It tests each record once.
pub fn Table.blocks_where(self, has_label: fn([u8]) -> Bool) -> Blocks {
  from self

  Blocks.new(self, has_label)
}

// Returns each record that some address has, once, in the order of their bytes.
pub fn Table.records(self) -> List<[u8]> {
  List.filled_by(@record_count, i => @record(Link(i + 1)))
}

internal fn Table.is_leaf(self, link: Link) -> Bool { link <= @record_count }

internal fn Table.root(self, family: Family) -> Link { @link(2 * Int(@node_count) + Int(family)) }

internal fn Table.child(self, node: Link, bit: Bit) -> Link {
  @link(2 * (Int(node) - @record_count - 1) + bit)
}

internal fn Table.record(self, link: Link) -> [u8] {
  @bytes[@records_start + @offset(link - 1)..@records_start + @offset(link)]
}

fn Table.link(self, index: Size) -> Link {
  Link(packed.read_at(@bytes, header_size, @link_width, index))
}

fn Table.offset(self, index: Size) -> Int {
  packed.read_at(@bytes, @offsets_start, @offset_width, index)
}
