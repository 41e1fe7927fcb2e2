// Reads links and records in place, from the bytes that encoding.stet describes.

import crc
import ./checks
import ./encoding { Layout, LinkWidth, RecordsSize, checksum_size, header_size }
import ./packed { Width }
import ./prefixes { Bit, Family }
import ./trees { Link, Node }

// A table's bytes, and where each of its sections is. What's in them hasn't been checked.
pub type Sections {
  pub readonly bytes: List<u8>,
  pub readonly record_count: u32,
  pub readonly node_count: u32,
  pub readonly link_width: LinkWidth,
  pub readonly records_size: RecordsSize,
  offset_width: Width,
  offsets_start: Size,
  records_start: Size,
}
  claim Int(@record_count) + @node_count < 1 << 32
  claim packed.is_fewest_bits(@link_width, Int(@record_count) + @node_count)
  claim packed.is_readable(@bytes.size, header_size, @link_width, 2 * Int(@node_count) + 2)
  claim packed.is_readable(@bytes.size, @offsets_start, @offset_width, Int(@record_count) + 1)
  claim @records_start + @records_size <= @bytes.size
  claim encoding.layout_in(@bytes) is some(layout)
    and @record_count == layout.record_count
    and @node_count == layout.node_count
    and @link_width == layout.link_width()
    and @records_size == layout.records_size
    and @offset_width == layout.offset_width()
    and @offsets_start == layout.offsets_start()
    and @records_start == layout.records_start()

// Why some bytes couldn't be opened as a table.
pub type Damaged =
  | not_a_table
  | unknown_version(u8)
  | wrong_size
  | bad_checksum
  | bad_records
  | bad_tree

Damaged is Shown {
  fn text(self) -> Text {
    match self {
      :not_a_table => "this isn't a table of address labels"
      :unknown_version(version) =>
        "the table is in version {version} of the format, which is unknown"
      :wrong_size => "the table is cut short, or has extra bytes"
      :bad_checksum => "the table doesn't match its checksum"
      :bad_records => "the table's records are out of place, out of order or unused"
      :bad_tree => "the table's tree is malformed"
    }
  }
}

// Checks the header, the size and the checksum.
pub fn Sections.locate(take bytes: List<u8>) -> Sections fails Damaged {
  claim never panics
  claim if succeeds {
    result.bytes == old bytes and encoding.matches_checksum(old bytes)
  }

  layout = read_header(bytes)
  if layout.size() != bytes.size { fail :wrong_size }
  end = bytes.size - checksum_size
  if crc.crc64(0, bytes[..end]) != bytes.load_le64(end) { fail :bad_checksum }

  Sections {
    bytes,
    record_count: layout.record_count,
    node_count: layout.node_count,
    link_width: layout.link_width(),
    records_size: layout.records_size,
    offset_width: layout.offset_width(),
    offsets_start: layout.offsets_start(),
    records_start: layout.records_start(),
  }
}

fn read_header(bytes: [u8]) -> Layout fails Damaged {
  claim if succeeds { encoding.layout_in(bytes) == result }

  if not bytes.starts_with(encoding.magic) { fail :not_a_table }
  version = bytes.get(7) else fail :wrong_size
  if version != encoding.version { fail :unknown_version(version) }
  if bytes.size < header_size { fail :wrong_size }
  records_size = RecordsSize.of(bytes.load_le64(16)) else fail :wrong_size
  record_count = bytes.load_le32(8)
  node_count = bytes.load_le32(12)
  if record_count.checked_add(node_count) is none { fail :wrong_size }
  Layout { record_count, node_count, records_size }
}

pub fn Sections.last_link(self) -> Link { @record_count + @node_count }

pub fn Sections.is_leaf(self, link: Link) -> Bool { link <= @record_count }

pub fn Sections.root(self, family: Family) -> Link { @link(2 * Int(@node_count) + Int(family)) }

pub fn Sections.child(self, node: Link, bit: Bit) -> Link {
  proved require @record_count < node <= @last_link()

  @link(2 * (Int(node) - @record_count - 1) + bit)
}

// Returns the link for one half of a link's block. Both halves of a leaf are that leaf.
pub fn Sections.half(self, link: Link, bit: Bit) -> Link {
  proved require link <= @last_link()

  if @is_leaf(link) { link } else { @child(link, bit) }
}

pub fn Sections.node(self, link: Link) -> Node {
  proved require @record_count < link <= @last_link()

  [@child(link, 0), @child(link, 1)]
}

fn Sections.link(self, index: Size) -> Link {
  proved require index < 2 * Int(@node_count) + 2
  claim never panics

  Link(packed.read_at(@bytes, header_size, @link_width, index))
}

// Returns where the record with this link ends and the next begins, from the start of the first.
pub fn Sections.offset(self, link: Link) -> Int {
  proved require link <= @record_count
  claim never panics

  packed.read_at(@bytes, @offsets_start, @offset_width, link)
}

pub fn Sections.record(self, link: Link) -> [u8] {
  proved require 1 <= link <= @record_count
  proved require @offset(link - 1) <= @offset(link) <= @records_size
  claim never panics

  @bytes[@records_start + @offset(link - 1)..@records_start + @offset(link)]
}

// Returns the leaf's record, if it has one.
pub fn Sections.answer(self, leaf: Link) -> [u8]? {
  proved require leaf == trees.no_record or checks.is_in_place(self, leaf)

  if leaf == trees.no_record { none } else { @record(leaf) }
}

const cache_line_size = 64

// There's a shortcut for every 32 to 64 nodes, and a node takes about 6 bytes in a table of a
// million routes. So this many lines hold what's below an average shortcut. More are slower.
const lines_to_prefetch = 8

// A node's subtree is mostly stored just before it, so its cache misses can all overlap.
pub fn Sections.prefetch_below(self, node: Link) {
  links_so_far = 2 * (Int(node) - @record_count)
  end = header_size + links_so_far * @link_width / 8
  for line in 1..=lines_to_prefetch { @bytes.prefetch(end - cache_line_size * line) }
}

pub proof fn links_read_back(
  stored: Sections,
  records: [[u8]],
  nodes: [Node],
  roots: Node,
  index: Size,
  bit: Bit,
) {
  require encoding.spells(stored.bytes, records, nodes, roots)
  claim stored.record_count == records.size and stored.node_count == nodes.size
  claim stored.root(:v4) == roots[0] and stored.root(:v6) == roots[1]
  claim if index < nodes.size {
    stored.child(Link(records.size + 1 + index), bit) == nodes[index][bit]
  }
}

pub proof fn record_reads_back(
  stored: Sections,
  records: [[u8]],
  nodes: [Node],
  roots: Node,
  link: Link,
) {
  require encoding.spells(stored.bytes, records, nodes, roots), 1 <= link <= stored.record_count
  require stored.offset(link - 1) <= stored.offset(link) <= stored.records_size
  claim link <= records.size and stored.record(link) == records[link - 1]

  prove stored.offset(link - 1) == encoding.offset_of(records, link - 1)
}
