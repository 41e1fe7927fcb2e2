// The bytes of a table. Numbers are little-endian.
//
//   7 bytes   "netlabl"
//   1 byte    the version, which is 1
//   4 bytes   how many records there are
//   4 bytes   how many nodes there are
//   8 bytes   the total size of the records
//   a run     two links for each node, in address order, and then the roots for IPv4 and IPv6
//   a run     the offset of each record from the first, and then the records' total size
//   the records, in strictly increasing order
//   8 bytes   the CRC-64 of all that came before, as xz computes it
//
// The numbers in a run (packed.stet) have just enough bits for the largest of them. trees.stet says
// what a link means. A node comes after its children, and its links are never the same leaf.

import crc
import ./packed
import ./trees { Node }

pub const magic = "netlabl"
pub const version: u8 = 1
pub const header_size = 24
pub const checksum_size = 8

// No machine can address this much memory.
pub type RecordsSize = Int where 0 <= it < 1 << packed.max_width

pub type LinkWidth = Int where 0 <= it <= 32

// The counts in the header, which decide where everything else is.
pub data Layout { record_count: u32, node_count: u32, records_size: RecordsSize }
  where Int(record_count) + node_count < 1 << 32

pub fn Layout.link_count(self) -> Size { 2 * Int(@node_count) + 2 }

pub fn Layout.link_width(self) -> LinkWidth { packed.width_for(Int(@record_count) + @node_count) }

pub fn Layout.offset_count(self) -> Size { Int(@record_count) + 1 }

pub fn Layout.offset_width(self) -> packed.Width { packed.width_for(@records_size) }

pub fn Layout.offsets_start(self) -> Int { header_size + packed.size(@link_count(), @link_width()) }

pub fn Layout.records_start(self) -> Int {
  @offsets_start() + packed.size(@offset_count(), @offset_width())
}

pub fn Layout.size(self) -> Int { @records_start() + @records_size + checksum_size }

pub fn encode(records: [[u8]], nodes: [Node], roots: Node) -> List<u8> {
  claim spells(result, records, nodes, roots)

  offsets = find_offsets(records)
  layout = Layout {
    record_count: u32(records.size),
    node_count: u32(nodes.size),
    records_size: offsets[records.size],
  }

  var output = List<u8>()
  output.reserve(layout.size())
  write_header(edit output, layout)
  spec header = output

  packed.write(edit output, layout.link_count(), layout.link_width(), i => {
    if i / 2 < nodes.size { nodes[i / 2][i % 2] } else { roots[i % 2] }
  })

  spec through_links = output

  packed.write(edit output, layout.offset_count(), layout.offset_width(), i => offsets[i])
  spec through_offsets = output

  write_records(edit output, records)

  output.put_le64(crc.crc64(0, output))
  proof header_is_kept(header, output)
  proof packed.later_bytes_dont_matter(
    through_links,
    output,
    header_size,
    layout.link_width(),
    layout.link_count(),
  )
  proof packed.later_bytes_dont_matter(
    through_offsets,
    output,
    layout.offsets_start(),
    layout.offset_width(),
    layout.offset_count(),
  )
  output
}

fn find_offsets(records: [[u8]]) -> List<Int> {
  claim result.size == records.size + 1
  claim every i, offset in result { offset == offset_of(records, i) }

  var offsets: List<Int> = [0]
  for i, record in records { offsets.push(offsets[i] + record.size) }

  offsets
}

fn write_header(edit output: List<u8>, layout: Layout) {
  require output.is_empty()
  claim output.size == header_size and layout_in(output) == layout

  output.extend(magic)
  output.push(version)
  output.put_le32(layout.record_count)
  output.put_le32(layout.node_count)
  output.put_le64(u64(layout.records_size))
}

fn write_records(edit output: List<u8>, records: [[u8]]) {
  claim (old output).is_prefix_of(output)
  claim output.size == old output.size + offset_of(records, records.size)
  claim has_records(output, old output.size, records, records.size)

  for record in records { output.extend(record) }
}

// Whether the bytes have these records, nodes and roots, each where the format puts it.
pub spec fn spells(bytes: [u8], records: [[u8]], nodes: [Node], roots: Node) -> Bool {
  opaque

  layout_in(bytes) is some(layout)
    and layout.record_count == records.size
    and layout.node_count == nodes.size
    and layout.records_size == offset_of(records, records.size)
    and has_links(bytes, layout, nodes, roots)
    and has_offsets(bytes, layout, records)
    and has_records(bytes, layout.records_start(), records, records.size)
}

// Whether the last eight bytes are the checksum of all the others.
pub spec fn matches_checksum(bytes: [u8]) -> Bool {
  end = bytes.size - 8
  end >= 0 and crc.crc64_of(0, bytes[..end]) == bytes.load_le64(end)
}

pub spec fn layout_in(bytes: [u8]) -> Layout? {
  opaque

  if bytes.size < header_size { return none }
  record_count = bytes.load_le32(8)
  node_count = bytes.load_le32(12)
  records_size = bytes.load_le64(16)
  if record_count + node_count >= 1 << 32 or records_size >= 1 << packed.max_width { return none }
  Layout { record_count, node_count, records_size: Int(records_size) }
}

pub spec fn has_links(bytes: [u8], layout: Layout, nodes: [Node], roots: Node) -> Bool {
  every i in 0..layout.link_count() {
    packed.number_in(bytes, header_size, layout.link_width(), i)
      == if i / 2 < nodes.size { nodes[i / 2][i % 2] } else { roots[i % 2] }
  }
}

pub spec fn has_offsets(bytes: [u8], layout: Layout, records: [[u8]]) -> Bool {
  every i in 0..=records.size {
    packed.number_in(bytes, layout.offsets_start(), layout.offset_width(), i)
      == offset_of(records, i)
  }
}

// Whether the first few records are in the section that begins at `start`.
pub spec fn has_records(bytes: [u8], start: Int, records: [[u8]], count: Int) -> Bool {
  every i in 0..min(count, records.size) {
    appears_at(bytes, records[i], start + offset_of(records, i))
  }
}

pub spec fn offset_of(records: [[u8]], index: Int) -> Int {
  claim result >= 0
  decreases index

  if index <= 0 or index > records.size {
    0
  } else {
    offset_of(records, index - 1) + records[index - 1].size
  }
}

proof fn header_is_kept(header: [u8], bytes: [u8]) {
  require header.size == header_size, header.is_prefix_of(bytes)
  claim layout_in(bytes) == layout_in(header)
}
