// The bytes of a table. Numbers are little-endian.
//
//   7 bytes   "netlabl"
//   1 byte    the version, which is 1
//   4 bytes   how many records there are
//   4 bytes   how many nodes there are
//   8 bytes   the total size of the records
//   a run     two links for each node, lower half first, and then the roots for IPv4 and IPv6
//   a run     the offset of each record from the first, and then the records' total size
//   the records, in strictly increasing order
//   8 bytes   the CRC-64 of all that came before, as xz computes it
//
// The numbers in a run (packed.stet) have just enough bits for the largest of them. trees.stet says
// what a link means. A node comes after its children, and its links are never the same leaf.

import crc
import ./packed
import ./trees { Node }

pub const magic = "netlabl"
pub const version: u8 = 1
pub const header_size = 24
pub const checksum_size = 8

// No machine can address this much memory.
pub type RecordsSize = Int where 0 <= it < 1 << packed.max_width

pub type LinkWidth = Int where 0 <= it <= 32

// The counts in the header, which decide where everything else is.
pub data Layout { record_count: u32, node_count: u32, records_size: RecordsSize }
  where Int(record_count) + node_count < 1 << 32

pub fn Layout.link_count(self) -> Size { 2 * Int(@node_count) + 2 }

pub fn Layout.link_width(self) -> LinkWidth { packed.width_for(Int(@record_count) + @node_count) }

pub fn Layout.offset_count(self) -> Size { Int(@record_count) + 1 }

pub fn Layout.offset_width(self) -> packed.Width { packed.width_for(@records_size) }

pub fn Layout.offsets_start(self) -> Int { header_size + packed.size(@link_count(), @link_width()) }

pub fn Layout.records_start(self) -> Int {
  @offsets_start() + packed.size(@offset_count(), @offset_width())
}

pub fn Layout.size(self) -> Int { @records_start() + @records_size + checksum_size }

pub fn encode(records: [[u8]], nodes: [Node], roots: Node) -> List<u8> {
  var offsets: List<Int> = [0]
  for i, record in records { offsets.push(offsets[i] + record.size) }
  layout = Layout {
    record_count: u32(records.size),
    node_count: u32(nodes.size),
    records_size: offsets[records.size],
  }

  var output = List<u8>()
  output.reserve(layout.size())
  output.extend(magic)
  output.push(version)
  output.put_le32(layout.record_count)
  output.put_le32(layout.node_count)
  output.put_le64(u64(layout.records_size))

  packed.write(edit output, layout.link_count(), layout.link_width(), i => {
    if i / 2 < nodes.size { nodes[i / 2][i % 2] } else { roots[i % 2] }
  })

  packed.write(edit output, layout.offset_count(), layout.offset_width(), i => offsets[i])
  for record in records { output.extend(record) }
  output.put_le64(crc.crc64(0, output))
  output
}
