// A record is any bytes, of any length. The other tests only use short texts.

import addr { Net }
import netlabels { Builder, Table }
import ./cases
import ./helpers { table_of }

// No two of these hosts are siblings, so their blocks are never joined.
fn host(index: Int) -> Net { cases.block_at(:v4(u32(2 * index)), 32) }

fn expect_all_kept(records: [List<u8>]) {
  var builder = Builder.new()
  for i, record in records { builder.add(host(i), record) }
  table = Table.open(builder.build().bytes())

  expect table.records().map(record => copy record) == Set.of(records).keys().sorted()
  for i, record in records {
    expect table.lookup(host(i).first).record == record[..]
    expect table.blocks(record).has(host(i))
    expect table.blocks(record).count() == records.count(other => other == record)
  }
}

test "any bytes can be records" (records: List<List<u8>>) { expect_all_kept(records) }

test "each byte is a different record, even if it isn't text" {
  expect_all_kept(List.filled_by(256, i => List.filled(1, u8(255 - i))))
}

test "long records are kept whole, and told apart by their last byte" {
  start = List.filled(each(255, 65_535, 1 << 20), u8(0))
  expect_all_kept([start + [2], start + [0], start, start + [1]])
}

test "a rule is handed any bytes, and may return any" (records: List<List<u8>>, ruling: List<u8>) {
  var builder = Builder.new(), handed = List<List<u8>>()
  for record in records + [[255], [255, 0]] { builder.add(host(0), record) }
  table = builder.build_with(disputed => {
    for record in disputed { handed.push(record) }
    ruling
  })

  expect handed == Set.of(records + [[255], [255, 0]]).keys().sorted()
  expect table.lookup(host(0).first).record == ruling[..]
}

test "a listing tests each record once, however many blocks have it" {
  table = table_of(["10.0.0.0/8 a", "12.0.0.0/8 a", "::/1 a", "11.0.0.0/8 b"])
  var tested = List<Text>()
  blocks = table
    .blocks_where(record => {
      tested.push(record.utf8_lossy())
      true
    })
    .list()

  expect blocks.size == 3 and tested.sorted() == ["a", "b"]
}
