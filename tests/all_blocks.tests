import netlabels { Builder, Table }
import ../test/support/routes { Route, build }
import ./cases
import ./helpers { answer, line_for, net, table_of, whole_listing }
import ./model
import ./unusual

fn rebuilt(table: Table) -> Table {
  var builder = Builder.new()
  for found in table.all_blocks() {
    if found.record is some(record) { builder.add(found.block, record) }
  }

  builder.build()
}

test "an empty table is listed as one gap for each family" {
  expect whole_listing(table_of([])) == ["0.0.0.0/0 none", "::/0 none"]
}

test "the whole listing has the gaps too, and builds the same table" {
  table = table_of(["0.0.0.0/1 a", "64.0.0.0/2 b", "192.0.0.0/2 ", "8000::/1 a"])
  expect whole_listing(table) == [
    "0.0.0.0/2 'a'",
    "64.0.0.0/2 'b'",
    "128.0.0.0/2 none",
    "192.0.0.0/2 ''",
    "::/1 none",
    "8000::/1 'a'",
  ]

  expect rebuilt(table).bytes() == table.bytes()
}

test "the whole listing steps over the mapped range" {
  lines = whole_listing(table_of(["::fffe:0:0/97 a"]))
  at = try lines.find("::fffe:0:0/97 'a'")
  expect lines[at + 1..at + 3] == ["::fffe:8000:0/97 none", "::1:0:0:0/80 none"]
}

test "the last address of each family is listed and looked up like any other" {
  tops = ["255.255.255.255/32", "ffff:ffff:ffff:ffff:ffff:ffff:ffff:ffff/128"]
  table = table_of(["{tops[0]} top", "{tops[1]} top"])
  expect table.node_count() == 128 and table.link_width() == 8
  expect table.all_blocks().count() == 162
  expect table.blocks("top").list() == tops.map(net)
  expect answer(table, "255.255.255.254") == "255.255.255.254/32 none"
}

test "the first blocks come at once, even if there are 2^128 of them" {
  table = unusual.even_and_odd()
  var blocks = table.all_blocks()
  for expected in ["0.0.0.0/0 none", "::/128 'a'", "::1/128 'b'"] {
    expect line_for(try blocks.next()) == expected
  }
}

fn expect_right_listing(given: [Route], seed: u64) {
  built = build(given)
  table = unusual.reordered(built, seed)
  listed = table.all_blocks().list()

  // Each address is in one block, and that's just what its lookup finds.
  blocks = listed.map(found => found.block)
  for visitor in model.edges(given.map(each => each.prefix) + blocks) {
    around = listed.filter(found => found.block.contains(visitor))
    expect around == [table.lookup(visitor)]
    expect around[0].record?.utf8_lossy() == model.record_of(given, visitor)
  }

  expect blocks.all(block => block.first.unmapped() == block.first)
  for i in 1..blocks.size { expect blocks[i - 1].last().is_before(blocks[i].first) }
  expect rebuilt(table).bytes() == built.bytes()
}

test "the whole listing is in order, and agrees with the lookup of every address" (seed: u64) {
  expect_right_listing(cases.draw(seed), seed)
}

test "a block that only looks like the mapped range is in the whole listing" {
  for prefix in cases.near_mapped_range() {
    expect_right_listing([Route { prefix, record: "a" }], 0)
  }
}
