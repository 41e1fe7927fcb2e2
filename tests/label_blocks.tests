import addr { Net }
import netlabels { Blocks }
import ../test/support/routes { Route, build }
import ./cases
import ./helpers { net, table_of, without }
import ./model
import ./unusual

fn in_one_line(take blocks: Blocks) -> Text { (take blocks).map(block => "{block}").join(" ") }

test "a label's blocks go around a hole, and are joined where they can be" {
  table = table_of(["10.0.0.0/8 a", "10.64.0.0/10 b", "12.0.0.0/8 a", "13.0.0.0/8 a", "::/1 a"])
  expect in_one_line(table.blocks("a")) == "10.0.0.0/10 10.128.0.0/9 12.0.0.0/7 ::/1"
  expect in_one_line(table.blocks("b")) == "10.64.0.0/10"
}

test "a label that nothing has gets no blocks" {
  table = table_of(["10.0.0.0/8 ab"])
  expect in_one_line(table.blocks(each("", "a", "abc"))) == ""
  expect in_one_line(table_of([]).blocks_where(_ => true)) == ""
}

test "blocks are joined across the records that share a label" {
  table = table_of(["10.0.0.0/9 eu acme", "10.128.0.0/9 eu bolt", "11.0.0.0/8 us acme"])
  expect in_one_line(table.blocks_where(record => record.starts_with("eu "))) == "10.0.0.0/8"
  expect in_one_line(table.blocks_where(record => record.ends_with(" acme")))
    == "10.0.0.0/9 11.0.0.0/8"
  expect in_one_line(table.blocks_where(_ => true)) == "10.0.0.0/7"
}

test "a hole of one address takes a block at every length" {
  table = table_of(["0.0.0.0/0 a", "1.2.3.4/32 b", "::/0 a", "2001:db8::1/128 b"])
  expect table.blocks("a").count() == 32 + 128
}

test "no block is inside the mapped range, where it would stand for IPv4 addresses" {
  table = table_of(["::fffc:0:0/94 a", "::fffe:0:0/97 b"])
  expect in_one_line(table.blocks("a")) == "::fffc:0:0/95 ::fffe:8000:0/97"
  expect in_one_line(table.blocks("b")) == "::fffe:0:0/97"
}

test "two listings can be read in turns, and each stays at its end" {
  table = table_of(["10.0.0.0/8 office", "10.64.0.0/10 lab"])
  var one = table.blocks("office"), other = table.blocks("office")
  for expected in [some(net("10.0.0.0/10")), some(net("10.128.0.0/9")), none, none] {
    expect one.next() == expected
    expect other.next() == expected
  }
}

test "the first blocks come at once, even if there are 2^127 of them" {
  both = unusual.even_and_odd()
  table = each(both, without(both, "b"))
  expect table.blocks("a").get(3) == net("::6/128")
  expect table.blocks("c").first() is none
}

fn expect_fewest_blocks(given: [Route], blocks: [Net], is_labeled: fn(Str) -> Bool) {
  // Each address with the label is in one block, and any other is in none.
  for visitor in model.edges(given.map(each => each.prefix) + blocks) {
    has_label = model.record_of(given, visitor) is some(record) and is_labeled(record)
    expect blocks.count(block => block.contains(visitor)) == Int(has_label)
  }

  // Two blocks are either nested or apart, so if none can be widened, no cover has fewer.
  survey = model.survey(given)
  for wider in blocks.filter_map(block => model.widened(block)) {
    expect not survey.all_in(wider, found => found is some(record) and is_labeled(record))
  }

  for i in 1..blocks.size { expect blocks[i - 1].last().is_before(blocks[i].first) }
}

test "a record's blocks cover just its addresses, and no fewer would do" (seed: u64) {
  given = cases.draw(seed)
  table = build(given)
  for label in Set.of(["", "eu", "eu west"] + given.last_items(2).map(each => each.record)) {
    expect_fewest_blocks(given, table.blocks(label).list(), record => record == label)
  }
}

test "so do the blocks of a label that several records share" (seed: u64) {
  given = cases.draw(seed)
  blocks = build(given).blocks_where(record => record.starts_with("eu")).list()
  expect_fewest_blocks(given, blocks, record => record.starts_with("eu"))
}

test "a block that only looks like the mapped range is listed" {
  expect in_one_line(table_of(["2001:db8::ffff:0:0/96 a"]).blocks("a")) == "2001:db8::ffff:0:0/96"
  for prefix in cases.near_mapped_range() {
    given = [Route { prefix, record: "a" }]
    expect_fewest_blocks(given, build(given).blocks("a").list(), record => record == "a")
  }
}
