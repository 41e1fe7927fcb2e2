import netlabels { Table }
import random
import ../test/support/routes { Route, build }
import ./cases
import ./helpers { answer, table_of }
import ./model

test "the longest prefix decides, and the block stops short of other records" {
  table = table_of(["10.1.0.0/16 lab", "10.0.0.0/8 office", "10.1.2.3/32 printer"])
  expect answer(table, "10.200.0.1") == "10.128.0.0/9 'office'"
  expect answer(table, "10.1.2.2") == "10.1.2.2/32 'lab'"
  expect answer(table, "10.1.2.3") == "10.1.2.3/32 'printer'"
  expect answer(table, "11.0.0.0") == "11.0.0.0/8 none"
  expect answer(table, "a01:203::") == "::/0 none"
}

test "a block can be wider than any prefix that was given" {
  table = table_of(["2001:db8::/33 eu", "2001:db8:8000::/33 eu", "2001:db9::/32 eu"])
  expect answer(table, "2001:db8::1") == "2001:db8::/31 'eu'"
}

test "an empty record isn't the same as none" {
  table = table_of(["0.0.0.0/1 "])
  expect answer(table, "1.1.1.1") == "0.0.0.0/1 ''"
  expect answer(table, "200.1.1.1") == "128.0.0.0/1 none"
}

test "an IPv4 address is the same visitor in IPv6 form, and so is a prefix" {
  table = table_of(["10.0.0.0/8 office", "::ffff:10.1.0.0/112 lab", "::/0 other"])
  expect answer(table, "::ffff:10.200.0.1") == "10.128.0.0/9 'office'"
  expect answer(table, "10.1.0.1") == "10.1.0.0/16 'lab'"
  expect answer(table, "::ffff:200.0.0.1") == "128.0.0.0/1 none"
  expect answer(table, "::1") == "::/0 'other'"
}

fn expect_right_answers(given: [Route]) {
  survey = model.survey(given)
  table = Table.open(build(given).bytes())
  for visitor in model.edges(given.map(each => each.prefix)) {
    expected = model.record_of(given, visitor)
    found = table.lookup(visitor)
    expect found.record?.utf8_lossy() == expected
    expect found.block.contains(visitor)
    expect survey.all_in(found.block, record => record == expected)
    if model.widened(found.block) is some(wider) {
      expect not survey.all_in(wider, record => record == expected)
    }
  }
}

test "each address gets its longest prefix's record, and the widest uniform block" (seed: u64) {
  expect_right_answers(cases.draw(seed))
}

test "a block that only looks like the mapped range, or like its sibling, is an ordinary one" {
  table = table_of(["2001:db8::fffe:0:0/96 a"])
  expect answer(table, "2001:db8::ffff:0:1") == "2001:db8::ffff:0:0/96 none"
  for prefix in cases.near_mapped_range() { expect_right_answers([Route { prefix, record: "a" }]) }
}

test "the order of the prefixes doesn't change a byte" (seed: u64) {
  var given = cases.draw(seed), rng = random.new(seed)
  bytes = copy build(given).bytes()
  rng.shuffle(edit given)
  expect build(given).bytes() == bytes
}
