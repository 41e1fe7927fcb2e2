import netlabels { Builder, Conflict, Table }
import ../test/support/routes { Route, build }
import ./cases
import ./helpers { address, net, table_of }
import ./model

test "tables that mean the same have the same bytes" {
  table = table_of(["10.0.0.0/8 b", "10.128.0.0/9 a", "2001:db8::/32 c"])
  expect table_of(["2001:db8::/32 c", "10.128.0.0/9 a", "10.0.0.0/8 b"]).bytes() == table.bytes()
  expect table_of(["10.0.0.0/9 b", "10.0.0.0/8 a", "2001:db8::/32 c"]).bytes() == table.bytes()
}

test "a record that no address has is left out" {
  table = table_of(["10.0.0.0/8 hidden", "10.0.0.0/9 b", "10.128.0.0/9 a"])
  expect table.records() == ["a".bytes, "b".bytes]
  expect table.bytes() == table_of(["10.0.0.0/9 b", "10.128.0.0/9 a"]).bytes()
}

test "a prefix may be repeated with the same record" {
  expect table_of(["10.0.0.0/8 a", "10.0.0.0/8 a"]).bytes() == table_of(["10.0.0.0/8 a"]).bytes()
}

test "a prefix with two records is refused, and the same one is named in any order" {
  lines = ["::/0 a", "9.0.0.0/8 a", "10.0.0.0/8 a", "::/0 b", "10.0.0.0/8 b", "9.0.0.0/8 b"]
  expected = Conflict { prefix: net("9.0.0.0/8") }
  expect table_of(lines) fails Conflict(conflict) and conflict == expected
  expect table_of(lines.reversed()) fails Conflict(conflict) and conflict == expected
  expect "{expected}" == "9.0.0.0/8 was given more than one record"
}

test "a conflict is found at every length, in both families" {
  inside = address(each("203.0.113.77", "2001:db8::ffff:0:1", "::fffe:0:1"))
  for length in 0..=model.address_bits(inside) {
    prefix = cases.block_at(inside, length)
    given = [Route { prefix, record: "a" }, Route { prefix, record: "b" }]
    expect build(given) fails Conflict(conflict) and conflict.prefix == prefix
  }
}

test "a build is refused just when there's a conflict, and names the lowest" (seed: u64) {
  given = cases.draw_with_conflicts(seed)
  if model.first_conflict(given) is some(lowest) {
    expect build(given) fails Conflict(conflict) and conflict.prefix == lowest
  } else {
    expect build(given) succeeds
  }
}

test "a table's records are just those that some address has, sorted" (seed: u64) {
  given = cases.draw(seed)
  edges = model.edges(given.map(each => each.prefix))
  expected = Set.of(edges.filter_map(edge => model.record_of(given, edge))).keys().sorted()
  expect build(given).records().map(record => record.utf8_lossy()) == expected
}

test "an IPv4 prefix conflicts with its own IPv6 form" {
  expect table_of(["10.0.0.0/8 a", "::ffff:10.0.0.0/104 b"]) fails Conflict(conflict)
    and conflict.prefix == net("10.0.0.0/8")
}

test "the same bits in the two families aren't a conflict, and share their nodes" {
  expect table_of(["0.0.0.0/0 a", "::/0 b"]).node_count() == 0
  expect table_of(["10.0.0.0/8 a", "a00::/8 a"]).node_count() == 8
}

test "a pattern that repeats in every block is stored once" {
  var builder = Builder.new()
  for n in 0..256 { builder.add(net("10.{n}.0.1/32"), "gateway") }
  table = builder.build()
  expect table.node_count() == 32 and table.link_width() == 6
}

test "an empty table can be saved and opened" {
  table = Table.open(Builder.new().build().bytes())
  expect table.records().is_empty() and table.node_count() == 0 and table.link_width() == 0
}
