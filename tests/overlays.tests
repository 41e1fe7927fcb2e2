import ../test/support/routes { Route, build }
import ./cases
import ./helpers { address, changes_between, net, table_of, whole_listing, without }
import ./model
import ./unusual

test "a correction beats the lower table's longer prefixes, and leaves no trace of them" {
  lower = table_of(["10.0.0.0/8 eu", "10.1.2.0/24 us"])
  table = lower.overlaid_with(table_of(["10.1.0.0/16 eu", "11.0.0.0/8 eu"]))
  expect table.bytes() == table_of(["10.0.0.0/7 eu"]).bytes()
  expect table.records() == ["eu".bytes]
  expect changes_between(lower, table) == ["10.1.2.0/24 'us' to 'eu'", "11.0.0.0/8 none to 'eu'"]
}

test "the eraser only erases in the upper table, and only if it's named" {
  lower = table_of(["10.0.0.0/8 eu", "11.0.0.0/8 -"])
  upper = table_of(["10.0.0.0/9 -", "10.128.0.0/10 ", "12.0.0.0/8 -"])
  expect lower.overlaid_with(upper, eraser: "-").bytes()
    == table_of(["10.128.0.0/10 ", "10.192.0.0/10 eu", "11.0.0.0/8 -"]).bytes()

  plain = lower.overlaid_with(upper)
  expect plain.lookup(address(each("10.0.0.1", "12.0.0.1"))).record == "-".bytes
}

test "the empty record can be the eraser" {
  table = table_of(["10.0.0.0/7 eu"]).overlaid_with(table_of(["10.0.0.0/8 "]), eraser: "")
  expect table.bytes() == table_of(["11.0.0.0/8 eu"]).bytes()
}

test "erasing everything leaves an empty table" {
  lower = table_of(["10.0.0.0/8 eu", "2001:db8::/32 us"])
  table = lower.overlaid_with(table_of(["0.0.0.0/0 -", "::/0 -"]), eraser: "-")
  expect table.bytes().size == 32 and table.bytes() == table_of([]).bytes()
  expect changes_between(lower, table) == ["10.0.0.0/8 'eu' to none", "2001:db8::/32 'us' to none"]
}

test "an IPv6 correction leaves IPv4 alone, unless it's in the mapped range" {
  table = table_of(["0.0.0.0/0 a"]).overlaid_with(table_of(["::/0 b"]))
  expect whole_listing(table) == ["0.0.0.0/0 'a'", "::/0 'b'"]

  corrected = table.overlaid_with(table_of(["::ffff:10.0.0.0/104 c"]))
  expect changes_between(table, corrected) == ["10.0.0.0/8 'a' to 'c'"]
}

test "a table of 2^128 blocks is corrected at once" {
  table = unusual.even_and_odd()
  corrected = table.overlaid_with(table_of(["ffff::1/128 c"]))
  expect changes_between(table, corrected) == ["ffff::1/128 'b' to 'c'"]

  // This record sorts first, so every link gets another number.
  renumbered = table.overlaid_with(table_of(["ffff::1/128 "]))
  expect changes_between(table, renumbered) == ["ffff::1/128 'b' to ''"]
}

test "a table of 2^128 blocks can be the upper one, with or without gaps" {
  table = unusual.even_and_odd()
  expect table.overlaid_with(table).bytes() == table.bytes()

  evens = without(table, "b")
  expect evens.records() == ["a".bytes] and evens.node_count() == 128
  expect table_of(["::/0 b"]).overlaid_with(evens).bytes() == table.bytes()
}

test "what the upper table hides completely takes no time" {
  // These two could be paired in over 100 million ways.
  upper = unusual.remembering(0)
  table = unusual.remembering(10).overlaid_with(upper)
  expect table.changes_to(upper).first() is none
}

test "an empty table changes nothing, over or under another" (seed: u64) {
  table = build(cases.draw(seed))
  expect table.overlaid_with(table_of([])).bytes() == table.bytes()
  expect table_of([]).overlaid_with(table).bytes() == table.bytes()
}

fn expect_right_overlay(lower: [Route], upper: [Route], eraser: Str?, seed: u64) {
  table = unusual.reordered(build(lower), seed)
    .overlaid_with(unusual.reordered(build(upper), ~seed), eraser?.bytes)

  for visitor in model.edges((lower + upper).map(each => each.prefix)) {
    expected = model.overlaid_record(lower, upper, eraser, visitor)
    expect table.lookup(visitor).record?.utf8_lossy() == expected
  }

  expect table.bytes() == build(model.overlaid(lower, upper, eraser)).bytes()
}

test "an overlay has the right answers, and the bytes of a fresh build" (seed: u64) {
  (lower, upper) = cases.draw_two(seed)
  expect_right_overlay(lower, upper, none, seed)
  for eraser in ["", "eu"] { expect_right_overlay(lower, upper, eraser, seed) }
}

test "a correction near the mapped range is an ordinary one" {
  lower = [Route { prefix: net("::fffe:8000:0/97"), record: "a" }]
  for prefix in cases.near_mapped_range() {
    expect_right_overlay(lower, [Route { prefix, record: "b" }], none, 0)
  }
}

// The same subtrees turn up many times, at different depths and in both families.
fn dense(choices: [u8; 48]) -> List<Route> {
  var given = List<Route>()
  for i, choice in choices {
    prefix = if i < 32 {
      cases.block_at(:v4(u32(i) << 27), 5)
    } else {
      cases.block_at(:v6(u64(i - 32) << 60, 0), 4)
    }

    if choice % 3 > 0 { given.push(Route { prefix, record: "{choice % 3}" }) }
  }

  given
}

test "tables that share many subtrees give a fresh build's bytes too" (a: [u8; 48], b: [u8; 48]) {
  expect_right_overlay(dense(a), dense(b), none, 0)
  expect_right_overlay(dense(a), dense(b), "1", 0)
}
