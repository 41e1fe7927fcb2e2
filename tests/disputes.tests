import netlabels { Conflict, Table }
import random
import ../test/support/routes { Route, build, builder_of }
import ./cases
import ./helpers { address, answer, changes_between, net, parsed, table_of, whole_listing }
import ./model

fn table_with(lines: [Str], rule: fn([[u8]]) -> List<u8>) -> Table {
  builder_of(parsed(lines)).build_with(rule)
}

fn how_many(records: [[u8]]) -> List<u8> { "{records.size}".bytes }

fn longest(records: [[u8]]) -> List<u8> {
  records.max_by(record => record.size) else panic("a dispute has records")
}

test "a disputed prefix gets the rule's record, and a longer prefix still wins" {
  lines = ["10.0.0.0/8 AS1", "10.0.0.0/8 AS2", "10.1.0.0/16 AS3"]
  table = table_with(lines, _ => "disputed")
  expect answer(table, "10.0.0.1") == "10.0.0.0/16 'disputed'"
  expect answer(table, "10.1.0.1") == "10.1.0.0/16 'AS3'"
  expect table.records() == ["AS3".bytes, "disputed".bytes]
  expect table_of(lines) fails Conflict(conflict) and conflict.prefix == net("10.0.0.0/8")
}

test "a repeated record is handed over once, and isn't a dispute on its own" {
  lines = [
    "192.0.2.0/24 a",
    "192.0.2.0/24 b",
    "192.0.2.0/24 a",
    "192.0.2.0/24 c",
    "198.51.100.0/24 a",
    "198.51.100.0/24 a",
  ]

  expect table_with(lines, how_many).bytes()
    == table_of(["192.0.2.0/24 3", "198.51.100.0/24 a"]).bytes()
}

test "an IPv4 prefix disputes with its IPv6 form, and once settled it merges with its sibling" {
  lines = ["10.0.0.0/9 eu", "::ffff:10.0.0.0/105 eu de", "10.128.0.0/9 eu de"]
  expect table_with(lines, longest).bytes() == table_of(["10.0.0.0/8 eu de"]).bytes()
}

test "a rule may return the empty record" {
  table = table_with(["2001::/16 c", "2001:db8::/32 a", "2001:db8::/32 b"], _ => "")
  expect answer(table, "2001:db8::1") == "2001:db8::/32 ''"
  expect answer(table, "2001:db9::1") == "2001:db9::/32 'c'"
}

test "a rule's record can be an overlay's eraser" {
  lower = table_of(["10.0.0.0/8 eu"])
  upper = table_with(["10.0.0.0/9 x", "10.0.0.0/9 y"], _ => "")
  expect changes_between(lower, lower.overlaid_with(upper, eraser: ""))
    == ["10.0.0.0/9 'eu' to none"]
}

test "the empty record can be in a dispute, and the families are settled apart" {
  table = table_with(["0.0.0.0/0 ", "0.0.0.0/0 a", "::/0 a"], how_many)
  expect whole_listing(table) == ["0.0.0.0/0 '2'", "::/0 'a'"]
}

test "a rule's record is left out if longer prefixes hide it" {
  lines = ["10.0.0.0/8 a", "10.0.0.0/8 b", "10.0.0.0/9 c", "10.128.0.0/9 d"]
  expect table_with(lines, _ => "disputed").records() == ["c".bytes, "d".bytes]
}

test "a prefix inside another isn't in dispute with it" {
  lines = ["10.0.0.0/8 a", "10.0.0.0/9 b"]
  expect table_with(lines, _ => "disputed").bytes() == table_of(lines).bytes()
  expect table_with([], _ => "disputed").bytes() == table_of([]).bytes()
}

test "a rule is handed the records sorted, whichever was added first" {
  lines = ["10.0.0.0/8 b", "10.0.0.0/8 ", "10.0.0.0/8 ab", "10.0.0.0/8 a"]
  table = table_with(each(lines[..], lines.reversed()[..]), records => records.join(","))
  expect table.records() == [",a,ab,b".bytes]
}

test "a rule is called once for a prefix beside the mapped range" {
  var calls = 0
  table = table_with(["::fffe:0:0/97 a", "::fffe:0:0/97 b"], _ => {
    calls += 1
    "call {calls}".bytes
  })

  expect calls == 1 and table.bytes() == table_of(["::fffe:0:0/97 call 1"]).bytes()
}

// The rule answers at random, with a record that it was handed, another prefix's or a new one.
fn expect_settled(given: [Route], seed: u64) {
  var rng = random.new(seed), handed = List<List<Text>>(), returned = List<Text>()
  table = builder_of(given).build_with(records => {
    texts = records.map(record => record.utf8_lossy())
    choices = texts + [cases.numbered_record(rng.below(12))]
    record = choices[rng.below(choices.size)]
    handed.push(texts)
    returned.push(record)
    record.bytes
  })

  disputes = model.disputes(given)
  expect handed == disputes.map(dispute => dispute.records)

  rulings = List.filled_by(disputes.size, i => {
    Route { prefix: disputes[i].prefix, record: returned[i] }
  })

  settled = model.settled(given, rulings)
  expect table.bytes() == build(settled).bytes()
  for visitor in model.edges(given.map(each => each.prefix)) {
    expect table.lookup(visitor).record?.utf8_lossy() == model.record_of(settled, visitor)
  }
}

test "each dispute goes to the rule once, in order, and gets what it returns" (seed: u64) {
  expect_settled(cases.draw_with_disputes(seed), seed)
}

test "nested disputes are settled at every length, in both families" {
  inside = address(each("203.0.113.77", "2001:db8::ffff:0:1", "::fffe:0:1", "::ffff:0:1"))
  var given = List<Route>()
  for length in 0..=model.address_bits(inside) {
    prefix = cases.block_at(inside, length)
    given.extend([Route { prefix, record: "a" }, Route { prefix, record: "b{length}" }])
  }

  expect_settled(given, seed: 1)
}

test "with no dispute, a rule is never called and changes nothing" (seed: u64) {
  given = cases.draw(seed)
  expect builder_of(given).build_with(_ => panic("no dispute")).bytes() == build(given).bytes()
}

test "with a rule, the order of the prefixes doesn't change a byte" (seed: u64) {
  var given = cases.draw_with_disputes(seed), rng = random.new(seed)
  bytes = copy builder_of(given).build_with(records => records.join(",")).bytes()
  rng.shuffle(edit given)
  expect builder_of(given).build_with(records => records.join(",")).bytes() == bytes
}
