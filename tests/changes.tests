import netlabels { Table }
import ../test/support/routes { Route, build }
import ./cases
import ./helpers { changes_between, net, table_of }
import ./model
import ./unusual

test "each change is the widest block with one old answer and one new one" {
  before = table_of(["10.0.0.0/9 a", "10.128.0.0/9 b", "2001:db8::/32 a"])
  after = table_of(["10.0.0.0/7 c", "10.192.0.0/10 b"])
  expect changes_between(before, after) == [
    "10.0.0.0/9 'a' to 'c'",
    "10.128.0.0/10 'b' to 'c'",
    "11.0.0.0/8 none to 'c'",
    "2001:db8::/32 'a' to none",
  ]
}

test "records are compared by their bytes, and an empty one isn't none" {
  expect changes_between(table_of(["::/0 a"]), table_of(["::/0 b"])) == ["::/0 'a' to 'b'"]
  expect changes_between(table_of(["::/0 b"]), table_of(["::/0 b", "0.0.0.0/0 "]))
    == ["0.0.0.0/0 none to ''"]
}

test "a change may reach across the mapped range, but is never inside it" {
  empty = table_of([])
  expect changes_between(empty, table_of(["::fffe:0:0/96 a"])) == ["::fffe:0:0/95 none to 'a'"]
  expect changes_between(empty, table_of(["::fffe:0:0/97 a"])) == ["::fffe:0:0/97 none to 'a'"]
  expect changes_between(empty, table_of(["::ffff:0:0/97 a"])) == ["0.0.0.0/1 none to 'a'"]
}

test "tables with the same answers have no changes, even if their bytes differ" {
  table = table_of(["10.0.0.0/8 a", "200.0.0.0/8 b", "2001:db8::/32 c"])
  other = unusual.reordered(table, 1)
  expect other.bytes() != table.bytes()
  expect changes_between(table, other).is_empty() and changes_between(other, table).is_empty()
}

test "the next change, or that there's none, comes at once among 2^128 blocks" {
  table = unusual.even_and_odd()
  expect changes_between(table, Table.open(copy table.bytes())).is_empty()
  expect table.changes_to(table_of(["::/0 a"])).get(2)?.block == net("::5/128")
  expect table_of(["::/0 b"]).changes_to(table).get(2)?.block == net("::4/128")
}

fn expect_right_changes(before: [Route], after: [Route], seed: u64) {
  old_table = build(before)
  new_table = unusual.reordered(build(after), seed)
  changes = old_table.changes_to(new_table).list()
  blocks = changes.map(change => change.block)

  // Each address that moved is in one block, and any other is in none.
  for visitor in model.edges((before + after).map(each => each.prefix) + blocks) {
    has_moved = model.record_of(before, visitor) != model.record_of(after, visitor)
    expect blocks.count(block => block.contains(visitor)) == Int(has_moved)
  }

  old_survey = model.survey(before)
  new_survey = model.survey(after)
  for change in changes {
    was = change.old_record?.utf8_lossy()
    now = change.new_record?.utf8_lossy()
    expect change.block.first.unmapped() == change.block.first
    expect old_survey.all_in(change.block, record => record == was)
    expect new_survey.all_in(change.block, record => record == now)
    if model.widened(change.block) is some(wider) {
      expect not old_survey.all_in(wider, record => record == was)
        or not new_survey.all_in(wider, record => record == now)
    }
  }

  for i in 1..blocks.size { expect blocks[i - 1].last().is_before(blocks[i].first) }
}

test "the changes cover just the addresses that moved, in order and at their widest" (seed: u64) {
  (before, after) = cases.draw_two(seed)
  expect_right_changes(before, after, seed)
}

test "a change that only looks like the mapped range is listed" {
  for prefix in cases.near_mapped_range() {
    expect_right_changes([], [Route { prefix, record: "a" }], 0)
  }
}
