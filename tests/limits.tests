import netlabels { Table, TooMuchWork }
import random { Rng }
import ../core/prefixes { Family }
import ../core/sections { Sections }
import ../core/trees { Link, no_record }
import ../test/support/routes { build, usual_limit }
import ./cases
import ./helpers { address, table_of, without }
import ./unusual

test "within its limit, an overlay has the same bytes as with none" {
  lower = table_of(["10.0.0.0/8 eu", "10.1.2.0/24 us"])
  upper = table_of(["10.1.0.0/16 de", "10.2.0.0/16 -"])
  table = lower.overlaid_within(upper, each(usual_limit, Int.max_value()), eraser: "-")
  expect table.bytes() == lower.overlaid_with(upper, eraser: "-").bytes()
  expect table.lookup(address("10.1.2.3")).record == "de".bytes
  expect table.lookup(address("10.2.0.1")).record is none
  expect table.lookup(address("10.3.0.1")).record == "eu".bytes
}

test "an overlay of small tables that pair up in millions of ways stops at its limit" {
  set_time_limit(120s)
  bits = each(10, 12)
  lower = unusual.remembering(0, bits)
  upper = without(unusual.remembering(bits, bits), "even")
  expect lower.overlaid_within(upper, usual_limit) fails TooMuchWork { limit: usual_limit }

  expect lower.lookup(address("::1")).record == "0000".bytes
  expect upper.lookup(address("::1")).record == "0000".bytes
  expect lower.lookup(address("::2")).record == "even".bytes
  expect upper.lookup(address("::2")).record is none
}

fn has_no_gaps(stored: Sections, link: Link, edit known: Map<Link, Bool>) -> Bool {
  if stored.is_leaf(link) { return link != no_record }
  if known.get(link) is some(answer) { return answer }
  [first, second] = stored.node(link)
  answer = has_no_gaps(stored, first, edit known) and has_no_gaps(stored, second, edit known)
  known[link] = answer
  answer
}

// Counts an overlay's steps as README.md defines them.
fn count_steps(lower_table: Table, upper_table: Table) -> Int {
  lower = Sections.locate(copy lower_table.bytes())
  upper = Sections.locate(copy upper_table.bytes())
  var pairs = Set<(Link, Link)>(), known = Map<Link, Bool>()
  var pending = Family.all.map(family => (lower.root(family), upper.root(family)))
  while pending.pop() is some((covered, above)) {
    below = if has_no_gaps(upper, above, edit known) { no_record } else { covered }
    if lower.is_leaf(below) and upper.is_leaf(above) { continue }
    if pairs.add((below, above)) {
      for bit in 0..2 {
        pending.push((lower.half(below, bit), upper.half(above, bit)))
      }
    }
  }

  pairs.size
}

test "an overlay may take a step for each node, and then as many as its limit" {
  lower = table_of(["0.0.0.0/1 a"])
  upper = table_of(["1.0.0.0/8 b", "129.0.0.0/8 b"])
  expect lower.node_count() == 1 and upper.node_count() == 8 and count_steps(lower, upper) == 15
  expect lower.overlaid_within(upper, 5) fails TooMuchWork(failure)
    and "{failure}" == "the overlay needs more work than its limit of 5 allows"
  expect lower.overlaid_within(upper, 6).bytes() == lower.overlaid_with(upper).bytes()
}

fn expect_exact_limit(lower: Table, upper: Table, eraser: [u8]?, seed: u64) {
  needed = max(count_steps(lower, upper) - lower.node_count() - upper.node_count(), 0)
  unlimited = lower.overlaid_with(upper, eraser)

  // The order of the stored nodes makes no difference.
  below = unusual.reordered(lower, seed)
  above = unusual.reordered(upper, ~seed)
  for limit in [0, needed / 2, max(needed - 1, 0), needed, needed + 1] {
    if limit < needed {
      expect below.overlaid_within(above, limit, eraser) fails TooMuchWork { limit }
    } else {
      expect below.overlaid_within(above, limit, eraser).bytes() == unlimited.bytes()
    }
  }
}

// Its IPv6 subtrees are widely shared, except where some ordinary prefixes lie over them.
fn draw_crafted(edit rng: Rng) -> Table {
  // No table that opens can go by bit 95, which would set the mapped range apart from its sibling.
  start = if rng.chance(0.7) { rng.between(0, 92) } else { rng.between(96, 124) }
  var table = unusual.remembering(start, rng.between(1, 3))
  if rng.chance(0.7) {
    table = without(table, if rng.chance(0.7) { "even" } else { "0001" })
  }

  if rng.chance(0.3) { table = table.overlaid_with(build(cases.draw(rng.next()))) }
  table
}

test "an overlay is whole if its steps are within the limit, and otherwise fails" (seed: u64) {
  var rng = random.new(seed)
  lower = draw_crafted(edit rng)
  upper = draw_crafted(edit rng)
  expect_exact_limit(lower, upper, if rng.chance(0.5) { "0000".bytes } else { none }, seed)
}

test "ordinary tables' steps are counted in the same way" (seed: u64) {
  (lower, upper) = cases.draw_two(seed)
  expect_exact_limit(build(lower), build(upper), "eu", seed)
}
