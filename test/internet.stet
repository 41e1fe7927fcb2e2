// Builds a table about the size of the Internet's routing table, compares its answers with those of
// std's addr.Table, and prints how long each step took. It builds it again with some prefixes in
// dispute. It then lays a second one over it, and lists the changes and the result. An argument
// multiplies the size.
//
// `main` times each call, and hands what it returned to a check.

import addr { Addr, Net }
import netlabels { Builder, Change, Found, Table }
import random { Rng }
import ./support/routes { Route, build, builder_of, usual_limit }

const v4_prefixes = 1_000_000
const v6_prefixes = 250_000
const providers = 70_000
const regions = 250
const lookups = 1_000_000
const eraser = "-"
const region = "R7 "

// Routes come in clusters that are mostly one provider's, with /24 and /48 the usual lengths.
fn draw_routes(edit rng: Rng, count: Int, is_v4: Bool) -> List<Route> {
  var routes = List<Route>(), seen = Set<Net>()
  usual_length = if is_v4 { 24 } else { 48 }
  while routes.size < count {
    cluster = rng.next()
    owner = rng.below(providers)
    for _ in 0..rng.between(1, 30) {
      bits = cluster ^ (u64(rng.below(256)) << (64 - usual_length))
      first: Addr = if is_v4 { :v4(u32(bits >> 32)) } else { :v6((bits >> 3) | (1 << 61), 0) }
      length = if rng.chance(0.6) { usual_length } else { usual_length + rng.between(-8, 4) }
      prefix = Net.new(first, length) else panic("the length is in range")
      provider = if rng.chance(0.7) { owner } else { rng.below(providers) }
      if routes.size < count and seen.add(prefix) {
        routes.push(Route { prefix, record: "R{provider % regions} AS{provider}" })
      }
    }
  }

  routes
}

// Visitors come from routed networks, so their lookups go deep.
fn draw_visitors(edit rng: Rng, routes: [Route]) -> List<Addr> {
  List.filled_by(lookups, _ => match routes[rng.below(routes.size)].prefix.first {
    :v4(bits) => :v4(bits ^ u32(rng.below(512)))
    :v6(high, _) => :v6(high ^ u64(rng.below(1 << 17)), rng.next())
  })
}

// One prefix in a hundred gets a second provider. Returns those routes, and the ones that a rule
// would leave if it kept both providers.
fn add_disputes(routes: [Route]) -> (List<Route>, List<Route>) {
  var disputed = copy routes, settled = copy routes
  for i in 0..routes.size by 100 {
    rival = "AS{i % providers}"
    disputed.push(Route { prefix: routes[i].prefix, record: rival })
    settled[i].record = "{rival} or {routes[i].record}"
  }

  (disputed, settled)
}

// The corrections are as many as the routes, and one in ten erases.
fn draw_corrections(edit rng: Rng, scale: Int) -> List<Route> {
  var routes = draw_routes(edit rng, v4_prefixes * scale, is_v4: true)
    + draw_routes(edit rng, v6_prefixes * scale, is_v4: false)
  for i in 0..routes.size by 10 { routes[i].record = eraser }
  routes
}

fn timed<T, E>(what: Str, work: fn() -> T fails E) -> T fails E {
  start = Clock.monotonic()
  outcome = work()
  Console.print("{what}: {Clock.monotonic() - start}")
  outcome
}

fn check(is_right: Bool, what: Str) {
  if not is_right { panic("wrong {what}") }
}

// What std's addr.Table makes of some routes. Its borders are the addresses whose records differ
// from those of the addresses before them, in order.
type Reference { plain: addr.Table<Text>, borders: List<Addr> }

fn Reference.new(routes: [Route]) -> Reference {
  var plain = addr.Table<Text>.new()
  for route in routes { _ = plain.put(route.prefix, route.record) }

  // A border can only be at the start of a route or just after its end.
  var borders = List<Addr>()
  for route in routes {
    for edge in [some(route.prefix.first), route.prefix.last().next()] {
      if edge is some(address) and address.previous() is some(before) {
        if plain.longest_match(address) != plain.longest_match(before) { borders.push(address) }
      }
    }
  }

  borders.sort_with((a, b) => a.is_before(b))
  borders.dedup()
  Reference { plain, borders }
}

fn Reference.record_of(self, address: Addr) -> [u8]? { @plain.longest_match(address)?.bytes }

// Returns the borders that split the block.
fn Reference.borders_in(self, block: Net) -> [Addr] {
  start = @borders.partition_point(border => not block.first.is_before(border))
  end = @borders.partition_point(border => not block.last().is_before(border))
  @borders[start..end]
}

fn Reference.is_in_region(self, address: Addr) -> Bool {
  @record_of(address) is some(record) and record.starts_with(region)
}

fn Reference.is_all_in_region(self, block: Net) -> Bool {
  @is_in_region(block.first) and @borders_in(block).all(border => @is_in_region(border))
}

fn widened(block: Net) -> Net {
  Net.new(block.first, block.prefix_length - 1) else panic("no block is a whole family")
}

fn time_lookups(table: Table, reference: Reference, visitors: [Addr], family: Str) {
  total = timed("{visitors.size} {family} lookups", () => visitors.sum(visitor => {
    found = table.lookup(visitor)
    (found.record?.size else 0) + found.block.prefix_length
  }))

  plain_total = timed("the same with addr.Table", () => {
    visitors.sum(visitor => reference.record_of(visitor)?.size else 0)
  })

  check(total > plain_total, "totals")  // Using the totals keeps the loops from being dropped.
}

fn check_lookups(table: Table, reference: Reference, visitors: [Addr]) {
  for visitor in visitors {
    found = table.lookup(visitor)
    for inside in [visitor, found.block.first, found.block.last()] {
      check(found.record == reference.record_of(inside), "record for {inside}")
    }

    check(reference.borders_in(found.block).is_empty(), "block for {visitor}: not uniform")
    check(not reference.borders_in(widened(found.block)).is_empty(), "block for {visitor}: narrow")
  }
}

fn check_region(blocks: [Net], reference: Reference, routes: [Route]) {
  // If the blocks are apart and none can be widened, no cover has fewer.
  for i, block in blocks {
    check(i == 0 or blocks[i - 1].last().is_before(block.first), "order at {block}")
    check(reference.is_all_in_region(block), "block {block}: has other addresses")
    check(not reference.is_all_in_region(widened(block)), "block {block}: narrow")
  }

  ends = blocks.map(block => block.last()) + blocks.filter_map(block => block.last().next())
  for edge in routes.map(route => route.prefix.first) + reference.borders + ends {
    after = blocks.partition_point(block => not edge.is_before(block.first))
    is_listed = after > 0 and blocks[after - 1].contains(edge)
    check(is_listed == reference.is_in_region(edge), "listing at {edge}")
  }
}

fn check_overlay(corrected: Table, lower: Reference, upper: Reference) {
  for edge in lower.borders + upper.borders {
    correction = upper.record_of(edge)
    expected = if correction == eraser.bytes { none } else { correction else lower.record_of(edge) }
    check(corrected.lookup(edge).record == expected, "overlay at {edge}")
  }
}

// The edges have to include each address at which either table's answer changes.
fn check_changes(changes: [Change], before: Table, after: Table, edges: [Addr]) {
  for i, change in changes {
    block = change.block
    was = before.lookup(block.first)
    now = after.lookup(block.first)
    check(i == 0 or changes[i - 1].block.last().is_before(block.first), "order at {block}")
    check(change.old_record == was.record and change.new_record == now.record, "change {block}")
    check(block.prefix_length == max(was.block.prefix_length, now.block.prefix_length), "{block}")
    check(was.record != now.record, "change {block}: nothing moved")
  }

  for edge in edges + changes.filter_map(change => change.block.last().next()) {
    later = changes.partition_point(change => not edge.is_before(change.block.first))
    is_listed = later > 0 and changes[later - 1].block.contains(edge)
    check(is_listed == (before.lookup(edge).record != after.lookup(edge).record), "move of {edge}")
  }
}

// Checks that the blocks follow on from each other, and that they build the same table.
fn check_whole_listing(listed: [Found], table: Table) {
  var builder = Builder.new(), next: Addr? = :v4(0)
  for found in listed {
    check(found.block.first == (next else :v6(0, 0)), "whole listing before {found.block}")
    check(table.lookup(found.block.last()) == found, "whole listing at {found.block}")
    next = found.block.last().next()
    if found.record is some(record) { builder.add(found.block, record) }
  }

  check(next is none and listed.last()?.block.first is some(:v6(_, _)), "end of the whole listing")
  check(builder.build().bytes() == table.bytes(), "bytes from the whole listing")
}

fn main() {
  scale = if Env.args().first() is some(word) {
    word.to_int() else panic("not a number")
  } else {
    1
  }

  var rng = random.new(1)
  v4_routes = draw_routes(edit rng, v4_prefixes * scale, is_v4: true)
  v6_routes = draw_routes(edit rng, v6_prefixes * scale, is_v4: false)
  var routes = v4_routes + v6_routes
  rng.shuffle(edit routes)

  built = timed("building from {routes.size} prefixes", () => build(routes))
  check(build(routes.reversed()).bytes() == built.bytes(), "bytes in another order")
  var saved = copy built.bytes()
  table = timed("opening", () => Table.open(replace(edit saved, [])))
  Console.print(
    "{table.bytes().size} bytes, {table.node_count()} nodes, {table.link_width()}-bit links"
  )

  (disputed, rulings) = add_disputes(routes)
  settled = timed("building with {disputed.size - routes.size} disputes", () => {
    builder_of(disputed).build_with(records => records.join(" or "))
  })

  check(settled.bytes() == build(rulings).bytes(), "bytes after settling")

  reference = Reference.new(routes)
  for (family, family_routes) in [("IPv4", v4_routes[..]), ("IPv6", v6_routes[..])] {
    visitors = draw_visitors(edit rng, family_routes)
    time_lookups(table, reference, visitors, family)
    check_lookups(table, reference, visitors)
  }

  blocks = timed("listing a region", () => {
    table.blocks_where(record => record.starts_with(region)).list()
  })

  check_region(blocks, reference, routes)

  corrections = draw_corrections(edit rng, scale)
  upper = build(corrections)
  upper_reference = Reference.new(corrections)
  corrected =
    timed("overlaying {corrections.size} prefixes", () => table.overlaid_with(upper, eraser))
  check_overlay(corrected, reference, upper_reference)

  limited =
    timed("overlaying them within a limit", () => table.overlaid_within(upper, usual_limit, eraser))
  check(limited.bytes() == corrected.bytes(), "bytes within a limit")

  changes = timed("listing the changes", () => table.changes_to(corrected).list())
  check_changes(changes, table, corrected, reference.borders + upper_reference.borders)

  listed = timed("listing the whole table", () => corrected.all_blocks().list())
  check_whole_listing(listed, corrected)
  Console.print(
    "{blocks.size} blocks in the region, {changes.size} changes, {listed.size} blocks in all"
  )
}
