// Builds a table about the size of the Internet's routing table, compares its answers with those of
// std's addr.Table, and prints how long each step took. It builds it again with some prefixes in
// dispute. It then lays a second one over it, and lists the changes and the result. An argument
// multiplies the size.

import addr { Addr, Net }
import netlabels { Builder, Table }
import random { Rng }
import ./support/routes { Route, build, builder_of, usual_limit }

const v4_prefixes = 1_000_000
const v6_prefixes = 250_000
const providers = 70_000
const regions = 250
const lookups = 1_000_000

// Routes come in clusters that are mostly one provider's, with /24 and /48 the usual lengths.
fn draw_routes(edit rng: Rng, count: Int, is_v4: Bool) -> List<Route> {
  var routes = List<Route>(), seen = Set<Net>()
  usual_length = if is_v4 { 24 } else { 48 }
  while routes.size < count {
    cluster = rng.next()
    owner = rng.below(providers)
    for _ in 0..rng.between(1, 30) {
      bits = cluster ^ (u64(rng.below(256)) << (64 - usual_length))
      first: Addr = if is_v4 { :v4(u32(bits >> 32)) } else { :v6((bits >> 3) | (1 << 61), 0) }
      length = if rng.chance(0.6) { usual_length } else { usual_length + rng.between(-8, 4) }
      prefix = Net.new(first, length) else panic("the length is in range")
      provider = if rng.chance(0.7) { owner } else { rng.below(providers) }
      if routes.size < count and seen.add(prefix) {
        routes.push(Route { prefix, record: "R{provider % regions} AS{provider}" })
      }
    }
  }

  routes
}

// Visitors come from routed networks, so their lookups go deep.
fn draw_visitors(edit rng: Rng, routes: [Route]) -> List<Addr> {
  List.filled_by(lookups, _ => match routes[rng.below(routes.size)].prefix.first {
    :v4(bits) => :v4(bits ^ u32(rng.below(512)))
    :v6(high, _) => :v6(high ^ u64(rng.below(1 << 17)), rng.next())
  })
}

fn check(is_right: Bool, what: Str) {
  if not is_right { panic("wrong {what}") }
}

// Returns, in order, each address whose record differs from that of the address before it. That
// can only happen at the start of a route or just after its end.
fn find_borders(plain: addr.Table<Text>, routes: [Route]) -> List<Addr> {
  var borders = List<Addr>()
  for route in routes {
    for edge in [some(route.prefix.first), route.prefix.last().next()] {
      if edge is some(address) and address.previous() is some(before) {
        if plain.longest_match(address) != plain.longest_match(before) { borders.push(address) }
      }
    }
  }

  borders.sort_with((a, b) => a.is_before(b))
  borders.dedup()
  borders
}

// Returns the borders that split the block.
fn borders_in(borders: [Addr], block: Net) -> [Addr] {
  from borders

  start = borders.partition_point(border => not block.first.is_before(border))
  end = borders.partition_point(border => not block.last().is_before(border))
  borders[start..end]
}

fn widened(block: Net) -> Net {
  Net.new(block.first, block.prefix_length - 1) else panic("no block is a whole family")
}

fn time_lookups(
  table: Table,
  plain: addr.Table<Text>,
  borders: [Addr],
  visitors: [Addr],
  family: Str,
) {
  var start = Clock.monotonic(), total = 0, plain_total = 0
  for visitor in visitors {
    found = table.lookup(visitor)
    total += (found.record?.size else 0) + found.block.prefix_length
  }

  fast = Clock.monotonic() - start
  start = Clock.monotonic()
  for visitor in visitors { plain_total += plain.longest_match(visitor)?.size else 0 }
  slow = Clock.monotonic() - start
  Console.print("{visitors.size} {family} lookups: {fast}, or {slow} with addr.Table")

  check(total > plain_total, "totals")  // Using the totals keeps the loops from being dropped.
  for visitor in visitors {
    found = table.lookup(visitor)
    for inside in [visitor, found.block.first, found.block.last()] {
      check(found.record == plain.longest_match(inside)?.bytes, "record for {inside}")
    }

    check(borders_in(borders, found.block).is_empty(), "block for {visitor}: not uniform")
    check(not borders_in(borders, widened(found.block)).is_empty(), "block for {visitor}: narrow")
  }
}

fn is_in_region(plain: addr.Table<Text>, address: Addr) -> Bool {
  plain.longest_match(address) is some(record) and record.starts_with("R7 ")
}

fn is_all_in_region(plain: addr.Table<Text>, borders: [Addr], block: Net) -> Bool {
  is_in_region(plain, block.first)
    and borders_in(borders, block).all(border => is_in_region(plain, border))
}

fn time_listing(table: Table, plain: addr.Table<Text>, borders: [Addr], routes: [Route]) {
  start = Clock.monotonic()
  blocks = table.blocks_where(record => record.starts_with("R7 ")).list()
  Console.print("listing a region's {blocks.size} blocks: {Clock.monotonic() - start}")

  // If the blocks are apart and none can be widened, no cover has fewer.
  for i, block in blocks {
    check(i == 0 or blocks[i - 1].last().is_before(block.first), "order at {block}")
    check(is_all_in_region(plain, borders, block), "block {block}: has other addresses")
    check(not is_all_in_region(plain, borders, widened(block)), "block {block}: narrow")
  }

  ends = blocks.map(block => block.last()) + blocks.filter_map(block => block.last().next())
  for edge in routes.map(route => route.prefix.first) + borders + ends {
    after = blocks.partition_point(block => not edge.is_before(block.first))
    is_listed = after > 0 and blocks[after - 1].contains(edge)
    check(is_listed == is_in_region(plain, edge), "listing at {edge}")
  }
}

// One prefix in a hundred gets a second provider, and the rule keeps both.
fn time_settling(routes: [Route]) {
  var disputed = copy routes, settled = copy routes
  for i in 0..routes.size by 100 {
    rival = "AS{i % providers}"
    disputed.push(Route { prefix: routes[i].prefix, record: rival })
    settled[i].record = "{rival} or {routes[i].record}"
  }

  start = Clock.monotonic()
  table = builder_of(disputed).build_with(records => records.join(" or "))
  Console.print("building with {disputed.size - routes.size} disputes: {Clock.monotonic() - start}")
  check(table.bytes() == build(settled).bytes(), "bytes after settling")
}

// Checks that the blocks follow on from each other, and that they build the same table.
fn time_whole_listing(table: Table) {
  start = Clock.monotonic()
  listed = table.all_blocks().list()
  Console.print("listing all {listed.size} blocks: {Clock.monotonic() - start}")

  var builder = Builder.new(), next: Addr? = :v4(0)
  for found in listed {
    check(found.block.first == (next else :v6(0, 0)), "whole listing before {found.block}")
    check(table.lookup(found.block.last()) == found, "whole listing at {found.block}")
    next = found.block.last().next()
    if found.record is some(record) { builder.add(found.block, record) }
  }

  check(next is none and listed.last()?.block.first is some(:v6(_, _)), "end of the whole listing")
  check(builder.build().bytes() == table.bytes(), "bytes from the whole listing")
}

// The edges have to include each address at which either table's answer changes.
fn time_changes(before: Table, after: Table, edges: [Addr]) {
  start = Clock.monotonic()
  changes = before.changes_to(after).list()
  Console.print("listing {changes.size} changes: {Clock.monotonic() - start}")

  for i, change in changes {
    block = change.block
    was = before.lookup(block.first)
    now = after.lookup(block.first)
    check(i == 0 or changes[i - 1].block.last().is_before(block.first), "order at {block}")
    check(change.old_record == was.record and change.new_record == now.record, "change {block}")
    check(block.prefix_length == max(was.block.prefix_length, now.block.prefix_length), "{block}")
    check(was.record != now.record, "change {block}: nothing moved")
  }

  for edge in edges + changes.filter_map(change => change.block.last().next()) {
    later = changes.partition_point(change => not edge.is_before(change.block.first))
    is_listed = later > 0 and changes[later - 1].block.contains(edge)
    check(is_listed == (before.lookup(edge).record != after.lookup(edge).record), "move of {edge}")
  }
}

// The corrections are as many as the routes, and one in ten erases.
fn time_weekly_job(
  table: Table,
  plain: addr.Table<Text>,
  borders: [Addr],
  take routes: List<Route>,
) {
  var plain_upper = addr.Table<Text>.new()
  for i in 0..routes.size by 10 { routes[i].record = "-" }
  for route in routes { _ = plain_upper.put(route.prefix, route.record) }
  upper = build(routes)

  var start = Clock.monotonic()
  corrected = table.overlaid_with(upper, eraser: "-")
  Console.print("overlaying {routes.size} prefixes: {Clock.monotonic() - start}")

  start = Clock.monotonic()
  limited = table.overlaid_within(upper, usual_limit, eraser: "-")
  Console.print("overlaying them within a limit: {Clock.monotonic() - start}")
  check(limited.bytes() == corrected.bytes(), "bytes within a limit")

  edges = borders + find_borders(plain_upper, routes)
  for edge in edges {
    correction = plain_upper.longest_match(edge)?.bytes
    expected = if correction == "-".bytes {
      none
    } else {
      correction else plain.longest_match(edge)?.bytes
    }

    check(corrected.lookup(edge).record == expected, "overlay at {edge}")
  }

  time_changes(table, corrected, edges)
  time_whole_listing(corrected)
}

fn main() {
  scale = if Env.args().first() is some(word) {
    word.to_int() else panic("not a number")
  } else {
    1
  }

  var rng = random.new(1)
  v4_routes = draw_routes(edit rng, v4_prefixes * scale, is_v4: true)
  v6_routes = draw_routes(edit rng, v6_prefixes * scale, is_v4: false)
  var routes = v4_routes + v6_routes
  rng.shuffle(edit routes)

  var start = Clock.monotonic()
  built = build(routes)
  Console.print("building from {routes.size} prefixes: {Clock.monotonic() - start}")
  Console.print(
    "{built.bytes().size} bytes, {built.node_count()} nodes, {built.link_width()}-bit links"
  )

  saved = copy built.bytes()
  start = Clock.monotonic()
  table = Table.open(saved)
  Console.print("opening: {Clock.monotonic() - start}")
  check(build(routes.reversed()).bytes() == built.bytes(), "bytes in another order")
  time_settling(routes)

  var plain = addr.Table<Text>.new()
  for route in routes { _ = plain.put(route.prefix, route.record) }
  borders = find_borders(plain, routes)
  time_lookups(table, plain, borders, draw_visitors(edit rng, v4_routes), "IPv4")
  time_lookups(table, plain, borders, draw_visitors(edit rng, v6_routes), "IPv6")
  time_listing(table, plain, borders, routes)

  corrections = draw_routes(edit rng, v4_prefixes * scale, is_v4: true)
    + draw_routes(edit rng, v6_prefixes * scale, is_v4: false)
  time_weekly_job(table, plain, borders, corrections)
}
