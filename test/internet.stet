// Builds a table about the size of the Internet's routing table, compares its answers with those of
// std's addr.Table, and prints how long each step took. An argument multiplies the size.

import addr { Addr, Net }
import netlabels { Builder, Table }
import random { Rng }

const v4_prefixes = 1_000_000
const v6_prefixes = 250_000
const providers = 70_000
const regions = 250
const lookups = 1_000_000

data Route { prefix: Net, record: Text }

// Routes come in clusters that are mostly one provider's, with /24 and /48 the usual lengths.
fn draw_routes(edit rng: Rng, count: Int, is_v4: Bool) -> List<Route> {
  var routes = List<Route>(), seen = Set<Net>()
  usual_length = if is_v4 { 24 } else { 48 }
  while routes.size < count {
    cluster = rng.next()
    owner = rng.below(providers)
    for _ in 0..rng.between(1, 30) {
      bits = cluster ^ (u64(rng.below(256)) << (64 - usual_length))
      first: Addr = if is_v4 { :v4(u32(bits >> 32)) } else { :v6((bits >> 3) | (1 << 61), 0) }
      length = if rng.chance(0.6) { usual_length } else { usual_length + rng.between(-8, 4) }
      prefix = Net.new(first, length) else panic("the length is in range")
      provider = if rng.chance(0.7) { owner } else { rng.below(providers) }
      if routes.size < count and seen.add(prefix) {
        routes.push(Route { prefix, record: "R{provider % regions} AS{provider}" })
      }
    }
  }

  routes
}

// Visitors come from routed networks, so their lookups go deep.
fn draw_visitors(edit rng: Rng, routes: [Route]) -> List<Addr> {
  List.filled_by(lookups, _ => match routes[rng.below(routes.size)].prefix.first {
    :v4(bits) => :v4(bits ^ u32(rng.below(512)))
    :v6(high, _) => :v6(high ^ u64(rng.below(1 << 17)), rng.next())
  })
}

fn check(is_right: Bool, what: Str) {
  if not is_right { panic("wrong {what}") }
}

fn time_lookups(table: Table, plain: addr.Table<Text>, visitors: [Addr], family: Str) {
  var start = Clock.monotonic(), total = 0, plain_total = 0
  for visitor in visitors {
    found = table.lookup(visitor)
    total += (found.record?.size else 0) + found.block.prefix_length
  }

  fast = Clock.monotonic() - start
  start = Clock.monotonic()
  for visitor in visitors { plain_total += plain.longest_match(visitor)?.size else 0 }
  slow = Clock.monotonic() - start
  Console.print("{visitors.size} {family} lookups: {fast}, or {slow} with addr.Table")

  check(total > plain_total, "totals")  // Using the totals keeps the loops from being dropped.
  for visitor in visitors {
    found = table.lookup(visitor)
    for inside in [visitor, found.block.first, found.block.last()] {
      check(found.record == plain.longest_match(inside)?.bytes, "record for {inside}")
    }
  }
}

fn time_listing(table: Table, plain: addr.Table<Text>, routes: [Route]) {
  start = Clock.monotonic()
  blocks = table.blocks_where(record => record.starts_with("R7 ")).list()
  Console.print("listing a region's {blocks.size} blocks: {Clock.monotonic() - start}")

  for edge in routes.map(route => route.prefix.first) + blocks.map(block => block.last()) {
    after = blocks.partition_point(block => not edge.is_before(block.first))
    is_listed = after > 0 and blocks[after - 1].contains(edge)
    has_label = plain.longest_match(edge) is some(record) and record.starts_with("R7 ")
    check(is_listed == has_label, "listing at {edge}")
  }
}

fn build(routes: [Route]) -> Table {
  var builder = Builder.new()
  for route in routes { builder.add(route.prefix, route.record) }
  builder.build()
}

fn main() {
  scale = if Env.args().first() is some(word) {
    word.to_int() else panic("not a number")
  } else {
    1
  }

  var rng = random.new(1)
  v4_routes = draw_routes(edit rng, v4_prefixes * scale, is_v4: true)
  v6_routes = draw_routes(edit rng, v6_prefixes * scale, is_v4: false)
  var routes = v4_routes + v6_routes
  rng.shuffle(edit routes)

  var start = Clock.monotonic()
  built = build(routes)
  Console.print("building from {routes.size} prefixes: {Clock.monotonic() - start}")
  Console.print(
    "{built.bytes().size} bytes, {built.node_count()} nodes, {built.link_width()}-bit links"
  )

  saved = copy built.bytes()
  start = Clock.monotonic()
  table = Table.open(saved)
  Console.print("opening: {Clock.monotonic() - start}")
  check(build(routes.reversed()).bytes() == built.bytes(), "bytes in another order")

  var plain = addr.Table<Text>.new()
  for route in routes { _ = plain.put(route.prefix, route.record) }
  time_lookups(table, plain, draw_visitors(edit rng, v4_routes), "IPv4")
  time_lookups(table, plain, draw_visitors(edit rng, v6_routes), "IPv6")
  time_listing(table, plain, routes)
}
