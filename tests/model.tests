// A slow, plain version of the spec. It knows nothing of trees, and calls none of the package.

import addr { Addr, Net }
import ../test/support/routes { Route }
import ./helpers { net }

pub fn record_of(given: [Route], visitor: Addr) -> Text? {
  matching = given.filter(each => each.prefix.contains(visitor))
  matching.min_by(each => host_bits(each.prefix))?.record
}

pub fn overlaid_record(lower: [Route], upper: [Route], eraser: Str?, visitor: Addr) -> Text? {
  correction = record_of(upper, visitor) else return record_of(lower, visitor)
  if correction[..] == eraser { none } else { correction }
}

// Returns prefixes that give each address the overlay's answer. None of them overlap.
pub fn overlaid(lower: [Route], upper: [Route], eraser: Str?) -> List<Route> {
  prefixes = (lower + upper).map(each => plainly_spelled(each.prefix))
  (pieces(net("0.0.0.0/0"), prefixes) + pieces(net("::/0"), prefixes)).filter_map(prefix => {
    Route { prefix, record: try overlaid_record(lower, upper, eraser, prefix.first) }
  })
}

// Cuts a block up until no prefix splits a piece.
fn pieces(block: Net, prefixes: [Net]) -> List<Net> {
  if block.first.unmapped() != block.first { return [] }
  inside = prefixes.filter(prefix => prefix != block and block.contains_net(prefix))
  if inside.is_empty() { return [block] }
  [block.first, block.last()].flat_map(end => {
    pieces(Net.new(end, block.prefix_length + 1) else panic("a prefix is inside it"), inside)
  })
}

// Returns the lowest block that was given two different records, with IPv4 first and in IPv4 form.
pub fn first_conflict(given: [Route]) -> Net? {
  var lowest: Net? = none
  for a in given {
    if given.any(b => is_same_block(a.prefix, b.prefix) and a.record != b.record) {
      block = plainly_spelled(a.prefix)
      if lowest.map(other => block.is_before(other)) else true { lowest = block }
    }
  }

  lowest
}

pub data Dispute { prefix: Net, records: List<Text> }

// Returns each block that was given different records, with those records sorted. The lowest block
// comes first.
pub fn disputes(given: [Route]) -> List<Dispute> {
  var found = List<Dispute>(), left = copy given
  while first_conflict(left) is some(prefix) {
    records = left.filter(each => is_same_block(each.prefix, prefix)).map(each => each.record)
    found.push(Dispute { prefix, records: Set.of(records).keys().sorted() })
    left.retain(each => not is_same_block(each.prefix, prefix))
  }

  found
}

// Adds each ruling's block once, in place of all that it was given.
pub fn settled(given: [Route], rulings: [Route]) -> List<Route> {
  given.filter(each => not rulings.any(ruling => is_same_block(ruling.prefix, each.prefix)))
    + rulings
}

fn plainly_spelled(prefix: Net) -> Net {
  first = prefix.first.unmapped()
  Net.new(first, address_bits(first) - host_bits(prefix)) else panic("the block fits its family")
}

fn host_bits(prefix: Net) -> Int { address_bits(prefix.first) - prefix.prefix_length }

pub fn address_bits(address: Addr) -> Int {
  if address is :v4(_) { 32 } else { 128 }
}

pub fn is_same_block(a: Net, b: Net) -> Bool {
  a.first.unmapped() == b.first.unmapped() and host_bits(a) == host_bits(b)
}

// Returns the addresses on both sides of each end of each block, and the ends of both families
// and of the range of IPv4 addresses in IPv6 form.
// Whether an address is in one of the blocks can only change there, so they stand for all
// addresses.
pub fn edges(blocks: [Net]) -> List<Addr> {
  var found = Set<Addr>()
  for block in blocks + [net("0.0.0.0/0"), net("::/0"), net("::ffff:0:0/96")] {
    for edge in [block.first.previous(), block.first, block.last(), block.last().next()] {
      if edge is some(neighbor) { found.add(neighbor) }
    }
  }

  found.keys()
}

// The record at each edge of the given prefixes.
pub type Survey { points: List<(Addr, Text?)>, given: List<Route> }

pub fn survey(given: [Route]) -> Survey {
  points = edges(given.map(each => each.prefix)).map(edge => (edge, record_of(given, edge)))
  Survey { points, given: copy given }
}

// Whether the record of every address in the block passes the test.
pub fn Survey.all_in(self, block: Net, passes: fn(Text?) -> Bool) -> Bool {
  passes(record_of(@given, block.first))
    and @points.all(((edge, record)) => not block.contains(edge) or passes(record))
}

// Returns the block of twice the size, or none if this one is a whole family.
pub fn widened(block: Net) -> Net? { Net.new(block.first, block.prefix_length - 1) }
