// A slow, plain version of the spec. It knows nothing of trees, and calls none of the package.

import addr { Addr, Net }
import random
import ./helpers { Given, address, net }

pub fn record_of(given: [Given], visitor: Addr) -> Text? {
  matching = given.filter(each => each.prefix.contains(visitor))
  matching.min_by(each => host_bits(each.prefix))?.record
}

fn host_bits(prefix: Net) -> Int {
  (if prefix.first is :v4(_) { 32 } else { 128 }) - prefix.prefix_length
}

fn is_same_block(a: Net, b: Net) -> Bool {
  a.first.unmapped() == b.first.unmapped() and host_bits(a) == host_bits(b)
}

// Returns the addresses on both sides of each end of each block, and the ends of both families
// and of the range of IPv4 addresses in IPv6 form.
// Whether an address is in one of the blocks can only change there, so they stand for all
// addresses.
pub fn edges(blocks: [Net]) -> List<Addr> {
  var found = Set<Addr>()
  for block in blocks + [net("0.0.0.0/0"), net("::/0"), net("::ffff:0:0/96")] {
    for edge in [block.first.previous(), block.first, block.last(), block.last().next()] {
      if edge is some(neighbor) { found.add(neighbor) }
    }
  }

  found.keys()
}

// The record at each edge of the given prefixes.
pub type Survey { points: List<(Addr, Text?)>, given: List<Given> }

pub fn survey(given: [Given]) -> Survey {
  points = edges(given.map(each => each.prefix)).map(edge => (edge, record_of(given, edge)))
  Survey { points, given: copy given }
}

// Whether the record of every address in the block passes the test.
pub fn Survey.all_in(self, block: Net, passes: fn(Text?) -> Bool) -> Bool {
  passes(record_of(@given, block.first))
    and @points.all(((edge, record)) => not block.contains(edge) or passes(record))
}

// Returns the block of twice the size, or none if this one is a whole family.
pub fn widened(block: Net) -> Net? { Net.new(block.first, block.prefix_length - 1) }

// Prefixes are drawn from the four levels below one of these, so that they often nest and meet.
// These are at the ends of each family, where an address crosses from one word to the next, and
// around the IPv4-mapped range.
const neighborhoods: List<Text> = [
  "0.0.0.0/0",
  "10.4.0.0/14",
  "255.255.255.240/28",
  "::/0",
  "::fffc:0:0/94",
  "a04::/14",
  "2001:db8:0:4::/62",
  "ffff:ffff:ffff:ffff:ffff:ffff:ffff:fff0/124",
]

pub const records: List<Text> = ["", "eu", "eu west"]

// Returns up to 24 different prefixes, each with one of the records.
pub fn draw(seed: u64) -> List<Given> {
  var rng = random.new(seed), given = List<Given>()
  chosen = rng.sample(neighborhoods, rng.between(1, 3))
  for _ in 0..rng.below(25) {
    var prefix = net(chosen[rng.below(chosen.size)])
    for _ in 0..rng.below(5) {
      inside = if rng.chance(0.5) { prefix.first } else { prefix.last() }
      prefix = Net.new(inside, prefix.prefix_length + 1) else panic("there are four levels below")
    }

    if not given.any(each => is_same_block(each.prefix, prefix)) {
      given.push(Given { prefix, record: records[rng.below(records.size)] })
    }
  }

  given
}
