// The prefixes that the package is compared with its model on.

import addr { Addr, Net }
import random { Rng }
import ../test/support/routes { Route }
import ./helpers { net }
import ./model

// These are at the ends of each family, where an address crosses from one word to the next, and
// around the IPv4-mapped range and blocks that only look like it.
const landmarks: List<Text> = [
  "0.0.0.0/0",
  "10.4.0.0/14",
  "255.255.255.240/28",
  "::/0",
  "::fffc:0:0/94",
  "::fffe:0:0/95",
  "::ffff:10.4.0.0/110",
  "::1:fffc:0:0/94",
  "2001:db8::fffc:0:0/94",
  "a04::/14",
  "2001:db8:0:4::/62",
  "ffff:ffff:ffff:ffff:ffff:ffff:ffff:fff0/124",
]

// Returns up to 100 prefixes with no conflicts. They come from a few neighborhoods, so that they
// often nest and meet, and some are given twice. With few records many blocks merge, and with many
// the links and offsets get wider.
pub fn draw(seed: u64) -> List<Route> {
  var rng = random.new(seed), given = List<Route>()
  neighborhoods = List.filled_by(rng.between(1, 4), _ => draw_neighborhood(edit rng))
  record_count = pick(edit rng, [1, 2, 3, 3, 8, 300])
  levels = pick(edit rng, [2, 4, 4, 8])
  most = pick(edit rng, [6, 24, 24, 100])
  for _ in 0..rng.between(0, most) {
    var prefix = pick(edit rng, neighborhoods)
    for _ in 0..rng.between(0, if rng.chance(0.02) { 128 } else { levels }) {
      inside = if rng.chance(0.5) { prefix.first } else { prefix.last() }
      prefix = Net.new(inside, prefix.prefix_length + 1) else break
    }

    earlier = given.first_where(each => model.is_same_block(each.prefix, prefix))
    record = earlier?.record else numbered_record(rng.below(record_count))
    given.push(Route { prefix: respelled(edit rng, prefix), record })
  }

  given
}

// Returns a draw in which a few prefixes are given again, often with another record.
pub fn draw_with_conflicts(seed: u64) -> List<Route> {
  var given = draw(seed), rng = random.new(~seed)
  for each in rng.sample(given, min(given.size, 3)) {
    prefix = respelled(edit rng, each.prefix)
    given.push(Route { prefix, record: numbered_record(rng.below(3)) })
  }

  rng.shuffle(edit given)
  given
}

// Returns a draw in which a few or most of the prefixes are given again, some of them many times.
pub fn draw_with_disputes(seed: u64) -> List<Route> {
  var given = draw(seed), rng = random.new(~seed)
  share = pick(edit rng, [0.1, 0.5, 0.9])
  for each in copy given {
    if not rng.chance(share) { continue }
    for _ in 0..pick(edit rng, [1, 1, 2, 6]) {
      prefix = respelled(edit rng, each.prefix)
      given.push(Route { prefix, record: numbered_record(rng.below(6)) })
    }
  }

  rng.shuffle(edit given)
  given
}

// Returns the prefixes of two tables that have much in common. Each prefix of a draw goes in one,
// or in both, where it may have different records.
pub fn draw_two(seed: u64) -> (List<Route>, List<Route>) {
  var rng = random.new(~seed), first = List<Route>(), second = List<Route>()
  given = draw(seed)
  shared = pick(edit rng, [0.0, 0.5, 0.9])
  for i, each in given {
    if given[..i].any(earlier => model.is_same_block(earlier.prefix, each.prefix)) { continue }
    if rng.chance(shared) {
      first.push(each)
      record = if rng.chance(0.8) { each.record } else { numbered_record(rng.below(4)) }
      second.push(Route { prefix: each.prefix, record })
    } else if rng.chance(0.5) {
      first.push(each)
    } else {
      second.push(each)
    }
  }

  (first, second)
}

// Returns each block that's one bit away from the IPv4-mapped range or from its sibling.
pub fn near_mapped_range() -> List<Net> {
  var blocks = List<Net>()
  for low in [u64(0xfffe) << 32, u64(0xffff) << 32] {
    for bit in 0..64 { blocks.push(block_at(:v6(u64(1) << bit, low), 96)) }
    for bit in 32..64 { blocks.push(block_at(:v6(0, low ^ (u64(1) << bit)), 96)) }
  }

  blocks
}

pub fn block_at(address: Addr, length: Int) -> Net {
  Net.new(address, length) else panic("the length is in range")
}

fn pick<T: Plain>(edit rng: Rng, choices: [T]) -> T { choices[rng.below(choices.size)] }

fn draw_neighborhood(edit rng: Rng) -> Net {
  if rng.chance(0.7) { return net(landmarks[rng.below(landmarks.size)]) }
  address: Addr = if rng.chance(0.4) {
    :v4(u32.wrap(rng.next()))
  } else {
    :v6(rng.next(), rng.next())
  }

  block_at(address, rng.between(0, model.address_bits(address)))
}

// One record is empty, and some are the start of others.
pub fn numbered_record(number: Int) -> Text {
  match number {
    0 => ""
    1 => "eu"
    2 => "eu west"
    else => "{if number % 2 == 0 { "eu" } else { "ü" }} {"x".repeat(number % 40)}{number}"
  }
}

// Sometimes writes an IPv4 prefix in its IPv6 form.
fn respelled(edit rng: Rng, prefix: Net) -> Net {
  if prefix.first is :v4(bits) and rng.chance(0.2) {
    return block_at(:v6(0, (u64(0xffff) << 32) | bits), 96 + prefix.prefix_length)
  }

  prefix
}
