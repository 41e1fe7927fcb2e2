// Describes prefixes a bit at a time, for the proofs, and ties that to std's `Net.contains`.

import addr { Addr, Net }
import ../prefixes { Bit, Family, Prefix, family_of, mapped_range, of_address, of_net }

pub spec fn bit_of(path: Prefix, depth: Int) -> Bit {
  opaque

  Int(ip_bit(path.high, path.low, depth))
}

// Whether two paths take the same branches down to this depth.
pub spec fn agree(a: Prefix, b: Prefix, depth: Int) -> Bool {
  every i in 0..depth { bit_of(a, i) == bit_of(b, i) }
}

pub spec fn covers(prefix: Prefix, path: Prefix) -> Bool { agree(prefix, path, prefix.length) }

// Whether the bits after the prefix's length are zero.
pub spec fn is_trimmed(prefix: Prefix) -> Bool {
  every i in prefix.length..128 { bit_of(prefix, i) == 0 }
}

// The path that a lookup follows, and the tree that it's in.
pub spec fn path_of(visitor: Addr) -> Prefix { of_address(visitor.unmapped()) }

pub spec fn tree_of(visitor: Addr) -> Family { family_of(visitor.unmapped()) }

// Whether the address is in this block of a family's tree.
pub spec fn is_in(visitor: Addr, family: Family, prefix: Prefix) -> Bool {
  tree_of(visitor) == family and covers(prefix, path_of(visitor))
}

pub proof fn agree_as_words(a: Prefix, b: Prefix, depth: Int) {
  claim agree(a, b, depth) == ip_within(a.high, a.low, b.high, b.low, depth)
}

pub proof fn trimmed_as_words(prefix: Prefix) {
  claim is_trimmed(prefix) == ip_begins(prefix.high, prefix.low, prefix.length)
}

pub proof fn length_is_ignored(a: Prefix, b: Prefix) {
  require a.high == b.high, a.low == b.low
  claim agree(a, b, 128)
}

pub proof fn bit_is_right(path: Prefix, depth: Int) {
  require 0 <= depth < 128
  claim path.bit(depth) == bit_of(path, depth)
}

pub proof fn half_adds_a_bit(prefix: Prefix, bit: Bit) {
  require is_trimmed(prefix), prefix.length < 128
  claim is_trimmed(prefix.half(bit)) and prefix.half(bit).length == prefix.length + 1
  claim agree(prefix, prefix.half(bit), prefix.length)
  claim bit_of(prefix.half(bit), prefix.length) == bit
}

// Whether the block is ::ffff:0:0/96 or a part of it, and so has no address that a lookup would
// bring.
pub spec fn is_mapped(family: Family, prefix: Prefix) -> Bool {
  family == :v6 and prefix.length >= 96 and covers(mapped_range, prefix)
}

// Whether this is a block of the family's tree that has addresses.
pub spec fn is_block(family: Family, prefix: Prefix) -> Bool {
  prefix.length <= family.address_bits and is_trimmed(prefix) and not is_mapped(family, prefix)
}

pub spec fn first_address(family: Family, prefix: Prefix) -> Addr {
  match family {
    :v4 => :v4(u32(prefix.high >> 32))
    :v6 => :v6(prefix.high, prefix.low)
  }
}

// Returns the block of twice the size, or none if this one is a whole family.
pub spec fn widened(block: Net) -> Net? { Net.new(block.first, block.prefix_length - 1) }

pub spec fn top_bits_of(path: Prefix, count: Int) -> Int {
  claim if count >= 0 { 0 <= result < 1 << count }

  if count <= 0 { 0 } else { 2 * top_bits_of(path, count - 1) + bit_of(path, count - 1) }
}

pub proof fn top_bits_are_right(path: Prefix, count: Int) {
  require 0 <= count <= 32
  claim path.top_bits(count) == top_bits_of(path, count)
  decreases count

  if count > 0 { top_bits_are_right(path, count - 1) }
}

pub proof fn same_bits_same_prefix(a: Prefix, b: Prefix) {
  require is_trimmed(a), is_trimmed(b), a.length == b.length, covers(a, b)
  claim a == b

  agree_as_words(a, b, 128)
}

pub proof fn mapped_range_bits() {
  claim is_trimmed(mapped_range) and bit_of(mapped_range, 95) == 1
}

pub proof fn has_its_first_address(family: Family, prefix: Prefix) {
  require is_block(family, prefix)
  claim first_address(family, prefix).unmapped() == first_address(family, prefix)
  claim is_in(first_address(family, prefix), family, prefix)

  first = first_address(family, prefix)
  prove agree(prefix, of_address(first), family.address_bits) by {
    agree_as_words(prefix, of_address(first), family.address_bits)
  }

  mapped_addresses(first)
  mapped_range_bits()
}

// What `Net.new` makes of an address.
pub proof fn block_around(address: Addr, length: Int, block: Net) {
  require address.unmapped() == address, Net.new(address, length) == block
  claim block.first.unmapped() == block.first and family_of(block.first) == family_of(address)
  claim block.prefix_length == length and is_block(family_of(address), of_net(block))
  claim covers(of_net(block), of_address(address))
  claim every visitor: Addr {
    block.contains(visitor) == is_in(visitor, family_of(address), of_net(block))
  }

  shares_prefix_by_bits(address, block.first, length)
  start_by_bits(block.first, length)
  prove is_trimmed(of_net(block))
  prove every i in 0..128 {
    bit_of(of_net(block), i) == bit_of(of_address(block.first), i)
  }

  mapped_addresses(address)
  mapped_addresses(block.first)
  mapped_range_bits()
  prove every visitor: Addr {
    block.contains(visitor) == is_in(visitor, family_of(address), of_net(block))
  } by {
    contains_by_bits(block, visitor)
  }
}

pub proof fn mapped_addresses(address: Addr) {
  claim (address.unmapped() != address)
    == (address is :v6(_, _) and covers(mapped_range, of_address(address)))
  claim address.unmapped().unmapped() == address.unmapped()
}

proof fn v4_at_the_top(a: u32, b: u32, depth: Int) {
  require 0 <= depth <= 32
  claim ip_within(0, u64(a), 0, u64(b), 96 + depth)
    == ip_within(u64(a) << 32, 0, u64(b) << 32, 0, depth)
  claim ip_begins(0, u64(a), 96 + depth) == ip_begins(u64(a) << 32, 0, depth)
}

pub proof fn shares_prefix_by_bits(a: Addr, b: Addr, depth: Int) {
  require 0 <= depth <= family_of(a).address_bits
  claim addr.shares_prefix(a, depth, b)
    == (family_of(a) == family_of(b) and agree(of_address(a), of_address(b), depth))

  if a is :v4(x) and b is :v4(y) { v4_at_the_top(x, y, depth) }
}

pub proof fn start_by_bits(first: Addr, length: Int) {
  require 0 <= length <= family_of(first).address_bits
  claim addr.is_network_start(first, length)
    == is_trimmed(Prefix { ..of_address(first), length: u8(length) })

  trimmed_as_words(Prefix { ..of_address(first), length: u8(length) })
}

pub proof fn contains_by_bits(net: Net, visitor: Addr) {
  require addr.is_network_start(net.first, net.prefix_length), net.first.unmapped() == net.first
  claim net.contains(visitor) == is_in(visitor, family_of(net.first), of_net(net))

  shares_prefix_by_bits(net.first, visitor.unmapped(), net.prefix_length)
  match net.first {
    :v4(bits) => ip_begun_so(0, u64(bits), 96 + net.prefix_length)
    :v6(high, low) => ip_begun_so(high, low, net.prefix_length)
  }
}

// Whether the network has no bits set after its prefix. std makes no others, but doesn't claim so.
pub spec fn is_proper(net: Net) -> Bool { addr.is_network_start(net.first, net.prefix_length) }

// Whether it's also outside the mapped range, as each block that a table returns is.
pub spec fn is_plain(net: Net) -> Bool { is_proper(net) and net.first.unmapped() == net.first }

// The tree that a network belongs in, and its path there.
pub spec fn family_for(net: Net) -> Family { tree_of(net.first) }

pub spec fn prefix_for(net: Net) -> Prefix {
  opaque

  length = if net.first.unmapped() == net.first {
    Int(net.prefix_length)
  } else {
    Int(net.prefix_length) - 96
  }

  Prefix { ..path_of(net.first), length: u8(length.clamp(0, 128)) }
}

pub spec fn host_bits(net: Net) -> Int {
  Int(family_of(net.first).address_bits) - net.prefix_length
}

pub proof fn network_is_a_block(net: Net) {
  require is_proper(net)
  claim is_block(family_for(net), prefix_for(net))
  claim prefix_for(net).length == family_for(net).address_bits - host_bits(net)
  claim every visitor: Addr {
    net.contains(visitor) == is_in(visitor, family_for(net), prefix_for(net))
  }

  mapped_addresses(net.first)
  mapped_range_bits()
  start_by_bits(net.first, net.prefix_length)
  length_is_ignored(of_net(net), of_address(net.first))
  if net.first.unmapped() == net.first {
    prove prefix_for(net) == of_net(net)
    prove every visitor: Addr {
      net.contains(visitor) == is_in(visitor, family_for(net), prefix_for(net))
    } by {
      contains_by_bits(net, visitor)
    }
  } else if net.first is :v6(high, low) {
    prove net.prefix_length >= 96
    ip_begun_so(high, low, net.prefix_length)
    prove net.first.unmapped() == :v4(u32.wrap(low))
    prove net.prefix_length == 128
      or u64(u32.wrap(low)) <<% (net.prefix_length - 64) == low <<% (net.prefix_length - 64) by bits
    prove addr.is_network_start(net.first.unmapped(), net.prefix_length - 96)
    start_by_bits(net.first.unmapped(), net.prefix_length - 96)
    length_is_ignored(prefix_for(net), path_of(net.first))
    prove every visitor: Addr {
      net.contains(visitor) == is_in(visitor, family_for(net), prefix_for(net))
    } by {
      shares_prefix_by_bits(net.first.unmapped(), visitor.unmapped(), net.prefix_length - 96)
    }
  }
}

// Two blocks around one address are either the same, or one holds the other's parent.
pub proof fn blocks_nest(outer: Net, inner: Net, visitor: Addr) {
  require is_plain(outer), is_plain(inner), outer.contains(visitor), inner.contains(visitor)
  require outer.prefix_length <= inner.prefix_length
  claim outer == inner
    or (widened(inner) is some(wider) and every other: Addr {
      if wider.contains(other) { outer.contains(other) }
    })

  network_is_a_block(outer)
  network_is_a_block(inner)
  prove prefix_for(outer) == of_net(outer) and prefix_for(inner) == of_net(inner)
  length_is_ignored(of_net(inner), of_address(inner.first))
  if outer.prefix_length == inner.prefix_length {
    same_bits_same_prefix(of_net(outer), of_net(inner))
  } else if widened(inner) is some(wider) {
    block_around(inner.first, inner.prefix_length - 1, wider)
  }
}

pub proof fn unmapping_is_right(net: Net, plain: Net) {
  require is_proper(net), prefixes.unmapped(net) == plain
  claim family_of(plain.first) == family_for(net) and of_net(plain) == prefix_for(net)

  network_is_a_block(net)
  if net.first.unmapped() != net.first {
    block_around(net.first.unmapped(), net.prefix_length - 96, plain)
    same_bits_same_prefix(of_net(plain), prefix_for(net))
  }
}

pub proof fn twins_differ(a: Prefix, b: Prefix) {
  claim a.mapped_twin() is none or a.mapped_twin() != b.mapped_twin() or a == b

  prove if a.low >> 32 == b.low >> 32 and a.low | (0xffff << 32) == b.low | (0xffff << 32) {
    a.low == b.low
  } by bits
}

// A twin is inside the mapped range, where no lookup goes.
pub proof fn twin_is_mapped(family: Family, prefix: Prefix, twin: Prefix) {
  require is_block(family, prefix), prefix.mapped_twin() == twin
  claim is_mapped(family, twin) and is_trimmed(twin)

  trimmed_as_words(prefix)
  prove prefix.length == 128
    or twin.low <<% (prefix.length - 64) == prefix.low <<% (prefix.length - 64) by bits
}

pub proof fn mapped_block_is_empty(family: Family, prefix: Prefix, visitor: Addr) {
  require is_mapped(family, prefix)
  claim not is_in(visitor, family, prefix)

  // A lookup unmaps its address first, and what that gives is never in the mapped range.
  mapped_addresses(visitor)
  mapped_addresses(visitor.unmapped())
}
