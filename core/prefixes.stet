// Prefixes as paths down a binary tree, in one form for both IPv4 and IPv6.

import addr { Addr, Net }

pub table Family | address_bits: Length {
  v4             | 32
  v6             | 128
}

pub type Length = u8 where it <= 128
pub type Bit = Int where 0 <= it <= 1

// The first bit of the path is the top bit of `high`, in either family. The bits after `length` are
// zero.
pub data Prefix { high: u64, low: u64, length: Length }

// The prefix of no bits, which every address of a family has.
pub const everything = Prefix { high: 0, low: 0, length: 0 }

// This is ::ffff:0:0/96, whose addresses are IPv4 ones in IPv6 form. They're kept in the IPv4 tree.
pub const mapped_range = Prefix { high: 0, low: 0xffff << 32, length: 96 }

// Converts a network inside the mapped range to IPv4, and returns any other as it is.
pub fn unmapped(net: Net) -> Net {
  first = net.first.unmapped()
  if first == net.first { return net }
  Net.new(first, net.prefix_length - mapped_range.length) else panic("its ffff is in the prefix")
}

pub fn family_of(address: Addr) -> Family {
  if address is :v4(_) { :v4 } else { :v6 }
}

pub fn of_address(address: Addr) -> Prefix {
  match address {
    :v4(bits) => Prefix { high: u64(bits) << 32, low: 0, length: 32 }
    :v6(high, low) => Prefix { high, low, length: 128 }
  }
}

pub fn of_net(net: Net) -> Prefix {
  Prefix { ..of_address(net.first), length: Length(net.prefix_length) }
}

pub fn Prefix.to_net(self, family: Family) -> Net {
  require @length <= family.address_bits

  first: Addr = match family {
    :v4 => :v4(u32(@high >> 32))
    :v6 => :v6(@high, @low)
  }

  Net.new(first, @length) else never
}

// A prefix inside ::fffe:0:0/96 has a twin, at the same place in its sibling, the mapped range.
pub fn Prefix.mapped_twin(self) -> Prefix? {
  if @high != 0 or @low >> 32 != 0xfffe or @length < mapped_range.length { return none }
  Prefix { ..self, low: @low | mapped_range.low }
}

// Returns the bit that chooses the branch at this depth of the tree.
pub fn Prefix.bit(self, depth: Int) -> Bit {
  require 0 <= depth < 128

  word = if depth < 64 { @high } else { @low }
  Int((word >> (63 - depth % 64)) & 1)
}

// Returns the path's first few bits as a number.
pub fn Prefix.top_bits(self, count: Int) -> Int {
  require 0 <= count <= 32

  Int(@high >> 32) >> (32 - count)
}

// Returns the first half of the block for 0, and the second half for 1.
pub fn Prefix.half(self, bit: Bit) -> Prefix {
  require @length < 128

  added = u64(bit) << (63 - @length % 64)
  if @length < 64 {
    Prefix { high: @high | added, low: @low, length: @length + 1 }
  } else {
    Prefix { high: @high, low: @low | added, length: @length + 1 }
  }
}
