// Why a walk comes to each address once, and each of its steps ends.

part of walks

spec fn times_pending<Links: Plain>(pending: [Visit<Links>], visitor: Addr) -> Int {
  pending.count(visit => visit.holds(visitor))
}

// The size of a complete binary tree of this height.
spec fn most_visits(height: Int) -> Int {
  claim result >= 1

  if height <= 0 { 1 } else { 1 + 2 * most_visits(height - 1) }
}

proof fn halves_share_the_block<Links: Plain>(
  visit: Visit<Links>,
  first: Visit<Links>,
  second: Visit<Links>,
) {
  require is_block(visit), visit.prefix.length < visit.family.address_bits
  require first.family == visit.family, first.prefix == visit.prefix.half(0)
  require second.family == visit.family, second.prefix == visit.prefix.half(1)
  claim first.prefix.length == visit.prefix.length + 1
    and second.prefix.length == first.prefix.length
  claim is_block(first) and first.prefix != mapped_range
  claim if second.prefix == mapped_range {
    every visitor: Addr { not second.holds(visitor) }
  } else {
    is_block(second)
  }

  claim every visitor: Addr {
    Int(visit.holds(visitor)) == Int(first.holds(visitor)) + Int(second.holds(visitor))
  }

  paths.half_adds_a_bit(visit.prefix, 0)
  paths.half_adds_a_bit(visit.prefix, 1)
  paths.mapped_range_bits()
  if paths.is_mapped(visit.family, second.prefix) {
    paths.same_bits_same_prefix(mapped_range, second.prefix)
  }
}
