// Lists the fewest blocks that cover a label.

part proofs/label_blocks

import addr { Addr, Net }
import ./checks
import ./prefixes { Bit, Family, Prefix }
import ./proofs/descents { descend }
import ./proofs/paths { is_in, widened }
import ./sections { Sections }
import ./trees { Link }

// How many of the addresses under a link have the label.
type Coverage = empty | full | partial

type Subtree { family: Family, prefix: Prefix, link: Link }

// The blocks of a label, in address order with IPv4 first. They're found one at a time, since
// shared subtrees let a small table stand for more blocks than would fit in memory.
pub type Blocks {
  stored: read Sections,
  coverage: List<Coverage>,  // For each link.
  pending: List<Subtree>,    // The last is the next to visit.
}
  claim checks.is_valid(@stored) and is_summary(@stored, @coverage)
  claim every subtree in @pending {
    fits(@stored, subtree) and is_due(@stored, @coverage, subtree)
  }
  claim every visitor: Addr { times_pending(@pending, visitor) <= 1 }

pub spec fn Blocks.has_label(self, visitor: Addr) -> Bool {
  is_labeled(@stored, @coverage, visitor)
}

// Whether the address is in a block that hasn't been listed yet.
pub spec fn Blocks.is_to_come(self, visitor: Addr) -> Bool {
  @has_label(visitor) and times_pending(@pending, visitor) > 0
}

pub fn start(stored: Sections, has_label: fn([u8]) -> Bool) -> Blocks {
  from stored
  proved require checks.is_valid(stored)
  claim every visitor: Addr {
    result.has_label(visitor)
      == (descents.record_at(stored, descents.leaf_of(stored, visitor)) is some(record)
        and has_label(record))
  }

  claim every visitor: Addr { result.is_to_come(visitor) == result.has_label(visitor) }

  var coverage: List<Coverage> = [:empty]
  coverage.reserve(stored.last_link())
  for i in 0..stored.record_count {
    invariant coverage.size == 1 + i and coverage[0] == :empty
    invariant every leaf in 1..=i {
      checks.is_in_place(stored, leaf)
        and coverage[leaf] == if has_label(stored.record(Link(leaf))) { :full } else { :empty }
    }

    coverage.push(if has_label(stored.record(Link(i + 1))) { :full } else { :empty })
  }

  // Children come before their parents, so one pass is enough.
  for i in 0..stored.node_count {
    invariant coverage.size == Int(stored.record_count) + 1 + i

    // Each node so far has the coverage that its children add up to.
    invariant every done in Int(stored.record_count) + 1..coverage.size {
      sums_up(stored, coverage, done)
    }

    node = Link(coverage.size)
    first = coverage[stored.child(node, 0)]
    second = coverage[stored.child(node, 1)]
    coverage.push(if first == second { first } else { :partial })
  }

  proof roots_hold_everything(stored, coverage)
  prove every visitor: Addr { descents.leaf_of(stored, visitor) <= stored.record_count } by {
    descents.reaches_a_leaf(stored, visitor)
  }

  Blocks { stored, coverage, pending: [whole(stored, :v6), whole(stored, :v4)] }
}

fn whole(stored: Sections, family: Family) -> Subtree {
  Subtree { family, prefix: prefixes.everything, link: stored.root(family) }
}

fn half(stored: Sections, subtree: Subtree, bit: Bit) -> Subtree {
  proved require descents.is_node(stored, subtree.link) and subtree.prefix.length < 128

  Subtree { ..subtree, prefix: subtree.prefix.half(bit), link: stored.child(subtree.link, bit) }
}

pub Blocks is Iterator {
  fn next(edit self) -> Net? {
    claim never panics
    claim terminates
    claim every visitor: Addr { @has_label(visitor) == (old self).has_label(visitor) }

    // The block's addresses were all still to come, and just they no longer are.
    claim every visitor: Addr {
      is_listed = result is some(block) and block.contains(visitor)
      Int((old self).is_to_come(visitor)) == Int(is_listed) + Int(@is_to_come(visitor))
    }

    claim if result is none {
      every visitor: Addr { not @is_to_come(visitor) }
    }

    claim if result is some(block) { block.contains(block.first) }
    claim if result is some(block) and widened(block) is some(wider) {
      any other: Addr { wider.contains(other) and not @has_label(other) }
    }

    while @pending.pop() is some(subtree) {
      invariant every each in @pending { fits(@stored, each) and is_due(@stored, @coverage, each) }
      invariant every visitor: Addr { times_pending(@pending, visitor) <= 1 }
      invariant every visitor: Addr {
        if is_labeled(@stored, @coverage, visitor) {
          times_pending(@pending, visitor) == times_pending(old @pending, visitor)
        }
      }

      decreases @pending.sum(each => most_visits(128 - each.prefix.length))

      if subtree.prefix == prefixes.mapped_range {
        proof mapped_range_holds_nothing(@stored, @coverage, subtree)
        continue
      }

      match @coverage[subtree.link] {
        :empty => {
          proof coverage_is_uniform(@stored, @coverage, subtree)
        }
        :full => {
          block = subtree.prefix.to_net(subtree.family)
          proof coverage_is_uniform(@stored, @coverage, subtree)
          proof block_is_widest(@stored, @coverage, subtree, block)
          return block
        }
        :partial => {
          proof halves_are_due(@stored, @coverage, subtree)

          // The two halves take one visit fewer than the whole.
          spec height = 128 - Int(subtree.prefix.length)
          prove most_visits(height) == 1 + 2 * most_visits(height - 1)
          prove half(@stored, subtree, 0).prefix.length == subtree.prefix.length + 1
          prove half(@stored, subtree, 1).prefix.length == subtree.prefix.length + 1

          @pending.push(half(@stored, subtree, 1))
          @pending.push(half(@stored, subtree, 0))
        }
      }
    }

    none
  }
}

// Whether the subtree's paths all end before an address does.
spec fn fits(stored: Sections, subtree: Subtree) -> Bool {
  bits_left = Int(subtree.family.address_bits) - subtree.prefix.length
  checks.ends_within(stored, subtree.link, bits_left)
}

// The size of a complete binary tree of this height.
pub spec fn most_visits(height: Int) -> Int {
  claim result >= 1

  if height <= 0 { 1 } else { 1 + 2 * most_visits(height - 1) }
}
