// Lists the fewest blocks that cover a label.

part proofs/label_blocks

import addr { Addr, Net }
import ./checks
import ./prefixes { Family, Prefix }
import ./proofs/descents { descend }
import ./proofs/paths { is_in, widened }
import ./sections { Sections }
import ./trees { Link }
import ./walks { Action, Guide, Visit, Walk }

// How many of the addresses under a link have the label.
type Coverage = empty | full | partial

// Splits the blocks that partly have the label, and lists those that fully do.
type LabelGuide {
  stored: read Sections,
  coverage: List<Coverage>,  // For each link.
}
  claim checks.is_valid(@stored) and is_summary(@stored, @coverage)

LabelGuide is Guide {
  Links = Link

  spec fn wants(self, visitor: Addr) -> Bool { is_labeled(@stored, @coverage, visitor) }

  spec fn is_due(self, visit: Visit<Link>) -> Bool { is_due(@stored, @coverage, visit) }

  fn root(self, family: Family) -> Link { @stored.root(family) }

  fn decide(self, visit: Visit<Link>) -> Action<Link> {
    proof coverage_is_right(@stored, @coverage, visit)
    match @coverage[visit.links] {
      :empty => :skip
      :full => :list
      :partial => :split(@stored.child(visit.links, 0), @stored.child(visit.links, 1))
    }
  }
}

// The blocks of a label, in address order with IPv4 first.
pub type Blocks { walk: Walk<LabelGuide> }

pub spec fn Blocks.has_label(self, visitor: Addr) -> Bool { @walk.guide.wants(visitor) }

// Whether the address is in a block that hasn't been listed yet.
pub spec fn Blocks.is_to_come(self, visitor: Addr) -> Bool { @walk.is_to_come(visitor) }

pub fn start(stored: Sections, has_label: fn([u8]) -> Bool) -> Blocks {
  from stored
  proved require checks.is_valid(stored)
  claim every visitor: Addr {
    result.has_label(visitor)
      == (descents.record_at(stored, descents.leaf_of(stored, visitor)) is some(record)
        and has_label(record))
  }

  claim every visitor: Addr { result.is_to_come(visitor) == result.has_label(visitor) }

  var coverage: List<Coverage> = [:empty]
  coverage.reserve(stored.last_link())
  for i in 0..stored.record_count {
    invariant coverage.size == 1 + i and coverage[0] == :empty
    invariant every leaf in 1..=i {
      checks.is_in_place(stored, leaf)
        and coverage[leaf] == if has_label(stored.record(Link(leaf))) { :full } else { :empty }
    }

    coverage.push(if has_label(stored.record(Link(i + 1))) { :full } else { :empty })
  }

  // Children come before their parents, so one pass is enough.
  for i in 0..stored.node_count {
    invariant coverage.size == Int(stored.record_count) + 1 + i

    // Each node so far has the coverage that its children add up to.
    invariant every done in Int(stored.record_count) + 1..coverage.size {
      sums_up(stored, coverage, done)
    }

    node = Link(coverage.size)
    first = coverage[stored.child(node, 0)]
    second = coverage[stored.child(node, 1)]
    coverage.push(if first == second { first } else { :partial })
  }

  prove every visitor: Addr { descents.leaf_of(stored, visitor) <= stored.record_count } by {
    descents.reaches_a_leaf(stored, visitor)
  }

  Blocks { walk: Walk.new(LabelGuide { stored, coverage }) }
}

pub Blocks is Iterator {
  fn next(edit self) -> Net? {
    claim never panics
    claim terminates
    claim every visitor: Addr { @has_label(visitor) == (old self).has_label(visitor) }

    // The block's addresses were all still to come, and just they no longer are.
    claim every visitor: Addr {
      is_listed = result is some(block) and block.contains(visitor)
      Int((old self).is_to_come(visitor)) == Int(is_listed) + Int(@is_to_come(visitor))
    }

    claim if result is none {
      every visitor: Addr { not @is_to_come(visitor) }
    }

    claim if result is some(block) { block.contains(block.first) }
    claim if result is some(block) and widened(block) is some(wider) {
      any other: Addr { wider.contains(other) and not @has_label(other) }
    }

    visit = try @walk.next()
    block = visit.block()
    proof block_is_widest(@walk.guide.stored, @walk.guide.coverage, visit, block)
    block
  }
}
