// Lists the fewest blocks that cover a label.

import addr { Net }
import ./checks
import ./prefixes { Family, Prefix }
import ./sections { Sections }
import ./trees { Link }

// How many of the addresses under a link have the label.
type Coverage = empty | full | partial

type Subtree { family: Family, prefix: Prefix, link: Link }

// The blocks of a label, in address order with IPv4 first. They're found one at a time, since
// shared subtrees let a small table stand for more blocks than would fit in memory.
pub type Blocks {
  stored: read Sections,
  coverage: List<Coverage>,  // For each link.
  pending: List<Subtree>,    // The last is the next to visit.
}
  claim @coverage.size == Int(@stored.last_link()) + 1
  claim every link in 0..=@stored.record_count { @coverage[link] != :partial }
  claim every subtree in @pending { fits(@stored, subtree) }

pub fn start(stored: Sections, has_label: fn([u8]) -> Bool) -> Blocks {
  from stored
  proved require checks.has_sound_records(stored) and checks.has_sound_tree(stored)

  var coverage: List<Coverage> = [:empty]
  coverage.reserve(stored.last_link())
  for i in 0..stored.record_count {
    coverage.push(if has_label(stored.record(Link(i + 1))) { :full } else { :empty })
  }

  // Children come before their parents, so one pass is enough.
  for i in 0..stored.node_count {
    invariant coverage.size == Int(stored.record_count) + 1 + i

    node = Link(coverage.size)
    lower = coverage[stored.child(node, 0)]
    upper = coverage[stored.child(node, 1)]
    coverage.push(if lower == upper { lower } else { :partial })
  }

  Blocks { stored, coverage, pending: [whole(stored, :v6), whole(stored, :v4)] }
}

fn whole(stored: Sections, family: Family) -> Subtree {
  Subtree { family, prefix: prefixes.everything, link: stored.root(family) }
}

pub Blocks is Iterator {
  fn next(edit self) -> Net? {
    claim never panics
    claim terminates

    while @pending.pop() is some(Subtree { family, prefix, link }) {
      decreases @pending.sum(subtree => most_visits(128 - subtree.prefix.length))

      if prefix == prefixes.mapped_range { continue }
      match @coverage[link] {
        :empty => {}
        :full => return prefix.to_net(family)
        :partial => {
          @pending.push(Subtree { family, prefix: prefix.half(1), link: @stored.child(link, 1) })
          @pending.push(Subtree { family, prefix: prefix.half(0), link: @stored.child(link, 0) })
        }
      }
    }

    none
  }
}

// Whether the subtree's paths all end before an address does.
spec fn fits(stored: Sections, subtree: Subtree) -> Bool {
  bits_left = Int(subtree.family.address_bits) - subtree.prefix.length
  checks.ends_within(stored, subtree.link, bits_left)
}

// The size of a complete binary tree of this height.
spec fn most_visits(height: Int) -> Int {
  claim result >= 1

  if height <= 0 { 1 } else { 1 + 2 * most_visits(height - 1) }
}
