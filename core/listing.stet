// Lists the fewest blocks that cover a label.

import addr { Net }
import ./prefixes { Family, Prefix }
import ./sections { Sections }
import ./trees { Link }

// How many of the addresses under a link have the label.
type Coverage = empty | full | partial

type Subtree { family: Family, prefix: Prefix, link: Link }

// The blocks of a label, in address order with IPv4 first. They're found one at a time, since
// shared subtrees let a small table stand for more blocks than would fit in memory.
pub type Blocks {
  stored: read Sections,
  coverage: List<Coverage>,  // For each link.
  pending: List<Subtree>,    // The last is the next to visit.
}

pub fn start(stored: Sections, has_label: fn([u8]) -> Bool) -> Blocks {
  from stored

  var coverage: List<Coverage> = [:empty]
  coverage.reserve(stored.last_link())
  for i in 0..stored.record_count {
    coverage.push(if has_label(stored.record(Link(i + 1))) { :full } else { :empty })
  }

  // Children come before their parents, so one pass is enough.
  for _ in 0..stored.node_count {
    node = Link(coverage.size)
    lower = coverage[stored.child(node, 0)]
    upper = coverage[stored.child(node, 1)]
    coverage.push(if lower == upper { lower } else { :partial })
  }

  pending = Family.all.reversed().map(family => {
    Subtree { family, prefix: prefixes.everything, link: stored.root(family) }
  })

  Blocks { stored, coverage, pending }
}

pub Blocks is Iterator {
  fn next(edit self) -> Net? {
    while @pending.pop() is some(Subtree { family, prefix, link }) {
      if prefix == prefixes.mapped_range { continue }
      match @coverage[link] {
        :empty => {}
        :full => return prefix.to_net(family)
        :partial => for bit in reverse 0..2 {
          @pending.push(Subtree {
            family,
            prefix: prefix.half(bit),
            link: @stored.child(link, bit),
          })
        }
      }
    }

    none
  }
}
