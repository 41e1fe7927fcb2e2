// Lists the fewest blocks that cover a label.

import addr { Net }
import ./prefixes { Family, Prefix }
import ./tables { Table }
import ./trees { Link }

// How many of the addresses under a link have the label.
type Coverage = empty | full | partial

type Subtree { family: Family, prefix: Prefix, link: Link }

// The blocks of a label, in address order with IPv4 first. They're found one at a time, since
// shared subtrees let a small table stand for more blocks than would fit in memory.
pub type Blocks {
  table: read Table,
  coverage: List<Coverage>,  // For each link.
  pending: List<Subtree>,    // The last is the next to visit.
}

pub fn Blocks.new(table: Table, has_label: fn([u8]) -> Bool) -> Blocks {
  from table

  var coverage: List<Coverage> = [:empty]
  coverage.reserve(table.record_count + table.node_count)
  for record in table.records() {
    coverage.push(if has_label(record) { :full } else { :empty })
  }

  // Children come before their parents, so one pass is enough.
  for _ in 0..table.node_count {
    node = Link(coverage.size)
    lower = coverage[table.child(node, 0)]
    upper = coverage[table.child(node, 1)]
    coverage.push(if lower == upper { lower } else { :partial })
  }

  pending = Family.all.reversed().map(family => {
    Subtree { family, prefix: prefixes.everything, link: table.root(family) }
  })

  Blocks { table, coverage, pending }
}

pub Blocks is Iterator {
  fn next(edit self) -> Net? {
    while @pending.pop() is some(Subtree { family, prefix, link }) {
      if prefix == prefixes.mapped_range { continue }
      match @coverage[link] {
        :empty => {}
        :full => return prefix.to_net(family)
        :partial => for bit in reverse 0..2 {
          @pending.push(Subtree { family, prefix: prefix.half(bit), link: @table.child(link, bit) })
        }
      }
    }

    none
  }
}
