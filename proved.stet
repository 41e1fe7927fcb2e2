// The spec's promises, proved about the calls that a user makes.

import addr { Addr, Net }
import ./core/paths { host_bits, widened }
import ./netlabels { Builder, Conflict, Table, TooLarge }

pub data Route { prefix: Net, record: List<u8> }

pub fn table_of(routes: [Route]) -> Table fails Conflict | TooLarge {
  // An address that no prefix contains has no record, and any other has its longest prefix's. None
  // of this depends on the order of the routes.
  claim if succeeds {
    every visitor: Addr {
      if result.lookup(visitor).record is some(record) {
        any route in routes {
          route.record == record and is_longest(routes, route, visitor)
        }
      } else {
        every route in routes { not route.prefix.contains(visitor) }
      }
    }
  }

  // Up to this many routes always fit.
  claim if fails TooLarge(_) { routes.size > 16_000_000 }

  var builder = Builder.new()
  for i, route in routes {
    invariant builder.given.size == i
    invariant every at, each in builder.given {
      each.prefix == routes[at].prefix and each.record == routes[at].record
    }

    builder.add(route.prefix, route.record)
  }

  builder.build()
}

spec fn is_longest(routes: [Route], route: Route, visitor: Addr) -> Bool {
  route.prefix.contains(visitor) and every other in routes {
    if other.prefix.contains(visitor) { host_bits(route.prefix) <= host_bits(other.prefix) }
  }
}

pub fn blocks_of(table: Table, label: [u8]) -> List<Net> {
  // Each address with the label is in one block, and any other is in none.
  claim every visitor: Addr {
    result.count(block => block.contains(visitor)) == Int(table.record_of(visitor) == label)
  }

  // No block is empty, and none can be widened, so no two can be joined.
  claim every block in result {
    block.contains(block.first) and is_widest(table, label, block)
  }

  var blocks = table.blocks(label), listed = List<Net>()
  while blocks.next() is some(block) {
    invariant every visitor: Addr {
      blocks.has_label(visitor) == (table.record_of(visitor) == label)
    }

    invariant every visitor: Addr {
      listed.count(each => each.contains(visitor)) + Int(blocks.is_to_come(visitor))
        == Int(table.record_of(visitor) == label)
    }

    invariant every each in listed { each.contains(each.first) and is_widest(table, label, each) }

    listed.push(block)
  }

  listed
}

spec fn is_widest(table: Table, label: [u8], block: Net) -> Bool {
  if widened(block) is some(wider) {
    any other: Addr { wider.contains(other) and table.record_of(other) != label }
  }
}
