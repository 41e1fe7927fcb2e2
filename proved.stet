// The spec's promises, proved about the calls that a user makes.

import addr { Addr, Net }
import ./core/builders { is_settled_match }
import ./core/proofs/paths { host_bits, is_plain, widened }
import ./netlabels { Builder, Change, Conflict, Found, Table, TooLarge, TooMuchWork, WorkLimit }

pub data Route { prefix: Net, record: List<u8> }

pub fn table_of(routes: [Route]) -> Table fails Conflict | TooLarge {
  // An address that no prefix contains has no record, and any other has its longest prefix's. None
  // of this depends on the order of the routes.
  claim if succeeds {
    every visitor: Addr {
      if result.lookup(visitor).record is some(record) {
        any route in routes {
          route.record == record and is_longest(routes, route, visitor)
        }
      } else {
        every route in routes { not route.prefix.contains(visitor) }
      }
    }
  }

  // Up to this many routes always fit.
  claim if fails TooLarge(_) { routes.size > 16_000_000 }

  var builder = Builder.new()
  for i, route in routes {
    invariant builder.given.size == i
    invariant every at, each in builder.given {
      each.prefix == routes[at].prefix and each.record == routes[at].record
    }

    builder.add(route.prefix, route.record)
  }

  builder.build()
}

spec fn is_longest(routes: [Route], route: Route, visitor: Addr) -> Bool {
  route.prefix.contains(visitor) and every other in routes {
    if other.prefix.contains(visitor) { host_bits(route.prefix) <= host_bits(other.prefix) }
  }
}

// A claim is only proved for the rules that are passed to it, so this passes one that looks up its
// answers. On any one build, that can act as any rule that only goes by what it's handed.
pub fn settled(take builder: Builder, answers: Answers) -> Table fails TooLarge {
  // An address has its longest prefix's record, which is the rule's if that prefix is disputed.
  claim if succeeds {
    every visitor: Addr {
      is_settled_match(
        old builder.given,
        visitor,
        result.lookup(visitor).record,
        records => answer_for(answers, records),
      )
    }
  }

  claim if fails { old builder.given.size > 16_000_000 }

  // If no prefix is disputed, the rule changes nothing.
  claim if (old builder).build() returns plain { succeeds and result.bytes() == plain.bytes() }

  builder.build_with(records => answer_for(answers, records))
}

pub type Answers = Map<List<List<u8>>, List<u8>>

fn answer_for(answers: Answers, records: [[u8]]) -> List<u8> {
  answers.get(records.map(record => copy record)) else []
}

pub fn blocks_of(table: Table, label: [u8]) -> List<Net> {
  // Each address with the label is in one block, and any other is in none.
  claim every visitor: Addr {
    result.count(block => block.contains(visitor)) == Int(table.record_of(visitor) == label)
  }

  // No block is empty, and none can be widened, so no two can be joined.
  claim every block in result {
    block.contains(block.first) and is_widest(table, label, block)
  }

  var blocks = table.blocks(label), listed = List<Net>()
  while blocks.next() is some(block) {
    invariant every visitor: Addr {
      blocks.has_label(visitor) == (table.record_of(visitor) == label)
    }

    invariant every visitor: Addr {
      listed.count(each => each.contains(visitor)) + Int(blocks.is_to_come(visitor))
        == Int(table.record_of(visitor) == label)
    }

    invariant every each in listed { each.contains(each.first) and is_widest(table, label, each) }

    listed.push(block)
  }

  listed
}

spec fn is_widest(table: Table, label: [u8], block: Net) -> Bool {
  if widened(block) is some(wider) {
    any other: Addr { wider.contains(other) and table.record_of(other) != label }
  }
}

pub fn all_blocks_of(table: Table) -> List<Found> {
  from table

  // Each address is in one block, and that block and its record are what a lookup finds.
  claim every visitor: Addr { result.count(found => found.block.contains(visitor)) == 1 }
  claim every found in result { agrees_with_lookups(table, found) }

  var blocks = table.all_blocks(), listed = List<Found>()
  while blocks.next() is some(found) {
    invariant every visitor: Addr { blocks.record_of(visitor) == table.record_of(visitor) }
    invariant every visitor: Addr {
      listed.count(each => each.block.contains(visitor)) + Int(blocks.is_to_come(visitor)) == 1
    }

    prove every visitor: Addr {
      if found.block.contains(visitor) { table.lookup(visitor) == found }
    } by {
      block = table.lookup(visitor).block
      if block.prefix_length <= found.block.prefix_length {
        paths.blocks_nest(block, found.block, visitor)
      } else {
        paths.blocks_nest(found.block, block, visitor)
      }
    }

    listed.push(found)
  }

  listed
}

spec fn agrees_with_lookups(table: Table, found: Found) -> Bool {
  found.block.contains(found.block.first) and every visitor: Addr {
    if found.block.contains(visitor) { table.lookup(visitor) == found }
  }
}

pub fn changes_of(before: Table, after: Table) -> List<Change> {
  from before, after

  // Each address that moved is in one change, and any other is in none.
  claim every visitor: Addr {
    result.count(change => change.block.contains(visitor))
      == Int(before.lookup(visitor).record != after.lookup(visitor).record)
  }

  claim every change in result { is_exact(before, after, change) }

  var changes = before.changes_to(after), listed = List<Change>()
  while changes.next() is some(change) {
    invariant every visitor: Addr {
      changes.old_record(visitor) == before.record_of(visitor)
        and changes.new_record(visitor) == after.record_of(visitor)
    }

    invariant every visitor: Addr {
      listed.count(each => each.block.contains(visitor)) + Int(changes.is_to_come(visitor))
        == Int(before.record_of(visitor) != after.record_of(visitor))
    }

    invariant every each in listed { is_exact(before, after, each) }

    listed.push(change)
  }

  listed
}

// Whether the block is outside the mapped range and isn't empty, all of its addresses have the
// change's two answers, and the next wider block has one that doesn't.
spec fn is_exact(before: Table, after: Table, change: Change) -> Bool {
  block = change.block
  is_plain(block)
    and block.contains(block.first)
    and (every visitor: Addr {
      if block.contains(visitor) { describes(before, after, change, visitor) }
    })
    and if widened(block) is some(wider) {
      any other: Addr {
        wider.contains(other) and not describes(before, after, change, other)
      }
    }
}

spec fn describes(before: Table, after: Table, change: Change, visitor: Addr) -> Bool {
  before.record_of(visitor) == change.old_record and after.record_of(visitor) == change.new_record
}

pub fn corrected(feed: Table, corrections: Table, eraser: [u8]?) -> Table fails TooLarge {
  // An address has its correction if there's one, no record if it was erased, and otherwise what it
  // had.
  claim if succeeds {
    every visitor: Addr {
      now = result.lookup(visitor).record
      if corrections.lookup(visitor).record is some(correction) {
        if eraser == correction { now is none } else { now == correction }
      } else {
        now == feed.lookup(visitor).record
      }
    }
  }

  feed.overlaid_with(corrections, eraser)
}

pub fn corrected_within(feed: Table, corrections: Table, limit: WorkLimit, eraser: [u8]?) -> Table
    fails TooLarge | TooMuchWork {
  // A limit never leaves part of a table: each address has the record that it would have with none.
  claim if succeeds and feed.overlaid_with(corrections, eraser) returns whole {
    every visitor: Addr {
      result.lookup(visitor).record == whole.lookup(visitor).record
    }
  }

  feed.overlaid_within(corrections, limit, eraser)
}
