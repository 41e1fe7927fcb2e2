// The spec's promises, proved about the calls that a user makes.

import addr { Addr, Net }
import ./core/paths { widened }
import ./netlabels { Table }

pub fn blocks_of(table: Table, label: [u8]) -> List<Net> {
  // Each address with the label is in one block, and any other is in none.
  claim every visitor: Addr {
    result.count(block => block.contains(visitor)) == Int(table.record_of(visitor) == label)
  }

  // No block is empty, and none can be widened, so no two can be joined.
  claim every block in result {
    block.contains(block.first) and is_widest(table, label, block)
  }

  var blocks = table.blocks(label), listed = List<Net>()
  while blocks.next() is some(block) {
    invariant every visitor: Addr {
      blocks.has_label(visitor) == (table.record_of(visitor) == label)
    }

    invariant every visitor: Addr {
      listed.count(each => each.contains(visitor)) + Int(blocks.is_to_come(visitor))
        == Int(table.record_of(visitor) == label)
    }

    invariant every each in listed { each.contains(each.first) and is_widest(table, label, each) }

    listed.push(block)
  }

  listed
}

spec fn is_widest(table: Table, label: [u8], block: Net) -> Bool {
  if widened(block) is some(wider) {
    any other: Addr { wider.contains(other) and table.record_of(other) != label }
  }
}
