// Lists every block of a table, with its record or with none.

import addr { Addr }
import ./checks
import ./pairs { PairGuide }
import ./proofs/descents
import ./proofs/paths { is_plain, widened }
import ./sections { Sections }
import ./tables { Found }
import ./walks { Walk }

// The blocks that lookups return, each once, in address order with IPv4 first.
pub type AllBlocks { walk: Walk<PairGuide> }
  claim every visitor: Addr {
    @walk.guide.left_record(visitor) == @walk.guide.right_record(visitor)
  }

pub spec fn AllBlocks.record_of(self, visitor: Addr) -> [u8]? { @walk.guide.left_record(visitor) }

// Whether the address is in a block that hasn't been listed yet.
pub spec fn AllBlocks.is_to_come(self, visitor: Addr) -> Bool { @walk.is_to_come(visitor) }

pub fn start(stored: Sections) -> AllBlocks {
  from stored
  proved require checks.is_valid(stored)
  claim every visitor: Addr {
    result.record_of(visitor) == descents.record_of(stored, visitor) and result.is_to_come(visitor)
  }

  // The table is walked beside itself, and with no matches, nothing is skipped.
  AllBlocks { walk: Walk.new(PairGuide.new(stored, stored, matches: [])) }
}

pub AllBlocks is Iterator {
  fn next(edit self) -> Found? {
    claim never panics
    claim terminates
    claim every visitor: Addr { @record_of(visitor) == (old self).record_of(visitor) }

    // The block's addresses were all still to come, and just they no longer are.
    claim every visitor: Addr {
      is_listed = result is some(found) and found.block.contains(visitor)
      Int((old self).is_to_come(visitor)) == Int(is_listed) + Int(@is_to_come(visitor))
    }

    claim if result is none {
      every visitor: Addr { not @is_to_come(visitor) }
    }

    // The block is uniform, and the next wider one isn't.
    claim if result is some(found) {
      is_plain(found.block) and found.block.contains(found.block.first)
    }

    claim if result is some(found) {
      every visitor: Addr {
        if found.block.contains(visitor) { @record_of(visitor) == found.record }
      }
    }

    claim if result is some(found) and widened(found.block) is some(wider) {
      any other: Addr { wider.contains(other) and @record_of(other) != found.record }
    }

    visit = try @walk.next()
    found = @walk.guide.answers(visit)
    Found { record: found.left, block: found.block }
  }
}
