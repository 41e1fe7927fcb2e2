// Lists every block of a table, with its record or with none.

import ./pairs { Walk }
import ./sections { Sections }
import ./tables { Found }

// The blocks that lookups return, each once, in address order with IPv4 first.
pub type AllBlocks { walk: Walk }

pub fn start(stored: Sections) -> AllBlocks {
  from stored

  // The table is walked beside itself, and with no matches, nothing is skipped.
  AllBlocks { walk: Walk.new(stored, stored, matches: []) }
}

pub AllBlocks is Iterator {
  fn next(edit self) -> Found? {
    found = try @walk.next()
    Found { record: found.left, block: found.block }
  }
}
