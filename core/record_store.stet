// Numbers the records of a table that's being built or overlaid.

import ./trees { Link, TooLarge }

// Each different record, once. Its link is one more than its position, since 0 is no record.
pub type Records { known: Map<List<u8>, ()> }

pub fn Records.new() -> Records { Records { known: Map() } }

// Returns how many records there are, which is also the last one's link.
pub fn Records.size(self) -> Size { @known.size }

// Returns the record's link, and adds the record if it's new.
pub fn Records.link_for(edit self, record: [u8]) -> Link fails TooLarge {
  claim (old self).size() <= @size() and keeps_names(old self, self)
  claim if succeeds {
    1 <= result <= @size() and record_named(self, result) == record
  }

  Link.of(@known.position_or_insert(record, ()) + 1) else fail TooLarge {}
}

pub fn Records.record(self, link: Int) -> [u8] {
  claim record_named(self, link) == result

  @known.key_at(link - 1)
}

// The record that has this link, if any has.
pub spec fn record_named(records: Records, link: Int) -> [u8]? {
  opaque

  if 1 <= link <= records.size() { records.known.entry_list()[link - 1].key } else { none }
}

// Whether each record still has the link that it had.
pub spec fn keeps_names(before: Records, after: Records) -> Bool {
  every link: Link {
    record_named(before, link) is none or record_named(after, link) == record_named(before, link)
  }
}

pub proof fn names_differ(records: Records) {
  claim every a: Link {
    every b: Link {
      record_named(records, a) is none
        or record_named(records, a) != record_named(records, b)
        or a == b
    }
  }
}
