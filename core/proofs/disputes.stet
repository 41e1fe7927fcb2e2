// Why a table that was built with a rule gives each address its longest prefix's settled record.

part of builders

spec fn has_entry(entries: [Entry], prefix: Prefix, link: Link) -> Bool {
  any entry in entries { entry.prefix == prefix and entry.record == link }
}

// Whether the prefix has entries with different records.
spec fn is_disputed(entries: [Entry], prefix: Prefix) -> Bool {
  any a in entries {
    any b in entries {
      a.prefix == prefix and b.prefix == prefix and a.record != b.record
    }
  }
}

// Whether these are true disputes, and include all those among the first few entries.
spec fn lists_disputes(entries: [Entry], count: Int, disputes: Disputes) -> Bool {
  (every prefix, links in disputes {
    is_disputed(entries, prefix) and every link in links { has_entry(entries, prefix, link) }
  })
    and every j in 0..min(count, entries.size) {
      every i in 0..j {
        if entries[i].prefix == entries[j].prefix and entries[i].record != entries[j].record {
          disputes.get(entries[j].prefix) is some(links)
            and links.has(entries[i].record)
            and links.has(entries[j].record)
        }
      }
    }
}

// Whether these are just the records of the prefix's entries, each once and sorted.
spec fn are_records_at(entries: [Entry], records: Records, prefix: Prefix, handed: [[u8]]) -> Bool {
  opaque

  is_ascending(handed)
    and (every record in handed {
      any entry in entries {
        entry.prefix == prefix and record_named(records, entry.record) == record
      }
    })
    and every entry in entries {
      if entry.prefix == prefix {
        any record in handed { record_named(records, entry.record) == record }
      }
    }
}

spec fn names_just(records: Records, links: Set<Link>, named: [[u8]]) -> Bool {
  (every record in named {
    any link in links { record_named(records, link) == record }
  })
    and every link in links {
      any record in named { record_named(records, link) == record }
    }
}

spec fn is_ruling(
  entries: [Entry],
  records: Records,
  prefix: Prefix,
  record: [u8],
  rule: fn([[u8]]) -> List<u8>,
) -> Bool {
  opaque

  any handed: [[u8]] {
    are_records_at(entries, records, prefix, handed) and gives(rule, handed, record)
  }
}

// Whether the entries of disputed prefixes got their rulings, and nothing else changed. It leaves
// out the records of twins, since no lookup reaches them.
spec fn are_settled(
  entries: [Entry],
  records: Records,
  settled: [Entry],
  more_records: Records,
  rule: fn([[u8]]) -> List<u8>,
) -> Bool {
  settled.size == entries.size and every i, entry in entries {
    settled[i].prefix == entry.prefix
      and (paths.is_mapped(:v6, entry.prefix)
        or if is_disputed(entries, entry.prefix) {
          record_named(more_records, settled[i].record) is some(record)
            and is_ruling(entries, records, entry.prefix, record, rule)
        } else {
          settled[i].record == entry.record
        })
  }
}

proof fn disputes_are_listed(entries: [Entry], disputes: Disputes, prefix: Prefix) {
  require lists_disputes(entries, entries.size, disputes)
  claim every entry in entries {
    if entry.prefix == prefix and is_disputed(entries, prefix) {
      disputes.get(prefix) is some(links) and links.has(entry.record)
    }
  }
}

proof fn hands_over_all(
  entries: [Entry],
  records: Records,
  more_records: Records,
  disputes: Disputes,
  prefix: Prefix,
  links: Set<Link>,
  handed: [[u8]],
) {
  require are_foldable(entries, records.size()), keeps_names(records, more_records)
  require lists_disputes(entries, entries.size, disputes),
    identical(disputes.get(prefix), some(links))
  require is_ascending(handed), names_just(more_records, links, handed)
  claim are_records_at(entries, records, prefix, handed)

  disputes_are_listed(entries, disputes, prefix)
}

proof fn twin_is_out_of_reach(prefix: Prefix, twin: Prefix) {
  require prefix.mapped_twin() == twin
  claim paths.is_mapped(:v6, twin)
}

// A prefix that was given has no twins among its entries, so they say just what it was given.
proof fn entries_are_given(given: [Given], records: Records, entries: [Entry], one: Given) {
  spec prefix = prefix_for(one.prefix)

  require is_faithful(given, records, entries, family_for(one.prefix)), given.has(one)

  claim not paths.is_mapped(:v6, prefix)
  claim every entry in entries {
    if entry.prefix == prefix {
      any each in given {
        is_same_block(each.prefix, one.prefix)
          and record_named(records, entry.record) == each.record
      }
    }
  }

  claim every each in given {
    if is_same_block(each.prefix, one.prefix) {
      any entry in entries {
        entry.prefix == prefix and record_named(records, entry.record) == each.record
      }
    }
  }

  paths.network_is_a_block(one.prefix)
  prove every each in given {
    if family_for(each.prefix) == family_for(one.prefix) { twin_for(each.prefix) != prefix }
  } by {
    twins_are_apart(each.prefix, one.prefix)
  }
}

proof fn entry_is_settled(
  given: [Given],
  entries: [Entry],
  records: Records,
  settled: [Entry],
  more_records: Records,
  at: Int,
  one: Given,
  rule: fn([[u8]]) -> List<u8>,
) {
  require is_faithful(given, records, entries, family_for(one.prefix)), given.has(one)
  require keeps_names(records, more_records)
  require are_settled(entries, records, settled, more_records, rule)
  require 0 <= at < entries.size, stands_for(records, entries[at], one)
  claim record_named(more_records, settled[at].record) is some(record)
    and is_settled_as(given, one, record, rule)

  entries_are_given(given, records, entries, one)
  disputes_are_the_same(given, records, entries, one)
  prefix = prefix_for(one.prefix)
  if is_disputed(entries, prefix)
      and record_named(more_records, settled[at].record) is some(record) {
    ruling_is_settled(given, records, entries, one, record, rule)
  }
}

proof fn disputes_are_the_same(given: [Given], records: Records, entries: [Entry], one: Given) {
  require is_faithful(given, records, entries, family_for(one.prefix)), given.has(one)
  claim is_disputed(entries, prefix_for(one.prefix)) == any other in given { disagree(one, other) }

  entries_are_given(given, records, entries, one)
  record_store.names_differ(records)
}

proof fn ruling_is_settled(
  given: [Given],
  records: Records,
  entries: [Entry],
  one: Given,
  record: [u8],
  rule: fn([[u8]]) -> List<u8>,
) {
  require is_faithful(given, records, entries, family_for(one.prefix)), given.has(one)
  require is_ruling(entries, records, prefix_for(one.prefix), record, rule)
  claim any handed: [[u8]] {
    are_records_of(given, one.prefix, handed) and gives(rule, handed, record)
  }

  entries_are_given(given, records, entries, one)
  prove every handed: [[u8]] {
    if are_records_at(entries, records, prefix_for(one.prefix), handed) {
      are_records_of(given, one.prefix, handed)
    }
  }
}

proof fn last_match_is_settled(
  given: [Given],
  entries: [Entry],
  records: Records,
  settled: [Entry],
  more_records: Records,
  visitor: Addr,
  rule: fn([[u8]]) -> List<u8>,
) {
  spec leaf = trees.last_match(settled, trees.no_record, path_of(visitor))

  require is_faithful(given, records, entries, tree_of(visitor)), keeps_names(records, more_records)
  require trees.is_in_order(settled), are_foldable(settled, more_records.size())
  require are_settled(entries, records, settled, more_records, rule)

  claim leaf <= more_records.size()
  claim is_settled_match(given, visitor, record_named(more_records, leaf), rule)

  path = path_of(visitor)
  last_match_is_best(settled, more_records.size(), path)
  covering_is_containing(given, visitor)
  prove every each in given {
    if each.prefix.contains(visitor) {
      covers(prefix_for(each.prefix), path)
        and any entry in settled { entry.prefix == prefix_for(each.prefix) }
    }
  }

  prove every at, entry in settled {
    if covers(entry.prefix, path) and none_is_longer(settled, path, entry.prefix.length) {
      is_settled_match(given, visitor, record_named(more_records, entry.record), rule)
    }
  } by {
    if given.first_where(
      each => family_for(each.prefix) == tree_of(visitor) and stands_for(records, entries[at], each)
    ) is some(one) {
      entry_is_settled(given, entries, records, settled, more_records, at, one, rule)
      prove one.prefix.contains(visitor) and is_narrowest(given, visitor, one.prefix)
    }
  }
}
