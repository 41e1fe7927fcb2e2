// Why a built table gives each address the record of the longest prefix that was added.

part of builders

// Whether the builder's entries for a family say just what it was given.
spec fn is_faithful(given: [Given], records: Records, entries: [Entry], family: Family) -> Bool {
  opaque

  (every each in given {
    paths.is_proper(each.prefix)
      and (family_for(each.prefix) != family
        or any entry in entries { stands_for(records, entry, each) })
  })
    and every entry in entries {
      any each in given {
        family_for(each.prefix) == family
          and (stands_for(records, entry, each) or is_twin_of(records, entry, each))
      }
    }
}

spec fn stands_for(records: Records, entry: Entry, given: Given) -> Bool {
  entry.prefix == prefix_for(given.prefix) and record_named(records, entry.record) == given.record
}

spec fn is_twin_of(records: Records, entry: Entry, given: Given) -> Bool {
  entry.prefix == twin_for(given.prefix) and record_named(records, entry.record) == given.record
}

spec fn twin_for(net: Net) -> Prefix? {
  opaque

  prefix_for(net).mapped_twin()
}

proof fn stays_faithful(
  given: [Given],
  before: Records,
  after: Records,
  entries: [Entry],
  family: Family,
) {
  require is_faithful(given, before, entries, family), keeps_names(before, after)
  claim is_faithful(given, after, entries, family)
}

proof fn adding_is_faithful(
  given: [Given],
  added: Given,
  records: Records,
  entries: [Entry],
  more: [Entry],
  link: Link,
  family: Family,
) {
  require is_faithful(given, records, entries, family), paths.is_proper(added.prefix)
  require record_named(records, link) == added.record
  require more
    == if family_for(added.prefix) != family {
      entries
    } else if twin_for(added.prefix) is some(twin) {
      entries + [
        Entry { prefix: prefix_for(added.prefix), record: link },
        Entry { prefix: twin, record: link },
      ]
    } else {
      entries + [Entry { prefix: prefix_for(added.prefix), record: link }]
    }

  claim is_faithful(given + [added], records, more, family)
}

spec fn last_match_for(entries: [List<Entry>; 2], visitor: Addr) -> Link {
  trees.last_match(entries[Int(tree_of(visitor))], trees.no_record, path_of(visitor))
}

// Whether the leaf is the record of an entry that covers the path, and no longer one does.
spec fn is_best(entries: [Entry], path: Prefix, leaf: Link) -> Bool {
  opaque

  if leaf == trees.no_record {
    return every entry in entries { not covers(entry.prefix, path) }
  }

  any entry in entries {
    entry.record == leaf
      and covers(entry.prefix, path)
      and none_is_longer(entries, path, entry.prefix.length)
  }
}

spec fn none_is_longer(entries: [Entry], path: Prefix, length: Int) -> Bool {
  every other in entries {
    other.prefix.length <= length or not covers(other.prefix, path)
  }
}

proof fn last_match_is_best(entries: [Entry], record_count: Int, path: Prefix) {
  require trees.is_in_order(entries), are_foldable(entries, record_count)
  claim is_best(entries, path, trees.last_match(entries, trees.no_record, path))
  decreases entries.size

  if entries.last() is some(last) {
    if covers(last.prefix, path) {
      prove every i in 0..entries.size - 1 {
        entries[i].prefix.length <= last.prefix.length or not covers(entries[i].prefix, path)
      } by {
        if entries[i].prefix.length > last.prefix.length and covers(entries[i].prefix, path) {
          trees.wider_comes_first(entries[i].prefix, last.prefix)
        }
      }
    } else {
      last_match_is_best(entries[..entries.size - 1], record_count, path)
    }
  }
}

proof fn twins_are_apart(a: Net, b: Net) {
  require paths.is_proper(a), paths.is_proper(b), family_for(a) == family_for(b)
  claim if twin_for(a) is some(twin) {
    paths.is_mapped(family_for(a), twin)
      and twin != prefix_for(b)
      and (twin != twin_for(b) or prefix_for(a) == prefix_for(b))
  }

  paths.network_is_a_block(a)
  paths.network_is_a_block(b)
  paths.twins_differ(prefix_for(a), prefix_for(b))
  if twin_for(a) is some(twin) { paths.twin_is_mapped(family_for(a), prefix_for(a), twin) }
}

proof fn best_is_longest_match(
  given: [Given],
  records: Records,
  entries: [Entry],
  visitor: Addr,
  leaf: Link,
) {
  require is_faithful(given, records, entries, tree_of(visitor)),
    is_best(entries, path_of(visitor), leaf)
  claim is_longest_match(given, visitor, record_named(records, leaf))

  covering_is_containing(given, visitor)
}

// An address's path is covered by the prefixes that contain it, and by no twin.
proof fn covering_is_containing(given: [Given], visitor: Addr) {
  spec family = tree_of(visitor)
  spec path = path_of(visitor)

  require every each in given { paths.is_proper(each.prefix) }

  claim every each in given {
    each.prefix.contains(visitor)
        == (family_for(each.prefix) == family and covers(prefix_for(each.prefix), path))
      and prefix_for(each.prefix).length
        == family_for(each.prefix).address_bits - host_bits(each.prefix)
  } by {
    paths.network_is_a_block(each.prefix)
  }

  claim every each in given {
    if family_for(each.prefix) == family and twin_for(each.prefix) is some(twin) {
      not covers(twin, path)
    }
  } by {
    twins_are_apart(each.prefix, each.prefix)
    if twin_for(each.prefix) is some(mapped) {
      paths.mapped_block_is_empty(family, mapped, visitor)
    }
  }
}

spec fn entries_conflict(entries: [Entry]) -> Bool {
  any a in entries {
    any b in entries { a.prefix == b.prefix and a.record != b.record }
  }
}

proof fn conflicts_are_the_same(
  given: [Given],
  records: Records,
  entries: [Entry],
  family: Family,
) {
  require is_faithful(given, records, entries, family)
  claim entries_conflict(entries) == any a in given {
    any b in given { family_for(a.prefix) == family and disagree(a, b) }
  }

  prove every a in given {
    every b in given {
      if family_for(a.prefix) == family
          and family_for(b.prefix) == family
          and twin_for(a.prefix) is some(twin) {
        twin != prefix_for(b.prefix)
          and (twin != twin_for(b.prefix) or prefix_for(a.prefix) == prefix_for(b.prefix))
      }
    }
  } by {
    twins_are_apart(a.prefix, b.prefix)
  }
}

spec fn are_foldable(entries: [Entry], record_count: Int) -> Bool {
  every entry in entries {
    paths.is_trimmed(entry.prefix) and 1 <= entry.record <= record_count
  }
}
