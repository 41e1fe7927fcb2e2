// Collects prefixes and their records, and turns them into a table.

part disputes, proofs/builders, proofs/disputes

import addr { Addr, Net }
import ./compaction { leaf_for }
import ./prefixes { Family, Prefix }
import ./proofs/paths { covers, family_for, host_bits, path_of, prefix_for, tree_of }
import ./record_store { Records, keeps_names, record_named }
import ./tables { Table }
import ./trees { Entry, Link, TooLarge, Tree }

// Collects prefixes in any order. The table's bytes depend only on which record each address has.
pub type Builder {
  entries: [List<Entry>; 2],  // For each Family.
  records: Records,

  // All that has been added, for the claims to refer to.
  pub readonly given: ProofOnly<List<Given>>,
}
  claim are_foldable(@entries[0], @records.size()) and are_foldable(@entries[1], @records.size())
  claim is_faithful(@given, @records, @entries[0], :v4)
  claim is_faithful(@given, @records, @entries[1], :v6)
  claim @records.size() <= @given.size and @entries[0].size + @entries[1].size <= 2 * @given.size

pub spec data Given { prefix: Net, record: List<u8> }

// This prefix was added with different records. If there are several such, it's the lowest.
pub data Conflict { prefix: Net }

Conflict is Shown {
  fn text(self) -> Text { "{@prefix} was given more than one record" }
}

pub fn Builder.new() -> Builder {
  claim result.given == []

  Builder { entries: [[], []], records: Records.new(), given: proof_only([]) }
}

// Gives a record to each address of the prefix that no longer prefix contains. A record is any
// bytes or text, even empty.
pub fn Builder.add(edit self, prefix: Net, record: [u8]) fails TooLarge {
  spec added = Given { prefix, record }
  claim @given == if succeeds { old @given + [added] } else { old @given }
  claim succeeds or @given.size >= (1 << 32) - 1

  // The proofs rely on this. std makes no other networks, but its type doesn't say so.
  if Net.new(prefix.first, prefix.prefix_length) != prefix { panic("a malformed network") }

  link = @records.link_for(record)

  // A new record doesn't change what either family's entries mean.
  proof stays_faithful(@given, old @records, @records, @entries[0], :v4)
  proof stays_faithful(@given, old @records, @records, @entries[1], :v6)

  net = prefixes.unmapped(prefix)
  path = prefixes.of_net(net)
  proof paths.unmapping_is_right(prefix, net)
  proof paths.network_is_a_block(prefix)
  edit entries = @entries[Int(prefixes.family_of(net.first))]
  entries.push(Entry { prefix: path, record: link })

  // No lookup enters the mapped range of the IPv6 tree. Making it a copy of its sibling keeps it
  // from splitting the blocks around it.
  if path.mapped_twin() is some(twin) {
    proof paths.twin_is_mapped(family_for(prefix), path, twin)
    entries.push(Entry { prefix: twin, record: link })
  }

  proof adding_is_faithful(@given, added, @records, (old @entries)[0], @entries[0], link, :v4)
  proof adding_is_faithful(@given, added, @records, (old @entries)[1], @entries[1], link, :v6)
  @given = proof_only(@given + [added])
}

// Fails if a prefix has two different records, since choosing one would make the order matter.
pub fn Builder.build(take self) -> Table fails Conflict | TooLarge {
  claim if succeeds {
    every visitor: Addr {
      is_longest_match(old @given, visitor, result.record_of(visitor))
    }
  }

  claim if succeeds { not has_conflict(old @given) }
  claim if fails Conflict(_) { has_conflict(old @given) }

  // A prefix takes at most a record and 256 nodes, so this many always fit.
  claim if old @given.size <= 16_000_000 { succeeds == not has_conflict(old @given) }

  trees.sort(edit @entries[0])
  trees.sort(edit @entries[1])

  proof conflicts_are_the_same(@given, @records, @entries[0], :v4)
  proof conflicts_are_the_same(@given, @records, @entries[1], :v6)
  refuse_conflicts(@entries[0], :v4)
  refuse_conflicts(@entries[1], :v6)

  prove every visitor: Addr {
    is_longest_match(@given, visitor, record_named(@records, last_match_for(@entries, visitor)))
  } by {
    last_match_is_best(@entries[Int(tree_of(visitor))], @records.size(), path_of(visitor))
    best_is_longest_match(
      @given,
      @records,
      @entries[Int(tree_of(visitor))],
      visitor,
      last_match_for(@entries, visitor),
    )
  }

  fold_families(@records, replace(edit @entries, [[], []]))
}

// Builds as `build` does, but gives a prefix with different records the one that the rule returns.
// The rule is called once for each such prefix, in address order, and is handed those records, each
// once and sorted by their bytes.
pub fn Builder.build_with(take self, rule: fn([[u8]]) -> List<u8>) -> Table fails TooLarge {
  claim if succeeds {
    every visitor: Addr {
      is_settled_match(old @given, visitor, result.record_of(visitor), rule)
    }
  }

  claim if old @given.size <= 16_000_000 { succeeds }

  spec given = @given
  var entries = take @entries, records = take @records
  trees.sort(edit entries[0])
  trees.sort(edit entries[1])

  spec before = entries
  spec first_records = records
  settle(edit entries[0], edit records, rule)
  spec v4_records = records
  proof stays_faithful(given, first_records, v4_records, before[1], :v6)
  settle(edit entries[1], edit records, rule)

  prove every visitor: Addr {
    is_settled_match(given, visitor, record_named(records, last_match_for(entries, visitor)), rule)
  } by {
    if tree_of(visitor) == :v4 {
      last_match_is_settled(given, before[0], first_records, entries[0], v4_records, visitor, rule)
    } else {
      last_match_is_settled(given, before[1], v4_records, entries[1], records, visitor, rule)
    }
  }

  fold_families(records, entries)
}

// Makes the table for sorted entries in which no prefix has two different records.
fn fold_families(records: Records, take entries: [List<Entry>; 2]) -> Table fails TooLarge {
  proved require are_foldable(entries[0], records.size()) and trees.is_in_order(entries[0])
  proved require are_foldable(entries[1], records.size()) and trees.is_in_order(entries[1])
  claim if fails {
    records.size() + 128 * (old entries[0].size + old entries[1].size) >= (1 << 32) - 1
  }

  claim if succeeds {
    every visitor: Addr {
      result.record_of(visitor) == record_named(records, last_match_for(old entries, visitor))
    }
  }

  var tree = Tree.new(u32.of(records.size()) else fail TooLarge {})
  v4 = tree.fold(entries[0])
  spec v4_nodes = tree.nodes
  v6 = tree.fold(entries[1])

  prove every visitor: Addr {
    leaf_for(tree, [v4, v6], visitor) == last_match_for(entries, visitor)
  } by {
    trees.later_nodes_dont_matter(tree.record_count, v4_nodes, tree.nodes, v4, path_of(visitor), 0)
  }

  entries = [[], []]  // This frees their memory before the table takes its own.
  compaction.compact(records, tree, [v4, v6])
}

fn refuse_conflicts(sorted: [Entry], family: Family) fails Conflict {
  proved require trees.is_in_order(sorted)
  claim fails == entries_conflict(sorted)

  for i in 1..sorted.size {
    if clash(sorted[i - 1], sorted[i]) { fail Conflict { prefix: sorted[i].prefix.to_net(family) } }
  }
}

fn clash(a: Entry, b: Entry) -> Bool { a.prefix == b.prefix and a.record != b.record }

// Whether this is the record of a longest prefix that contains the address, or none if none does.
pub spec fn is_longest_match(given: [Given], visitor: Addr, answer: [u8]?) -> Bool {
  record = answer else return every each in given { not each.prefix.contains(visitor) }
  any each in given {
    each.record == record
      and each.prefix.contains(visitor)
      and is_narrowest(given, visitor, each.prefix)
  }
}

// Lengths are counted from the end, so that an IPv4 prefix and its IPv6 form are equally long.
spec fn is_narrowest(given: [Given], visitor: Addr, prefix: Net) -> Bool {
  every other in given {
    if other.prefix.contains(visitor) { host_bits(prefix) <= host_bits(other.prefix) }
  }
}

// The same, where a disputed prefix has the record that the rule returns for it.
pub spec fn is_settled_match(
  given: [Given],
  visitor: Addr,
  answer: [u8]?,
  rule: fn([[u8]]) -> List<u8>,
) -> Bool {
  record = answer else return every each in given { not each.prefix.contains(visitor) }
  any each in given {
    each.prefix.contains(visitor)
      and is_narrowest(given, visitor, each.prefix)
      and is_settled_as(given, each, record, rule)
  }
}

spec fn is_settled_as(
  given: [Given],
  each: Given,
  record: [u8],
  rule: fn([[u8]]) -> List<u8>,
) -> Bool {
  if every other in given { not disagree(each, other) } { return each.record == record }
  any handed: [[u8]] {
    are_records_of(given, each.prefix, handed) and gives(rule, handed, record)
  }
}

spec fn gives(rule: fn([[u8]]) -> List<u8>, handed: [[u8]], record: [u8]) -> Bool {
  opaque

  rule(handed) == record
}

// Whether these are just the records that the prefix was given, each once and sorted.
spec fn are_records_of(given: [Given], prefix: Net, handed: [[u8]]) -> Bool {
  opaque

  is_ascending(handed)
    and (every record in handed {
      any each in given { is_same_block(each.prefix, prefix) and each.record == record }
    })
    and every each in given {
      if is_same_block(each.prefix, prefix) {
        any record in handed { each.record == record }
      }
    }
}

spec fn is_ascending(records: [[u8]]) -> Bool {
  every i in 1..records.size { records[i - 1].less(records[i]) }
}

pub spec fn has_conflict(given: [Given]) -> Bool {
  any a in given {
    any b in given { disagree(a, b) }
  }
}

// Whether one block of addresses has two records.
spec fn disagree(a: Given, b: Given) -> Bool {
  is_same_block(a.prefix, b.prefix) and a.record != b.record
}

spec fn is_same_block(a: Net, b: Net) -> Bool {
  family_for(a) == family_for(b) and prefix_for(a) == prefix_for(b)
}
