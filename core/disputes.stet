// Lets a caller's rule choose the record for each prefix that was given different ones.

part of builders

// The different records of each prefix that has more than one, in the order of the entries.
type Disputes = Map<Prefix, Set<Link>>

// Gives all the entries of each disputed prefix the record that the rule returns for it.
fn settle(edit sorted: [Entry], edit records: Records, rule: fn([[u8]]) -> List<u8>)
    fails TooLarge {
  proved require trees.is_in_order(sorted) and are_foldable(sorted, records.size())
  claim keeps_names(old records, records)
  claim (old records).size() <= records.size() <= (old records).size() + sorted.size
  claim succeeds or records.size() >= 1 << 32
  claim if succeeds {
    trees.is_in_order(sorted) and are_foldable(sorted, records.size())
  }

  claim if succeeds { are_settled(old sorted, old records, sorted, records, rule) }
  claim if not entries_conflict(old sorted) {
    succeeds and identical(sorted, old sorted) and identical(records, old records)
  }

  disputes = find_disputes(sorted)
  var rulings = Map<Prefix, Link>()
  for prefix, links in disputes {
    invariant keeps_names(old records, records)
    invariant entries_conflict(sorted) or (identical(records, old records) and rulings.is_empty())
    invariant (old records).size()
      <= records.size()
      <= (old records).size() + disputes.size - _rest.size()
    invariant every done, _ in disputes { _rest.has(done) or rulings.has(done) }
    invariant every _, link in rulings { 1 <= link <= records.size() }
    invariant every ruled, link in rulings {
      paths.is_mapped(:v6, ruled)
        or (is_disputed(sorted, ruled)
          and record_named(records, link) is some(record)
          and is_ruling(sorted, old records, ruled, record, rule))
    }

    // A twin in the mapped range has its original's ruling, since a rule that was asked again might
    // answer differently.
    if rulings.has(prefix) { continue }

    handed = sorted_records(records, links)
    proof hands_over_all(sorted, old records, records, disputes, prefix, links, handed)
    record = rule(handed)
    prove is_ruling(sorted, old records, prefix, record, rule)
    link = records.link_for(record)
    rulings[prefix] = link
    if prefix.mapped_twin() is some(twin) {
      proof twin_is_out_of_reach(prefix, twin)
      rulings[twin] = link
    }
  }

  prove every entry in sorted {
    if is_disputed(sorted, entry.prefix) { rulings.has(entry.prefix) }
  } by {
    disputes_are_listed(sorted, disputes, entry.prefix)
  }

  apply(edit sorted, rulings)
}

fn apply(edit entries: [Entry], rulings: Map<Prefix, Link>) {
  claim every i, entry in old entries {
    entries[i].prefix == entry.prefix
      and entries[i].record == (rulings.get(entry.prefix) else entry.record)
  }

  for edit entry in entries {
    if rulings.get(entry.prefix) is some(link) { entry.record = link }
  }
}

// Each record of a disputed prefix is next to a different one somewhere among its entries.
fn find_disputes(sorted: [Entry]) -> Disputes {
  proved require trees.is_in_order(sorted)
  claim result.size <= sorted.size and lists_disputes(sorted, sorted.size, result)

  var disputes: Disputes = Map()
  for i in 1..sorted.size {
    invariant disputes.size < i and lists_disputes(sorted, i, disputes)

    if clash(sorted[i - 1], sorted[i]) {
      edit links = disputes.get_or_insert(sorted[i].prefix, Set())
      links.add(sorted[i - 1].record)
      links.add(sorted[i].record)
    }
  }

  disputes
}

// Links are numbered as records are added, so their order mustn't reach the rule.
fn sorted_records(records: Records, links: Set<Link>) -> List<[u8]> {
  from records
  proved require every link in links { 1 <= link <= records.size() }
  claim is_ascending(result) and names_just(records, links, result)

  var named = List<[u8]>()
  for link in links {
    invariant every record in named {
      any done in links {
        not _rest.has(done) and record_named(records, done) == record
      }
    }

    invariant every done in links {
      _rest.has(done) or any record in named { record_named(records, done) == record }
    }

    invariant every j in 0..named.size {
      every i in 0..j { named[i] != named[j] }
    }

    proof record_store.names_differ(records)
    named.push(records.record(link))
  }

  named.sort()
  named
}
