// Lets a caller's rule choose the record for each prefix that was given different ones.

part of builders

// The different records of each prefix that has more than one, in the order of the entries.
type Disputes = Map<Prefix, Set<Link>>

// Gives all the entries of each disputed prefix the record that the rule returns for it.
fn settle(edit sorted: [Entry], edit records: Records, rule: fn([[u8]]) -> List<u8>)
    fails TooLarge {
  var rulings = Map<Prefix, Link>()
  for prefix, links in find_disputes(sorted) {
    // A twin in the mapped range has its original's ruling, since a rule that was asked again might
    // answer differently.
    if rulings.has(prefix) { continue }

    record = rule(sorted_records(records, links))
    link = Link.of(find_or_add(edit records, record) + 1) else fail TooLarge {}
    rulings[prefix] = link
    if prefix.mapped_twin() is some(twin) { rulings[twin] = link }
  }

  for edit entry in sorted {
    if rulings.get(entry.prefix) is some(link) { entry.record = link }
  }
}

// Each record of a disputed prefix is next to a different one somewhere among its entries.
fn find_disputes(sorted: [Entry]) -> Disputes {
  var disputes: Disputes = Map()
  for i in 1..sorted.size {
    if clash(sorted[i - 1], sorted[i]) {
      edit links = disputes.get_or_insert(sorted[i].prefix, Set())
      links.add(sorted[i - 1].record)
      links.add(sorted[i].record)
    }
  }

  disputes
}

// Links are numbered as records are added, so their order mustn't reach the rule.
fn sorted_records(records: Records, links: Set<Link>) -> List<[u8]> {
  from records

  var named = List<[u8]>()
  for link in links { named.push(records.key_at(link - 1)) }
  named.sort()
  named
}
