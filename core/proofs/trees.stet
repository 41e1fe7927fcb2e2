// Why folding sorted entries gives each path the record of its longest prefix.

part of trees

pub spec fn is_in_order(entries: [Entry]) -> Bool {
  every j in 0..entries.size {
    every i in 0..j { may_precede(entries[i].prefix, entries[j].prefix) }
  }
}

pub spec fn may_precede(a: Prefix, b: Prefix) -> Bool {
  a.high < b.high
    or (a.high == b.high and (a.low < b.low or (a.low == b.low and a.length <= b.length)))
}

// The record of the last entry that covers the path. If they're in order, that's the longest.
pub spec fn last_match(entries: [Entry], inherited: Link, path: Prefix) -> Link {
  last = entries.last() else return inherited
  if covers(last.prefix, path) {
    last.record
  } else {
    last_match(entries[..entries.size - 1], inherited, path)
  }
}

// Whether the entries are in order, and all inside one block at this depth.
spec fn is_one_block(entries: [Entry], depth: Int) -> Bool {
  opaque

  is_in_order(entries) and every entry in entries {
    is_trimmed(entry.prefix)
      and entry.prefix.length >= depth
      and agree(entry.prefix, entries[0].prefix, depth)
  }
}

spec fn is_on_the_way(entries: [Entry], path: Prefix, depth: Int) -> Bool {
  every entry in entries { agree(entry.prefix, path, depth) }
}

// Whether the link, at this depth, gives each path into the entries' block its last match.
spec fn is_folded(
  record_count: Int,
  nodes: [Node],
  link: Link,
  entries: [Entry],
  depth: Int,
  inherited: Link,
) -> Bool {
  opaque

  every path: Prefix {
    if is_on_the_way(entries, path, depth) {
      follow(record_count, nodes, link, path, depth) == last_match(entries, inherited, path)
    }
  }
}

// Whether the first few entries are for the whole block, and pass this record down to the rest.
spec fn hands_down(
  entries: [Entry],
  count: Int,
  depth: Int,
  inherited: Link,
  record: Link,
) -> Bool {
  0 <= count <= entries.size
    and (every i in 0..count { entries[i].prefix.length == depth })
    and record == if count == 0 { inherited } else { entries[count - 1].record }
}

spec fn splits_at(entries: [Entry], middle: Int, depth: Int) -> Bool {
  0 <= middle <= entries.size and every i, entry in entries {
    entry.prefix.length > depth and bit_of(entry.prefix, depth) == Int(i >= middle)
  }
}

pub proof fn wider_comes_first(a: Prefix, b: Prefix) {
  require may_precede(a, b), is_trimmed(b), covers(b, a)
  claim a.length <= b.length

  paths.agree_as_words(b, a, b.length)
  ip_begun_so(b.high, b.low, b.length)
  prove a.high & ip_mask(b.length) <= a.high and a.low & ip_mask(Int(b.length) - 64) <= a.low
}

proof fn halves_are_in_order(a: Prefix, b: Prefix, depth: Int) {
  require 0 <= depth < 128, may_precede(a, b), agree(a, b, depth)
  claim a.bit(depth) <= b.bit(depth)

  paths.agree_as_words(a, b, depth)
  prove if a.high & ip_mask(depth) == b.high & ip_mask(depth)
      and a.low & ip_mask(depth - 64) == b.low & ip_mask(depth - 64)
      and may_precede(a, b) {
    a.bit(depth) <= b.bit(depth)
  } by bits
}

proof fn rest_is_partitioned(entries: [Entry], count: Int, depth: Int) {
  require is_one_block(entries, depth),
    0 <= depth,
    0 <= count < entries.size,
    entries[count].prefix.length != depth
  claim depth < 128 and is_one_block(entries[count..], depth)
  claim every entry in entries[count..] { entry.prefix.length > depth }
  claim every j in count..entries.size {
    every i in count..j { entries[i].prefix.bit(depth) <= entries[j].prefix.bit(depth) }
  }

  prove every j in count + 1..entries.size { entries[j].prefix.length > depth } by {
    if entries[j].prefix.length == depth {
      wider_comes_first(entries[count].prefix, entries[j].prefix)
    }
  }

  prove every j in count..entries.size {
    every i in count..j { entries[i].prefix.bit(depth) <= entries[j].prefix.bit(depth) }
  } by {
    halves_are_in_order(entries[i].prefix, entries[j].prefix, depth)
  }
}

proof fn halves_are_blocks(entries: [Entry], middle: Int, depth: Int) {
  require is_one_block(entries, depth), splits_at(entries, middle, depth)
  claim is_one_block(entries[..middle], depth + 1) and is_one_block(entries[middle..], depth + 1)
}

proof fn matches_in_turn(entries: [Entry], cut: Int, inherited: Link, path: Prefix) {
  require 0 <= cut <= entries.size
  claim last_match(entries, inherited, path)
    == last_match(entries[cut..], last_match(entries[..cut], inherited, path), path)
  decreases entries.size

  if cut < entries.size {
    matches_in_turn(entries[..entries.size - 1], cut, inherited, path)
  }
}

proof fn only_one_half_matches(
  entries: [Entry],
  middle: Int,
  depth: Int,
  record: Link,
  path: Prefix,
) {
  require 0 <= depth, splits_at(entries, middle, depth), is_on_the_way(entries, path, depth)

  spec half = if bit_of(path, depth) == 0 { entries[..middle] } else { entries[middle..] }
  claim is_on_the_way(half, path, depth + 1)
  claim last_match(entries, record, path) == last_match(half, record, path)

  matches_in_turn(entries, middle, record, path)
}

proof fn handing_down_is_folding(
  record_count: Int,
  nodes: [Node],
  link: Link,
  entries: [Entry],
  count: Int,
  depth: Int,
  inherited: Link,
  record: Link,
) {
  require hands_down(entries, count, depth, inherited, record)
  require is_folded(record_count, nodes, link, entries[count..], depth, record)
  claim is_folded(record_count, nodes, link, entries, depth, inherited)
}

proof fn joining_is_folding(
  record_count: Int,
  nodes: [Node],
  link: Link,
  halves: Node,
  entries: [Entry],
  middle: Int,
  depth: Int,
  record: Link,
) {
  require 0 <= depth < 128,
    splits_at(entries, middle, depth),
    joins(record_count, nodes, link, halves)
  require is_folded(record_count, nodes, halves[0], entries[..middle], depth + 1, record)
  require is_folded(record_count, nodes, halves[1], entries[middle..], depth + 1, record)
  claim is_folded(record_count, nodes, link, entries, depth, record)

  prove every path: Prefix {
    if is_on_the_way(entries, path, depth) {
      follow(record_count, nodes, link, path, depth) == last_match(entries, record, path)
    }
  } by {
    only_one_half_matches(entries, middle, depth, record, path)
  }
}

pub proof fn later_nodes_dont_matter(
  record_count: Int,
  nodes: [Node],
  more: [Node],
  link: Link,
  path: Prefix,
  depth: Int,
) {
  require children_come_first(record_count, nodes),
    nodes.is_prefix_of(more),
    link <= record_count + nodes.size
  claim follow(record_count, more, link, path, depth)
    == follow(record_count, nodes, link, path, depth)
  decreases 128 - depth

  if depth < 128 and link > record_count {
    later_nodes_dont_matter(
      record_count,
      nodes,
      more,
      nodes[link - record_count - 1][bit_of(path, depth)],
      path,
      depth + 1,
    )
  }
}

proof fn stays_folded(
  record_count: Int,
  nodes: [Node],
  more: [Node],
  link: Link,
  entries: [Entry],
  depth: Int,
  inherited: Link,
) {
  require children_come_first(record_count, nodes),
    nodes.is_prefix_of(more),
    link <= record_count + nodes.size
  require is_folded(record_count, nodes, link, entries, depth, inherited)
  claim is_folded(record_count, more, link, entries, depth, inherited)

  prove every path: Prefix {
    follow(record_count, more, link, path, depth) == follow(record_count, nodes, link, path, depth)
  } by {
    later_nodes_dont_matter(record_count, nodes, more, link, path, depth)
  }
}
