// Lists the blocks whose answers differ between two tables.

import addr { Addr, Net }
import ./checks
import ./node_index { NodeIndex }
import ./pairs { PairGuide }
import ./proofs/descents { leaf_of, record_at, record_of }
import ./proofs/paths { is_plain, widened }
import ./sections { Sections }
import ./trees { Link, Node }
import ./walks { Walk }

// All of the block's addresses had the old record and now have the new one. The two differ, and
// either may be none. Each is a slice of its table's bytes.
pub data Change { block: Net, old_record: [u8]?, new_record: [u8]? }

// The changes from one table to another, in address order with IPv4 first.
pub type Changes { walk: Walk<PairGuide> }

pub spec fn Changes.old_record(self, visitor: Addr) -> [u8]? { @walk.guide.left_record(visitor) }

pub spec fn Changes.new_record(self, visitor: Addr) -> [u8]? { @walk.guide.right_record(visitor) }

// Whether the address is in a change that hasn't been listed yet.
pub spec fn Changes.is_to_come(self, visitor: Addr) -> Bool { @walk.is_to_come(visitor) }

pub fn start(before: Sections, after: Sections) -> Changes {
  from before, after
  proved require checks.is_valid(before) and checks.is_valid(after)
  claim every visitor: Addr {
    result.old_record(visitor) == record_of(before, visitor)
      and result.new_record(visitor) == record_of(after, visitor)
      and result.is_to_come(visitor) == (record_of(before, visitor) != record_of(after, visitor))
  }

  var matches = match_leaves(before, after)
  spec leaves = matches
  match_nodes(before, after, edit matches)
  prove every visitor: Addr {
    pairs.is_skipped(before, after, matches, visitor)
      == (record_of(before, visitor) == record_of(after, visitor))
  } by {
    descents.reaches_a_leaf(before, visitor)
    just_equal_leaves_match(
      before,
      after,
      leaf_of(before, visitor),
      leaves[leaf_of(before, visitor)],
      leaf_of(after, visitor),
    )
  }

  Changes { walk: Walk.new(PairGuide.new(before, after, matches)) }
}

// Returns the new table's leaf for each of the old one's, if it has one with the same answer.
fn match_leaves(before: Sections, after: Sections) -> List<Link?> {
  proved require checks.has_sound_records(before) and checks.has_sound_records(after)
  claim result.size == before.record_count + 1
  claim every leaf, found in result { is_right_match(before, after, leaf, found) }

  var leaves = Map<List<u8>, Link>()
  for i in 0..after.record_count {
    invariant every record, leaf in leaves { 1 <= leaf <= i and record_at(after, leaf) == record }
    invariant every leaf in 1..=i {
      checks.is_in_place(after, leaf) and leaves.has(after.record(leaf))
    }

    leaves[after.record(i + 1)] = i + 1
  }

  var matches: List<Link?> = [trees.no_record]
  for i in 0..before.record_count {
    invariant matches.size == i + 1

    matches.push(leaves.get(before.record(i + 1)))
  }

  matches
}

// Does the same for the nodes. A table stores no subtree twice, so this finds all that are equal,
// however they're numbered. Any block that the walk then enters has a change, which keeps it from
// searching a shared subtree's countless blocks in vain.
fn match_nodes(before: Sections, after: Sections, edit matches: List<Link?>) {
  proved require checks.has_sound_tree(before) and matches.size == before.record_count + 1
  proved require pairs.are_closed(before, after, matches)
  claim (old matches).is_prefix_of(matches) and pairs.are_closed(before, after, matches)

  var index = NodeIndex.new()
  for i in 0..after.node_count {
    invariant every node, link in index.scattered {
      descents.is_node(after, link) and after.node(link) == node
    }

    link = after.record_count + i + 1
    index.add(after.node(link), link)
  }

  // Children come before their parents, so one pass is enough.
  matches.reserve(before.node_count)
  for i in 0..before.node_count {
    invariant matches.size == before.record_count + 1 + i and (old matches).is_prefix_of(matches)

    node = before.node(before.record_count + i + 1)
    matches.push(find_node(after, index, matches[node[0]], matches[node[1]]))
  }
}

inline fn find_node(stored: Sections, index: NodeIndex, first: Link?, second: Link?) -> Link? {
  index.find([try first, try second], stored.last_link(), link => {
    if stored.is_leaf(link) { none } else { stored.node(link) }
  })
}

pub Changes is Iterator {
  fn next(edit self) -> Change? {
    claim never panics
    claim terminates
    claim every visitor: Addr {
      @old_record(visitor) == (old self).old_record(visitor)
        and @new_record(visitor) == (old self).new_record(visitor)
    }

    // The block's addresses were all still to come, and just they no longer are.
    claim every visitor: Addr {
      is_listed = result is some(change) and change.block.contains(visitor)
      Int((old self).is_to_come(visitor)) == Int(is_listed) + Int(@is_to_come(visitor))
    }

    claim if result is none {
      every visitor: Addr { not @is_to_come(visitor) }
    }

    // The block is uniform, and the next wider one isn't.
    claim if result is some(change) {
      is_plain(change.block) and change.block.contains(change.block.first)
    }

    claim if result is some(change) {
      every visitor: Addr {
        if change.block.contains(visitor) {
          @old_record(visitor) == change.old_record and @new_record(visitor) == change.new_record
        }
      }
    }

    claim if result is some(change) and widened(change.block) is some(wider) {
      any other: Addr {
        wider.contains(other)
          and (@old_record(other) != change.old_record or @new_record(other) != change.new_record)
      }
    }

    visit = try @walk.next()
    found = @walk.guide.answers(visit)
    Change { block: found.block, old_record: found.left, new_record: found.right }
  }
}

// Whether this is a leaf of the new table with the old leaf's answer, or none if it has no such
// leaf.
spec fn is_right_match(before: Sections, after: Sections, leaf: Int, found: Link?) -> Bool {
  if leaf < 0 or leaf > before.record_count { return false }
  answer = record_at(before, Link(leaf))
  if found is some(other) {
    return other <= after.record_count and record_at(after, other) == answer
  }

  answer is not none and every other in 1..=after.record_count { record_at(after, other) != answer }
}

proof fn just_equal_leaves_match(
  before: Sections,
  after: Sections,
  leaf: Link,
  found: Link?,
  other: Link,
) {
  require checks.is_valid(after),
    is_right_match(before, after, leaf, found),
    other <= after.record_count
  claim (found == other) == (record_at(before, leaf) == record_at(after, other))

  if found is some(link) and link != other {
    descents.records_differ(after, min(link, other), max(link, other))
  }
}
