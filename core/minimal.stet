// Checks that a table stores nothing twice, and nothing that no address leads to.

import addr { Addr }
import ./checks { has_sound_tree }
import ./prefixes { Bit, Family, Prefix }
import ./proofs/descents { is_node, leads_to }
import ./proofs/paths
import ./sections { Damaged, Sections }
import ./trees { Link, Node }

pub fn check(stored: Sections) fails Damaged {
  proved require has_sound_tree(stored)
  claim never panics
  claim if succeeds { is_all_used(stored) and has_no_repeats(stored) }

  parents = count_parents(stored)
  check_all_used(stored, parents)
  check_no_repeats(stored, parents)
}

// Returns how many times nodes use each link, counting no higher than 2.
fn count_parents(stored: Sections) -> List<u8> {
  proved require has_sound_tree(stored)
  claim counts_parents(stored, result, stored.node_count)

  var parents = List.filled(Int(stored.last_link()) + 1, u8(0))
  for i in 0..stored.node_count {
    invariant counts_parents(stored, parents, i)
    invariant every done in 0..i { least_parents(stored, parents, done) > 0 }

    [first, second] = node_at(stored, i)
    parents[first] = min(parents[first], 1) + 1
    parents[second] = min(parents[second], 1) + 1
  }

  parents
}

// Parents come after their children, so following them always ends at a root.
fn check_all_used(stored: Sections, parents: [u8]) fails Damaged {
  proved require counts_parents(stored, parents, stored.node_count)
  claim if succeeds { is_all_used(stored) }

  for link in 1..parents.size {
    if parents[link] == 0 and link != stored.root(:v4) and link != stored.root(:v6) {
      fail if link <= stored.record_count { :bad_records } else { :bad_tree }
    }
  }
}

// Two identical subtrees would have to contain two nodes with the same links. Each of those links
// would have two parents, which rules out most nodes.
fn check_no_repeats(stored: Sections, parents: [u8]) fails Damaged {
  proved require has_sound_tree(stored) and counts_parents(stored, parents, stored.node_count)
  claim if succeeds { has_no_repeats(stored) }

  var suspects = List<Int>()
  for i in 0..stored.node_count {
    invariant every done in 0..i {
      if least_parents(stored, parents, done) > 1 {
        suspects.count_of(sort_key(node_at(stored, done))) > 0
      }
    }

    invariant every b in 0..i {
      every a in 0..b {
        if are_duplicates(stored, a, b) { suspects.count_of(sort_key(node_at(stored, b))) > 1 }
      }
    }

    node = node_at(stored, i)
    if min(parents[node[0]], parents[node[1]]) > 1 { suspects.push(sort_key(node)) }
  }

  if has_repeats(suspects) { fail :bad_tree }
}

fn has_repeats(take keys: List<Int>) -> Bool {
  claim result or every key: Int { (old keys).count_of(key) <= 1 }

  keys.sort_by_int(key => key)
  for i in 1..keys.size {
    invariant every key: Int {
      keys[..min(i, keys.size)].count_of(key) <= Int(keys.size > 0 and key <= keys[i - 1])
    }

    if keys[i - 1] == keys[i] { return true }
  }

  false
}

// Returns a different number for each node. Two links take all of an Int's 64 bits, including its
// sign, so the first is moved down by half of its range to keep the product from overflowing.
fn sort_key(node: Node) -> Int { (Int(node[0]) - (1 << 31)) * (1 << 32) + node[1] }

fn node_at(stored: Sections, index: Size) -> Node {
  proved require index < stored.node_count

  stored.node(Link(Int(stored.record_count) + 1 + index))
}

// What `node_at` returns. Table's claims have to use this, for the reason at `descents.link_below`.
spec fn halves_at(stored: Sections, index: Int) -> Node {
  if index < 0 or index >= stored.node_count { return [0, 0] }
  node = Link(Int(stored.record_count) + 1 + index)
  [stored.child(node, 0), stored.child(node, 1)]
}

pub spec fn has_no_repeats(stored: Sections) -> Bool {
  every b in 0..Int(stored.node_count) {
    every a in 0..b { not are_duplicates(stored, a, b) }
  }
}

spec fn are_duplicates(stored: Sections, a: Int, b: Int) -> Bool {
  0 <= a < b < stored.node_count and halves_at(stored, a) == halves_at(stored, b)
}

pub spec fn is_all_used(stored: Sections) -> Bool {
  every link in 1..=stored.last_link() { is_used(stored, link) }
}

spec fn is_used(stored: Sections, link: Int) -> Bool {
  link == stored.root(:v4)
    or link == stored.root(:v6)
    or any i in 0..Int(stored.node_count) { is_parent(stored, i, link) }
}

spec fn is_parent(stored: Sections, index: Int, link: Int) -> Bool {
  0 <= index < stored.node_count
    and (halves_at(stored, index)[0] == link or halves_at(stored, index)[1] == link)
}

// What the counts show about the first few nodes.
spec fn counts_parents(stored: Sections, parents: [u8], done: Int) -> Bool {
  parents.size == Int(stored.last_link()) + 1
    and (every link, count in parents {
      count == 0 or any i in 0..done { is_parent(stored, i, link) }
    })
    and every b in 0..done {
      every a in 0..b {
        if are_duplicates(stored, a, b) { least_parents(stored, parents, b) > 1 }
      }
    }
}

spec fn least_parents(stored: Sections, parents: [u8], index: Int) -> Int {
  if index < 0 or index >= stored.node_count { return 0 }
  min(
    parents.get(halves_at(stored, index)[0]) else 0,
    parents.get(halves_at(stored, index)[1]) else 0,
  )
}

spec data Place { family: Family, prefix: Prefix }

spec fn is_reached(stored: Sections, link: Link) -> Bool {
  any place: Place { leads_to(stored, place.family, place.prefix, link) }
}

proof fn reached_at(stored: Sections, place: Place, link: Link) {
  require leads_to(stored, place.family, place.prefix, link)
  claim is_reached(stored, link)
}

proof fn child_is_reached(stored: Sections, node: Link, bit: Bit) {
  require checks.is_valid(stored), is_node(stored, node), is_reached(stored, node)
  claim is_reached(stored, stored.child(node, bit))

  child = stored.child(node, bit)
  prove every place: Place {
    if leads_to(stored, place.family, place.prefix, node) { is_reached(stored, child) }
  } by {
    descents.node_splits(stored, place.family, place.prefix, node, 0)
    descents.node_splits(stored, place.family, place.prefix, node, bit)
  }
}

proof fn every_link_is_reached(stored: Sections, link: Link) {
  require checks.is_valid(stored), is_all_used(stored), 1 <= link <= stored.last_link()
  claim is_reached(stored, link)
  decreases Int(stored.last_link()) - link

  paths.trimmed_as_words(prefixes.everything)
  prove is_used(stored, link)
  if link == stored.root(:v4) {
    reached_at(stored, Place { family: :v4, prefix: prefixes.everything }, link)
  } else if link == stored.root(:v6) {
    reached_at(stored, Place { family: :v6, prefix: prefixes.everything }, link)
  } else {
    prove every i in 0..Int(stored.node_count) {
      if is_parent(stored, i, link) { is_reached(stored, link) }
    } by {
      parent = Link(Int(stored.record_count) + 1 + i)
      prove checks.follows_its_children(stored, parent)
      every_link_is_reached(stored, parent)
      child_is_reached(stored, parent, 0)
      child_is_reached(stored, parent, 1)
    }
  }
}

pub proof fn some_address_has(stored: Sections, leaf: Link) {
  require checks.is_valid(stored), is_all_used(stored), 1 <= leaf <= stored.record_count
  claim has_an_address(stored, leaf)

  every_link_is_reached(stored, leaf)
  prove every place: Place {
    if leads_to(stored, place.family, place.prefix, leaf) { has_an_address(stored, leaf) }
  } by {
    paths.has_its_first_address(place.family, place.prefix)
    descents.leaf_is_uniform(stored, place.family, place.prefix, leaf)
  }
}

pub spec fn has_an_address(stored: Sections, leaf: Link) -> Bool {
  any visitor: Addr { descents.leaf_of(stored, visitor) == leaf }
}
