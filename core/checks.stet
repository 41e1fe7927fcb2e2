// Checks what's in a table's sections. Anyone can compute a checksum, so a table that matches its
// own may still have been forged.

import ./prefixes { Family, mapped_range }
import ./proofs/descents
import ./proofs/paths
import ./sections { Damaged, Sections }
import ./trees { Link }

// Records in strict order are all different. A repeated one could split a uniform block in two.
pub fn check_records(stored: Sections) fails Damaged {
  claim never panics
  claim if succeeds { has_sound_records(stored) and has_sorted_records(stored) }

  if stored.offset(0) != 0 or stored.offset(stored.record_count) != stored.records_size {
    fail :bad_records
  }

  for i in 0..stored.record_count {
    link = Link(i + 1)
    if not (stored.offset(link - 1) <= stored.offset(link) <= stored.records_size) {
      fail :bad_records
    }

    if link > 1 and not stored.record(link - 1).less(stored.record(link)) { fail :bad_records }
  }
}

// Checks that every path ends in a leaf before the address runs out of bits, and that no equal
// leaves were left unmerged.
pub fn check_tree(stored: Sections) fails Damaged {
  claim never panics
  claim if succeeds { has_sound_tree(stored) and is_merged(stored) }

  var heights = List.filled(Int(stored.record_count) + 1, u8(0))
  heights.reserve(stored.node_count)
  for i in 0..stored.node_count {
    invariant heights.size == stored.record_count + 1 + i
    invariant every link in 0..heights.size { ends_within(stored, link, heights[link]) }
    invariant every node in Int(stored.record_count) + 1..heights.size {
      follows_its_children(stored, node) and is_unmergeable(stored, node)
    }

    node = Link(Int(stored.record_count) + 1 + i)
    first = stored.child(node, 0)
    second = stored.child(node, 1)
    if first >= node or second >= node { fail :bad_tree }
    if first == second and stored.is_leaf(first) { fail :bad_tree }
    below = max(heights[first], heights[second])
    if below >= Family.v6.address_bits { fail :bad_tree }
    proof more_steps_will_do(stored, first, heights[first], below)
    proof more_steps_will_do(stored, second, heights[second], below)
    heights.push(below + 1)
  }

  check_root(heights, stored.root(:v4), :v4)
  check_root(heights, stored.root(:v6), :v6)
}

fn check_root(heights: [u8], root: Link, family: Family) fails Damaged {
  height = heights.get(root) else fail :bad_tree
  if height > family.address_bits { fail :bad_tree }
}

// Checks that the IPv6 tree's mapped range is a copy of its sibling. No lookup enters that range,
// so anything else there would split a uniform block, or hold a record that no address has.
pub fn check_mapped_range(stored: Sections) fails Damaged {
  proved require has_sound_tree(stored)
  claim never panics
  claim succeeds == mirrors_mapped_range(stored)

  var link = stored.root(:v6)
  for depth in 0..mapped_range.length - 1 {
    invariant link <= stored.last_link()
      and link == descents.descend(stored, :v6, mapped_range, depth)

    proof paths.bit_is_right(mapped_range, depth)
    if not stored.is_leaf(link) { link = stored.child(link, mapped_range.bit(depth)) }
  }

  if not stored.is_leaf(link) and stored.child(link, 0) != stored.child(link, 1) { fail :bad_tree }
}

// What the queries rely on.
pub spec fn is_valid(stored: Sections) -> Bool {
  has_sound_records(stored)
    and has_sorted_records(stored)
    and has_sound_tree(stored)
    and is_merged(stored)
    and mirrors_mapped_range(stored)
}

pub spec fn has_sorted_records(stored: Sections) -> Bool {
  every link in 2..=stored.record_count { follows_last_record(stored, link) }
}

pub spec fn follows_last_record(stored: Sections, link: Int) -> Bool {
  is_in_place(stored, link - 1)
    and is_in_place(stored, link)
    and stored.record(Link(link - 1)).less(stored.record(Link(link)))
}

pub spec fn is_merged(stored: Sections) -> Bool {
  every node in Int(stored.record_count) + 1..=stored.last_link() { is_unmergeable(stored, node) }
}

// Whether this is a node whose halves aren't the same leaf.
pub spec fn is_unmergeable(stored: Sections, node: Int) -> Bool {
  descents.is_node(stored, node)
    and (stored.child(Link(node), 0) != stored.child(Link(node), 1)
      or stored.child(Link(node), 0) > stored.record_count)
}

pub spec fn mirrors_mapped_range(stored: Sections) -> Bool {
  parent = descents.descend(stored, :v6, mapped_range, 95)
  not descents.is_node(stored, parent) or stored.child(parent, 0) == stored.child(parent, 1)
}

pub spec fn has_sound_records(stored: Sections) -> Bool {
  every link in 1..=stored.record_count { is_in_place(stored, link) }
}

pub spec fn is_in_place(stored: Sections, link: Int) -> Bool {
  1 <= link <= stored.record_count
    and stored.offset(Link(link - 1)) <= stored.offset(Link(link)) <= stored.records_size
}

pub spec fn has_sound_tree(stored: Sections) -> Bool {
  ends_within(stored, stored.root(:v4), 32)
    and ends_within(stored, stored.root(:v6), 128)
    and every node in Int(stored.record_count) + 1..=stored.last_link() {
      follows_its_children(stored, node)
    }
}

pub spec fn follows_its_children(stored: Sections, node: Int) -> Bool {
  stored.record_count < node <= stored.last_link()
    and stored.child(Link(node), 0) < node
    and stored.child(Link(node), 1) < node
}

// Whether every path from the link reaches a leaf in at most this many steps.
pub spec fn ends_within(stored: Sections, link: Int, steps: Int) -> Bool {
  decreases link

  if link < 0 or link > stored.last_link() or steps < 0 { return false }
  if link <= stored.record_count { return true }
  first = stored.child(Link(link), 0)
  second = stored.child(Link(link), 1)
  first < link
    and second < link
    and ends_within(stored, first, steps - 1)
    and ends_within(stored, second, steps - 1)
}

proof fn more_steps_will_do(stored: Sections, link: Int, steps: Int, more: Int) {
  require ends_within(stored, link, steps), steps <= more
  claim ends_within(stored, link, more)
  decreases link

  if link > stored.record_count {
    more_steps_will_do(stored, stored.child(Link(link), 0), steps - 1, more - 1)
    more_steps_will_do(stored, stored.child(Link(link), 1), steps - 1, more - 1)
  }
}
