// Checks what's in a table's sections. Anyone can compute a checksum, so a table that matches its
// own may still have been forged.

import ./prefixes { Family }
import ./sections { Damaged, Sections }
import ./trees { Link }

// Records in strict order are all different. A repeated one could split a uniform block in two.
pub fn check_records(stored: Sections) fails Damaged {
  if stored.offset(0) != 0 or stored.offset(stored.record_count) != stored.records_size {
    fail :bad_records
  }

  for i in 0..stored.record_count {
    link = Link(i + 1)
    if not (stored.offset(link - 1) <= stored.offset(link) <= stored.records_size) {
      fail :bad_records
    }

    if link > 1 and not stored.record(link - 1).less(stored.record(link)) { fail :bad_records }
  }
}

// Checks that every path ends in a leaf before the address runs out of bits, and that no equal
// leaves were left unmerged.
pub fn check_tree(stored: Sections) fails Damaged {
  var heights = List.filled(Int(stored.record_count) + 1, u8(0))
  heights.reserve(stored.node_count)
  for i in 0..stored.node_count {
    node = Link(Int(stored.record_count) + 1 + i)
    lower = stored.child(node, 0)
    upper = stored.child(node, 1)
    if lower >= node or upper >= node { fail :bad_tree }
    if lower == upper and stored.is_leaf(lower) { fail :bad_tree }
    below = max(heights[lower], heights[upper])
    if below >= Family.v6.address_bits { fail :bad_tree }
    heights.push(below + 1)
  }

  check_root(heights, stored.root(:v4), :v4)
  check_root(heights, stored.root(:v6), :v6)
}

fn check_root(heights: [u8], root: Link, family: Family) fails Damaged {
  height = heights.get(root) else fail :bad_tree
  if height > family.address_bits { fail :bad_tree }
}
