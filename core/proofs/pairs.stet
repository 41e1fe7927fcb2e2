// Why the blocks that are listed for two tables are uniform and can't be widened.

part of pairs

// Whether the pair is where its prefix leads, and was only reached because a table splits its
// parent.
spec fn is_due(left: Sections, right: Sections, visit: Visit<Pair>) -> Bool {
  opaque

  Visit { family, prefix, .. } = visit
  descents.leads_to(left, family, prefix, visit.links.left)
    and descents.leads_to(right, family, prefix, visit.links.right)
    and (prefix.length == 0
      or descend(left, family, prefix, prefix.length - 1) > left.record_count
      or descend(right, family, prefix, prefix.length - 1) > right.record_count)
}

proof fn due_pair_fits(left: Sections, right: Sections, visit: Visit<Pair>) {
  require checks.is_valid(left), checks.is_valid(right)
  require is_due(left, right, visit)
  claim visit.links.left <= left.last_link() and visit.links.right <= right.last_link()
  claim visit.prefix.length <= visit.family.address_bits
  claim visit.prefix.length < visit.family.address_bits
    or (left.is_leaf(visit.links.left) and right.is_leaf(visit.links.right))

  descents.stays_in_tree(left, visit.family, visit.prefix, visit.prefix.length)
  descents.stays_in_tree(right, visit.family, visit.prefix, visit.prefix.length)
}

proof fn half_is_due(left: Sections, right: Sections, visit: Visit<Pair>, bit: Bit) {
  spec pair = visit.links

  require is_due(left, right, visit), visit.prefix.length < visit.family.address_bits
  require pair.left <= left.last_link(), pair.right <= right.last_link()
  require not left.is_leaf(pair.left) or not right.is_leaf(pair.right)

  spec below = Pair { left: left.half(pair.left, bit), right: right.half(pair.right, bit) }
  claim visit.prefix.half(bit) == prefixes.mapped_range
    or is_due(left, right, visit.half(bit, below))

  descents.block_splits(left, visit.family, visit.prefix, pair.left, bit)
  descents.block_splits(right, visit.family, visit.prefix, pair.right, bit)
}

proof fn match_is_inherited(
  left: Sections,
  right: Sections,
  matches: [Link?],
  family: Family,
  path: Prefix,
  depth: Int,
  later: Int,
) {
  require are_closed(left, right, matches), 0 <= depth <= later
  require are_matched(
    matches,
    descend(left, family, path, depth),
    descend(right, family, path, depth),
  )
  claim are_matched(
    matches,
    descend(left, family, path, later),
    descend(right, family, path, later),
  )
  decreases later

  if later > depth {
    match_is_inherited(left, right, matches, family, path, depth, later - 1)
  }
}

proof fn match_is_skipped(left: Sections, right: Sections, matches: [Link?], visit: Visit<Pair>) {
  require are_closed(left, right, matches),
    are_matched(matches, visit.links.left, visit.links.right)
  require is_due(left, right, visit)
  claim every visitor: Addr {
    if visit.holds(visitor) { is_skipped(left, right, matches, visitor) }
  }

  Visit { family, prefix, .. } = visit
  prove every visitor: Addr {
    if visit.holds(visitor) { is_skipped(left, right, matches, visitor) }
  } by {
    path = paths.path_of(visitor)

    // The address passes through the pair in both tables.
    descents.same_bits_same_link(left, family, prefix, path, prefix.length)
    descents.same_bits_same_link(right, family, prefix, path, prefix.length)
    match_is_inherited(left, right, matches, family, path, prefix.length, 128)
  }
}

proof fn leaves_are_uniform(left: Sections, right: Sections, visit: Visit<Pair>) {
  require is_due(left, right, visit)
  require left.is_leaf(visit.links.left), right.is_leaf(visit.links.right)
  claim every visitor: Addr {
    if visit.holds(visitor) {
      leaf_of(left, visitor) == visit.links.left and leaf_of(right, visitor) == visit.links.right
    }
  }

  descents.leaf_is_uniform(left, visit.family, visit.prefix, visit.links.left)
  descents.leaf_is_uniform(right, visit.family, visit.prefix, visit.links.right)
}

proof fn block_is_widest(left: Sections, right: Sections, visit: Visit<Pair>, block: Net) {
  require checks.is_valid(left), checks.is_valid(right)
  require is_due(left, right, visit)
  require left.is_leaf(visit.links.left), right.is_leaf(visit.links.right)
  require Net.new(paths.first_address(visit.family, visit.prefix), visit.prefix.length) == block
  claim if widened(block) is some(wider) {
    any other: Addr {
      wider.contains(other)
        and (record_of(left, other) != descents.record_at(left, visit.links.left)
          or record_of(right, other) != descents.record_at(right, visit.links.right))
    }
  }

  Visit { family, prefix, .. } = visit
  first = paths.first_address(family, prefix)
  paths.has_its_first_address(family, prefix)
  paths.block_around(first, prefix.length, block)
  paths.same_bits_same_prefix(prefix, prefixes.of_net(block))
  if prefix.length > 0 {
    splitter = if descend(left, family, prefix, prefix.length - 1) > left.record_count {
      left
    } else {
      right
    }

    descents.same_bits_same_link(splitter, family, prefix, paths.path_of(first), prefix.length)
    descents.same_bits_same_link(splitter, family, prefix, paths.path_of(first), prefix.length - 1)
    descents.block_is_widest(splitter, first, prefix.length, block)
  }
}
