// Why a walk's blocks hold each address once, are uniform and can't be widened.

part of pairs

// Whether the pair is where its prefix leads, and was only reached because a table splits its
// parent.
spec fn is_due(left: Sections, right: Sections, pair: Pair) -> Bool {
  opaque

  Pair { family, prefix, .. } = pair
  if prefix == prefixes.mapped_range { return family == :v6 }
  descents.leads_to(left, family, prefix, pair.left)
    and descents.leads_to(right, family, prefix, pair.right)
    and (prefix.length == 0
      or descend(left, family, prefix, prefix.length - 1) > left.record_count
      or descend(right, family, prefix, prefix.length - 1) > right.record_count)
}

spec fn holds(pair: Pair, visitor: Addr) -> Bool {
  opaque

  is_in(visitor, pair.family, pair.prefix)
}

spec fn times_pending(pending: [Pair], visitor: Addr) -> Int {
  pending.count(pair => holds(pair, visitor))
}

proof fn roots_hold_everything(left: Sections, right: Sections) {
  claim is_due(left, right, whole(left, right, :v4))
    and is_due(left, right, whole(left, right, :v6))
  claim every visitor: Addr {
    holds(whole(left, right, :v4), visitor) != holds(whole(left, right, :v6), visitor)
  }
}

proof fn mapped_range_holds_nothing(left: Sections, right: Sections, pair: Pair) {
  require is_due(left, right, pair), pair.prefix == prefixes.mapped_range
  claim every visitor: Addr { not holds(pair, visitor) }
}

proof fn due_pair_fits(left: Sections, right: Sections, pair: Pair) {
  require checks.is_valid(left), checks.is_valid(right)
  require is_due(left, right, pair), pair.prefix != prefixes.mapped_range
  claim pair.left <= left.last_link() and pair.right <= right.last_link()
  claim pair.prefix.length <= pair.family.address_bits
  claim pair.prefix.length < pair.family.address_bits
    or (left.is_leaf(pair.left) and right.is_leaf(pair.right))

  descents.stays_in_tree(left, pair.family, pair.prefix, pair.prefix.length)
  descents.stays_in_tree(right, pair.family, pair.prefix, pair.prefix.length)
}

proof fn halves_are_due(left: Sections, right: Sections, pair: Pair) {
  require checks.is_valid(left), checks.is_valid(right)
  require is_due(left, right, pair), pair.prefix != prefixes.mapped_range
  require pair.left <= left.last_link(), pair.right <= right.last_link()
  require pair.prefix.length < pair.family.address_bits
  require not left.is_leaf(pair.left) or not right.is_leaf(pair.right)
  claim is_due(left, right, half(left, right, pair, 0))
    and is_due(left, right, half(left, right, pair, 1))
  claim every visitor: Addr {
    Int(holds(pair, visitor))
      == Int(holds(half(left, right, pair, 0), visitor))
        + Int(holds(half(left, right, pair, 1), visitor))
  }

  Pair { family, prefix, .. } = pair
  descents.block_splits(left, family, prefix, pair.left, 0)
  descents.block_splits(left, family, prefix, pair.left, 1)

  // The right table splits in the same way.
  descents.block_splits(right, family, prefix, pair.right, 0)
  descents.block_splits(right, family, prefix, pair.right, 1)
  paths.half_adds_a_bit(prefix, 0)
  paths.half_adds_a_bit(prefix, 1)
}

proof fn match_is_inherited(
  left: Sections,
  right: Sections,
  matches: [Link?],
  family: Family,
  path: Prefix,
  depth: Int,
  later: Int,
) {
  require are_closed(left, right, matches), 0 <= depth <= later
  require are_matched(
    matches,
    descend(left, family, path, depth),
    descend(right, family, path, depth),
  )
  claim are_matched(
    matches,
    descend(left, family, path, later),
    descend(right, family, path, later),
  )
  decreases later

  if later > depth {
    match_is_inherited(left, right, matches, family, path, depth, later - 1)
  }
}

proof fn match_is_skipped(left: Sections, right: Sections, matches: [Link?], pair: Pair) {
  require are_closed(left, right, matches), are_matched(matches, pair.left, pair.right)
  require is_due(left, right, pair), pair.prefix != prefixes.mapped_range
  claim every visitor: Addr {
    if holds(pair, visitor) { is_skipped(left, right, matches, visitor) }
  }

  Pair { family, prefix, .. } = pair
  prove every visitor: Addr {
    if holds(pair, visitor) { is_skipped(left, right, matches, visitor) }
  } by {
    path = paths.path_of(visitor)

    // The address passes through the pair in both tables.
    descents.same_bits_same_link(left, family, prefix, path, prefix.length)
    descents.same_bits_same_link(right, family, prefix, path, prefix.length)
    match_is_inherited(left, right, matches, family, path, prefix.length, 128)
  }
}

proof fn leaves_are_uniform(left: Sections, right: Sections, pair: Pair) {
  require is_due(left, right, pair), pair.prefix != prefixes.mapped_range
  require left.is_leaf(pair.left), right.is_leaf(pair.right)
  claim every visitor: Addr {
    if holds(pair, visitor) {
      leaf_of(left, visitor) == pair.left and leaf_of(right, visitor) == pair.right
    }
  }

  descents.leaf_is_uniform(left, pair.family, pair.prefix, pair.left)
  descents.leaf_is_uniform(right, pair.family, pair.prefix, pair.right)
}

proof fn block_is_widest(left: Sections, right: Sections, pair: Pair, block: Net) {
  require checks.is_valid(left), checks.is_valid(right)
  require is_due(left, right, pair), pair.prefix != prefixes.mapped_range
  require left.is_leaf(pair.left), right.is_leaf(pair.right)
  require Net.new(paths.first_address(pair.family, pair.prefix), pair.prefix.length) == block
  claim every visitor: Addr { block.contains(visitor) == holds(pair, visitor) }
  claim is_plain(block) and block.contains(block.first)
  claim if widened(block) is some(wider) {
    any other: Addr {
      wider.contains(other)
        and (record_of(left, other) != descents.record_at(left, pair.left)
          or record_of(right, other) != descents.record_at(right, pair.right))
    }
  }

  Pair { family, prefix, .. } = pair
  first = paths.first_address(family, prefix)
  paths.has_its_first_address(family, prefix)
  paths.block_around(first, prefix.length, block)
  paths.same_bits_same_prefix(prefix, prefixes.of_net(block))
  if prefix.length > 0 {
    splitter = if descend(left, family, prefix, prefix.length - 1) > left.record_count {
      left
    } else {
      right
    }

    descents.same_bits_same_link(splitter, family, prefix, paths.path_of(first), prefix.length)
    descents.same_bits_same_link(splitter, family, prefix, paths.path_of(first), prefix.length - 1)
    descents.block_is_widest(splitter, first, prefix.length, block)
  }
}
