// Why a label's blocks are exact and can't be widened.

part of label_blocks

// Whether each node's coverage follows from its children's, and no leaf's is partial.
spec fn is_summary(stored: Sections, coverage: [Coverage]) -> Bool {
  coverage.size == Int(stored.last_link()) + 1
    and (every leaf in 0..=stored.record_count { coverage[leaf] != :partial })
    and every node in Int(stored.record_count) + 1..coverage.size {
      sums_up(stored, coverage, node)
    }
}

spec fn sums_up(stored: Sections, coverage: [Coverage], node: Int) -> Bool {
  if not checks.follows_its_children(stored, node) or node >= coverage.size { return false }
  first = coverage[stored.child(Link(node), 0)]
  second = coverage[stored.child(Link(node), 1)]
  coverage[node] == if first == second { first } else { :partial }
}

spec fn is_labeled(stored: Sections, coverage: [Coverage], visitor: Addr) -> Bool {
  coverage.get(descents.leaf_of(stored, visitor)) == :full
}

// Whether the subtree is where its prefix leads, and was only reached because its parent is mixed.
spec fn is_due(stored: Sections, coverage: [Coverage], subtree: Subtree) -> Bool {
  opaque

  Subtree { family, prefix, link } = subtree
  if prefix == prefixes.mapped_range { return family == :v6 }
  descents.leads_to(stored, family, prefix, link)
    and (prefix.length == 0
      or coverage.get(descend(stored, family, prefix, prefix.length - 1)) == :partial)
}

spec fn holds(subtree: Subtree, visitor: Addr) -> Bool {
  opaque

  is_in(visitor, subtree.family, subtree.prefix)
}

spec fn times_pending(pending: [Subtree], visitor: Addr) -> Int {
  pending.count(subtree => holds(subtree, visitor))
}

proof fn roots_hold_everything(stored: Sections, coverage: [Coverage]) {
  claim is_due(stored, coverage, whole(stored, :v4))
    and is_due(stored, coverage, whole(stored, :v6))
  claim every visitor: Addr {
    holds(whole(stored, :v4), visitor) != holds(whole(stored, :v6), visitor)
  }
}

proof fn mapped_range_holds_nothing(stored: Sections, coverage: [Coverage], subtree: Subtree) {
  require is_due(stored, coverage, subtree), subtree.prefix == prefixes.mapped_range
  claim every visitor: Addr { not holds(subtree, visitor) }
}

proof fn halves_are_due(stored: Sections, coverage: [Coverage], subtree: Subtree) {
  require checks.is_valid(stored), is_summary(stored, coverage), is_due(stored, coverage, subtree)
  require subtree.prefix != prefixes.mapped_range, coverage.get(subtree.link) == :partial
  require descents.is_node(stored, subtree.link), subtree.prefix.length < 128
  claim is_due(stored, coverage, half(stored, subtree, 0))
    and is_due(stored, coverage, half(stored, subtree, 1))
  claim every visitor: Addr {
    Int(holds(subtree, visitor))
      == Int(holds(half(stored, subtree, 0), visitor))
        + Int(holds(half(stored, subtree, 1), visitor))
  }

  Subtree { family, prefix, link } = subtree
  descents.node_splits(stored, family, prefix, link, 0)
  descents.node_splits(stored, family, prefix, link, 1)
  paths.half_adds_a_bit(prefix, 0)
  paths.half_adds_a_bit(prefix, 1)
}

proof fn coverage_is_inherited(
  stored: Sections,
  coverage: [Coverage],
  family: Family,
  path: Prefix,
  depth: Int,
  later: Int,
) {
  require is_summary(stored, coverage), 0 <= depth <= later
  require coverage.get(descend(stored, family, path, depth)) != :partial
  claim coverage.get(descend(stored, family, path, later))
    == coverage.get(descend(stored, family, path, depth))
  decreases later

  if later > depth {
    coverage_is_inherited(stored, coverage, family, path, depth, later - 1)
  }
}

proof fn coverage_is_uniform(stored: Sections, coverage: [Coverage], subtree: Subtree) {
  require is_summary(stored, coverage), is_due(stored, coverage, subtree)
  require subtree.prefix != prefixes.mapped_range, coverage.get(subtree.link) != :partial
  claim every visitor: Addr {
    if holds(subtree, visitor) {
      is_labeled(stored, coverage, visitor) == (coverage.get(subtree.link) == :full)
    }
  }

  Subtree { family, prefix, link } = subtree
  prove every visitor: Addr {
    if holds(subtree, visitor) {
      coverage.get(descents.leaf_of(stored, visitor)) == coverage.get(link)
    }
  } by {
    descents.same_bits_same_link(stored, family, prefix, paths.path_of(visitor), prefix.length)
    coverage_is_inherited(stored, coverage, family, paths.path_of(visitor), prefix.length, 128)
  }
}

// Returns an address of the block that doesn't have the label.
spec fn unlabeled(
  stored: Sections,
  coverage: [Coverage],
  family: Family,
  prefix: Prefix,
  link: Link,
) -> Addr {
  decreases 128 - prefix.length

  if not descents.is_node(stored, link) or prefix.length >= 128 {
    return paths.first_address(family, prefix)
  }

  bit = if coverage.get(stored.child(link, 0)) != :full { 0 } else { 1 }
  unlabeled(stored, coverage, family, prefix.half(bit), stored.child(link, bit))
}

proof fn has_an_unlabeled_address(
  stored: Sections,
  coverage: [Coverage],
  family: Family,
  prefix: Prefix,
  link: Link,
) {
  require checks.is_valid(stored), is_summary(stored, coverage)
  require descents.leads_to(stored, family, prefix, link), coverage.get(link) != :full
  claim is_in(unlabeled(stored, coverage, family, prefix, link), family, prefix)
  claim not is_labeled(stored, coverage, unlabeled(stored, coverage, family, prefix, link))
  decreases link

  if link <= stored.record_count {
    paths.has_its_first_address(family, prefix)
    descents.leaf_is_uniform(stored, family, prefix, link)
  } else {
    descents.node_splits(stored, family, prefix, link, 0)
    bit = if coverage.get(stored.child(link, 0)) != :full { 0 } else { 1 }
    descents.node_splits(stored, family, prefix, link, bit)
    paths.half_adds_a_bit(prefix, bit)
    has_an_unlabeled_address(stored, coverage, family, prefix.half(bit), stored.child(link, bit))
  }
}

proof fn block_is_widest(stored: Sections, coverage: [Coverage], subtree: Subtree, block: Net) {
  require checks.is_valid(stored), is_summary(stored, coverage), is_due(stored, coverage, subtree)
  require subtree.prefix != prefixes.mapped_range
  require Net.new(paths.first_address(subtree.family, subtree.prefix), subtree.prefix.length)
    == block
  claim every visitor: Addr { block.contains(visitor) == holds(subtree, visitor) }
  claim block.contains(block.first)
  claim if widened(block) is some(wider) {
    any other: Addr {
      wider.contains(other) and not is_labeled(stored, coverage, other)
    }
  }

  Subtree { family, prefix, .. } = subtree
  paths.has_its_first_address(family, prefix)
  paths.block_around(paths.first_address(family, prefix), prefix.length, block)
  paths.same_bits_same_prefix(prefix, prefixes.of_net(block))
  if widened(block) is some(wider) {
    paths.block_around(block.first, prefix.length - 1, wider)
    parent = prefixes.of_net(wider)
    descents.same_bits_same_link(stored, family, parent, prefix, parent.length)
    node = descend(stored, family, parent, parent.length)
    has_an_unlabeled_address(stored, coverage, family, parent, node)
  }
}
