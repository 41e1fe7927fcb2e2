// Why a label's blocks are exact and can't be widened.

part of label_blocks

// Whether each node's coverage follows from its children's, and no leaf's is partial.
spec fn is_summary(stored: Sections, coverage: [Coverage]) -> Bool {
  coverage.size == Int(stored.last_link()) + 1
    and (every leaf in 0..=stored.record_count { coverage[leaf] != :partial })
    and every node in Int(stored.record_count) + 1..coverage.size {
      sums_up(stored, coverage, node)
    }
}

spec fn sums_up(stored: Sections, coverage: [Coverage], node: Int) -> Bool {
  if not checks.follows_its_children(stored, node) or node >= coverage.size { return false }
  first = coverage[stored.child(Link(node), 0)]
  second = coverage[stored.child(Link(node), 1)]
  coverage[node] == if first == second { first } else { :partial }
}

spec fn is_labeled(stored: Sections, coverage: [Coverage], visitor: Addr) -> Bool {
  coverage.get(descents.leaf_of(stored, visitor)) == :full
}

// Whether the link is where the prefix leads, and was only reached because its parent is mixed.
spec fn is_due(stored: Sections, coverage: [Coverage], visit: Visit<Link>) -> Bool {
  opaque

  Visit { family, prefix, links: link } = visit
  descents.leads_to(stored, family, prefix, link)
    and (prefix.length == 0
      or coverage.get(descend(stored, family, prefix, prefix.length - 1)) == :partial)
}

proof fn coverage_is_inherited(
  stored: Sections,
  coverage: [Coverage],
  family: Family,
  path: Prefix,
  depth: Int,
  later: Int,
) {
  require is_summary(stored, coverage), 0 <= depth <= later
  require coverage.get(descend(stored, family, path, depth)) != :partial
  claim coverage.get(descend(stored, family, path, later))
    == coverage.get(descend(stored, family, path, depth))
  decreases later

  if later > depth {
    coverage_is_inherited(stored, coverage, family, path, depth, later - 1)
  }
}

// A block with partial coverage has a node to split, and any other is uniform.
proof fn coverage_is_right(stored: Sections, coverage: [Coverage], visit: Visit<Link>) {
  spec link = visit.links

  require checks.is_valid(stored), is_summary(stored, coverage), is_due(stored, coverage, visit)

  claim link < coverage.size
  claim if coverage[link] == :partial {
    descents.is_node(stored, link)
      and visit.prefix.length < visit.family.address_bits
      and is_due(stored, coverage, visit.half(0, stored.child(link, 0)))
      and (visit.prefix.half(1) == prefixes.mapped_range
        or is_due(stored, coverage, visit.half(1, stored.child(link, 1))))
  } else {
    every visitor: Addr {
      if visit.holds(visitor) {
        is_labeled(stored, coverage, visitor) == (coverage[link] == :full)
      }
    }
  }

  Visit { family, prefix, .. } = visit
  if coverage[link] == :partial {
    descents.node_splits(stored, family, prefix, link, 0)

    // Each half leads to its child.
    descents.block_splits(stored, family, prefix, link, 0)
    descents.block_splits(stored, family, prefix, link, 1)
  } else {
    prove every visitor: Addr {
      if visit.holds(visitor) {
        coverage.get(descents.leaf_of(stored, visitor)) == coverage.get(link)
      }
    } by {
      descents.same_bits_same_link(stored, family, prefix, paths.path_of(visitor), prefix.length)
      coverage_is_inherited(stored, coverage, family, paths.path_of(visitor), prefix.length, 128)
    }
  }
}

// Returns an address of the block that doesn't have the label.
spec fn unlabeled(
  stored: Sections,
  coverage: [Coverage],
  family: Family,
  prefix: Prefix,
  link: Link,
) -> Addr {
  decreases 128 - prefix.length

  if not descents.is_node(stored, link) or prefix.length >= 128 {
    return paths.first_address(family, prefix)
  }

  bit = if coverage.get(stored.child(link, 0)) != :full { 0 } else { 1 }
  unlabeled(stored, coverage, family, prefix.half(bit), stored.child(link, bit))
}

proof fn has_an_unlabeled_address(
  stored: Sections,
  coverage: [Coverage],
  family: Family,
  prefix: Prefix,
  link: Link,
) {
  require checks.is_valid(stored), is_summary(stored, coverage)
  require descents.leads_to(stored, family, prefix, link), coverage.get(link) != :full
  claim is_in(unlabeled(stored, coverage, family, prefix, link), family, prefix)
  claim not is_labeled(stored, coverage, unlabeled(stored, coverage, family, prefix, link))
  decreases link

  if link <= stored.record_count {
    paths.has_its_first_address(family, prefix)
    descents.leaf_is_uniform(stored, family, prefix, link)
  } else {
    descents.node_splits(stored, family, prefix, link, 0)
    bit = if coverage.get(stored.child(link, 0)) != :full { 0 } else { 1 }
    descents.node_splits(stored, family, prefix, link, bit)
    paths.half_adds_a_bit(prefix, bit)
    has_an_unlabeled_address(stored, coverage, family, prefix.half(bit), stored.child(link, bit))
  }
}

proof fn block_is_widest(stored: Sections, coverage: [Coverage], visit: Visit<Link>, block: Net) {
  require checks.is_valid(stored), is_summary(stored, coverage), is_due(stored, coverage, visit)
  require Net.new(paths.first_address(visit.family, visit.prefix), visit.prefix.length) == block
  claim if widened(block) is some(wider) {
    any other: Addr {
      wider.contains(other) and not is_labeled(stored, coverage, other)
    }
  }

  Visit { family, prefix, .. } = visit
  paths.has_its_first_address(family, prefix)
  paths.block_around(paths.first_address(family, prefix), prefix.length, block)
  paths.same_bits_same_prefix(prefix, prefixes.of_net(block))
  if widened(block) is some(wider) {
    paths.block_around(block.first, prefix.length - 1, wider)
    parent = prefixes.of_net(wider)
    descents.same_bits_same_link(stored, family, parent, prefix, parent.length)
    node = descend(stored, family, parent, parent.length)
    has_an_unlabeled_address(stored, coverage, family, parent, node)
  }
}
