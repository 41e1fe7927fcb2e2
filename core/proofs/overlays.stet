// Why an overlay gives each address the upper table's record, or else the lower table's answer.

part of overlays

spec fn Layers.has(self, stack: Stack) -> Bool {
  stack.lower <= @lower.stored.last_link() and stack.upper <= @upper.stored.last_link()
}

spec fn Layers.leaves_fit(self, record_count: Int) -> Bool {
  (every leaf in @lower.leaves { leaf <= record_count })
    and every leaf in @upper.leaves { leaf <= record_count }
}

// Whether each of these new leaves has its old leaf's record, or none if that's the eraser.
spec fn are_named(records: Records, stored: Sections, leaves: [Link], eraser: [u8]?) -> Bool {
  leaves.size <= stored.record_count + 1 and every i, leaf in leaves {
    record = record_at(stored, Link(i))
    leaf <= records.size()
      and if record is none or record == eraser {
        leaf == no_record
      } else {
        record_named(records, leaf) == record
      }
  }
}

// Whether each of the first few links has a mark, and none is marked solid if it has a gap below
// it.
spec fn marks_solid(stored: Sections, is_solid: [Bool], count: Int) -> Bool {
  is_solid.size == count and not (is_solid.first() else true) and every link in 0..count {
    if is_solid[link] { has_solid_halves(stored, is_solid, link) }
  }
}

spec fn has_solid_halves(stored: Sections, is_solid: [Bool], link: Int) -> Bool {
  0 <= link <= stored.last_link()
    and is_solid.get(link_below(stored, Link(link), 0)) == true
    and is_solid.get(link_below(stored, Link(link), 1)) == true
}

// Whether the link stands for the stack's two subtrees, with one laid over the other.
spec fn is_flat(
  layers: Layers,
  record_count: Int,
  nodes: [Node],
  link: Link,
  stack: Stack,
) -> Bool {
  decreases Int(stack.lower) + stack.upper

  if not layers.has(stack) or link > record_count + nodes.size { return false }
  if layers.leaf(stack) is some(leaf) { return link == leaf and link <= record_count }
  is_flat(layers, record_count, nodes, half_of(record_count, nodes, link, 0), layers.half(stack, 0))
    and is_flat(
      layers,
      record_count,
      nodes,
      half_of(record_count, nodes, link, 1),
      layers.half(stack, 1),
    )
}

spec fn half_of(record_count: Int, nodes: [Node], link: Link, bit: Bit) -> Link {
  if nodes.get(link - record_count - 1) is some(node) { node[bit] } else { link }
}

spec fn are_flat(layers: Layers, record_count: Int, nodes: [Node], done: Map<Stack, Link>) -> Bool {
  every stack, link in done { is_flat(layers, record_count, nodes, link, stack) }
}

proof fn stays_named(before: Records, after: Records, layer: Layer, eraser: [u8]?) {
  require are_named(before, layer.stored, layer.leaves, eraser)
  require before.size() <= after.size(), keeps_names(before, after)
  claim are_named(after, layer.stored, layer.leaves, eraser)
}

proof fn stays_flat(
  layers: Layers,
  record_count: Int,
  nodes: [Node],
  more: [Node],
  link: Link,
  stack: Stack,
) {
  require is_flat(layers, record_count, nodes, link, stack), nodes.is_prefix_of(more)
  claim is_flat(layers, record_count, more, link, stack)
  decreases Int(stack.lower) + stack.upper

  if layers.leaf(stack) is none {
    stays_flat(
      layers,
      record_count,
      nodes,
      more,
      half_of(record_count, nodes, link, 0),
      layers.half(stack, 0),
    )
    stays_flat(
      layers,
      record_count,
      nodes,
      more,
      half_of(record_count, nodes, link, 1),
      layers.half(stack, 1),
    )
  }
}

proof fn all_stay_flat(
  layers: Layers,
  record_count: Int,
  nodes: [Node],
  more: [Node],
  done: Map<Stack, Link>,
) {
  require are_flat(layers, record_count, nodes, done), nodes.is_prefix_of(more)
  claim are_flat(layers, record_count, more, done)

  prove every stack, link in done { is_flat(layers, record_count, more, link, stack) } by {
    stays_flat(layers, record_count, nodes, more, link, stack)
  }
}

// The stack that a path is at after this many steps.
spec fn stack_at(layers: Layers, family: Family, path: Prefix, depth: Int) -> Stack {
  upper = descend(layers.upper.stored, family, path, depth)
  is_hidden = layers.is_solid.get(upper) == true
  Stack {
    lower: if is_hidden { no_record } else { descend(layers.lower.stored, family, path, depth) },
    upper,
  }
}

proof fn step_takes_a_half(layers: Layers, family: Family, path: Prefix, depth: Int) {
  require 0 <= depth, layers.has(stack_at(layers, family, path, depth))
  claim stack_at(layers, family, path, depth + 1)
    == layers.half(stack_at(layers, family, path, depth), bit_of(path, depth))
}

proof fn stays_flat_on_path(
  layers: Layers,
  record_count: Int,
  nodes: [Node],
  link: Link,
  family: Family,
  path: Prefix,
  depth: Int,
) {
  require 0 <= depth <= 128,
    is_flat(layers, record_count, nodes, link, stack_at(layers, family, path, depth))
  claim is_flat(
    layers,
    record_count,
    nodes,
    trees.follow(record_count, nodes, link, path, depth),
    stack_at(layers, family, path, 128),
  )
  decreases 128 - depth

  if depth < 128 {
    half = half_of(record_count, nodes, link, bit_of(path, depth))
    step_takes_a_half(layers, family, path, depth)
    prove is_flat(layers, record_count, nodes, half, stack_at(layers, family, path, depth + 1))
    stays_flat_on_path(layers, record_count, nodes, half, family, path, depth + 1)
  }
}

proof fn flat_tree_is_right(
  layers: Layers,
  records: Records,
  eraser: [u8]?,
  tree: Tree,
  roots: Node,
  visitor: Addr,
) {
  require are_named(records, layers.lower.stored, layers.lower.leaves, none)
  require are_named(records, layers.upper.stored, layers.upper.leaves, eraser)
  require is_flat(
    layers,
    tree.record_count,
    tree.nodes,
    roots[Int(tree_of(visitor))],
    layers.whole(tree_of(visitor)),
  )
  claim record_named(records, leaf_for(tree, roots, visitor)) == answer(
    record_of(layers.lower.stored, visitor),
    record_of(layers.upper.stored, visitor),
    eraser,
  )

  family = tree_of(visitor)
  stays_flat_on_path(
    layers,
    tree.record_count,
    tree.nodes,
    roots[Int(family)],
    family,
    path_of(visitor),
    0,
  )
  descents.reaches_a_leaf(layers.upper.stored, visitor)
  upper = leaf_of(layers.upper.stored, visitor)
  prove upper == no_record or checks.is_in_place(layers.upper.stored, upper)
}
