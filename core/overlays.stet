// Lays one table over another.

import ./builders { Records }
import ./prefixes { Bit }
import ./sections { Sections }
import ./tables { Table }
import ./trees { Link, TooLarge, Tree, no_record }

// One of the two tables.
type Layer {
  stored: read Sections,
  leaves: List<Link>,  // What each of its leaves becomes in the new tree.
}

type Layers {
  lower: Layer,
  upper: Layer,

  // For each of the upper table's links, whether all of its addresses have a record.
  is_solid: List<Bool>,
}

// The link that each table has for one block.
type Stack { lower: Link, upper: Link }

pub fn overlay(lower: Sections, upper: Sections, eraser: [u8]?) -> Table fails TooLarge {
  var records: Records = Map()
  lower_layer = add_layer(edit records, lower, eraser: none)
  upper_layer = add_layer(edit records, upper, eraser)
  layers = Layers { lower: lower_layer, upper: upper_layer, is_solid: find_solid(upper) }

  var tree = Tree.new(u32.of(records.size) else fail TooLarge {}), done = Map<Stack, Link>()
  v4 = flatten(layers, edit tree, edit done, layers.visible(lower.root(:v4), upper.root(:v4)))
  v6 = flatten(layers, edit tree, edit done, layers.visible(lower.root(:v6), upper.root(:v6)))
  builders.compact(records, tree, [v4, v6])
}

fn add_layer(edit records: Records, stored: Sections, eraser: [u8]?) -> Layer fails TooLarge {
  from stored

  var leaves: List<Link> = [no_record]
  for i in 0..stored.record_count {
    record = stored.record(i + 1)
    if record == eraser {
      leaves.push(no_record)
    } else {
      position = builders.find_or_add(edit records, record)
      leaves.push(Link.of(position + 1) else fail TooLarge {})
    }
  }

  Layer { stored, leaves }
}

fn find_solid(stored: Sections) -> List<Bool> {
  var is_solid = List.filled_by(Int(stored.record_count) + 1, leaf => leaf != no_record)
  for i in 0..stored.node_count {
    node = stored.node(stored.record_count + i + 1)
    is_solid.push(is_solid[node[0]] and is_solid[node[1]])
  }

  is_solid
}

// Drops the lower link if none of it shows. Otherwise two small tables could be paired in millions
// of ways, just to arrive at the upper one.
fn Layers.visible(self, lower: Link, upper: Link) -> Stack {
  Stack { lower: if @is_solid[upper] { no_record } else { lower }, upper }
}

fn Layers.half(self, stack: Stack, bit: Bit) -> Stack {
  @visible(@lower.stored.half(stack.lower, bit), @upper.stored.half(stack.upper, bit))
}

// Returns the new leaf for a block, or none if either table still splits it.
fn Layers.leaf(self, stack: Stack) -> Link? {
  if not @lower.stored.is_leaf(stack.lower) or not @upper.stored.is_leaf(stack.upper) {
    return none
  }

  if stack.upper == no_record { @lower.leaves[stack.lower] } else { @upper.leaves[stack.upper] }
}

// Adds the nodes for a block, and returns its link. They're added in the order that a build adds
// them, lower half first, which gives the same bytes. Each stack is only worked out once, however
// many blocks share it.
fn flatten(layers: Layers, edit tree: Tree, edit done: Map<Stack, Link>, stack: Stack) -> Link
    fails TooLarge {
  decreases Int(stack.lower) + stack.upper

  if layers.leaf(stack) is some(leaf) { return leaf }
  if done.get(stack) is some(link) { return link }

  first = flatten(layers, edit tree, edit done, layers.half(stack, 0))
  second = flatten(layers, edit tree, edit done, layers.half(stack, 1))
  link = tree.join(first, second)
  done[stack] = link
  link
}
