// Lays one table over another.

part proofs/overlays

import addr { Addr }
import ./checks
import ./compaction { leaf_for }
import ./prefixes { Bit, Family, Prefix }
import ./proofs/descents { descend, leaf_of, link_below, record_at, record_of }
import ./proofs/paths { bit_of, path_of, tree_of }
import ./record_store { Records, keeps_names, record_named }
import ./sections { Sections }
import ./tables { Table }
import ./trees { Link, Node, TooLarge, Tree, no_record }

// One of the two tables.
type Layer {
  stored: read Sections,
  leaves: List<Link>,     // What each of its leaves becomes in the new tree.
  path_counts: List<u8>,  // How many paths lead to each link, counting no higher than 2.
}
  claim checks.is_valid(@stored) and @leaves.size == @stored.record_count + 1

type Layers {
  lower: Layer,
  upper: Layer,

  // For each of the upper table's links, whether all of its addresses have a record.
  is_solid: List<Bool>,
}
  claim marks_solid(@upper.stored, @is_solid, Int(@upper.stored.last_link()) + 1)

// The link that each table has for one block.
type Stack { lower: Link, upper: Link }

// How many steps an overlay may take, beyond one for each node of its two tables.
pub type WorkLimit = Int where it >= 0

// An overlay needed more steps than this limit allows.
pub data TooMuchWork { limit: WorkLimit }

TooMuchWork is Shown {
  fn text(self) -> Text {
    "the overlay needs more work than its limit of {@limit} allows"
  }
}

// The count starts below zero, by the number of nodes in the two tables.
type Work { limit: WorkLimit?, extra_steps: Int }

fn Work.take_step(edit self) fails TooMuchWork {
  if @limit is some(limit) {
    if @extra_steps >= limit { fail TooMuchWork { limit } }
    @extra_steps += 1
  }
}

// What an address gets, given its answers in the two tables.
pub spec fn answer(lower: [u8]?, upper: [u8]?, eraser: [u8]?) -> [u8]? {
  if upper is none { lower } else if upper == eraser { none } else { upper }
}

pub fn overlay(lower: Sections, upper: Sections, eraser: [u8]?, limit: WorkLimit?) -> Table
    fails TooLarge | TooMuchWork {
  proved require checks.is_valid(lower) and checks.is_valid(upper)
  claim if fails TooMuchWork(_) { limit is not none }
  claim if succeeds {
    every visitor: Addr {
      result.record_of(visitor)
        == answer(record_of(lower, visitor), record_of(upper, visitor), eraser)
    }
  }

  var records = Records.new()
  lower_layer = add_layer(edit records, lower, eraser: none)
  spec lower_records = records
  upper_layer = add_layer(edit records, upper, eraser)
  proof stays_named(lower_records, records, lower_layer, none)
  layers = Layers { lower: lower_layer, upper: upper_layer, is_solid: find_solid(upper) }

  var tree = Tree.new(u32.of(records.size()) else fail TooLarge {}), done = Map<Stack, Link>()
  var work = Work { limit, extra_steps: -(Int(lower.node_count) + upper.node_count) }
  v4 = flatten(layers, edit tree, edit done, edit work, layers.whole(:v4))
  spec v4_nodes = tree.nodes
  v6 = flatten(layers, edit tree, edit done, edit work, layers.whole(:v6))

  proof stays_flat(layers, tree.record_count, v4_nodes, tree.nodes, v4, layers.whole(:v4))
  prove every visitor: Addr {
    record_named(records, leaf_for(tree, [v4, v6], visitor))
      == answer(record_of(lower, visitor), record_of(upper, visitor), eraser)
  } by {
    flat_tree_is_right(layers, records, eraser, tree, [v4, v6], visitor)
  }

  compaction.compact(records, tree, [v4, v6])
}

fn add_layer(edit records: Records, stored: Sections, eraser: [u8]?) -> Layer fails TooLarge {
  from stored
  proved require checks.is_valid(stored)
  claim (old records).size() <= records.size() and keeps_names(old records, records)
  claim if succeeds {
    identical(result.stored, stored) and are_named(records, stored, result.leaves, eraser)
  }

  var leaves: List<Link> = [no_record]
  for i in 0..stored.record_count {
    invariant leaves.size == i + 1 and are_named(records, stored, leaves, eraser)

    record = stored.record(i + 1)
    leaves.push(if record == eraser { no_record } else { records.link_for(record) })
  }

  Layer { stored, leaves, path_counts: count_paths(stored) }
}

fn count_paths(stored: Sections) -> List<u8> {
  var counts = List.filled(Int(stored.last_link()) + 1, u8(0))
  counts[stored.root(:v4)] += 1
  counts[stored.root(:v6)] += 1
  for i in reverse 0..stored.node_count {
    link = stored.record_count + i + 1
    for child in stored.node(link) { counts[child] = min(counts[child] + counts[link], 2) }
  }

  counts
}

// Whether the link can stand for more than one block. A leaf can, since it's also its own halves.
fn Layer.may_recur(self, link: Link) -> Bool { @stored.is_leaf(link) or @path_counts[link] > 1 }

fn find_solid(stored: Sections) -> List<Bool> {
  proved require checks.has_sound_tree(stored)
  claim marks_solid(stored, result, Int(stored.last_link()) + 1)

  var is_solid = List.filled_by(Int(stored.record_count) + 1, leaf => leaf != no_record)
  for i in 0..stored.node_count {
    node = stored.node(stored.record_count + i + 1)
    is_solid.push(is_solid[node[0]] and is_solid[node[1]])
  }

  is_solid
}

// Drops the lower link if none of it shows. Otherwise two small tables could be paired in millions
// of ways, just to arrive at the upper one.
fn Layers.visible(self, lower: Link, upper: Link) -> Stack {
  proved require upper <= @upper.stored.last_link()

  Stack { lower: if @is_solid[upper] { no_record } else { lower }, upper }
}

fn Layers.whole(self, family: Family) -> Stack {
  @visible(@lower.stored.root(family), @upper.stored.root(family))
}

fn Layers.half(self, stack: Stack, bit: Bit) -> Stack {
  proved require @has(stack)
  claim @has(result)
  claim Int(result.lower) + result.upper < Int(stack.lower) + stack.upper
    or @leaf(stack) is not none

  @visible(@lower.stored.half(stack.lower, bit), @upper.stored.half(stack.upper, bit))
}

// Returns the new leaf for a block, or none if either table still splits it.
fn Layers.leaf(self, stack: Stack) -> Link? {
  if not @lower.stored.is_leaf(stack.lower) or not @upper.stored.is_leaf(stack.upper) {
    return none
  }

  if stack.upper == no_record { @lower.leaves[stack.lower] } else { @upper.leaves[stack.upper] }
}

// Adds the nodes for a block, and returns its link. They're added in the order that a build adds
// them, in address order, which gives the same bytes. Each stack is only worked out once, however
// many blocks share it.
// allow(deep-input): each call takes a bit of an address, so it's at most 128 deep.
fn flatten(
  layers: Layers,
  edit tree: Tree,
  edit done: Map<Stack, Link>,
  edit work: Work,
  stack: Stack,
) -> Link fails TooLarge | TooMuchWork {
  proved require layers.has(stack) and layers.leaves_fit(tree.record_count)
  proved require are_flat(layers, tree.record_count, tree.nodes, done)
  claim tree.record_count == old tree.record_count and (old tree.nodes).is_prefix_of(tree.nodes)
  claim if fails TooLarge(_) { tree.is_full() }
  claim work.limit == old work.limit and if fails TooMuchWork(_) { work.limit is not none }
  claim terminates
  claim if succeeds {
    is_flat(layers, tree.record_count, tree.nodes, result, stack)
      and are_flat(layers, tree.record_count, tree.nodes, done)
  }

  decreases Int(stack.lower) + stack.upper

  if layers.leaf(stack) is some(leaf) { return leaf }

  // Most stacks belong to just one block, and remembering those would take most of the time.
  may_recur = layers.lower.may_recur(stack.lower) and layers.upper.may_recur(stack.upper)
  if may_recur and done.get(stack) is some(link) { return link }

  // A step makes two more calls, and adds at most one node and one stack.
  work.take_step()
  first = flatten(layers, edit tree, edit done, edit work, layers.half(stack, 0))
  spec with_first = tree.nodes
  second = flatten(layers, edit tree, edit done, edit work, layers.half(stack, 1))
  spec with_second = tree.nodes
  link = tree.join(first, second)

  proof stays_flat(layers, tree.record_count, with_first, tree.nodes, first, layers.half(stack, 0))
  proof stays_flat(
    layers,
    tree.record_count,
    with_second,
    tree.nodes,
    second,
    layers.half(stack, 1),
  )
  proof all_stay_flat(layers, tree.record_count, with_second, tree.nodes, done)

  if may_recur { done[stack] = link }
  link
}
