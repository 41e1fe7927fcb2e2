// Tables that open, but that no builder could make.

import netlabels { Table }
import random
import ../core/encoding
import ../core/sections { Sections }
import ../core/trees { Link, Node }

// Gives "a" to every even IPv6 address and "b" to every odd one, in 128 nodes.
pub fn even_and_odd() -> Table {
  nodes: List<Node> = [[1, 2]] + List.filled_by(127, i => [u32(i + 3); 2])
  Table.open(encoding.encode(["a", "b"], nodes, [0, 130]))
}

// Gives each odd IPv6 address the number that some of its bits from `start` spell, and each even
// one "even". With ten bits, that takes 1,024 nodes for each later bit.
pub fn remembering(start: Int, bits: Int = 10) -> Table {
  records = List.filled_by(1 << bits, number => number.zero_pad(4)) + ["even"]
  var nodes = List<Node>(), level = List.filled_by(1 << bits, number => Link(number + 1))
  for depth in reverse 0..128 {
    halves: List<Node> = if depth == 127 {
      level.map(link => [Link(records.size), link])
    } else if start <= depth < start + bits {
      level.chunks(2).map(two => [two[0], two[1]])
    } else {
      level.map(link => [link, link])
    }

    level = List.filled_by(halves.size, i => Link(records.size + nodes.size + 1 + i))
    nodes.extend(halves)
  }

  Table.open(encoding.encode(records.map(record => record.bytes), nodes, [0, level[0]]))
}

// Returns a table with the same answers, whose nodes are stored in another order.
pub fn reordered(table: Table, seed: u64) -> Table {
  stored = Sections.locate(copy table.bytes())
  first_node = Int(stored.record_count) + 1

  // Each node gets a random rank above its children's.
  var rng = random.new(seed), ranks = List.filled(first_node, 0)
  for link in first_node..=stored.last_link() {
    [first, second] = stored.node(Link(link))
    ranks.push(max(ranks[first], ranks[second]) + rng.between(1, 9))
  }

  order = List.filled_by(ranks.size, link => Link(link)).sorted_by(link => ranks[link])
  var moved = copy order
  for position, link in order { moved[link] = Link(position) }

  var nodes = List<Node>()
  for link in order[first_node..] {
    [first, second] = stored.node(link)
    nodes.push([moved[first], moved[second]])
  }

  roots: Node = [moved[stored.root(:v4)], moved[stored.root(:v6)]]
  Table.open(encoding.encode(table.records(), nodes, roots))
}
