import ../tests/helpers { net }
import ./prefixes

// The records are 1 and 2, so the first node is 3.
fn folded(given: [(Str, Link)]) -> (Link, List<Node>) {
  var entries = List<Entry>()
  for (text, record) in given {
    entries.push(Entry { prefix: prefixes.of_net(net(text)), record })
  }

  sort(edit entries)
  var tree = Tree.new(2)
  root = tree.fold(entries)
  (root, tree.nodes)
}

test "a uniform family needs no nodes" {
  expect folded([]) == (no_record, [])
  expect folded([("0.0.0.0/0", 2)]) == (2, [])
}

test "a record is pushed down around a longer prefix" {
  expect folded([("64.0.0.0/2", 2), ("0.0.0.0/0", 1)]) == (4, [[1, 2], [3, 1]])
}

test "equal siblings are merged, all the way up" {
  expect folded([("0.0.0.0/2", 1), ("64.0.0.0/2", 1), ("128.0.0.0/1", 1)]) == (1, [])
  expect folded([("::/0", 1), ("::1/128", 1), ("::1/128", 1)]) == (1, [])
}

test "identical subtrees are stored once, even at different depths" {
  expect folded([("0.0.0.0/2", 1), ("128.0.0.0/2", 1)]) == (4, [[1, 0], [3, 3]])
  expect folded([("0.0.0.0/2", 1), ("128.0.0.0/3", 1)]) == (5, [[1, 0], [3, 0], [3, 4]])
}

test "no node is stored twice, however it's found" (records: [Bool; 64]) {
  var entries = List.filled_by(64, i => {
    Entry { prefix: Prefix { high: u64(i) << 58, low: 0, length: 6 }, record: Link(records[i]) }
  })

  var tree = Tree.new(1)
  root = tree.fold(entries)
  expect Set.of(tree.nodes).size == tree.nodes.size

  // Folding the same entries again finds every node.
  count = tree.nodes.size
  expect tree.fold(entries) == root and tree.nodes.size == count
}

test "running out of links is a failure" {
  var tree = Tree.new(u32.max_value() - 1)
  expect tree.join(0, 1) == u32.max_value()
  expect tree.join(0, 1) == u32.max_value()
  expect tree.join(0, 2) fails TooLarge {}
}
