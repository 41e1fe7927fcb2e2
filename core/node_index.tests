// The records are 1 and 2, so these have the links 3, 4 and 5.
const nodes: List<Node> = [[1, 2], [0, 1], [4, 3]]

test "each node is found, and only one that doesn't follow its later child is hashed" {
  var index = NodeIndex.new()
  for i, node in nodes { index.add(node, Link(i + 3)) }
  expect index.scattered.keys() == [nodes[1]]

  node: Node = [Link(each(0..=5)), Link(each(0..=5))]
  found = index.find(node, last_link: 5, link => nodes.get(Int(link) - 3))
  expect found == nodes.find(node).map(i => Link(i + 3))
}
