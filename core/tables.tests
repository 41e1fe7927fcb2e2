import crc
import ../test/support/routes { build }
import ../tests/cases
import ../tests/helpers
import ../tests/model
import ./encoding { checksum_size, header_size }
import ./trees { Node }

// 64.0.0.0/2 is USA, and the rest of IPv4 is EU.
fn sample() -> List<u8> { encoding.encode(["EU", "USA"], [[1, 2], [3, 1]], [4, 0]) }

// Corrects the checksum, as a forger would.
fn resealed(bytes: [u8]) -> List<u8> {
  body = bytes[..bytes.size - checksum_size]
  concat([body, crc.crc64(0, body).le_bytes()])
}

// With one record, these nodes are a path of this many bits, whose top has the link `height + 1`.
fn chain(height: Size) -> List<Node> { List.filled_by(height, i => [u32(i + 1), 0]) }

test "a table's parts are read back" {
  table = Table.open(sample())
  expect table.bytes() == sample()
  expect table.records() == ["EU".bytes, "USA".bytes]
  expect table.stored.root(:v4) == 4 and table.stored.root(:v6) == 0
  expect table.stored.child(4, 0) == 3 and table.stored.child(3, 1) == 2
}

test "other files and other versions are told apart from damage" {
  expect Table.open([]) fails :not_a_table
  expect Table.open(copy "10.0.0.0/8 office".bytes) fails :not_a_table
  expect Table.open(concat(["netlabl", [2]])) fails :unknown_version(2)
  expect "{Damaged.unknown_version(2)}".contains("version 2")
}

test "a table that's cut short or extended is refused" {
  bytes = sample()
  for size in 7..bytes.size { expect Table.open(copy bytes[..size]) fails :wrong_size }
  expect Table.open(bytes + [0]) fails :wrong_size
}

test "any flipped bit is noticed" {
  for bit in 0..sample().size * 8 {
    var bytes = sample()
    bytes[bit / 8] ^= u8(1) << (bit % 8)
    expect Table.open(bytes) fails _
  }
}

test "damage is noticed anywhere in a large record, where only the checksum can show it" {
  size = 1 << 20
  var bytes = encoding.encode(["x".repeat(size)], [], [1, 0])
  bytes[bytes.size - checksum_size - each(1, size / 2, size)] ^= 1
  expect Table.open(bytes) fails :bad_checksum
}

test "huge counts are refused before anything is allocated for them" {
  var bytes = sample()
  bytes[8..each(12, 16, 23, 24)].fill(0xff)
  expect Table.open(resealed(bytes)) fails :wrong_size
}

test "records have to be in place, in order and all different" {
  expect Table.open(encoding.encode(["b", "a"], [], [1, 2])) fails :bad_records
  expect Table.open(encoding.encode(["a", "a"], [], [1, 2])) fails :bad_records
  expect Table.open(encoding.encode(["", "a"], [], [1, 2])) succeeds

  // These offsets are (1, 2, 5), (0, 6, 5) and (0, 2, 4), in place of (0, 2, 5).
  var bytes = sample()
  bytes[27] = each(0b01_010_001, 0b01_110_000, 0b00_010_000)
  expect Table.open(resealed(bytes)) fails :bad_records
}

test "a cycle, a stray link or an unmerged pair is refused" {
  expect Table.open(encoding.encode(["a"], [[2, 1]], [2, 0])) fails :bad_tree
  expect Table.open(encoding.encode(["a"], [[0, 3], [2, 1]], [3, 0])) fails :bad_tree
  expect Table.open(encoding.encode(["a"], [[0, 1]], [2, 3])) fails :bad_tree
  expect Table.open(encoding.encode(["a"], [[1, 1]], [2, 0])) fails :bad_tree
}

test "a record or a node that no address leads to is refused" {
  expect Table.open(encoding.encode(["a", "b"], [], [each(u32(1), 2), 0])) fails :bad_records
  expect Table.open(encoding.encode(["a"], [[0, 1], [1, 0]], [each(u32(2), 3), 0])) fails :bad_tree
  expect Table.open(encoding.encode(["a", "b"], [[0, 2]], [1, 0])) fails :bad_tree
  expect Table.open(encoding.encode(["a"], [[0, 1], [1, 0]], [2, 3])) succeeds
}

test "a node that's stored twice is refused, whether or not the first follows its child" {
  expect Table.open(encoding.encode(["a"], [[0, 1], [0, 1]], [2, 3])) fails :bad_tree
  expect Table.open(encoding.encode(["a", "b"], [[0, 1], [0, 1], [2, 4]], [3, 5])) fails :bad_tree
  expect Table.open(encoding.encode(["a", "b"], [[0, 1], [1, 0], [2, 4]], [3, 5])) succeeds
}

// Returns a table in which ::fffe:0:0/95 has these halves, and no other address has a record.
fn around_mapped_range(records: [[u8]], halves: List<Node>) -> List<u8> {
  var nodes = copy halves
  for depth in reverse 0..95 {
    below = u32(records.size + nodes.size)
    nodes.push(if depth < 80 { [below, 0] } else { [0, below] })
  }

  encoding.encode(records, nodes, [0, u32(records.size + nodes.size)])
}

test "the mapped range can't hide a record, or split a block" {
  expect Table.open(around_mapped_range(["a"], [[0, 1]])) fails :bad_tree
  expect Table.open(around_mapped_range(["a"], [[1, 0]])) fails :bad_tree
  expect Table.open(around_mapped_range(["a"], [[1, 0], [2, 0]])) fails :bad_tree

  sound = around_mapped_range(["a"], [[1, 0], [2, 2]])
  expect Table.open(sound).bytes() == helpers.table_of(["::fffe:0:0/97 a"]).bytes()
}

// Judges a tree by spelling out what each link stands for.
fn is_minimal(record_count: Size, nodes: [Node], roots: Node) -> Bool {
  var spelled = List.filled_by(record_count + 1, link => "<{link}>")
  for node in nodes {
    if node.any(link => link >= spelled.size) { return false }
    if node[0] == node[1] and node[0] <= record_count { return false }
    spelled.push("({spelled[node[0]]}{spelled[node[1]]})")
  }

  roots.all(root => root < spelled.size)
    and Set.of(spelled).size == spelled.size
    and spelled[1..].all(part => roots.any(root => spelled[root].contains(part)))
}

test "of all trees with two records and three nodes, just the minimal ones open" {
  roots: Node = [5, each(u32(0), 2, 4)]
  for code in 0..4 * 4 * 5 * 5 * 6 * 6 {
    var digits = code, nodes = List<Node>()
    for base in 4..=6 {
      nodes.push([u32(digits % base), u32(digits / base % base)])
      digits /= base * base
    }

    opened = Table.open(encoding.encode(["a", "b"], nodes, roots)).node_count() catch _ { 0 }
    expect (opened == 3) == is_minimal(2, nodes, roots)
  }
}

test "a path can't be longer than an address" {
  expect Table.open(encoding.encode(["a"], chain(128), [33, 129])) succeeds
  expect Table.open(encoding.encode(["a"], chain(128), [34, 129])) fails :bad_tree
  expect Table.open(encoding.encode(["a"], chain(129), [33, 130])) fails :bad_tree
  expect Table.open(encoding.encode(["a"], chain(300), [0, 301])) fails :bad_tree
}

test "a forged table is either refused or safe to search" (changes: List<(u8, u8)>, address: Addr) {
  var bytes = encoding.encode(["EU", "USA"], [[1, 2], [3, 1], [4, 0], [3, 5]], [5, 6])
  for (at, byte) in changes.first_items(2) {
    bytes[header_size + at % (bytes.size - header_size - checksum_size)] = byte
  }

  table = Table.open(resealed(bytes)) catch _ { return }
  expect table.lookup(address).block.contains(address)
  for block in table.blocks("EU") { expect table.lookup(block.first).record == "EU".bytes }
}

// Tables as small as these get few shortcuts or none, unless they're asked for.
test "shortcuts don't change any answer" (seed: u64, bits: u8) {
  given = cases.draw(seed)
  stored = build(given).stored
  plain = Table { stored, shortcuts: Shortcuts.new(stored, 0) }
  fast = Table { stored, shortcuts: Shortcuts.new(stored, bits % 17) }
  for visitor in model.edges(given.map(each => each.prefix)) {
    expect fast.lookup(visitor) == plain.lookup(visitor)
  }
}

test "nothing is stored twice or left unused, and no narrower link would do" (seed: u64) {
  table = build(cases.draw(seed))
  stored = table.stored
  var nodes = Set<Node>(), linked = Set.of([trees.no_record, stored.root(:v4), stored.root(:v6)])
  for link in Int(stored.record_count) + 1..=stored.last_link() {
    node: Node = [stored.child(Link(link), 0), stored.child(Link(link), 1)]
    nodes.add(node)
    linked.extend(node)
  }

  // Children come first, so two identical subtrees would have to contain two identical nodes.
  expect nodes.size == table.node_count()
  expect table.records().all(record => table.records().count(other => other == record) == 1)
  expect linked.size == 1 + table.records().size + table.node_count()

  largest = Int(try linked.keys().max())
  expect (1 << table.link_width()) / 2 <= largest < 1 << table.link_width()
}
