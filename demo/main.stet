// Tags visitors with a region and a provider, and lists the blocks for a firewall rule.

import addr
import netlabels { Builder, Table }

const routes = """
  198.51.100.0/25 eu acme
  198.51.100.128/25 eu bolt
  203.0.113.0/24 us acme
  203.0.113.64/26 eu acme
  2001:db8::/32 eu bolt
  """

data BadLine { line: Text }
data BadAddress { text: Text }

// Each line is a prefix, a space and a record.
fn build(text: Str) -> Table {
  var builder = Builder.new()
  for line in text.lines() {
    (prefix, record) = line.cut(' ')
    net = addr.parse_net(prefix) else fail BadLine { line }
    builder.add(net, record else fail BadLine { line })
  }

  builder.build()
}

fn print_visitor(table: Table, text: Str) {
  visitor = addr.parse(text) else fail BadAddress { text }
  found = table.lookup(visitor)
  record = found.record?.utf8_lossy() else "unknown"
  Console.print("{visitor} is {record}, like all of {found.block}")
}

fn main() {
  // A real service would save these bytes to a file, and open that as it starts.
  saved = copy build(routes).bytes()
  table = Table.open(saved)
  Console.print("{table.bytes().size} bytes, with {table.link_width()}-bit links")

  for visitor in ["203.0.113.70", "203.0.113.200", "2001:db8::1", "192.0.2.1"] {
    print_visitor(table, visitor)
  }

  Console.print("us acme: {table.blocks("us acme").list()}")
  Console.print("all of eu: {table.blocks_where(record => record.starts_with("eu ")).list()}")
}
