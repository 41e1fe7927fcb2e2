import addr { Addr, Net }
import netlabels { Builder, Found, Table }

pub data Given { prefix: Net, record: Text }

pub fn net(text: Str) -> Net { addr.parse_net(text) else panic("not a network") }

pub fn address(text: Str) -> Addr { addr.parse(text) else panic("not an address") }

// Writes a record in quotes, so that an empty one shows.
pub fn quoted(record: [u8]?) -> Text {
  if record is some(bytes) { "'{bytes.utf8_lossy()}'" } else { "none" }
}

pub fn line_for(found: Found) -> Text { "{found.block} {quoted(found.record)}" }

pub fn changes_between(before: Table, after: Table) -> List<Text> {
  before.changes_to(after).map(change => {
    "{change.block} {quoted(change.old_record)} to {quoted(change.new_record)}"
  })
}

pub fn builder_of(given: [Given]) -> Builder {
  var builder = Builder.new()
  for each in given { builder.add(each.prefix, each.record) }
  builder
}

pub fn build(given: [Given]) -> Table { builder_of(given).build() }

// Takes entries such as "10.0.0.0/8 office".
pub fn parsed(lines: [Str]) -> List<Given> {
  lines.map(line => {
    (prefix, record) = line.cut(' ')
    Given { prefix: net(prefix), record: record else "" }
  })
}

pub fn table_of(lines: [Str]) -> Table { build(parsed(lines)) }
