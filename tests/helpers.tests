import addr { Addr, Net }
import netlabels { Found, Table }
import ../test/support/routes { Route, build }

pub fn net(text: Str) -> Net { addr.parse_net(text) else panic("not a network") }

pub fn address(text: Str) -> Addr { addr.parse(text) else panic("not an address") }

// Writes a record in quotes, so that an empty one shows.
pub fn quoted(record: [u8]?) -> Text {
  if record is some(bytes) { "'{bytes.utf8_lossy()}'" } else { "none" }
}

pub fn line_for(found: Found) -> Text { "{found.block} {quoted(found.record)}" }

pub fn answer(table: Table, visitor: Str) -> Text { line_for(table.lookup(address(visitor))) }

pub fn whole_listing(table: Table) -> List<Text> { table.all_blocks().map(line_for) }

pub fn changes_between(before: Table, after: Table) -> List<Text> {
  before.changes_to(after).map(change => {
    "{change.block} {quoted(change.old_record)} to {quoted(change.new_record)}"
  })
}

// Takes entries such as "10.0.0.0/8 office".
pub fn parsed(lines: [Str]) -> List<Route> {
  lines.map(line => {
    (prefix, record) = line.cut(' ')
    Route { prefix: net(prefix), record: record else "" }
  })
}

pub fn table_of(lines: [Str]) -> Table { build(parsed(lines)) }

// Returns the table with gaps where it had this record.
pub fn without(table: Table, record: Str) -> Table {
  table_of([]).overlaid_with(table, eraser: record)
}
