import netlabels { Table, TooMuchWork }
import ./helpers { address, table_of }
import ./unusual

// README.md gives this limit for two tables of a million routes.
const usual_limit = 25_000_000

fn without(table: Table, record: Str) -> Table { table_of([]).overlaid_with(table, eraser: record) }

test "within its limit, an overlay has the same bytes as with none" {
  lower = table_of(["10.0.0.0/8 eu", "10.1.2.0/24 us"])
  upper = table_of(["10.1.0.0/16 de", "10.2.0.0/16 -"])
  table = lower.overlaid_within(upper, each(usual_limit, Int.max_value()), eraser: "-")
  expect table.bytes() == lower.overlaid_with(upper, eraser: "-").bytes()
  expect table.lookup(address("10.1.2.3")).record == "de".bytes
  expect table.lookup(address("10.2.0.1")).record is none
  expect table.lookup(address("10.3.0.1")).record == "eu".bytes
}

test "an overlay of small tables that pair up in millions of ways stops at its limit" {
  bits = each(10, 12)
  lower = unusual.remembering(0, bits)
  upper = without(unusual.remembering(bits, bits), "even")
  expect lower.overlaid_within(upper, 100_000) fails TooMuchWork { limit: 100_000 }

  expect lower.lookup(address("::1")).record == "0000".bytes
  expect upper.lookup(address("::1")).record == "0000".bytes
  expect lower.lookup(address("::2")).record == "even".bytes
  expect upper.lookup(address("::2")).record is none
}
