// Tables that users have saved must go on opening, so these bytes may never change.

import codec
import netlabels { Damaged, Table }
import ./helpers { answer, table_of }

fn saved() -> List<u8> {
  hex = "6e65746c61626c01020000000a000000090000000000000012230450067008090a0b0c3009"
    + "6c61626f6666696365efac37ef79372565"
  codec.from_hex(hex) else panic("not hex")
}

fn with_byte(at: Int, byte: u8) -> List<u8> {
  var bytes = saved()
  bytes[at] = byte
  bytes
}

fn expect_refusal(bytes: List<u8>, words: Str) {
  expect Table.open(bytes) fails Damaged(damage) and "{damage}" == words
}

test "a table has the bytes that it always had, and they open" {
  expect saved().size == 54
  expect table_of(["10.0.0.0/8 office", "10.64.0.0/10 lab"]).bytes() == saved()
  expect answer(Table.open(saved()), "10.200.0.1") == "10.128.0.0/9 'office'"
}

test "a refusal says what's wrong with the bytes" {
  expect_refusal(saved()[..53], "the table is cut short, or has extra bytes")
  expect_refusal(with_byte(53, 0), "the table doesn't match its checksum")
  expect_refusal(with_byte(0, 0), "this isn't a table of address labels")
  expect_refusal(with_byte(7, 2), "the table is in version 2 of the format, which is unknown")
}
