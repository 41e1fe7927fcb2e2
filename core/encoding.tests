test "the format, worked by hand" {
  expected = concat([
    "netlabl",
    [1],
    [2, 0, 0, 0],
    [2, 0, 0, 0],
    [5, 0, 0, 0, 0, 0, 0, 0],
    [0b11_010_001, 0b0_100_001_0, 0b00],  // The links are 1, 2, 3, 1, 4 and 0, at three bits each.
    [0b01_010_000, 0b1],                  // The offsets are 0, 2 and 5, also at three bits each.
    "EUUSA",
    u64(0xf9084c84fad69613).le_bytes(),
  ])

  expect encode(["EU", "USA"], [[1, 2], [3, 1]], [4, 0]) == expected
}

test "an empty table is just a header and a checksum" {
  expect encode([], [], [0, 0]).size == header_size + checksum_size
}

test "links gain a bit only when the last one needs it" {
  expect Layout { record_count: 5, node_count: 250, records_size: 0 }.link_width() == 8
  expect Layout { record_count: 5, node_count: 251, records_size: 0 }.link_width() == 9
}
