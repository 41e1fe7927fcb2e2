fn written(numbers: [Int], width: Width) -> List<u8> {
  var output = List<u8>()
  write(edit output, numbers.size, width, i => numbers[i])
  output
}

test width_for {
  0             => 0
  1             => 1
  255           => 8
  256           => 9
  (1 << 56) - 1 => 56
}

test "a run, worked by hand" {
  expect written([6, 1, 4], 3) == [0b00_001_110, 0b1]
  expect written([0, 0], 0) == []
}

// A round trip would still pass if the writer and the reader shared a mistake.
test "a run matches one that's written a bit at a time" (words: List<u64>, width: Width) {
  numbers = words.map(word => Int(word % (u64(1) << width)))
  var expected = List.filled((numbers.size * width + 7) / 8, u8(0))
  for bit in 0..numbers.size * width {
    if (numbers[bit / width] >> (bit % width)) & 1 == 1 { expected[bit / 8] |= u8(1) << (bit % 8) }
  }

  expect written(numbers, width) == expected
}

test "every width reads back, whatever is around the run" {
  width = each(0..=max_width)
  largest = (1 << width) - 1
  numbers = List.filled_by(17, i => [largest, 0, largest / 3][i % 3])
  var bytes: List<u8> = [0xff]
  write(edit bytes, numbers.size, width, i => numbers[i])
  bytes.grow_by(slack, 0xff)
  expect bytes[0] == 0xff
  expect List.filled_by(numbers.size, i => read_at(bytes, 1, width, i)) == numbers
}
