// Runs of numbers that all have the same width in bits, written lowest bit first.

// A number this wide can start at any bit of a byte, and still be read with one 64-bit load.
pub const max_width = 56

pub type Width = Int where 0 <= it <= max_width

// A reader needs this many bytes after a run, so that it can load a whole word at the end.
pub const slack = 8

// Returns the fewest bits that can hold every number up to `largest`.
pub fn width_for(largest: Int) -> Width {
  require 0 <= largest < 1 << max_width
  claim is_fewest_bits(result, largest)

  u64(largest).bit_width()
}

// Returns how many bytes a run takes. The last is padded with zeros.
pub fn size(count: Size, width: Width) -> Int { (count * width + 7) / 8 }

// Appends a run of `count` numbers to the output, and asks `number_at` for each.
pub inline fn write(edit output: List<u8>, count: Size, width: Width, number_at: fn(Int) -> Int) {
  var at = output.size
  end = at + size(count, width)
  output.grow_to(end + slack, 0)

  var pending = u64(0), pending_bits = 0
  for index in 0..count {
    number = u64(number_at(index))
    if number >> width != 0 { panic("a number is too wide for its run") }
    pending |= number << pending_bits
    pending_bits += width
    output.store_le64(at, pending)
    at += pending_bits / 8
    pending >>= pending_bits / 8 * 8
    pending_bits %= 8
  }

  output.truncate(end)
}

// Returns a number from the run that starts at the byte `start`.
pub inline fn read_at(bytes: [u8], start: Size, width: Width, index: Size) -> Int {
  first_bit = index * width
  word = bytes.load_le64(start + (first_bit >> 3))
  Int((word >> (first_bit & 7)) & ((u64(1) << width) - 1))
}

pub spec fn is_fewest_bits(width: Width, largest: Int) -> Bool {
  (1 << width) / 2 <= largest < 1 << width
}

// Whether a run is inside bytes of this size, with its slack.
pub spec fn is_readable(bytes_size: Int, start: Int, width: Int, count: Int) -> Bool {
  start + (count * width + 7) / 8 + slack <= bytes_size
}
