// Runs of numbers that all have the same width in bits, written lowest bit first.

import cursor/low_bits { written_number }

// A number this wide can start at any bit of a byte, and still be read with one 64-bit load.
pub const max_width = 56

pub type Width = Int where 0 <= it <= max_width

// A reader needs this many bytes after a run, so that it can load a whole word at the end.
pub const slack = 8

// Returns the fewest bits that can hold every number up to `largest`.
pub fn width_for(largest: Int) -> Width {
  require 0 <= largest < 1 << max_width
  claim is_fewest_bits(result, largest)

  u64(largest).bit_width()
}

// Returns how many bytes a run takes. The last is padded with zeros.
pub fn size(count: Size, width: Width) -> Int { (count * width + 7) / 8 }

// Appends a run of `count` numbers to the output, and asks `number_at` for each.
pub inline fn write(edit output: List<u8>, count: Size, width: Width, number_at: fn(Int) -> Int) {
  claim output.size == old output.size + size(count, width) and (old output).is_prefix_of(output)
  claim every i in 0..count { number_in(output, old output.size, width, i) == number_at(i) }

  spec start = output.size
  var at = output.size
  end = at + size(count, width)
  output.grow_to(end + slack, 0)

  var pending = u64(0), pending_bits = 0
  for index in 0..count {
    invariant 0 <= pending_bits < 8 and 8 * at + pending_bits == 8 * start + index * width
    invariant every i in 0..index {
      written_number(output, at, pending, 8 * start + i * width, width) == number_at(i)
    }

    number = u64(number_at(index))
    if number >> width != 0 { panic("a number is too wide for its run") }
    append(edit output, edit at, edit pending, edit pending_bits, number, width)
  }

  spec whole = output
  output.truncate(end)
  prove every i in 0..count { number_in(output, start, width, i) == number_at(i) } by {
    all_is_stored(output, whole, at, pending, pending_bits, 8 * start + i * width, width)
  }
}

// Adds a number to the bits that are pending, and stores them all. Those that don't fill a byte
// stay pending, and are stored again with the next number.
inline fn append(
  edit output: [u8],
  edit at: Int,
  edit pending: u64,
  edit pending_bits: Int,
  number: u64,
  width: Width,
) {
  require 0 <= at <= output.size - slack, 0 <= pending_bits < 8
  proved require low_bits.is_clean_word(pending, pending_bits) and number >> width == 0
  claim 0 <= pending_bits < 8 and 8 * at + pending_bits == 8 * old at + old pending_bits + width
  claim low_bits.is_clean_word(pending, pending_bits) and output[at] == byte_of(pending, 0)
  claim output[..old at] == (old output)[..old at]
  claim written_number(output, at, pending, 8 * old at + old pending_bits, width) == number
  claim every position in 0..=8 * old at + old pending_bits - width {
    written_number(output, at, pending, position, width)
      == written_number(old output, old at, old pending, position, width)
  }

  spec end = 8 * at + pending_bits
  proof low_bits.append_keeps_bits(output, at, pending, pending_bits, number, width)
  prove number & ((u64(1) <<% width) -% 1) == number by bits
  prove number < 1 << width
  low_bits.add_bits(edit pending, edit pending_bits, number, width)
  spec word = pending
  low_bits.flush_bytes(edit output, edit at, edit pending, edit pending_bits)
  proof low_bits.matching_bits_give_same_number(
    output,
    at,
    pending,
    old output,
    old at,
    word,
    8 * old at + 64,
    end,
    width,
  )
  prove every position in 0..=end - width {
    written_number(output, at, pending, position, width)
      == written_number(old output, old at, old pending, position, width)
  } by {
    low_bits.matching_bits_give_same_number(
      output,
      at,
      pending,
      old output,
      old at,
      old pending,
      end,
      position,
      width,
    )
  }
}

proof fn all_is_stored(
  output: [u8],
  whole: [u8],
  at: Int,
  pending: u64,
  pending_bits: Int,
  position: Int,
  width: Width,
) {
  require 0 <= at, 0 <= pending_bits < 8, output.is_prefix_of(whole)
  require 0 <= position, position + width <= 8 * at + pending_bits <= 8 * output.size
  require pending_bits == 0 or whole[at] == byte_of(pending, 0)
  claim low_bits.number_at(output, position, width)
    == written_number(whole, at, pending, position, width)

  prove every i in position..position + width {
    low_bits.bit_at(output, i) == low_bits.written_bit(whole, at, pending, i)
  } by {
    if i >= 8 * at {
      prove Int(byte_of(pending, 0) >> (i % 8)) % 2 == Int(has_bit(pending, i % 8)) by bits
    }
  }
}

// Returns a number from the run that starts at the byte `start`.
pub inline fn read_at(bytes: [u8], start: Size, width: Width, index: Size) -> Int {
  claim result == number_in(bytes, start, width, index)

  first_bit = index * width
  word = bytes.load_le64(start + (first_bit >> 3))
  spec position = 8 * start + first_bit
  prove position / 8 == start + (first_bit >> 3) and position % 8 == first_bit & 7
  proof low_bits.shifted_load_matches(bytes, position)
  proof low_bits.field_is_number(word >> (first_bit & 7), bytes, position, 0, width)
  Int((word >> (first_bit & 7)) & ((u64(1) << width) - 1))
}

// A number of the run that starts at the byte `start`, taken a bit at a time.
pub spec fn number_in(bytes: [u8], start: Int, width: Int, index: Int) -> Int {
  opaque

  low_bits.number_at(bytes, 8 * start + index * width, width)
}

pub proof fn later_bytes_dont_matter(
  bytes: [u8],
  longer: [u8],
  start: Size,
  width: Width,
  count: Size,
) {
  require bytes.is_prefix_of(longer), start + size(count, width) <= bytes.size
  claim every i in 0..count {
    number_in(longer, start, width, i) == number_in(bytes, start, width, i)
  }
}

pub spec fn is_fewest_bits(width: Width, largest: Int) -> Bool {
  (1 << width) / 2 <= largest < 1 << width
}

// Whether a run is inside bytes of this size, with its slack.
pub spec fn is_readable(bytes_size: Int, start: Int, width: Int, count: Int) -> Bool {
  start + (count * width + 7) / 8 + slack <= bytes_size
}
