// Why a shortcut leads where its bits would have.

part of shortcuts

spec fn all_lie_on_paths(
  stored: Sections,
  family: Family,
  bits: Int,
  shortcuts: [Shortcut],
) -> Bool {
  every at, shortcut in shortcuts { lies_on_paths(stored, family, bits, at, shortcut) }
}

// Whether the shortcut is on each path whose top bits are `at`.
spec fn lies_on_paths(
  stored: Sections,
  family: Family,
  bits: Int,
  at: Int,
  shortcut: Shortcut,
) -> Bool {
  opaque

  (shortcut.depth == bits or shortcut.link <= stored.record_count) and every path: Prefix {
    if top_bits_of(path, bits) == at {
      is_on_path(stored, family, path, shortcut.link, shortcut.depth)
    }
  }
}

proof fn extending_keeps_to_paths(
  stored: Sections,
  family: Family,
  bits: Int,
  at: Int,
  shortcut: Shortcut,
  bit: Bit,
) {
  require 0 <= bits < 32, shortcut.depth <= bits, shortcut.link <= stored.last_link()
  require lies_on_paths(stored, family, bits, at, shortcut)
  claim lies_on_paths(stored, family, bits + 1, 2 * at + bit, extended(stored, shortcut, bit))
}

// Whether there's a shortcut for each value of the bits, and each ends in time.
spec fn all_end_in_time(
  stored: Sections,
  family: Family,
  bits: Int,
  shortcuts: [Shortcut],
) -> Bool {
  0 <= bits <= max_bits
    and shortcuts.size == 1 << bits
    and every shortcut in shortcuts { ends_in_time(stored, family, bits, shortcut) }
}

// Whether the shortcut leaves enough of an address to reach a leaf with.
spec fn ends_in_time(stored: Sections, family: Family, bits: Int, shortcut: Shortcut) -> Bool {
  shortcut.depth <= bits
    and checks.ends_within(stored, shortcut.link, Int(family.address_bits) - shortcut.depth)
}
