// Takes an address down to its leaf, starting below the tree's top levels. Each step down waits for
// the one before, so skipping those levels saves much of a lookup's time.

part proofs/shortcuts

import ./checks
import ./prefixes { Bit, Family, Prefix }
import ./proofs/descents { descend }
import ./proofs/paths { top_bits_of }
import ./sections { Sections }
import ./trees { Link }

// Where each value of an address's first few bits leads, for each Family.
pub type Shortcuts { bits: ShortcutBits, by_family: [List<Shortcut>; 2] }

// The depth is less than the shortcuts' bits if the path reached a leaf first.
type Shortcut { link: Link, depth: u8 }

// Shortcuts go by this many bits fewer than it takes to count the nodes. Each family then has at
// most one for every 32 nodes, and at 8 bytes each, they all take half a byte for each node.
const bits_fewer = 6

// The count of nodes is a u32.
const max_bits = 32 - bits_fewer

pub type ShortcutBits = Int where 0 <= it <= max_bits

pub fn bits_for(node_count: u32) -> ShortcutBits {
  max(u64(node_count).bit_width() - bits_fewer, 0)
}

pub fn Shortcuts.new(stored: Sections, bits: ShortcutBits) -> Shortcuts {
  proved require checks.has_sound_tree(stored)
  claim result.suit(stored)

  Shortcuts { bits, by_family: [list_for(stored, :v4, bits), list_for(stored, :v6, bits)] }
}

fn list_for(stored: Sections, family: Family, bits: ShortcutBits) -> List<Shortcut> {
  proved require checks.has_sound_tree(stored)
  claim all_end_in_time(stored, family, bits, result)
    and all_lie_on_paths(stored, family, bits, result)

  var level: List<Shortcut> = [Shortcut { link: stored.root(family), depth: 0 }]
  for depth in 0..bits {
    invariant all_end_in_time(stored, family, depth, level)
    invariant all_lie_on_paths(stored, family, depth, level)

    var next = List<Shortcut>()
    next.reserve(2 * level.size)
    for i, shortcut in level {
      invariant next.size == 2 * i
      invariant every found in next { ends_in_time(stored, family, depth + 1, found) }
      invariant every at, found in next { lies_on_paths(stored, family, depth + 1, at, found) }

      // Each half's shortcut is on all the paths into that half.
      proof extending_keeps_to_paths(stored, family, depth, i, shortcut, 0)
      proof extending_keeps_to_paths(stored, family, depth, i, shortcut, 1)

      next.push(extended(stored, shortcut, 0))
      next.push(extended(stored, shortcut, 1))
    }

    level = next
  }

  level
}

// Returns the shortcut for one more bit.
fn extended(stored: Sections, shortcut: Shortcut, bit: Bit) -> Shortcut {
  proved require shortcut.link <= stored.last_link() and shortcut.depth < 32

  if stored.is_leaf(shortcut.link) { return shortcut }
  Shortcut { link: stored.child(shortcut.link, bit), depth: shortcut.depth + 1 }
}

// Returns the leaf that the path reaches, and the depth at which it does.
pub inline fn Shortcuts.find_leaf(
  self,
  stored: Sections,
  family: Family,
  path: Prefix,
) -> (Link, Int) {
  proved require @suit(stored)
  claim never panics
  claim terminates
  claim stored.is_leaf(result.0) and 0 <= result.1 <= family.address_bits
  claim is_on_path(stored, family, path, result.0, result.1)

  start = @by_family[Int(family)][path.top_bits(@bits)]
  proof paths.top_bits_are_right(path, @bits)
  var link = start.link, depth = Int(start.depth)
  if not stored.is_leaf(link) { stored.prefetch_below(link) }
  while not stored.is_leaf(link) {
    invariant depth >= 0 and checks.ends_within(stored, link, family.address_bits - depth)
    invariant is_on_path(stored, family, path, link, depth)
    decreases 128 - depth

    proof paths.bit_is_right(path, depth)
    link = stored.child(link, path.bit(depth))
    depth += 1
  }

  (link, depth)
}

// Whether a path that takes its shortcut in this tree gets to the same leaf as one that doesn't.
pub spec fn Shortcuts.suit(self, stored: Sections) -> Bool {
  all_end_in_time(stored, :v4, @bits, @by_family[0])
    and all_end_in_time(stored, :v6, @bits, @by_family[1])
    and all_lie_on_paths(stored, :v4, @bits, @by_family[0])
    and all_lie_on_paths(stored, :v6, @bits, @by_family[1])
}

// Whether the path comes to the link at this depth, and met no leaf before it.
pub spec fn is_on_path(
  stored: Sections,
  family: Family,
  path: Prefix,
  link: Link,
  depth: Int,
) -> Bool {
  link == descend(stored, family, path, depth)
    and (depth == 0 or descend(stored, family, path, depth - 1) > stored.record_count)
}
