// Walks two tables side by side, and finds the widest blocks in which neither's answer varies.

import addr { Net }
import ./prefixes { Bit, Family, Prefix }
import ./sections { Sections }
import ./trees { Link }

// A block, and the link that each table has for it.
type Pair { family: Family, prefix: Prefix, left: Link, right: Link }

// A block, and the record that each table gives all of its addresses.
pub data Answers { block: Net, left: [u8]?, right: [u8]? }

// It goes in address order, with IPv4 first.
pub type Walk {
  left: read Sections,
  right: read Sections,

  // A block is skipped if this maps its left link to its right link.
  matches: List<Link?>,

  pending: List<Pair>,  // The last is the next to visit.
}

pub fn Walk.new(left: Sections, right: Sections, take matches: List<Link?>) -> Walk {
  from left, right

  Walk { left, right, matches, pending: [whole(left, right, :v6), whole(left, right, :v4)] }
}

fn whole(left: Sections, right: Sections, family: Family) -> Pair {
  Pair { family, prefix: prefixes.everything, left: left.root(family), right: right.root(family) }
}

fn half(left: Sections, right: Sections, pair: Pair, bit: Bit) -> Pair {
  Pair {
    family: pair.family,
    prefix: pair.prefix.half(bit),
    left: left.half(pair.left, bit),
    right: right.half(pair.right, bit),
  }
}

pub fn Walk.next(edit self) -> Answers? {
  while @pending.pop() is some(pair) {
    if pair.prefix == prefixes.mapped_range { continue }
    if is_match(@matches, pair.left, pair.right) { continue }

    // A node's addresses never all have one answer, so the first pair of leaves is the widest.
    if @left.is_leaf(pair.left) and @right.is_leaf(pair.right) {
      block = pair.prefix.to_net(pair.family)
      return Answers { block, left: @left.answer(pair.left), right: @right.answer(pair.right) }
    }

    @pending.push(half(@left, @right, pair, 1))
    @pending.push(half(@left, @right, pair, 0))
  }

  none
}

fn is_match(matches: [Link?], left: Link, right: Link) -> Bool {
  left < matches.size and matches[left] == right
}
