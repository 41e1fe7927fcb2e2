// Guides a walk down two tables at once, to the widest blocks in which neither's answer varies.

part proofs/pairs

import addr { Addr, Net }
import ./checks
import ./prefixes { Bit, Family, Prefix }
import ./proofs/descents { descend, leaf_of, link_below, record_of }
import ./proofs/paths { is_plain, widened }
import ./sections { Sections }
import ./trees { Link }
import ./walks { Action, Guide, Visit }

// The link that each table has for a block.
pub data Pair { left: Link, right: Link }

// A block, and the record that each table gives all of its addresses.
pub data Answers { block: Net, left: [u8]?, right: [u8]? }

pub type PairGuide {
  left: read Sections,
  right: read Sections,

  // A block is skipped if this maps its left link to its right link.
  matches: List<Link?>,
}
  claim checks.is_valid(@left) and checks.is_valid(@right) and are_closed(@left, @right, @matches)

pub spec fn PairGuide.left_record(self, visitor: Addr) -> [u8]? { record_of(@left, visitor) }

pub spec fn PairGuide.right_record(self, visitor: Addr) -> [u8]? { record_of(@right, visitor) }

pub fn PairGuide.new(left: Sections, right: Sections, take matches: List<Link?>) -> PairGuide {
  from left, right
  proved require checks.is_valid(left) and checks.is_valid(right)
  proved require are_closed(left, right, matches)
  claim every visitor: Addr {
    result.left_record(visitor) == record_of(left, visitor)
      and result.right_record(visitor) == record_of(right, visitor)
      and result.wants(visitor) != is_skipped(left, right, old matches, visitor)
  }

  PairGuide { left, right, matches }
}

pub PairGuide is Guide {
  Links = Pair

  spec fn wants(self, visitor: Addr) -> Bool { not is_skipped(@left, @right, @matches, visitor) }

  spec fn is_due(self, visit: Visit<Pair>) -> Bool { is_due(@left, @right, visit) }

  fn root(self, family: Family) -> Pair {
    Pair { left: @left.root(family), right: @right.root(family) }
  }

  inline fn decide(self, visit: Visit<Pair>) -> Action<Pair> {
    pair = visit.links
    proof due_pair_fits(@left, @right, visit)
    if is_match(@matches, pair.left, pair.right) {
      proof match_is_skipped(@left, @right, @matches, visit)
      return :skip
    }

    // A node's addresses never all have one answer, so the first pair of leaves is the widest.
    if @left.is_leaf(pair.left) and @right.is_leaf(pair.right) {
      proof leaves_are_uniform(@left, @right, visit)
      return :list
    }

    proof half_is_due(@left, @right, visit, 0)
    proof half_is_due(@left, @right, visit, 1)
    :split(@below(pair, 0), @below(pair, 1))
  }
}

fn PairGuide.below(self, pair: Pair, bit: Bit) -> Pair {
  proved require pair.left <= @left.last_link() and pair.right <= @right.last_link()

  Pair { left: @left.half(pair.left, bit), right: @right.half(pair.right, bit) }
}

// Returns what the tables say of a block that this guide listed.
pub inline fn PairGuide.answers(self, visit: Visit<Pair>) -> Answers {
  proved require @is_due(visit) and @decide(visit) is :list
  claim is_plain(result.block) and result.block.contains(result.block.first)
  claim every visitor: Addr { result.block.contains(visitor) == visit.holds(visitor) }

  // The block is uniform, and the next wider one isn't.
  claim every visitor: Addr {
    if result.block.contains(visitor) {
      @left_record(visitor) == result.left and @right_record(visitor) == result.right
    }
  }

  claim if widened(result.block) is some(wider) {
    any other: Addr {
      wider.contains(other)
        and (@left_record(other) != result.left or @right_record(other) != result.right)
    }
  }

  block = visit.block()
  proof leaves_are_uniform(@left, @right, visit)
  proof block_is_widest(@left, @right, visit, block)
  Answers { block, left: @left.answer(visit.links.left), right: @right.answer(visit.links.right) }
}

fn is_match(matches: [Link?], left: Link, right: Link) -> Bool {
  left < matches.size and matches[left] == right
}

pub spec fn is_skipped(left: Sections, right: Sections, matches: [Link?], visitor: Addr) -> Bool {
  are_matched(matches, leaf_of(left, visitor), leaf_of(right, visitor))
}

pub spec fn are_matched(matches: [Link?], left: Link, right: Link) -> Bool {
  left < matches.size and matches[left] == right
}

// Whether the halves of each match are matches too.
pub spec fn are_closed(left: Sections, right: Sections, matches: [Link?]) -> Bool {
  every link in 0..matches.size { is_closed(left, right, matches, link) }
}

pub spec fn is_closed(left: Sections, right: Sections, matches: [Link?], link: Int) -> Bool {
  if link < 0 or link >= matches.size or link > left.last_link() { return false }
  other = matches[link] else return true
  other <= right.last_link()
    and are_matched(matches, link_below(left, Link(link), 0), link_below(right, other, 0))
    and are_matched(matches, link_below(left, Link(link), 1), link_below(right, other, 1))
}
