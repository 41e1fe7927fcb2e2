// Walks two tables side by side, and finds the widest blocks in which neither's answer varies.

part proofs/pairs

import addr { Addr, Net }
import ./checks
import ./prefixes { Bit, Family, Prefix }
import ./proofs/descents { descend, leaf_of, link_below, record_of }
import ./proofs/paths { is_in, is_plain, widened }
import ./sections { Sections }
import ./trees { Link }
import ./walks

// A block, and the link that each table has for it.
type Pair { family: Family, prefix: Prefix, left: Link, right: Link }

// A block, and the record that each table gives all of its addresses.
pub data Answers { block: Net, left: [u8]?, right: [u8]? }

// It goes in address order, with IPv4 first.
pub type Walk {
  left: read Sections,
  right: read Sections,

  // A block is skipped if this maps its left link to its right link.
  matches: List<Link?>,

  pending: List<Pair>,  // The last is the next to visit.
}
  claim checks.is_valid(@left) and checks.is_valid(@right) and are_closed(@left, @right, @matches)
  claim every pair in @pending { is_due(@left, @right, pair) }
  claim every visitor: Addr { times_pending(@pending, visitor) <= 1 }

pub spec fn Walk.left_record(self, visitor: Addr) -> [u8]? { record_of(@left, visitor) }

pub spec fn Walk.right_record(self, visitor: Addr) -> [u8]? { record_of(@right, visitor) }

pub spec fn Walk.skips(self, visitor: Addr) -> Bool { is_skipped(@left, @right, @matches, visitor) }

// Whether the address is in a block that hasn't been handed over yet.
pub spec fn Walk.is_to_come(self, visitor: Addr) -> Bool {
  not @skips(visitor) and times_pending(@pending, visitor) > 0
}

pub fn Walk.new(left: Sections, right: Sections, take matches: List<Link?>) -> Walk {
  from left, right
  proved require checks.is_valid(left) and checks.is_valid(right)
  proved require are_closed(left, right, matches)
  claim every visitor: Addr {
    result.left_record(visitor) == record_of(left, visitor)
      and result.right_record(visitor) == record_of(right, visitor)
      and result.skips(visitor) == is_skipped(left, right, old matches, visitor)
      and result.is_to_come(visitor) != result.skips(visitor)
  }

  proof roots_hold_everything(left, right)
  Walk { left, right, matches, pending: [whole(left, right, :v6), whole(left, right, :v4)] }
}

fn whole(left: Sections, right: Sections, family: Family) -> Pair {
  Pair { family, prefix: prefixes.everything, left: left.root(family), right: right.root(family) }
}

fn half(left: Sections, right: Sections, pair: Pair, bit: Bit) -> Pair {
  proved require pair.left <= left.last_link() and pair.right <= right.last_link()
  proved require pair.prefix.length < 128

  Pair {
    family: pair.family,
    prefix: pair.prefix.half(bit),
    left: left.half(pair.left, bit),
    right: right.half(pair.right, bit),
  }
}

pub fn Walk.next(edit self) -> Answers? {
  claim never panics
  claim terminates
  claim every visitor: Addr {
    @left_record(visitor) == (old self).left_record(visitor)
      and @right_record(visitor) == (old self).right_record(visitor)
      and @skips(visitor) == (old self).skips(visitor)
  }

  // The block's addresses were all still to come, and just they no longer are.
  claim every visitor: Addr {
    is_listed = result is some(found) and found.block.contains(visitor)
    Int((old self).is_to_come(visitor)) == Int(is_listed) + Int(@is_to_come(visitor))
  }

  claim if result is none {
    every visitor: Addr { not @is_to_come(visitor) }
  }

  claim if result is some(found) {
    is_plain(found.block) and found.block.contains(found.block.first)
  }

  claim if result is some(found) {
    every visitor: Addr {
      if found.block.contains(visitor) {
        @left_record(visitor) == found.left and @right_record(visitor) == found.right
      }
    }
  }

  claim if result is some(found) and widened(found.block) is some(wider) {
    any other: Addr {
      wider.contains(other)
        and (@left_record(other) != found.left or @right_record(other) != found.right)
    }
  }

  while @pending.pop() is some(pair) {
    invariant every each in @pending { is_due(@left, @right, each) }
    invariant every visitor: Addr { times_pending(@pending, visitor) <= 1 }
    invariant every visitor: Addr {
      if not is_skipped(@left, @right, @matches, visitor) {
        times_pending(@pending, visitor) == times_pending(old @pending, visitor)
      }
    }

    decreases @pending.sum(each => walks.most_visits(128 - each.prefix.length))

    if pair.prefix == prefixes.mapped_range {
      proof mapped_range_holds_nothing(@left, @right, pair)
      continue
    }

    proof due_pair_fits(@left, @right, pair)
    if is_match(@matches, pair.left, pair.right) {
      proof match_is_skipped(@left, @right, @matches, pair)
      continue
    }

    // A node's addresses never all have one answer, so the first pair of leaves is the widest.
    if @left.is_leaf(pair.left) and @right.is_leaf(pair.right) {
      block = pair.prefix.to_net(pair.family)
      proof leaves_are_uniform(@left, @right, pair)
      proof block_is_widest(@left, @right, pair, block)
      return Answers { block, left: @left.answer(pair.left), right: @right.answer(pair.right) }
    }

    proof halves_are_due(@left, @right, pair)

    // The two halves take one visit fewer than the whole.
    spec height = 128 - Int(pair.prefix.length)
    prove walks.most_visits(height) == 1 + 2 * walks.most_visits(height - 1)
    prove half(@left, @right, pair, 0).prefix.length == pair.prefix.length + 1
    prove half(@left, @right, pair, 1).prefix.length == pair.prefix.length + 1

    @pending.push(half(@left, @right, pair, 1))
    @pending.push(half(@left, @right, pair, 0))
  }

  none
}

fn is_match(matches: [Link?], left: Link, right: Link) -> Bool {
  left < matches.size and matches[left] == right
}

pub spec fn is_skipped(left: Sections, right: Sections, matches: [Link?], visitor: Addr) -> Bool {
  are_matched(matches, leaf_of(left, visitor), leaf_of(right, visitor))
}

pub spec fn are_matched(matches: [Link?], left: Link, right: Link) -> Bool {
  left < matches.size and matches[left] == right
}

// Whether the halves of each match are matches too.
pub spec fn are_closed(left: Sections, right: Sections, matches: [Link?]) -> Bool {
  every link in 0..matches.size { is_closed(left, right, matches, link) }
}

pub spec fn is_closed(left: Sections, right: Sections, matches: [Link?], link: Int) -> Bool {
  if link < 0 or link >= matches.size or link > left.last_link() { return false }
  other = matches[link] else return true
  other <= right.last_link()
    and are_matched(matches, link_below(left, Link(link), 0), link_below(right, other, 0))
    and are_matched(matches, link_below(left, Link(link), 1), link_below(right, other, 1))
}
