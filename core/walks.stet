// Goes down the tree of all addresses, and hands over the blocks that a guide picks. Every listing
// is such a walk, and they differ only in their guides.

part proofs/walks

import addr { Addr, Net }
import ./prefixes { Bit, Family, Prefix, everything, mapped_range }
import ./proofs/paths { is_in, is_plain }

// A block, and the link that the guide's table has for it, or one for each of its tables.
pub data Visit<Links: Plain> { family: Family, prefix: Prefix, links: Links }

// What to do with a block. A split has the links for its two halves.
pub type Action<Links: Plain> = skip | list | split(Links, Links)

pub trait Guide {
  type Links: Plain

  // Whether the address belongs in the listing.
  spec wants(self, visitor: Addr) -> Bool

  // Whether the links are where the prefix leads, and the next wider block had to be split.
  spec is_due(self, visit: Visit<Self.Links>) -> Bool

  // Returns the links for all of a family's addresses.
  root(self, family: Family) -> Self.Links uses nothing
    claim @is_due(whole(family, result))

  decide(self, visit: Visit<Self.Links>) -> Action<Self.Links> uses nothing
    proved require @is_due(visit)
    claim is_fair(self, visit, result)
}

// It goes in address order, with IPv4 first. Blocks are found one at a time, since shared subtrees
// let a small table stand for more of them than would fit in memory.
pub type Walk<G: Guide> {
  pub readonly guide: G,
  pending: List<Visit<G.Links>>,  // The last is the next to visit.
}
  claim every visit in @pending { is_block(visit) and @guide.is_due(visit) }
  claim every visitor: Addr { times_pending(@pending, visitor) <= 1 }

// Whether the address is in a block that hasn't been handed over yet.
pub spec fn Walk.is_to_come(self, visitor: Addr) -> Bool {
  @guide.wants(visitor) and times_pending(@pending, visitor) > 0
}

pub fn Walk.new(take guide: G) -> Walk<G> {
  claim identical(result.guide, old guide)
  claim every visitor: Addr { result.is_to_come(visitor) == result.guide.wants(visitor) }

  v4 = whole(:v4, guide.root(:v4))
  v6 = whole(:v6, guide.root(:v6))
  Walk { guide, pending: [v6, v4] }
}

// This and PairGuide's calls are inline, which saves over a third of the whole listing's work.
pub inline fn Walk.next(edit self) -> Visit<G.Links>? {
  claim never panics
  claim terminates
  claim identical(@guide, old @guide)

  // The block's addresses were all still to come, and just they no longer are.
  claim every visitor: Addr {
    is_listed = result is some(visit) and visit.holds(visitor)
    Int((old self).is_to_come(visitor)) == Int(is_listed) + Int(@is_to_come(visitor))
  }

  claim if result is none {
    every visitor: Addr { not @is_to_come(visitor) }
  }

  claim if result is some(visit) {
    is_block(visit) and @guide.is_due(visit) and @guide.decide(visit) is :list
  }

  while @pending.pop() is some(visit) {
    invariant every each in @pending { is_block(each) and @guide.is_due(each) }
    invariant every visitor: Addr { times_pending(@pending, visitor) <= 1 }
    invariant every visitor: Addr {
      if @guide.wants(visitor) {
        times_pending(@pending, visitor) == times_pending(old @pending, visitor)
      }
    }

    decreases @pending.sum(each => most_visits(128 - each.prefix.length))

    match @guide.decide(visit) {
      :skip => {}
      :list => return visit
      :split(first_links, second_links) => {
        first = visit.half(0, first_links)
        second = visit.half(1, second_links)
        proof halves_share_the_block(visit, first, second)

        // The two halves take one visit fewer than the whole.
        spec height = 128 - Int(visit.prefix.length)
        prove most_visits(height) == 1 + 2 * most_visits(height - 1)

        // The mapped range's addresses are in the IPv4 tree.
        if second.prefix != mapped_range { @pending.push(second) }
        @pending.push(first)
      }
    }
  }

  none
}

pub fn whole<Links: Plain>(family: Family, links: Links) -> Visit<Links> {
  Visit { family, prefix: everything, links }
}

pub fn Visit.half(self, bit: Bit, links: Links) -> Visit<Links> {
  Visit { family: @family, prefix: @prefix.half(bit), links }
}

pub fn Visit.block(self) -> Net {
  proved require is_block(self)
  claim Net.new(paths.first_address(@family, @prefix), @prefix.length) == result
  claim is_plain(result) and result.contains(result.first)
  claim every visitor: Addr { result.contains(visitor) == @holds(visitor) }

  block = @prefix.to_net(@family)
  proof {
    paths.has_its_first_address(@family, @prefix)
    paths.block_around(paths.first_address(@family, @prefix), @prefix.length, block)
    paths.same_bits_same_prefix(@prefix, prefixes.of_net(block))
  }

  block
}

pub spec fn Visit.holds(self, visitor: Addr) -> Bool {
  opaque

  is_in(visitor, @family, @prefix)
}

pub spec fn is_block<Links: Plain>(visit: Visit<Links>) -> Bool {
  paths.is_block(visit.family, visit.prefix)
}

// Whether the action loses no address that the guide wants, and lists no other. A split's halves
// have to be due in their turn, unless one is the mapped range, which is never visited.
pub spec fn is_fair<G: Guide>(guide: G, visit: Visit<G.Links>, action: Action<G.Links>) -> Bool {
  match action {
    :skip => every visitor: Addr {
      if visit.holds(visitor) { not guide.wants(visitor) }
    }
    :list => every visitor: Addr {
      if visit.holds(visitor) { guide.wants(visitor) }
    }
    :split(first, second) => visit.prefix.length < visit.family.address_bits
      and (visit.prefix.half(0) == mapped_range or guide.is_due(visit.half(0, first)))
      and (visit.prefix.half(1) == mapped_range or guide.is_due(visit.half(1, second)))
  }
}
