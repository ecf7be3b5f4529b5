// Who goes to each side of a part's cut. The marks alone decide that, in every way of cutting.

import ../numbers/fraction { Fraction }
import ../numbers/span { Span }
import ./claimant { Bid }
import ./ranking { sorted_by_mark }
import ./shares { Sides }
import ./way { Way }

// Each side's bids are in order of their marks.
pub type Parting {
  pub readonly part: Span,
  pub readonly sides: Sides,
  pub readonly left: List<Bid>,
  pub readonly right: List<Bid>,
}
  claim @left.size == @sides.left and @right.size == @sides.right
  claim every bid in @left { bid.claimant.part == @part and bid.sides() == @sides }
  claim every bid in @right { bid.claimant.part == @part and bid.sides() == @sides }
  claim are_in_order(@left, @right)

// The last mark on the left and the first on the right are the two middle ones.
spec fn are_in_order(left: [Bid], right: [Bid]) -> Bool {
  opaque

  left.last() is some(last)
    and right.first() is some(first)
    and last.at_most(first)
    and (every bid in left { bid.at_most(last) })
    and every bid in right { first.at_most(bid) }
}

// Those with the earlier marks go left.
pub fn Parting.new(take part: Span, take bids: List<Bid>) -> Parting {
  proved require bids.size >= 2
  proved require every bid in bids {
    bid.claimant.part == part and bid.claimant.sharers == bids.size
  }

  claim result.part == old part and result.sides == Sides.of((old bids).size)
  claim is_permutation(result.left + result.right, old bids)

  sides = Sides.of(bids.size)
  var left = sorted_by_mark(bids)
  right = left.split_off(sides.left)
  Parting { part, sides, left, right }
}

pub fn Parting.last_left_mark(self) -> read Fraction {
  claim any bid in @left { bid.mark.position == result }
  claim every bid in @left { bid.mark.position.at_most(result) }

  @left[@left.size - 1].mark.position
}

pub fn Parting.first_right_mark(self) -> read Fraction {
  claim @last_left_mark().at_most(result)
  claim every bid in @right { result.at_most(bid.mark.position) }

  @right[0].mark.position
}

pub fn Parting.into_bids(take self) -> (List<Bid>, List<Bid>) {
  Parting { left, right, .. } = take self
  (left, right)
}

pub spec fn Parting.has_way(self, way: Way) -> Bool {
  (every bid in @left { bid.claimant.way == way })
    and every bid in @right { bid.claimant.way == way }
}

// The cut is inside the part, and everyone can go to their side of it.
pub spec fn Parting.suits_everyone(self, cut: Fraction) -> Bool {
  opaque

  claim if result { @part.surrounds(cut) }

  @part.surrounds(cut)
    and (every bid in @left { bid.can_go(:left, cut) })
    and every bid in @right { bid.can_go(:right, cut) }
}
