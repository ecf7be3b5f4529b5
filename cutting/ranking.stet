// Puts bids in order of their marks. This is a merge sort of our own, since `sort_with` only
// promises an order if its comparison is proved to return, and one of big numbers isn't.

import ./claimant { Bid }

pub spec fn is_by_mark(bids: [Bid]) -> Bool {
  every j in 0..bids.size {
    every i in 0..=j { bids[i].at_most(bids[j]) }
  }
}

// Equal marks stay in the order that they had.
pub fn sorted_by_mark(take bids: List<Bid>) -> List<Bid> {
  decreases bids.size
  claim is_permutation(result, old bids) and is_by_mark(result)

  if bids.size <= 1 { return bids }
  later = bids.split_off(bids.size / 2)
  merged(sorted_by_mark(bids), sorted_by_mark(later))
}

// This works from the back, where bids can be moved out cheaply.
fn merged(take earlier: List<Bid>, take later: List<Bid>) -> List<Bid> {
  proved require is_by_mark(earlier) and is_by_mark(later)
  claim is_permutation(result, old earlier + old later) and is_by_mark(result)

  var falling = List<Bid>()
  loop {
    invariant is_permutation(earlier + later + falling, old earlier + old later)
    invariant is_by_mark(earlier) and is_by_mark(later)

    // What has been moved is in falling order, and nothing that's left comes after any of it.
    invariant every j in 0..falling.size {
      every i in 0..=j { falling[j].at_most(falling[i]) }
    }

    invariant every moved in falling {
      earlier.all(bid => bid.at_most(moved)) and later.all(bid => bid.at_most(moved))
    }

    decreases earlier.size + later.size

    is_earlier_next =
      later.is_empty() or (earlier.last() is some(a) and later.last() is some(b) and b.is_before(a))
    next = if is_earlier_next { earlier.pop() } else { later.pop() }
    falling.push(next else break)
  }

  falling.reverse()
  falling
}
