import ../tests/helpers { between, number }
import ./slots { Slots }

fn newcomer(claimants: Count, end: Int, whole: Int, way: Way = :at_marks) -> Claimant {
  Claimant.new(0, claimants, between(0, end), number(whole), way)
}

// One of three claimants, who values 0 to 10 at 90, and its first 60 at up to 4.
fn bid_at_four() -> Bid {
  claimant = newcomer(3, end: 10, whole: 90)
  Bid.new(claimant, claimant.check_mark(number(4)))
}

test "the first mark leaves two shares of three on its left" {
  claimant = newcomer(3, end: 10, whole: 90)
  expect claimant.question() == :mark(Marking { part: between(0, 10), worth: number(60) })
}

test "after a cut at their own mark, they needn't value their side" {
  claimant = bid_at_four().go(:left, between(0, 4))
  expect claimant.question() == :mark(Marking { part: between(0, 4), worth: number(30) })
}

test "the left side can't be worth less than they marked" {
  var claimant = bid_at_four().go(:left, between(0, 5))
  expect claimant.question() == :worth(between(0, 5))
  expect claimant.value_part(number(59)) fails :worth_outside(_)
  claimant.value_part(number(70))
  expect claimant.question() == :mark(Marking { part: between(0, 5), worth: number(35) })
}

test "the right side can't be worth less than their mark left over" {
  var claimant = bid_at_four().go(:right, between(3, 10))
  expect claimant.value_part(number(29)) fails :worth_outside(_)
  claimant.value_part(number(30))
  expect not claimant.needs_asking() and claimant.worth() == number(30)
}

// They went left after that, valued 0 to 8 at `worth`, and marked half of it at 2.
fn second_bid(worth: Int) -> Bid {
  var claimant = bid_at_four().go(:left, between(0, 8))
  claimant.value_part(number(worth))
  Bid.new(claimant, claimant.check_mark(number(2)))
}

test "the right side can start after their mark only if an earlier answer leaves a share in it" {
  expect bid_at_four().latest_start().position == number(4)
  expect second_bid(89).latest_start().position == number(2)
  expect second_bid(90).latest_start().position == number(4)
}

test "a right side that starts after their mark is valued by what they said on both sides of that" {
  expect second_bid(90).go(:right, between(4, 8)).piece().worth == number(30)

  var claimant = second_bid(90).go(:right, between(3, 8))
  expect claimant.question() == :worth(between(3, 8))
  expect claimant.value_part(number(each(29, 46))) fails :worth_outside(_)
  claimant.value_part(number(31))
  expect claimant.piece().worth == number(31)
}

test "someone who values nothing isn't asked for a mark" {
  claimant = newcomer(3, end: 9, whole: 0)
  expect not claimant.needs_asking() and claimant.unasked_mark(:at_marks).position == number(6)
}

test "in slots, someone who values nothing marks the nearest boundary that leaves everyone a slot" {
  // By length, the mark would be at 45/2 among two claimants, and at 30 among three.
  cases: List<(Count, List<Int>, Int)> = [
    (2, [15, 30], 30),
    (2, [16, 30], 16),
    (2, [40], 40),
    (3, [30, 44], 44),
    (3, [1, 2], 2),
  ]

  for (claimants, boundaries, mark) in cases {
    slots = Slots.of_boundaries(between(0, 45), boundaries.map(number))
    claimant = newcomer(claimants, end: 45, whole: 0, way: :in_slots(slots))
    expect not claimant.needs_asking()
      and claimant.unasked_mark(:in_slots(slots)).position == number(mark)
  }
}

fn in_twos() -> Way { :in_slots(Slots.of_length(between(0, 10), number(2))) }

// One of four claimants, whose share is 20. They marked 5, but the cut was at 4, and they say that
// their side is worth `worth`.
fn cut_short(worth: Int) -> Claimant {
  claimant = newcomer(4, end: 10, whole: 80, way: in_twos())
  var moved = Bid.new(claimant, claimant.check_mark(number(5))).go(:left, between(0, 4))
  moved.value_part(number(worth))
  moved
}

test "a side that ends before their mark can't be worth more than they marked" {
  expect cut_short(41) fails :worth_outside(_)
  expect not cut_short(40).is_short() and cut_short(39).is_short()
}

test "someone who's short marks what's over once the right side has its shares" {
  expect cut_short(30).question() == :mark(Marking { part: between(0, 4), worth: number(10) })
}

test "someone with nothing over isn't asked, and marks the part's start" {
  claimant = cut_short(each(0, 7, 20))
  expect not claimant.needs_asking() and claimant.unasked_mark(in_twos()).position == number(0)
}

test "a piece reports how far it is from their share" {
  (mark, worth, shortfall) = each((1, 0, 20), (1, 19, 1), (1, 20, 0), (3, 21, 0))
  claimant = cut_short(30)
  var owner = Bid.new(claimant, claimant.check_mark(number(mark))).go(:right, between(2, 4))
  owner.value_part(number(worth))
  expect owner.piece().shortfall == number(shortfall)
}
