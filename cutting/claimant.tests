import ../tests/helpers { between, number }

// One of three claimants, who values 0 to 10 at 90, and its first 60 at up to 4.
fn bid_at_four() -> Bid {
  claimant = Claimant.new(0, 3, between(0, 10), number(90))
  Bid.new(claimant, claimant.check_mark(number(4)))
}

test "the first mark leaves two shares of three on its left" {
  claimant = Claimant.new(0, 3, between(0, 10), number(90))
  expect claimant.question() == :mark(Marking { part: between(0, 10), worth: number(60) })
}

test "after a cut at their own mark, they needn't value their side" {
  claimant = bid_at_four().go_left(between(0, 4))
  expect claimant.question() == :mark(Marking { part: between(0, 4), worth: number(30) })
}

test "the left side can't be worth less than they marked" {
  var claimant = bid_at_four().go_left(between(0, 5))
  expect claimant.question() == :worth(between(0, 5))
  expect claimant.value_part(number(59)) fails :worth_outside(_)
  claimant.value_part(number(70))
  expect claimant.question() == :mark(Marking { part: between(0, 5), worth: number(35) })
}

test "the right side can't be worth less than their mark left over" {
  var claimant = bid_at_four().go_right(between(3, 10))
  expect claimant.value_part(number(29)) fails :worth_outside(_)
  claimant.value_part(number(30))
  expect not claimant.needs_asking() and claimant.worth() == number(30)
}

test "someone who values nothing isn't asked for a mark" {
  claimant = Claimant.new(0, 3, between(0, 9), number(0))
  expect not claimant.needs_asking() and claimant.indifferent_mark().position == number(6)
}
