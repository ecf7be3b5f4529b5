import ../tests/helpers { between, number }

// Cuts 10 to 110, with three claimants going left and two going right.
fn cut(mark: Int, length: Int) -> Fraction {
  cut_by_lengths(between(10, 110), number(mark), Wanted {
    length: number(length),
    sides: Sides.of(5),
  })
}

test "the cut moves just far enough to give the left side its length" {
  expect cut(each(11, 39, 40), 10) == number(40) and cut(41, 10) == number(41)
  expect cut(11, 20) == number(70)
}

test "it stops where the right side has just its own length" {
  expect cut(11, 21) == number(68) and cut(11, 49) == number(12)
}

test "it never moves earlier" { expect cut(100, each(5, 10, 40, 1_000)) == number(100) }

test "a length of zero or less moves nothing" { expect cut(11, each(0, -1, -1_000)) == number(11) }
