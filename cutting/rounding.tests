import ../tests/helpers { between, number }

// Cuts 10 to 80, in slots of 10, with two claimants going left and three going right.
fn cut(last_left: Int, first_right: Int, is_anyone_short: Bool = false) -> Fraction {
  marks = MiddleMarks {
    last_left: number(last_left),
    first_right: number(first_right),
    is_anyone_short,
  }

  cut_by_marks(
    Slots.of_length(between(0, 100), number(10)),
    between(10, 80),
    Sides { left: 2, right: 3 },
    marks,
  )
}

test "the cut is the boundary nearest to halfway between the marks, or the later of two" {
  expect cut(29, 60) == number(40) and cut(30, 60) == number(50)
  expect cut(41, 48) == number(40) and cut(41, 49) == number(50)
  expect cut(40, 40) == number(40)
}

test "if anyone is short, and both marks are strictly inside one slot, it's that slot's end" {
  expect cut(41, each(41, 42, 49), true) == number(50)
  expect cut(40, each(40, 41), true) == number(40)
  expect cut(39, 42, true) == number(40) and cut(31, 52, true) == number(40)
}

test "the cut moves just far enough to leave a slot for each claimant" {
  is_anyone_short = each(false, true)
  expect cut(10, each(10, 20, 50), is_anyone_short) == number(30)
  expect cut(each(51, 60, 79), 79, is_anyone_short) == number(50)
}
