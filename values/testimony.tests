import ../tests/helpers { between, number, ratio }

fn point(position: Int, total: Int) -> Point {
  Point { position: number(position), total: number(total) }
}

fn limits(least: Int, most: Int) -> Limits { Limits { least: number(least), most: number(most) } }

// The stretch from 0 to 10 is worth 100, and the part from 4 to 6 is worth nothing.
fn with_gap() -> Testimony {
  var testimony = Testimony.new(between(0, 10), number(100))
  for known in [point(6, 30), point(4, 30)] {
    testimony.check_mark(between(0, 10), known)
    testimony.add(known, proof_only(testimony.said + [testimony.points[0].up_to(known)]))
  }

  testimony
}

expect Testimony.new(between(0, 1), ratio(-1, 9)) fails :negative_worth
expect with_gap().implied_point(number(5)) == point(5, 30)
expect with_gap().implied_point(number(7)) is none

test "a worth is held between the answers on either side" {
  testimony = with_gap()
  for worth in [0, 70] {
    expect testimony.check_worth_after(point(4, 30), number(8), number(worth))
      == point(8, 30 + worth)
  }

  expect testimony.check_worth_after(
    point(4, 30),
    number(8),
    number(each(-1, 71)),
  ) fails :worth_outside(found) and found == limits(0, 70)
  expect testimony.check_worth_before(number(2), point(10, 100), number(75)) == point(2, 25)
  expect testimony.check_worth_before(
    number(2),
    point(10, 100),
    number(each(69, 101)),
  ) fails :worth_outside(found) and found == limits(70, 100)
}

test "a mark may be anywhere in a worthless span" {
  expect with_gap().check_mark(between(0, 10), point(each(4, 5, 6), 30)) succeeds
}

test "a mark can't give a single position a worth" {
  expect with_gap().check_mark(between(0, 10), point(each(5, 6, 10, 11), 31)) fails :mark_outside(
    span
  ) and span == between(6, 10)
}
