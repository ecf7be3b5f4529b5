import ../tests/helpers { between, number }

fn listed(boundaries: [Int]) -> Slots {
  Slots.of_boundaries(between(0, 12), boundaries.map(number))
}

fn Slots.all_boundaries(self) -> List<Fraction> {
  List.filled_by((@count.to_int() else panic("too many")) + 1, i => @boundary(Integer.from_int(i)))
}

test "slots of a length are counted from the stretch's start, and the last may be shorter" {
  expect Slots.of_length(between(-1, 7), number(4)).all_boundaries() == [-1, 3, 7].map(number)
  expect Slots.of_length(between(1, 11), number(4)).all_boundaries() == [1, 5, 9, 11].map(number)
  expect Slots.of_length(between(1, 11), number(99)).all_boundaries() == [1, 11].map(number)
  expect Slots.of_length(between(0, 1), helpers.ratio(2, 5)).all_boundaries()
    == [0, 2, 4, 5].map(fifths => helpers.ratio(fifths, 5))
}

test "the stretch's ends are boundaries, whether they're listed or not" {
  for given in [listed([4, 9]), listed([0, 4, 9]), listed([4, 9, 12]), listed([0, 4, 9, 12])] {
    expect given.all_boundaries() == [0, 4, 9, 12].map(number)
  }

  expect listed([]).all_boundaries() == [0, 12].map(number)
}

test "a position is found at the last boundary that isn't after it" {
  position = helpers.ratio(each(0..=24), 2)
  for slots in [
    listed([]),
    listed([1, 4, 5, 11]),
    Slots.of_length(between(0, 12), helpers.ratio(5, 2)),
  ] {
    expect slots.index_at(position).to_int()
      == slots.all_boundaries().find_last_where(boundary => not position.is_less(boundary))
  }
}

expect Slots.of_length(between(0, 12), number(0)) fails :length_not_positive
expect Slots.of_length(between(0, 12), number(-3)) fails :length_not_positive

fn entry(index: Size, position: Int) -> Listed { Listed { index, position: number(position) } }

test "the first bad boundary is named" {
  expect listed([4, 4, 8]) fails :boundary_out_of_order(bad) and bad == entry(1, 4)
  expect listed([4, 13]) fails :boundary_outside(bad) and bad == entry(1, 13)
  expect listed([4, -1]) fails :boundary_outside(bad) and bad == entry(1, -1)
  expect listed([0, 0, 13]) fails :boundary_out_of_order(bad) and bad == entry(1, 0)
  expect listed([4, 12, 12]) fails :boundary_out_of_order(bad) and bad == entry(2, 12)
  expect listed([4, 0]) fails :boundary_out_of_order(bad) and bad == entry(1, 0)
}

test "each claimant needs a slot" {
  fives = Slots.of_length(between(0, 12), number(5))
  expect fives.check_room(3) succeeds
  expect fives.check_room(4) fails :too_few_slots(counts)
    and counts == Shortage { slots: 3, claimants: 4 }
}

test "an error says what's wrong, and where" {
  expect "{SlotError.boundary_outside(entry(1, 13))}"
    == "the boundary 13, at index 1, is outside the stretch"
  expect "{SlotError.boundary_out_of_order(entry(1, 4))}"
    == "the boundary 4, at index 1, isn't after the one before it"
  expect "{SlotError.too_few_slots(Shortage { slots: 3, claimants: 4 })}"
    == "there are fewer slots (3) than claimants (4)"
}
