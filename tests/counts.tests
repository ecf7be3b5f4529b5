// A count of claimants comes from outside, so it may be anything.
import evenpaz { Division, Slots }
import ./helpers { between, number }

fn start(claimants: Int, is_in_slots: Bool) -> Division {
  night = between(0, 12)
  if not is_in_slots { return Division.new(night, claimants) }
  Division.in_slots(Slots.of_length(night, number(3)), claimants)
}

test "a night that nobody signs up for is refused, with slots or without" {
  expect start(each(0, -1), each(false, true)) fails error
    and "{error}" == "there's nobody to divide the stretch among"
}

fn expect_started_or_refused(claimants: Int, is_in_slots: Bool) {
  division = start(claimants, is_in_slots) catch error {
    expect claimants <= 0 or (is_in_slots and claimants > 4)
    expect "{error}"
      == if claimants <= 0 {
        "there's nobody to divide the stretch among"
      } else {
        "there are fewer slots (4) than claimants ({claimants})"
      }

    return
  }

  expect division.claimants == claimants and division.question()?.claimant == 0
}

test "any count starts a division or is refused" (claimants: Int, is_in_slots: Bool) {
  expect_started_or_refused(claimants, is_in_slots)
}

test "so do the counts at the ends of an Int" {
  expect_started_or_refused(each(Int.max_value(), Int.min_value()), each(false, true))
}
