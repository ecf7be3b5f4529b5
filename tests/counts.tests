// A count of claimants comes from outside, so it may be anything.
import evenpaz { Division, Slots }
import ./helpers { between, number }

fn start(claimants: Int, is_in_slots: Bool) -> Division {
  night = between(0, 12)
  if not is_in_slots { return Division.new(night, claimants) }
  Division.in_slots(Slots.of_length(night, number(3)), claimants)
}

test "a night that nobody signs up for is refused, with slots or without" {
  expect start(each(0, -1), each(false, true)) fails error
    and "{error}" == "there's nobody to divide the stretch among"
}
