// The way that a division places its cuts.

import ../numbers/fraction { Fraction }
import ./slots { Slots }

pub type Way =
  // Each cut is at the last mark that goes left.
  | at_marks
  // Each cut moves on from that mark, towards this length for each claimant on its left.
  | widened(Fraction)
  // Each cut is on a boundary of these slots.
  | in_slots(Slots)

pub fn Way.slots(self) -> read Slots? {
  if self is :in_slots(slots) { slots } else { none }
}

pub fn Way.wanted_length(self) -> read Fraction? {
  if self is :widened(length) { length } else { none }
}
