import ../tests/helpers { between, number }
import ./slots { Slots }

// Everyone values 0 to 10 at 60, and they answer with these marks in turn.
fn cut_after(marks: [Int], way: Way = :at_marks) -> (Group, Group) {
  members =
    List.filled_by(marks.size, id => Claimant.new(id, marks.size, between(0, 10), number(60), way))
  var group = Group.new(between(0, 10), members)
  for mark in marks { group.answer(number(mark)) }
  group.cut(way)
}

fn Group.turns(self) -> List<Size> { @waiting.map(member => member.id).reversed() }

test "an odd group is cut at its median mark" {
  (left, right) = cut_after([9, 2, 5, 7, 1])
  expect left.part == between(0, 5) and left.turns() == [4, 1, 2]
  expect right.part == between(5, 10) and right.turns() == [3, 0]
}

test "an even group is cut at the earlier of its two middle marks" {
  (left, right) = cut_after([9, 2, 5, 7])
  expect left.part == between(0, 5) and left.turns() == [1, 2]
  expect right.part == between(5, 10) and right.turns() == [3, 0]
}

test "of equal marks, the one that was made first goes left" {
  (left, right) = cut_after([5, 5, 5, 1])
  expect left.turns() == [3, 0] and right.turns() == [1, 2]
}

test "a mark at an end of the part is refused, since a side would be empty" {
  expect cut_after([5, each(0, 10)]) fails :mark_outside(_)
}

test "in slots, the marks decide who goes left, even if the cut is on their other side" {
  slots = Slots.of_length(between(0, 10), number(2))
  (left, right) = cut_after([9, 8, 7, 9], :in_slots(slots))
  expect left.part == between(0, 6) and left.turns() == [2, 1]
  expect right.part == between(6, 10) and right.turns() == [0, 3]
}

test "a wanted length moves the cut, but not past the first mark that goes right" {
  (length, cut) = each((0, 2), (1, 3), (2, 5))
  (left, right) = cut_after([9, 2, 1, 5, 1], :widened(number(length)))
  expect left.part == between(0, cut) and left.turns() == [2, 4, 1]
  expect right.part == between(cut, 10) and right.turns() == [3, 0]
}
