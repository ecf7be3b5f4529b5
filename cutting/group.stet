// The claimants who share one part of the stretch, and the cut that parts them.

part group_proofs

import ../numbers/fraction { Fraction }
import ../numbers/span { Span }
import ../values/points { Point }
import ../values/questions { Refusal }
import ../values/valuation { are_consistent }
import ./claimant { Bid, Claimant }
import ./hearing { Hearing, Turn }
import ./parting { Parting }
import ./rounding { cut_in_slots }
import ./shares { Count, Side }
import ./valuers {
  all_are_content, cut_suits_valuers, is_content, is_content_with, side_without_valuers_is_tight,
  stay_content, valuers_in, valuers_in_group,
}
import ./way { Way }
import ./widening { widened_cut }

// Claimants take their turns from the end of `waiting`, and move to `bids` once they've marked.
pub type Group {
  pub readonly part: Span,
  pub readonly size: Count,
  pub readonly waiting: List<Claimant>,
  pub readonly bids: List<Bid>,
}
  claim @size == @waiting.size + @bids.size
  claim every member in @waiting { member.part == @part and member.sharers == @size }
  claim every bid in @bids { bid.claimant.part == @part and bid.claimant.sharers == @size }

// How many times the claimant with this id is in the group.
pub spec fn Group.count_of(self, id: Int) -> Int {
  @waiting.count(member => member.id == id) + @bids.count(bid => bid.claimant.id == id)
}

pub spec fn Group.is_in(self, hearing: Hearing) -> Bool {
  (every member in @waiting { member.is_in(hearing) })
    and every bid in @bids { bid.claimant.is_in(hearing) }
}

pub spec fn Group.has_members_of(self, other: Group) -> Bool {
  @part == other.part
    and @size == other.size
    and valuers_in_group(self) == valuers_in_group(other)
    and every id: Int { @count_of(id) == other.count_of(id) }
}

// What someone says leaves the groups that they aren't in as they were.
pub proof fn others_are_unmoved(group: Group, hearing: Hearing, turn: Turn) {
  require group.is_in(hearing), group.count_of(turn.claimant) == 0
  claim group.is_in(hearing.after(turn))
}

// What the next member says leaves the rest of their own group as they were.
proof fn only_the_next_is_moved(group: Group, hearing: Hearing, turn: Turn) {
  spec next = hearing.after(turn)
  spec last = group.waiting.size - 1
  claim if last >= 0
      and group.waiting[last].id == turn.claimant
      and group.is_in(hearing)
      and group.count_of(turn.claimant) == 1 {
    (every member in group.waiting[..last] { member.is_in(next) })
      and (every bid in group.bids { bid.claimant.is_in(next) })
      and group.waiting[last].account().is_in(next)
      and next.said[turn.claimant] == group.waiting[last].testimony.said + [turn.statement]
  }
}

// A limit on the answers, marks and cuts that are still to come, which shows that the halving ends.
pub spec fn Group.steps_left(self) -> Int {
  opaque

  claim 0 < result <= most_steps_to_halve(@size)

  @waiting.size + @waiting.count(member => not member.has_valued_part()) + steps_after_marks(@size)
}

// Each member of a new group may have to value its part, and then mark it.
pub spec fn most_steps_to_halve(size: Int) -> Int { 2 * size + steps_after_marks(size) }

// This has to cover the cut and both new groups. A cut lowers the sum of the sizes' squares by
// 2 × left × right, and 3 is the least factor that always makes that over two steps a member.
spec fn steps_after_marks(size: Int) -> Int {
  opaque

  claim size <= 0 or result > 0

  3 * size * size
}

proof fn halves_take_fewer_steps(left: Int, right: Int) {
  require left > 0, right > 0
  claim most_steps_to_halve(left) + most_steps_to_halve(right) < steps_after_marks(left + right)
}

// The members take their turns in the order given.
pub fn Group.new(part: Span, take members: List<Claimant>) -> Group {
  proved require members.size > 0
  proved require every member in members { member.part == part and member.sharers == members.size }
  claim result.part == part and result.size == (old members).size
  claim valuers_in_group(result) == (old members).count(member => member.is_valuer())
  claim if (old members).all(member => is_content(member)) { all_are_content(result) }
  claim every id: Int {
    result.count_of(id) == (old members).count(member => member.id == id)
  }

  claim every hearing: Hearing {
    if (old members).all(member => member.is_in(hearing)) { result.is_in(hearing) }
  }

  members.reverse()
  Group { part, size: members.size, waiting: members, bids: [] }
}

// Returns whose turn it is, or none once everyone has marked.
pub fn Group.next(self) -> read Claimant? { @waiting.last() }

pub spec fn Group.turn(self, answer: Fraction) -> Turn {
  require not @waiting.is_empty()

  @waiting[@waiting.size - 1].turn(answer)
}

// Takes an answer from the claimant whose turn it is.
pub fn Group.answer(edit self, answer: Fraction) fails Refusal {
  proved require @next() is some(member) and member.has_question()
  claim @has_members_of(old self)
  claim if all_are_content(old self) { all_are_content(self) }
  claim if fails { identical(self, old self) } else { @steps_left() < (old self).steps_left() }

  // The answer is judged by all that this claimant has said, and is then added to that.
  spec turn = (old self).turn(answer)
  claim (old self).next() is some(member) and succeeds == are_consistent(member.said_with(answer))
  claim every hearing: Hearing {
    if succeeds and (old self).is_in(hearing) and (old self).count_of(turn.claimant) == 1 {
      @is_in(hearing.after(turn))
    }
  } by {
    // This keeps the search short in a program that adds the package.
    only_the_next_is_moved(old self, hearing, turn)
  }

  edit member = @waiting[@waiting.size - 1]
  if member.has_valued_part() {
    @place_mark(member.check_mark(answer))
  } else {
    member.value_part(answer)
  }
}

pub fn Group.place_mark(edit self, mark: Point) {
  proved require @size >= 2
  proved require @next() is some(member) and member.has_valued_part() and member.can_mark(mark)
  claim @has_members_of(old self) and @steps_left() < (old self).steps_left()
  claim if all_are_content(old self) { all_are_content(self) }
  claim @waiting == (old @waiting)[..old @waiting.size - 1]
  claim @bids.last() is some(bid)
    and (old self).next() is some(member)
    and @bids == old @bids + [bid]
    and bid.claimant.account() == member.account()
    and bid.claimant.testimony.said == member.said_after(mark)

  member = @waiting.pop() else never
  @bids.push(Bid.new(member, mark))
}

// Cuts the part, and returns the groups on its left and right.
pub fn Group.cut(take self, way: Way) -> (Group, Group) {
  proved require @waiting.is_empty() and every bid in @bids { bid.claimant.way == way }
  spec left = result.0
  spec right = result.1
  claim left.part.start == old @part.start and left.part.end == right.part.start
  claim right.part.end == old @part.end and left.size + right.size == old @size
  claim cut_suits_valuers(old self, way.slots(), left, right)
  claim every id: Int {
    left.count_of(id) + right.count_of(id) == (old self).count_of(id)
  }

  claim every hearing: Hearing {
    if (old self).is_in(hearing) { left.is_in(hearing) and right.is_in(hearing) }
  }

  claim left.steps_left() + right.steps_left() < (old self).steps_left() by {
    halves_take_fewer_steps(left.size, right.size)
    unfold left.steps_left()
    unfold right.steps_left()
    unfold (old self).steps_left()
  }

  spec uncut = self
  parting = Parting.new(@part, take @bids)
  spec parted = parting
  cut = position_of_cut(parting, way)
  left_part = Span.of(@part.start, cut) else never
  right_part = Span.of(cut, @part.end) else never
  proof everyone_can_go(parting, left_part, right_part)
  (left_bids, right_bids) = parting.into_bids()
  groups =
    (Group.on_side(:left, left_part, left_bids), Group.on_side(:right, right_part, right_bids))
  proof cut_keeps_members(uncut, parted, groups.0, groups.1)
  proof valuers.rule_suits_valuers(uncut, way, parted, groups.0, groups.1)
  groups
}

fn position_of_cut(parting: Parting, way: Way) -> Fraction {
  proved require parting.has_way(way)
  claim parting.suits_everyone(result)
  claim if way is :at_marks { result == parting.last_left_mark() }
  claim if way is :in_slots(slots) {
    slots.can_cut_at(parting.part, result, parting.sides)
      and side_without_valuers_is_tight(parting, slots, result)
  }

  match way {
    :at_marks => {
      proof last_left_mark_suits_everyone(parting, parting.last_left_mark())
      parting.last_left_mark()
    }
    :widened(length) => widened_cut(parting, length)
    :in_slots(slots) => cut_in_slots(parting, slots)
  }
}

spec fn Group.is_made_from(self, bids: [Bid]) -> Bool {
  @size == bids.size
    and (every id: Int { @count_of(id) == bids.count(bid => bid.claimant.id == id) })
    and every hearing: Hearing {
      not bids.all(bid => bid.claimant.is_in(hearing)) or @is_in(hearing)
    }
}

fn Group.on_side(side: Side, span: Span, take bids: List<Bid>) -> Group {
  proved require bids.size > 0
  proved require every bid in bids {
    bid.can_go_to(side, span) and bid.sides().on(side) == bids.size
  }

  claim result.part == span and result.is_made_from(old bids)
  claim valuers_in_group(result) == valuers_in(old bids) and stay_content(old bids, result)

  var members = List<Claimant>()
  for index, bid in take bids {
    invariant are_moved(members, (old bids)[..index], span, (old bids).size)

    member = bid.go(side, span)
    members.push(member)
  }

  proof moving_keeps_ids(members, old bids, span)
  proof moving_keeps_valuers(members, old bids, span)
  Group.new(span, members)
}
