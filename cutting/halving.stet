// Even-Paz halving, a question at a time. It always works on the leftmost group, so the pieces are
// settled from left to right.

part halving_proofs

import ../numbers/fraction { Fraction }
import ../numbers/span { Span }
import ../values/questions { Question, Refusal }
import ./claimant { Claimant }
import ./group { Group, most_steps_to_halve, others_are_unmoved }
import ./hearing { Hearing, Turn, turn_of }
import ./piece { Piece, have_one_each, run_between }
import ./shares { Count }
import ./valuers { lone_valuer_is_content, no_slot_is_wasted, no_valuer_is_short, valuers_among }
import ./way { Way }

// `owners` has each piece's claimant. `groups` is a stack, with the leftmost last.
pub type Halving {
  pub readonly stretch: Span,
  pub readonly claimants: Count,
  pub readonly way: Way,
  pub readonly pieces: List<Piece>,
  pub readonly hearing: ProofOnly<Hearing>,
  owners: List<Claimant>,
  groups: List<Group>,
}
  // The pieces, and then the groups' parts, cover the stretch.
  claim run_between(@pieces, @stretch.start, start_of(@groups, @stretch))
  claim every i, group in @groups { group.part.end == start_of(@groups[..i], @stretch) }
  // Each claimant has a piece or is in a group, once.
  claim every id: Int {
    @pieces.count(piece => piece.claimant == id) + @groups.sum(group => group.count_of(id))
      == if 0 <= id < @claimants { 1 } else { 0 }
  }
  claim @pieces.size + @groups.sum(group => group.size) == @claimants
  claim every piece in @pieces { piece.is_as_promised(@way.slots(), @claimants) }
  claim every group in @groups { group.is_in(@hearing) }
  claim @hearing.stretch == @stretch and @hearing.way == @way and @hearing.said.size == @claimants
  claim every piece in @pieces { @hearing.backs(piece) }
  claim are_owners(@owners, @pieces, @hearing)
  claim no_slot_is_wasted(@pieces, @groups, @way.slots())
  claim lone_valuer_is_content(@pieces, @groups, @way.slots())

spec fn are_owners(owners: [Claimant], pieces: [Piece], hearing: Hearing) -> Bool {
  owners.size == pieces.size
    and every i, owner in owners { owner.id == pieces[i].claimant and owner.is_in(hearing) }
}

// Where the leftmost group starts.
spec fn start_of(groups: [Group], stretch: Span) -> Fraction {
  if groups.is_empty() { stretch.end } else { groups[groups.size - 1].part.start }
}

// Nothing more can be done without an answer, or else there's nothing left to do.
pub spec fn Halving.is_at_rest(self) -> Bool {
  @groups.is_empty() or (@groups[@groups.size - 1].next() is some(member) and member.has_question())
}

pub spec fn Halving.is_of_same(self, other: Halving) -> Bool {
  @stretch == other.stretch and @way == other.way and @claimants == other.claimants
}

pub spec fn Halving.steps_left(self) -> Int {
  claim result >= 0

  @groups.sum(group => group.steps_left())
}

// The members are in order of their ids, and have only said what the whole stretch is worth.
pub spec fn are_newcomers(members: [Claimant], hearing: Hearing) -> Bool {
  every id, member in members {
    member.id == id
      and member.part == hearing.stretch
      and member.sharers == hearing.said.size
      and member.is_in(hearing)
      and member.has_shares()
  }
}

pub fn Halving.new(
  stretch: Span,
  way: Way,
  take members: List<Claimant>,
  hearing: ProofOnly<Hearing>,
) -> Halving {
  proved require hearing.stretch == stretch
    and hearing.way == way
    and hearing.said.size == members.size
  proved require members.size > 0 and are_newcomers(members, hearing)
  claim result.hearing == hearing
  claim result.is_at_rest() and result.stretch == stretch and result.claimants == (old members).size
  claim result.steps_left() <= most_steps_to_halve(result.claimants)

  proof newcomers_are_distinct(members, hearing)
  claimants = members.size
  var halving = Halving {
    stretch,
    claimants,
    way,
    pieces: [],
    hearing,
    owners: [],
    groups: [Group.new(stretch, members)],
  }

  halving.advance()
  halving
}

pub fn Halving.is_finished(self) -> Bool {
  claim if result {
    @pieces.size == @claimants
      and run_between(@pieces, @stretch.start, @stretch.end)
      and have_one_each(@pieces, @claimants)
      and (valuers_among(@pieces) != 1 or no_valuer_is_short(@pieces))
  }

  @groups.is_empty()
}

// The claimants in order of their numbers.
pub fn Halving.everyone(self) -> List<Claimant> {
  proved require @is_finished()
  claim result.size == @claimants
  claim every id, owner in result { owner.id == id and owner.is_in(@hearing) }

  everyone = @owners.sorted_by(owner => owner.id)
  spec ids = everyone.map(owner => Int(owner.id))
  prove every id in 0..ids.size { ids.count_of(id) == 1 } by {
    prove @owners.count(owner => owner.id == id) == @pieces.count(piece => piece.claimant == id)
    prove ids.count_of(id) == everyone.count(owner => owner.id == id)
  }

  proof sorted_ids_are_positions(ids)
  everyone
}

pub spec fn Halving.turn(self, answer: Fraction) -> Turn {
  require @is_at_rest() and not @is_finished()

  @groups[@groups.size - 1].turn(answer)
}

// Returns the open question, or none once the halving is finished.
pub fn Halving.question(self) -> Question? {
  proved require @is_at_rest()
  claim (result is none) == @is_finished()
  claim if result is some(question) {
    @stretch.contains(question.ask.span())
      and question.ask.is_answerable(@hearing.said_by(question.claimant))
  }

  claim if result is some(question) {
    question.claimant < @claimants
      and every answer: Fraction { turn_of(question, answer) == @turn(answer) }
  }

  member = try (try @groups.last()).next()
  Question { claimant: member.id, ask: member.question() }
}

pub fn Halving.answer(edit self, answer: Fraction) fails Refusal {
  proved require @is_at_rest() and not @is_finished()
  claim @is_at_rest() and @is_of_same(old self)
  claim if fails { identical(self, old self) } else { @steps_left() < (old self).steps_left() }
  spec turn = (old self).turn(answer)
  claim succeeds == (old @hearing).admits(turn)
  claim if succeeds { @hearing == (old @hearing).after(turn) }

  proof is_in_one_place(self, turn)
  hearing: ProofOnly<Hearing> = proof_only(@hearing.after(turn))
  @groups[@groups.size - 1].answer(answer)
  proof valuers.turn_keeps_promises(@pieces, old @groups, @way.slots(), @groups)
  @hearing = hearing
  @advance()
}

// Does all that can be done without asking.
fn Halving.advance(edit self) {
  claim @is_at_rest() and @is_of_same(old self) and @steps_left() <= (old self).steps_left()

  while @groups.last() is some(group) {
    decreases @steps_left()

    match group.next() {
      none => @cut_group()
      some(member) if member.needs_asking() => return
      some(_) if group.size == 1 => @give_piece()
      some(_) => @place_unasked_mark()
    }
  }
}

fn Halving.place_unasked_mark(edit self) {
  proved require @groups.last() is some(group)
    and group.size >= 2
    and group.next() is some(member)
    and not member.has_question()
  claim @is_of_same(old self) and @steps_left() < (old self).steps_left()

  edit group = @groups[@groups.size - 1]
  group.place_mark((group.next() else never).unasked_mark(@way))
  proof valuers.turn_keeps_promises(@pieces, old @groups, @way.slots(), @groups)
}

fn Halving.cut_group(edit self) {
  proved require @groups.last() is some(group) and group.waiting.is_empty()
  claim @is_of_same(old self) and @steps_left() < (old self).steps_left()

  spec groups = @groups
  (left, right) = (@groups.pop() else never).cut(@way)
  proof valuers.cut_keeps_promises(@pieces, groups, @way.slots(), left, right)
  @groups.push(right)
  @groups.push(left)
}

// Gives the leftmost group's part to its only member.
fn Halving.give_piece(edit self) {
  proved require @groups.last() is some(group)
    and group.size == 1
    and group.next() is some(member)
    and member.has_valued_part()
  claim @is_of_same(old self) and @steps_left() < (old self).steps_left()

  spec groups = @groups
  group = @groups.pop() else never
  owner = group.waiting[0]
  owned = owner.piece()
  proof valuers.piece_keeps_promises(@pieces, groups, @way.slots(), owned)
  @pieces.push(owned)
  @owners.push(owner)
}
