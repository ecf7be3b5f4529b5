// The first round, in which each claimant says what the whole stretch is worth.

import ../numbers/fraction { Fraction }
import ../numbers/span { Span }
import ../values/questions { Question, Refusal }
import ./claimant { Claimant }
import ./group { most_steps_to_halve }
import ./halving { Halving, are_newcomers }
import ./hearing { Hearing, turn_of }
import ./shares { Count }
import ./slots { are_usable }
import ./way { Way }

pub type Opening {
  pub readonly stretch: Span,
  pub readonly claimants: Count,
  pub readonly way: Way,
  pub readonly hearing: ProofOnly<Hearing>,
  members: List<Claimant>,
}
  claim @hearing.stretch == @stretch and @hearing.said.size == @claimants
  claim @hearing.way == @way and are_usable(@way.slots(), @stretch, @claimants)
  claim @members.size < @claimants and are_newcomers(@members, @hearing)
  claim every id in @members.size..@claimants { @hearing.said[id].is_empty() }

pub fn Opening.new(stretch: Span, claimants: Count, take way: Way) -> Opening {
  proved require are_usable(way.slots(), stretch, claimants)

  Opening {
    stretch,
    claimants,
    hearing: proof_only(Hearing.silent(stretch, way, claimants)),
    way,
    members: [],
  }
}

pub fn Opening.question(self) -> Question {
  Question { claimant: @members.size, ask: :worth(@stretch) }
}

pub spec fn Opening.steps_left(self) -> Int { @claimants - @members.size }

// Once the last claimant has answered, this hands them all over to a new halving.
pub fn Opening.answer(edit self, whole: Fraction) -> Halving? fails Refusal {
  claim @stretch == old @stretch and @way == old @way and @claimants == old @claimants
  claim if fails { identical(self, old self) }
  claim if succeeds and result is some(halving) {
    halving.is_at_rest()
      and halving.stretch == @stretch
      and halving.claimants == @claimants
      and halving.steps_left() <= most_steps_to_halve(@claimants)
  }

  claim if succeeds and result is none { @steps_left() < (old self).steps_left() }
  spec turn = turn_of((old self).question(), whole)
  claim succeeds == (old @hearing).admits(turn)
  claim if succeeds {
    (old @hearing).after(turn) == if result is some(halving) { halving.hearing } else { @hearing }
  }

  hearing: ProofOnly<Hearing> = proof_only(@hearing.after(turn))
  @members.push(Claimant.new(@members.size, @claimants, @stretch, whole, @way))
  if @members.size < @claimants {
    @hearing = hearing
    return none
  }

  // The members are moved out, to save copying them. This opening isn't used again, but its claims
  // still have to hold, and by those, only a member can have said anything.
  @hearing = proof_only(Hearing.silent(@stretch, @way, @claimants))
  Halving.new(@stretch, @way, replace(edit @members, []), hearing)
}
