// The first round, in which each claimant says what the whole stretch is worth.

import ../numbers/fraction { Fraction }
import ../numbers/span { Span }
import ../values/questions { Question, Refusal }
import ./claimant { Claimant }
import ./halving { Halving, are_newcomers }
import ./hearing { Hearing, turn_of }
import ./shares { Count }
import ./slots { Slots, are_usable }

pub type Opening {
  pub readonly stretch: Span,
  pub readonly claimants: Count,
  pub readonly slots: Slots?,
  pub readonly wanted_length: Fraction?,
  pub readonly hearing: ProofOnly<Hearing>,
  members: List<Claimant>,
}
  claim @hearing.stretch == @stretch and @hearing.said.size == @claimants
  claim @hearing.slots == @slots and are_usable(@slots, @stretch, @claimants)
  claim @members.size < @claimants and are_newcomers(@members, @hearing)
  claim every id in @members.size..@claimants { @hearing.said[id].is_empty() }

pub fn Opening.new(
  stretch: Span,
  claimants: Count,
  slots: Slots? = none,
  wanted_length: Fraction? = none,
) -> Opening {
  proved require are_usable(slots, stretch, claimants)

  Opening {
    stretch,
    claimants,
    slots,
    wanted_length,
    hearing: proof_only(Hearing.silent(stretch, slots, claimants)),
    members: [],
  }
}

pub fn Opening.question(self) -> Question {
  Question { claimant: @members.size, ask: :worth(@stretch) }
}

pub spec fn Opening.steps_left(self) -> Int { @claimants - @members.size }

// Once the last claimant has answered, this hands them all over to a new halving.
pub fn Opening.answer(edit self, whole: Fraction) -> Halving? fails Refusal {
  claim @stretch == old @stretch and @slots == old @slots and @claimants == old @claimants
  claim if fails { identical(self, old self) }
  claim if succeeds and result is some(halving) {
    halving.is_at_rest()
      and halving.stretch == @stretch
      and halving.claimants == @claimants
      and halving.steps_left() <= 5 * @claimants * @claimants
  }

  claim if succeeds and result is none { @steps_left() < (old self).steps_left() }
  spec turn = turn_of((old self).question(), whole)
  claim succeeds == (old @hearing).admits(turn)
  claim if succeeds {
    (old @hearing).after(turn) == if result is some(halving) { halving.hearing } else { @hearing }
  }

  hearing: ProofOnly<Hearing> = proof_only(@hearing.after(turn))
  @members.push(Claimant.new(@members.size, @claimants, @stretch, whole, @slots))
  if @members.size < @claimants {
    @hearing = hearing
    return none
  }

  @hearing = proof_only(Hearing.silent(@stretch, @slots, @claimants))
  Halving.new(@stretch, @slots, @wanted_length, replace(edit @members, []), hearing)
}
