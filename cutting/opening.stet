// The first round, in which each claimant says what the whole stretch is worth.

import ../numbers/fraction { Fraction }
import ../numbers/span { Span }
import ../values/questions { Question, Refusal }
import ./claimant { Claimant }
import ./halving { Halving, are_newcomers }
import ./shares { Count }

pub type Opening {
  pub readonly stretch: Span,
  pub readonly claimants: Count,
  members: List<Claimant>,
}
  claim @members.size < @claimants and are_newcomers(@members, @stretch, @claimants)

pub fn Opening.new(stretch: Span, claimants: Count) -> Opening {
  Opening { stretch, claimants, members: [] }
}

pub fn Opening.question(self) -> Question {
  Question { claimant: @members.size, ask: :worth(@stretch) }
}

pub spec fn Opening.steps_left(self) -> Int { @claimants - @members.size }

// Once the last claimant has answered, this hands them all over to a new halving.
pub fn Opening.answer(edit self, whole: Fraction) -> Halving? fails Refusal {
  claim @stretch == old @stretch and @claimants == old @claimants
  claim if fails { identical(self, old self) }
  claim if succeeds and result is some(halving) {
    halving.is_at_rest()
      and halving.stretch == @stretch
      and halving.claimants == @claimants
      and halving.steps_left() <= 5 * @claimants * @claimants
  }

  claim if succeeds and result is none { @steps_left() < (old self).steps_left() }

  @members.push(Claimant.new(@members.size, @claimants, @stretch, whole))
  if @members.size < @claimants { return none }
  Halving.new(@stretch, replace(edit @members, []))
}
