import ../tests/helpers { between, number }
import ../values/questions { Marking }
import ./opening { Opening }

fn halving_of(wholes: [Int]) -> Halving {
  var opening = Opening.new(between(0, 12), wholes.size, :at_marks)
  for whole in wholes {
    if opening.answer(number(whole)) is some(halving) { return halving }
  }

  panic("the opening didn't end")
}

fn piece(claimant: Size, start: Int, end: Int, worth: Int, whole: Int) -> Piece {
  Piece {
    claimant,
    span: between(start, end),
    worth: number(worth),
    whole: number(whole),
    shortfall: number(0),
  }
}

test "a lone claimant gets it all, and isn't asked any more" {
  halving = halving_of([7])
  expect halving.question() is none and halving.pieces == [piece(0, 0, 12, 7, 7)]
}

test "two claimants mark their halves, and the one who didn't set the cut values their side" {
  var halving = halving_of([10, 4])
  expect halving.question()
    == Question { claimant: 0, ask: :mark(Marking { part: between(0, 12), worth: number(5) }) }
  halving.answer(number(8))
  halving.answer(number(3))
  expect halving.question() == Question { claimant: 0, ask: :worth(between(3, 12)) }
  halving.answer(number(9))
  expect halving.is_finished() and halving.pieces == [piece(1, 0, 3, 2, 4), piece(0, 3, 12, 9, 10)]
}

test "claimants who value nothing get equal lengths" {
  expect halving_of([0, 0, 0]).pieces
    == [piece(0, 0, 4, 0, 0), piece(1, 4, 8, 0, 0), piece(2, 8, 12, 0, 0)]
}
