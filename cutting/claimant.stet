// One claimant's way through the halving. They value their part, mark it, and go to one side of its
// cut, until they have a part to themselves.

part bid, bid_proofs, claimant_proofs

import ../numbers/fraction { Fraction }
import ../numbers/ratios { Ratio, ratio, zero }
import ../numbers/span { Span }
import ../values/points { Point }
import ../values/questions { Ask, Marking, Refusal }
import ../values/testimony {
  Testimony, allows_just_the_consistent, can_add_level_point, implies_whole, implies_worth_between,
}
import ../values/valuation { Statement, are_consistent, implies, is_worth }
import ./assurance { Split, is_assured, suits_left, suits_right }
import ./boundaries { cut_near }
import ./hearing { Hearing, Turn }
import ./piece { Piece }
import ./shares { Count, Share, Side, Sides, dividing_point }
import ./slots { are_usable, is_roomy }
import ./valuers { is_content, is_content_with, non_valuer_marks_a_cut }
import ./way { Way }

// `part` is the span that they share with others, and `sharers` counts them too. `low` and `high`
// are their points at its ends. Just after a cut, one of those is their mark, or a later point if
// the cut was moved past that, and valuing the new part moves it to the cut.
//
// `way` is only for proofs, since a list of slots is too long to copy for each claimant, and if
// they shared it as a Frozen, callers couldn't keep a Division in a constant. `can_be_short` is all
// that the code needs to know of it, except in `unasked_mark`, which is lent the real one.
pub type Claimant {
  pub readonly id: Size,
  pub readonly share: Share,
  pub readonly part: Span,
  pub readonly sharers: Count,
  pub readonly testimony: Testimony,
  pub readonly way: ProofOnly<Way>,
  can_be_short: Bool,
  low: Point,
  high: Point,
}
  claim @can_be_short == (@way is :in_slots(_))
  claim @share.whole == @testimony.points[1].total
  claim @testimony.points.has(@low) and @testimony.points.has(@high)
  // Without slots, by their own answers, the part holds a share for everyone who's in it.
  claim @can_be_short or @share.fits_between(@low.total, @high.total, @sharers)
  claim @can_be_short or (@part.start.at_most(@low.position) and @high.position.at_most(@part.end))
  // With slots, it has a slot for each of them, and one slot outside it covers what it lacks.
  claim is_roomy(@way.slots(), @part, @sharers)
  claim is_assured(@testimony.said, @way.slots(), @share, @part, @sharers)
  claim @low.position == @part.start or @high.position == @part.end
  claim @testimony.spans(@part.start) and @testimony.spans(@part.end) and @testimony.is_complete()

// Starts from the claimant's first answer, which is what the whole stretch is worth.
pub fn Claimant.new(
  id: Size,
  claimants: Count,
  stretch: Span,
  whole: Fraction,
  way: Way,
) -> Claimant fails Refusal {
  proved require are_usable(way.slots(), stretch, claimants)
  claim fails == whole.value().is_below(zero())
  claim if succeeds {
    result.id == id
      and result.share == Share { whole, claimants }
      and result.way == way
      and result.part == stretch
      and result.sharers == claimants
      and result.has_shares()
      and result.testimony.is_about(stretch)
      and result.testimony.said == [is_worth(stretch, whole)]
  }

  claim succeeds == are_consistent([is_worth(stretch, whole)])

  testimony = Testimony.new(stretch, whole)
  (share, low, high) = (Share { whole, claimants }, testimony.points[0], testimony.points[1])
  proof shares.whole_holds_all(share, low.total)
  proof assurance.starts_assured(testimony.said, way.slots(), share, stretch)
  Claimant {
    id,
    share,
    part: stretch,
    sharers: claimants,
    testimony,
    way: proof_only(way),
    can_be_short: way is :in_slots(_),
    low,
    high,
  }
}

// What stays with a claimant as they move from group to group.
pub spec data Account { id: Int, share: Share, way: Way, start: Fraction, end: Fraction }

pub spec fn Claimant.account(self) -> Account {
  Account {
    id: @id,
    share: @share,
    way: @way,
    start: @testimony.points[0].position,
    end: @testimony.points[1].position,
  }
}

pub spec fn Account.is_in(self, hearing: Hearing) -> Bool {
  0 <= @id < hearing.said.size
    and @share.claimants == hearing.said.size
    and @way == hearing.way
    and @start == hearing.stretch.start
    and @end == hearing.stretch.end
}

pub spec fn Claimant.is_in(self, hearing: Hearing) -> Bool {
  @account().is_in(hearing) and @testimony.said == hearing.said[@id]
}

pub spec fn Claimant.is_same_as(self, other: Claimant) -> Bool {
  @account() == other.account() and @testimony.said == other.testimony.said
}

pub spec fn Claimant.is_in_place_of(self, other: Claimant) -> Bool {
  @account() == other.account() and @part == other.part and @sharers == other.sharers
}

// They value the whole stretch at more than nothing (valuers.stet).
pub spec fn Claimant.is_valuer(self) -> Bool { @share.whole.value() != zero() }

pub fn Claimant.sides(self) -> Sides {
  proved require @sharers >= 2

  Sides.of(@sharers)
}

pub fn Claimant.has_valued_part(self) -> Bool {
  @low.position == @part.start and @high.position == @part.end
}

// What the part is worth to them.
pub fn Claimant.worth(self) -> Fraction {
  proved require @has_valued_part()
  claim @can_be_short or @share.fits_in(result, @sharers)
  claim implies(@testimony.said, is_worth(@part, result)) by {
    implies_worth_between(@testimony, @low, @high)
  }

  worth = @high.total.sub(@low.total)
  proof if not @can_be_short {
    shares.difference_holds_as_many(@share, @low.total, @high.total, worth, @sharers)
  }

  worth
}

// The part is worth less to them than one of their shares for each claimant in it.
pub spec fn Claimant.lacks_shares(self) -> Bool {
  not @share.fits_between(@low.total, @high.total, @sharers)
}

// Their answers show that the part holds its shares, even if they haven't valued it yet.
pub spec fn Claimant.has_shares(self) -> Bool {
  not @lacks_shares() and @part.start.at_most(@low.position) and @high.position.at_most(@part.end)
}

// Nobody is short without slots, so then there's nothing to work out.
pub fn Claimant.is_short(self) -> Bool {
  proved require @has_valued_part()
  claim result == @lacks_shares()

  @can_be_short and @worth().is_less(@share.times(@sharers))
}

// Their part, once they have it to themselves.
pub fn Claimant.piece(self) -> Piece {
  proved require @has_valued_part() and @sharers == 1
  claim result.claimant == @id and result.span == @part and result.whole == @share.whole
  claim @lacks_shares() or result.shortfall.value() == zero()
  claim result.is_as_promised(@way.slots(), @share.claimants)
      and result.is_within_a_slot(@way.slots(), @testimony.said) by {
    piece_is_as_promised(self, result)
  }

  claim every hearing: Hearing { not @is_in(hearing) or hearing.backs(result) } by {
    implies_whole(@testimony, hearing.stretch)
  }

  worth = @worth()
  shortfall = if @is_short() { @share.times(1).sub(worth) } else { Fraction.from_int(0) }
  Piece { claimant: @id, span: @part, worth, whole: @share.whole, shortfall }
}

// What their mark is to have on its left. It's the lesser of two amounts: the left side's fraction
// of the part's worth, and what's over once the right side has its shares. The second is the lesser
// just when they're short.
spec fn Claimant.worth_to_mark(self) -> Ratio {
  worth = shares.rise(@low.total, @high.total)
  if @sharers == 1 { return worth }
  if @lacks_shares() { return worth.minus(@share.worth_of(@sides().right)) }
  worth.times(ratio(@sides().left, @sharers))
}

// They don't need asking if they've valued their part, and either it's theirs or there's no worth
// to mark.
pub spec fn Claimant.has_question(self) -> Bool {
  not @has_valued_part() or (@sharers > 1 and zero().is_below(@worth_to_mark()))
}

pub fn Claimant.needs_asking(self) -> Bool {
  claim result == @has_question()

  if not @has_valued_part() { return true }
  if @sharers == 1 { return false }
  proof worth_to_mark_has_sign_of_part(self)
  if @is_short() { @low.total.is_less(@total_at_mark()) } else { @low.total.is_less(@high.total) }
}

// What an answer is taken to say.
pub spec fn Claimant.statement(self, answer: Fraction) -> Statement {
  if not @has_valued_part() { return is_worth(@part, answer) }
  Statement { start: @part.start, end: answer, worth: @worth_to_mark() }
}

pub spec fn Claimant.turn(self, answer: Fraction) -> Turn {
  Turn { claimant: @id, statement: @statement(answer) }
}

// All that they'll have said once they've answered.
pub spec fn Claimant.said_with(self, answer: Fraction) -> [Statement] {
  @testimony.said + [@statement(answer)]
}

pub fn Claimant.question(self) -> Ask {
  proved require @has_question()

  // The answer is taken to say just what the question asked.
  claim every answer: Fraction { result.statement(answer) == @statement(answer) }
  claim result.span() == @part and result.is_answerable(@testimony.said)

  if not @has_valued_part() { return :worth(@part) }
  total = @total_at_mark()
  proof {
    implies_worth_between(@testimony, @low, @high)
    ratios.difference_keeps_order(total.value(), @high.total.value(), @low.total.value())
  }

  :mark(Marking { part: @part, worth: total.sub(@low.total) })
}

fn Claimant.total_at_mark(self) -> Fraction {
  proved require @sharers >= 2 and @has_valued_part()
  claim shares.rise(@low.total, result) == @worth_to_mark()
  claim if @lacks_shares() {
    not @high.total.at_most(result)
  } else {
    shares.is_inside(result, @low.total, @high.total)
  }

  claim zero().is_below(@worth_to_mark()) == not result.at_most(@low.total) by {
    ratios.sign_of_difference(@low.total.value(), result.value())
  }

  if not @is_short() { return dividing_point(@low.total, @high.total, @sharers) }
  right = @sides().right
  total = @high.total.sub(@share.times(right))
  proof ends_are_in_order(self)
  proof shares.right_has_just_its_shares(@share, total, @low.total, @high.total, right, @sharers)
  total
}

// Takes their answer to what the part is worth.
pub fn Claimant.value_part(edit self, worth: Fraction) fails Refusal {
  proved require not @has_valued_part()
  claim succeeds == are_consistent((old self).said_with(worth))
  claim if fails {
    identical(self, old self)
  } else {
    @has_valued_part()
      and @is_in_place_of(old self)
      and @testimony.said == (old self).said_with(worth)
  }

  claim if (old self).has_shares() { @has_shares() }

  point = if @low.position == @part.start {
    @testimony.check_worth_after(@low, @part.end, worth)
  } else {
    @testimony.check_worth_before(@part.start, @high, worth)
  }

  proof assurance.stays_assured(
    @testimony.said,
    @statement(worth),
    @way.slots(),
    @share,
    @part,
    @sharers,
  )
  @widen_to(point, proof_only(@said_with(worth)))
}

// Values the part without asking, if their answers leave only one worth possible.
fn Claimant.infer_worth(edit self) {
  claim @is_in_place_of(old self) and @testimony.said == old @testimony.said
  claim if (old self).has_shares() { @has_shares() }

  if @has_valued_part() { return }
  if @testimony.implied_point(@unvalued_end()) is some(point) { @widen_to(point, @testimony.said) }
}

fn Claimant.unvalued_end(self) -> read Fraction {
  if @low.position == @part.start { @part.end } else { @part.start }
}

fn Claimant.widen_to(edit self, point: Point, said: ProofOnly<List<Statement>>) {
  proved require point.position == @unvalued_end() and @testimony.can_add(point, said)
  proved require is_assured(said, @way.slots(), @share, @part, @sharers)
  claim @has_valued_part() and @is_in_place_of(old self) and @testimony.said == said
  claim if (old self).has_shares() { @has_shares() }

  spec (low, high, had_shares) = (@low, @high, @has_shares())
  @testimony.add(point, said)
  if @low.position == @part.start { @high = point } else { @low = point }
  proof if had_shares {
    shares.wider_holds_as_many(@share, low.total, high.total, @low.total, @high.total, @sharers)
  }
}

// Checks their answer to where the mark goes.
pub fn Claimant.check_mark(self, position: Fraction) -> Point fails Refusal {
  proved require @has_valued_part() and @has_question()
  claim succeeds == are_consistent(@said_with(position))
  claim if succeeds { @can_mark(result) and result.position == position }

  proof nothing_needs_no_mark(self)
  mark = Point { position, total: @total_at_mark() }
  proof allows_just_the_consistent(@testimony, @low, mark, @statement(position))
  prove not mark.total.at_most(@low.total) and not @high.total.at_most(mark.total)
  prove every known in @testimony.points { known.agrees_with(@low) and known.agrees_with(@high) }
  @testimony.check_mark(@part, mark)
  mark
}

// A mark that they weren't asked for adds nothing to what they've said.
pub spec fn Claimant.said_after(self, mark: Point) -> [Statement] {
  if @has_question() { @said_with(mark.position) } else { @testimony.said }
}

pub spec fn Claimant.can_mark(self, mark: Point) -> Bool {
  @testimony.can_add(mark, @said_after(mark))
    and @is_own_mark(mark)
    and non_valuer_marks_a_cut(self, mark.position)
}

spec fn Claimant.is_own_mark(self, mark: Point) -> Bool {
  if @lacks_shares() and not @has_question() { return mark == @low }
  @part.surrounds(mark.position) and shares.rise(@low.total, mark.total) == @worth_to_mark()
}

// Someone who's too short to spare any of the part marks its start. Anyone else who isn't asked
// values the whole at nothing. Any mark is true of them, so theirs divides the part by length.
// With slots, it then moves to where a cut could be, so that anyone who marks on one side of it can
// keep all that they marked.
pub fn Claimant.unasked_mark(self, way: Way) -> Point {
  proved require @sharers >= 2 and not @has_question() and way == @way
  claim @can_mark(result)

  proof nothing_needs_no_mark(self)
  proof can_add_level_point(@testimony, @low, @low, @low)
  if @is_short() { return @low }

  proof ends_are_in_order(self)
  proof worth_to_mark_has_sign_of_part(self)
  by_length = dividing_point(@part.start, @part.end, @sharers)
  position = match way.slots() {
    none => by_length
    some(slots) => cut_near(slots, @part, @sides(), by_length)
  }

  mark = Point { position, total: @total_at_mark() }
  proof can_add_level_point(@testimony, @low, mark, @high)
  mark
}
