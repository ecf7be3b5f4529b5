import ./fraction { Fraction }
import ./ratios

// A connected part of the line, from `start` up to `end`. It's never empty.
pub type Span { pub readonly start: Fraction, pub readonly end: Fraction }
  claim not @end.at_most(@start)

Span is Equal

Span is Shown {
  fn text(self) -> Text { "{@start} to {@end}" }
}

// Returns none unless `start` is before `end`.
pub fn Span.of(start: Fraction, end: Fraction) -> Span? {
  claim (result is none) == end.at_most(start)
  claim if result is some(span) { span.start == start and span.end == end }

  if start.is_less(end) { Span { start, end } } else { none }
}

// Returns none unless `start` is before `end`.
pub fn Span.of_ints(start: Int, end: Int) -> Span? {
  claim (result is none) == (end <= start)
  claim if result is some(span) { span.start.is_int(start) and span.end.is_int(end) }

  Span.of(Fraction.from_int(start), Fraction.from_int(end))
}

// The position is inside, or at an end.
pub spec fn Span.has(self, position: Fraction) -> Bool {
  @start.at_most(position) and position.at_most(@end)
}

// The position is inside, and not at an end.
pub spec fn Span.surrounds(self, position: Fraction) -> Bool {
  not position.at_most(@start) and not @end.at_most(position)
}

pub fn Span.length(self) -> Fraction { @end.sub(@start) }

pub spec fn Span.contains(self, other: Span) -> Bool {
  @start.at_most(other.start) and other.end.at_most(@end)
}

pub fn Span.covers(self, other: Span) -> Bool {
  claim result == @contains(other)

  not other.start.is_less(@start) and not @end.is_less(other.end)
}
