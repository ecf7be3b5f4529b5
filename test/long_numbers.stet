// Times work on long numbers. The unit is the time to reduce one of them from scratch, so the
// machine's speed doesn't matter.
import big { Integer }
import evenpaz { Curve, Fraction, Step }
import random

// The best of several runs, since other work may hold up any one of them.
fn time_of(work: fn() -> Fraction?) -> Duration {
  var best = 1h
  for _ in 0..3 {
    started = Clock.monotonic()
    if (work() else panic("divides by 0")).is_zero() { panic("a result is wrong") }
    best = min(best, Clock.monotonic() - started)
  }

  best
}

fn time_to_reduce(long: Fraction) -> Duration {
  time_of(() => Fraction.of_big(long.numerator, long.denominator))
}

// Each hour's rate has a denominator of its own, so the total grows to some 25,000 digits.
fn build_a_year_of_hours() {
  var rng = random.new(1), steps = List<Step>()
  for hour in 1..=8_760 {
    rate = Fraction.of(1 + rng.below(1_000), 1 + rng.below(1_000_000)) else panic("divides by 0")
    steps.push(Step { until: Fraction.from_int(hour), rate })
  }

  started = Clock.monotonic()
  curve = Curve.new(Fraction.from_int(0), steps)
  took = Clock.monotonic() - started
  limit = time_to_reduce(curve.worth(curve.span)) * 1_500
  Console.print("a year of hours took {took}, of {limit} allowed")
  if took > limit { panic("a curve of fractional rates is slow to build") }
}

// Only a short factor can cancel, so no operation should come near to reducing from scratch.
fn combine_long_with_short() {
  (top, bottom) = (Integer.from_int(3).pow(400_000), Integer.from_int(14).pow(160_000))
  long = Fraction.of_big(top, bottom) else panic("divides by 0")
  short = Fraction.of(-22, 21) else panic("divides by 0")
  limit = time_to_reduce(long) / 10
  for (a, b) in [(long, short), (short, long)] {
    times = [
      time_of(() => a.add(b)),
      time_of(() => a.sub(b)),
      time_of(() => a.mul(b)),
      time_of(() => a.div(b)),
    ]

    Console.print("add, sub, mul and div took {times}, of {limit} allowed")
    if times.any(took => took > limit) { panic("arithmetic with a short number is slow") }
  }
}

fn main() {
  combine_long_with_short()
  build_a_year_of_hours()
}
