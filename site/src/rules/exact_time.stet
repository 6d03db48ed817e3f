// A running total of seconds that's never rounded. A third of a second and a sixth of a second make
// exactly half of one, where floats could fall either side of that and round the wrong way.
import big { Integer }

part proofs/ticks

pub type ExactTime { numerator: Integer, denominator: Integer }
  claim @denominator.value() > 0
  claim is_in_ticks(@value(), @ticks())

// The claims about ideal times are stated in ordinary fractions.
pub spec data Fraction { numerator: Int, denominator: Int }

pub spec fn add(a: Fraction, b: Fraction) -> Fraction {
  Fraction {
    numerator: a.numerator * b.denominator + a.denominator * b.numerator,
    denominator: a.denominator * b.denominator,
  }
}

// Whether the fraction is within a half of `whole`, counting a half as rounding up.
pub spec fn rounds_to(exact: Fraction, whole: Int) -> Bool {
  (2 * whole - 1) * exact.denominator <= 2 * exact.numerator < (2 * whole + 1) * exact.denominator
}

pub spec fn ExactTime.value(self) -> Fraction {
  Fraction { numerator: @numerator.value(), denominator: @denominator.value() }
}

// Claims that compare times count them in ticks. A tick is so short that a second divided by any
// Int is a whole number of them, so nothing is rounded. No running code works one out.
pub spec fn ticks_per_second() -> Int {
  opaque

  claim result > 0

  factorial(Int.max_value())
}

// The ticks in `numerator / denominator` seconds.
pub spec fn ticks_in(numerator: Int, denominator: Int) -> Int {
  opaque

  require 0 < denominator <= Int.max_value()
  claim result * denominator == numerator * ticks_per_second() by {
    divides_factorial(denominator, Int.max_value())
  }

  numerator * (ticks_per_second() / denominator)
}

pub spec fn ExactTime.ticks(self) -> Int { ticks_of(@value()) }

// Whether a fraction of seconds is exactly this many ticks.
pub spec fn is_in_ticks(exact: Fraction, ticks: Int) -> Bool {
  exact.denominator > 0 and ticks * exact.denominator == exact.numerator * ticks_per_second()
}

// Whether these ticks are within half a second of `whole`, counting a half as rounding up.
pub spec fn ticks_round_to(ticks: Int, whole: Int) -> Bool {
  rounds_to(Fraction { numerator: ticks, denominator: ticks_per_second() }, whole)
}

pub fn ExactTime.new(seconds: Int) -> ExactTime {
  claim result.value() == Fraction { numerator: seconds, denominator: 1 }
  claim result.ticks() == seconds * ticks_per_second()

  ExactTime { numerator: Integer.from_int(seconds), denominator: Integer.from_int(1) }
}

pub fn ExactTime.plus(self, numerator: Int, denominator: Int = 1) -> ExactTime {
  require denominator > 0
  claim result.value() == add(@value(), Fraction { numerator, denominator })
  claim result.ticks() == @ticks() + ticks_in(numerator, denominator)

  proof ticks_add(
    @value(),
    Fraction { numerator, denominator },
    @ticks(),
    ticks_in(numerator, denominator),
  )
  ExactTime {
    numerator: @numerator.mul_int(denominator).add(@denominator.mul_int(numerator)),
    denominator: @denominator.mul_int(denominator),
  }
}

pub fn ExactTime.plus_time(self, other: ExactTime) -> ExactTime {
  claim result.ticks() == @ticks() + other.ticks()

  proof ticks_add(@value(), other.value(), @ticks(), other.ticks())
  ExactTime {
    numerator: @numerator.mul(other.denominator).add(@denominator.mul(other.numerator)),
    denominator: @denominator.mul(other.denominator),
  }
}

pub fn ExactTime.minus(self, other: ExactTime) -> ExactTime {
  claim result.ticks() == @ticks() - other.ticks()

  proof has_ticks(Fraction { ..other.value(), numerator: -other.numerator.value() }, -other.ticks())
  @plus_time(ExactTime { ..other, numerator: other.numerator.neg() })
}

pub fn ExactTime.is_positive(self) -> Bool {
  claim result == (@ticks() > 0)

  @numerator.sign() > 0
}

// If `whole` is cut into equal parts, how many of them are nearest to this time.
pub fn ExactTime.parts_of(self, whole: ExactTime, parts: Int) -> Int {
  require whole.is_positive()
  claim rounds_to(Fraction { numerator: parts * @ticks(), denominator: whole.ticks() }, result) by {
    ratio_rounds_alike(@value(), whole.value(), @ticks(), whole.ticks(), parts, result)
  }

  nearest(@numerator.mul(whole.denominator).mul_int(parts), @denominator.mul(whole.numerator))
}

pub fn ExactTime.rounded(self) -> Int {
  claim rounds_to(@value(), result)
  claim ticks_round_to(@ticks(), result) by { ticks_round_alike(@value(), @ticks(), result) }

  nearest(@numerator, @denominator)
}

fn nearest(numerator: Integer, denominator: Integer) -> Int {
  claim if denominator.value() > 0 {
    rounds_to(Fraction { numerator: numerator.value(), denominator: denominator.value() }, result)
  }

  division = numerator.mul_int(2).add(denominator).div_rem_floor(denominator.mul_int(2))
    else panic("the denominator is positive")
  division.quotient.to_int() else panic("no rally lasts that long")
}

// This is for drawing and for the replay.
pub fn ExactTime.to_float(self) -> F64 {
  @numerator.divide_to_float(@denominator) else panic("no rally lasts that long")
}

expect ExactTime(7).plus(1, 3).plus(1, 6).rounded() == 8
expect ExactTime(7).plus(499_999_999_999_999, 1_000_000_000_000_000).rounded() == 7
expect ExactTime(1).minus(ExactTime(0).plus(1, 4)).to_float() == 0.75
expect ExactTime(1).parts_of(ExactTime(4), 10) == 3
