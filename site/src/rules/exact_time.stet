// A running total of seconds that's never rounded. A third of a second and a sixth of a second make
// exactly half of one, where floats could fall either side of that and round the wrong way.
import big { Integer }

part proofs/ticks

pub type ExactTime { numerator: Integer, denominator: Integer }
  claim @denominator.value() > 0
  claim is_in_ticks(@value(), @ticks())

// The claims here and in timing.stet are stated in ordinary fractions.
pub spec data Fraction { numerator: Int, denominator: Int }

pub spec fn add(a: Fraction, b: Fraction) -> Fraction {
  Fraction {
    numerator: a.numerator * b.denominator + a.denominator * b.numerator,
    denominator: a.denominator * b.denominator,
  }
}

// Whether the fraction is within a half of `whole`, counting a half as rounding up.
pub spec fn rounds_to(exact: Fraction, whole: Int) -> Bool {
  (2 * whole - 1) * exact.denominator <= 2 * exact.numerator < (2 * whole + 1) * exact.denominator
}

pub spec fn ExactTime.value(self) -> Fraction {
  Fraction { numerator: @numerator.value(), denominator: @denominator.value() }
}

// Claims that compare times count them in ticks. A tick is so short that a second divided by any
// Int is a whole number of them, so nothing is rounded. No running code works one out.
pub spec fn ticks_per_second() -> Int {
  opaque

  claim result > 0

  factorial(Int.max_value())
}

// The ticks in `numerator / denominator` seconds.
pub spec fn ticks_in(numerator: Int, denominator: Int) -> Int {
  opaque

  require 0 < denominator <= Int.max_value()
  claim result * denominator == numerator * ticks_per_second() by {
    divides_factorial(denominator, Int.max_value())
  }

  numerator * (ticks_per_second() / denominator)
}

pub spec fn ExactTime.ticks(self) -> Int { ticks_of(@value()) }

// Whether these ticks are within half a second of `whole`, counting a half as rounding up.
pub spec fn ticks_round_to(ticks: Int, whole: Int) -> Bool {
  rounds_to(Fraction { numerator: ticks, denominator: ticks_per_second() }, whole)
}

pub fn ExactTime.new(seconds: Int) -> ExactTime {
  claim result.value() == Fraction { numerator: seconds, denominator: 1 }
  claim result.ticks() == seconds * ticks_per_second()

  proof has_ticks(Fraction { numerator: seconds, denominator: 1 }, seconds * ticks_per_second())
  ExactTime { numerator: Integer.from_int(seconds), denominator: Integer.from_int(1) }
}

pub fn ExactTime.plus(self, numerator: Int, denominator: Int = 1) -> ExactTime {
  require denominator > 0
  claim result.value() == add(@value(), Fraction { numerator, denominator })
  claim result.ticks() == @ticks() + ticks_in(numerator, denominator)

  proof ticks_add(
    @value(),
    Fraction { numerator, denominator },
    @ticks(),
    ticks_in(numerator, denominator),
  )
  ExactTime {
    numerator: @numerator.mul_int(denominator).add(@denominator.mul_int(numerator)),
    denominator: @denominator.mul_int(denominator),
  }
}

pub fn ExactTime.rounded(self) -> Int {
  claim rounds_to(@value(), result)
  claim ticks_round_to(@ticks(), result) by { ticks_round_alike(@value(), @ticks(), result) }

  division = @numerator.mul_int(2).add(@denominator).div_rem_floor(@denominator.mul_int(2))
    else panic("the denominator is positive")
  division.quotient.to_int() else panic("no rally lasts that long")
}

// This is for drawing and for the replay.
pub fn ExactTime.to_float(self) -> F64 {
  @numerator.divide_to_float(@denominator) else panic("no rally lasts that long")
}

pub fn later_of(a: ExactTime, b: ExactTime) -> ExactTime {
  claim result.ticks() == max(a.ticks(), b.ticks())

  proof ticks_keep_order(a.value(), b.value(), a.ticks(), b.ticks())
  if a.numerator.mul(b.denominator).compare(b.numerator.mul(a.denominator)) > 0 { a } else { b }
}

expect later_of(ExactTime(0).plus(3, 4), ExactTime(0).plus(7, 10)).to_float() == 0.75
expect ExactTime(7).plus(1, 3).plus(1, 6).rounded() == 8
expect ExactTime(7).plus(499_999_999_999_999, 1_000_000_000_000_000).rounded() == 7
