// A running total of seconds that's never rounded. A third of a second and a sixth of a second make
// exactly half of one, where floats could fall either side of that and round the wrong way.
import big { Integer }

pub type ExactTime { numerator: Integer, denominator: Integer }
  claim @denominator.value() > 0

// The claims here and in timing.stet are stated in ordinary fractions.
pub spec data Fraction { numerator: Int, denominator: Int }

pub spec fn add(a: Fraction, b: Fraction) -> Fraction {
  Fraction {
    numerator: a.numerator * b.denominator + a.denominator * b.numerator,
    denominator: a.denominator * b.denominator,
  }
}

// Whether the fraction is within a half of `whole`, counting a half as rounding up.
pub spec fn rounds_to(exact: Fraction, whole: Int) -> Bool {
  (2 * whole - 1) * exact.denominator <= 2 * exact.numerator < (2 * whole + 1) * exact.denominator
}

pub spec fn ExactTime.value(self) -> Fraction {
  Fraction { numerator: @numerator.value(), denominator: @denominator.value() }
}

pub fn ExactTime.new(seconds: Int) -> ExactTime {
  claim result.value() == Fraction { numerator: seconds, denominator: 1 }

  ExactTime { numerator: Integer.from_int(seconds), denominator: Integer.from_int(1) }
}

pub fn ExactTime.plus(self, numerator: Int, denominator: Int = 1) -> ExactTime {
  require denominator > 0
  claim result.value() == add(@value(), Fraction { numerator, denominator })

  ExactTime {
    numerator: @numerator.mul_int(denominator).add(@denominator.mul_int(numerator)),
    denominator: @denominator.mul_int(denominator),
  }
}

pub fn ExactTime.rounded(self) -> Int {
  claim rounds_to(@value(), result)

  division = @numerator.mul_int(2).add(@denominator).div_rem_floor(@denominator.mul_int(2))
    else panic("the denominator is positive")
  division.quotient.to_int() else panic("no rally lasts that long")
}

// This is for drawing and for the replay.
pub fn ExactTime.to_float(self) -> F64 {
  @numerator.divide_to_float(@denominator) else panic("no rally lasts that long")
}

pub fn later_of(a: ExactTime, b: ExactTime) -> ExactTime {
  if a.numerator.mul(b.denominator).compare(b.numerator.mul(a.denominator)) > 0 { a } else { b }
}

expect later_of(ExactTime(0).plus(3, 4), ExactTime(0).plus(7, 10)).to_float() == 0.75
expect ExactTime(7).plus(1, 3).plus(1, 6).rounded() == 8
expect ExactTime(7).plus(499_999_999_999_999, 1_000_000_000_000_000).rounded() == 7
