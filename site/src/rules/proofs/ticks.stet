// Why a time is a whole number of ticks.
part of exact_time

spec fn factorial(n: Int) -> Int {
  opaque

  claim result > 0

  if n <= 1 { 1 } else { n * factorial(n - 1) }
}

proof fn divides_factorial(divisor: Int, n: Int) {
  require 1 <= divisor <= n
  claim factorial(n) / divisor * divisor == factorial(n)

  if divisor < n { divides_factorial(divisor, n - 1) }
}

spec fn ticks_of(exact: Fraction) -> Int {
  opaque

  if exact.denominator > 0 { exact.numerator * ticks_per_second() / exact.denominator } else { 0 }
}

proof fn has_ticks(exact: Fraction, ticks: Int) {
  require is_in_ticks(exact, ticks)
  claim ticks_of(exact) == ticks
}

pub proof fn ticks_add(a: Fraction, b: Fraction, a_ticks: Int, b_ticks: Int) {
  require is_in_ticks(a, a_ticks), is_in_ticks(b, b_ticks)
  claim is_in_ticks(add(a, b), a_ticks + b_ticks) and ticks_of(add(a, b)) == a_ticks + b_ticks
}

proof fn ticks_round_alike(exact: Fraction, ticks: Int, whole: Int) {
  require is_in_ticks(exact, ticks)
  claim ticks_round_to(ticks, whole) == rounds_to(exact, whole)
}

proof fn ratio_rounds_alike(
  a: Fraction,
  b: Fraction,
  a_ticks: Int,
  b_ticks: Int,
  parts: Int,
  whole: Int,
) {
  require is_in_ticks(a, a_ticks), is_in_ticks(b, b_ticks), b_ticks > 0

  spec ratio = Fraction {
    numerator: a.numerator * b.denominator * parts,
    denominator: a.denominator * b.numerator,
  }

  claim ratio.denominator > 0
  claim rounds_to(ratio, whole)
    == rounds_to(Fraction { numerator: parts * a_ticks, denominator: b_ticks }, whole)
}
