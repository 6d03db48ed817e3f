// Why a time is a whole number of ticks.
part of exact_time

spec fn factorial(n: Int) -> Int {
  opaque

  claim result > 0

  if n <= 1 { 1 } else { n * factorial(n - 1) }
}

proof fn divides_factorial(divisor: Int, n: Int) {
  require 1 <= divisor <= n
  claim factorial(n) / divisor * divisor == factorial(n)

  if divisor < n { divides_factorial(divisor, n - 1) }
}

spec fn ticks_of(exact: Fraction) -> Int {
  opaque

  if exact.denominator > 0 { exact.numerator * ticks_per_second() / exact.denominator } else { 0 }
}

proof fn has_ticks(exact: Fraction, ticks: Int) {
  require is_in_ticks(exact, ticks)
  claim ticks_of(exact) == ticks
}

pub proof fn ticks_add(a: Fraction, b: Fraction, a_ticks: Int, b_ticks: Int) {
  require is_in_ticks(a, a_ticks), is_in_ticks(b, b_ticks)
  claim is_in_ticks(add(a, b), a_ticks + b_ticks) and ticks_of(add(a, b)) == a_ticks + b_ticks

  multiply_both_sides(a_ticks * a.denominator, a.numerator * ticks_per_second(), b.denominator)
  multiply_both_sides(b_ticks * b.denominator, b.numerator * ticks_per_second(), a.denominator)
  has_ticks(add(a, b), a_ticks + b_ticks)
}

proof fn ticks_keep_order(a: Fraction, b: Fraction, a_ticks: Int, b_ticks: Int) {
  require is_in_ticks(a, a_ticks), is_in_ticks(b, b_ticks)
  claim (a_ticks > b_ticks) == (a.numerator * b.denominator > b.numerator * a.denominator)

  multiply_both_sides(a_ticks * a.denominator, a.numerator * ticks_per_second(), b.denominator)
  multiply_both_sides(b_ticks * b.denominator, b.numerator * ticks_per_second(), a.denominator)
  scaling_keeps_order(a_ticks, b_ticks, a.denominator * b.denominator)
  scaling_keeps_order(a.numerator * b.denominator, b.numerator * a.denominator, ticks_per_second())
}

proof fn ticks_round_alike(exact: Fraction, ticks: Int, whole: Int) {
  require is_in_ticks(exact, ticks)
  claim ticks_round_to(ticks, whole) == rounds_to(exact, whole)

  scaling_keeps_order((2 * whole - 1) * exact.denominator, 2 * exact.numerator, ticks_per_second())
  scaling_keeps_order((2 * whole + 1) * exact.denominator, 2 * exact.numerator, ticks_per_second())
  scaling_keeps_order((2 * whole - 1) * ticks_per_second(), 2 * ticks, exact.denominator)
  scaling_keeps_order((2 * whole + 1) * ticks_per_second(), 2 * ticks, exact.denominator)
}

pub proof fn ticks_scale(count: Int, numerator: Int, denominator: Int) {
  require 0 < denominator <= Int.max_value()
  claim ticks_in(count * numerator, denominator) == count * ticks_in(numerator, denominator)

  multiply_both_sides(
    ticks_in(numerator, denominator) * denominator,
    numerator * ticks_per_second(),
    count,
  )
  scaling_keeps_order(
    ticks_in(count * numerator, denominator),
    count * ticks_in(numerator, denominator),
    denominator,
  )
}

proof fn ratio_rounds_alike(
  a: Fraction,
  b: Fraction,
  a_ticks: Int,
  b_ticks: Int,
  parts: Int,
  whole: Int,
) {
  require is_in_ticks(a, a_ticks), is_in_ticks(b, b_ticks), b_ticks > 0

  spec ratio = Fraction {
    numerator: a.numerator * b.denominator * parts,
    denominator: a.denominator * b.numerator,
  }

  claim ratio.denominator > 0
  claim rounds_to(ratio, whole)
    == rounds_to(Fraction { numerator: parts * a_ticks, denominator: b_ticks }, whole)

  ticks_keep_order(b, Fraction { numerator: 0, denominator: 1 }, b_ticks, 0)
  multiples_keep_order(a, b, a_ticks, b_ticks, 2 * parts, 2 * whole - 1)
  multiples_keep_order(a, b, a_ticks, b_ticks, 2 * parts, 2 * whole + 1)
}

proof fn multiples_keep_order(
  a: Fraction,
  b: Fraction,
  a_ticks: Int,
  b_ticks: Int,
  m: Int,
  n: Int,
) {
  require is_in_ticks(a, a_ticks), is_in_ticks(b, b_ticks)
  claim (m * a_ticks < n * b_ticks)
    == (m * a.numerator * b.denominator < n * b.numerator * a.denominator)

  multiply_both_sides(a_ticks * a.denominator, a.numerator * ticks_per_second(), m)
  multiply_both_sides(b_ticks * b.denominator, b.numerator * ticks_per_second(), n)
  ticks_keep_order(
    Fraction { ..b, numerator: n * b.numerator },
    Fraction { ..a, numerator: m * a.numerator },
    n * b_ticks,
    m * a_ticks,
  )
}
