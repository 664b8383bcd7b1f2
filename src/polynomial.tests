import ./samples { Point, Sample, value }

test "arithmetic on polynomials matches arithmetic on their values" (
  a: Sample,
  b: Sample,
  point: Point,
) {
  (p, q, x, y) = (a.polynomial(), b.polynomial(), a.value(point), b.value(point))
  expect value(p.plus(q), point) == x + y
  expect value(p.minus(q), point) == x - y
  expect value(p.times(q), point) == x * y
  expect value(p.power(3), point) == x * x * x
}

test "equal polynomials have one form" (a: Sample, b: Sample) {
  (p, q) = (a.polynomial(), b.polynomial())
  expect p.plus(q).times(p.minus(q)) == p.power(2).minus(q.power(2))
}

test "division undoes multiplication, and is never inexact" (a: Sample, b: Sample) {
  (p, q) = (a.polynomial(), b.polynomial())
  expect p.times(q).divided_by(q) == if q.is_zero() { none } else { some(p) }
  if p.divided_by(q) is some(quotient) { expect quotient.times(q) == p }
}

test "collecting a letter loses nothing" (a: Sample) {
  letter = each(0..3)
  var total = whole(0)
  for (exponent, coefficient) in a.polynomial().collected(letter) {
    expect not coefficient.mentions(letter) and coefficient == Polynomial.of(coefficient.terms)
    total = total.plus(coefficient.times(power_of(letter, exponent)))
  }

  expect total == a.polynomial()
}

test "an exponent that overflows is refused" {
  expect power_of(0, Int.max_value()).power(2) fails PowerTooLarge {}
}
