type Top = Int where -12 <= it <= 12
type Bottom = Int where 1 <= it <= 12

fn number(top: Int, bottom: Int) -> Fraction {
  ratio(polynomial.whole(top), polynomial.whole(bottom))
}

test "plain numbers stay in lowest terms" (a: Top, b: Bottom, c: Top, d: Bottom) {
  expect number(a, b).plus(number(c, d)) == number(a * d + c * b, b * d)
  expect number(a, b).times(number(c, d)) == number(a * c, b * d)
  if c == 0 {
    expect number(a, b).over(number(c, d)) fails DividesByZero {}
  } else {
    expect number(a, b).over(number(c, d)) == number(a * d, b * c)
  }
}
