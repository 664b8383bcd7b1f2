// The roots of a quadratic whose coefficients are all known.
import big { Integer, Nat }
import ./factors { Factor, Factored }
import ./facts { Facts }
import ./fraction { Fraction }
import ./notation { Alphabet }
import ./polynomial { Letter, Polynomial }

// The roots are `center` plus and minus `spread`. They're real just when `radicand` isn't negative.
pub data Roots { center: Fraction, spread: Fraction, radicand: Fraction }

// The caller lists the coefficient of the square as nonzero. Nothing is divided by but its factors.
pub fn roots(value: Polynomial, letter: Letter, known: Facts, edit alphabet: Alphabet) -> Roots {
  twice_a = Fraction.of(value.coefficient(letter, 2).times(polynomial.whole(2)))
  b = Fraction.of(value.coefficient(letter, 1))
  (outside, radicand) = split_square(discriminant(value, letter, alphabet), known)
  var spread = if b.is_zero() { outside } else { outside.over(twice_a) }
  if radicand != Fraction.of(polynomial.whole(1)) {
    spread = spread.times(Fraction.of(polynomial.power_of(alphabet.square_root(radicand))))
  }

  Roots { center: b.negated().over(twice_a), spread: alphabet.reduced(spread), radicand }
}

// Returns what goes under the square root: b^2 - 4*a*c, or for a bare square just its value.
pub fn discriminant(value: Polynomial, letter: Letter, alphabet: Alphabet) -> Fraction {
  (a, b) = (value.coefficient(letter, 2), value.coefficient(letter, 1))
  c = value.coefficient(letter, 0)
  if b.is_zero() { return fraction.ratio(c.negated(), a) }

  alphabet.reduced(Fraction.of(b.power(2).minus(a.times(c).times(polynomial.whole(4)))))
}

// Returns (outside, inside), where `value` is outside^2*inside. Unless the value is a perfect
// square, a factor only comes outside if its sign is known, and then as a positive. So the inside
// has the sign of the whole, and an assumption can still tell the two roots apart.
fn split_square(value: Fraction, known: Facts) -> (Fraction, Fraction) {
  if value.is_zero() { return (value, Fraction.of(polynomial.whole(1))) }

  (top, bottom) = (factors.factored(value.numerator), factors.factored(value.denominator))
  is_square = not top.number.negative
    and (top.factors + bottom.factors).all(factor => factor.exponent % 2 == 0)

  var outside = fraction.ratio(
    square_factors(top.factors, is_square, known),
    square_factors(bottom.factors, is_square, known),
  )

  // sqrt(981*h/50) is better left alone than turned into 3*sqrt(109*h/2)/5.
  below = square_part(bottom.number.magnitude)
  if below.mul(below) == bottom.number {
    above = square_part(top.number.magnitude)
    outside = outside.times(fraction.ratio(polynomial.constant(above), polynomial.constant(below)))
  }

  (outside, value.over(outside.power(2)))
}

// Returns the square root of the part of a product that may come outside.
fn square_factors(product: [Factor], is_square: Bool, known: Facts) -> Polynomial {
  var outside = polynomial.whole(1)
  for factor in product.filter(factor => factor.exponent >= 2) {
    root = factor.base.power(factor.exponent / 2)
    if known.implies(Fraction.of(root), :below) {
      outside = outside.times(root.negated())
    } else if is_square or known.implies(Fraction.of(root), :above) {
      outside = outside.times(root)
    }
  }

  outside
}

// Factoring a large number is slow, and a square that's missed only makes the formula less tidy.
const largest_trial = 1000

// Returns a number whose square divides `number`, which isn't zero.
fn square_part(number: Nat) -> Integer {
  var rest = number, root = Nat.from_u64(1)
  for trial in 2..=largest_trial {
    square = Nat.from_u64(u64(trial * trial))
    if square.compare(rest) > 0 { break }

    while rest.div_rem(square) is some(division) and division.remainder.is_zero() {
      rest = division.quotient
      root = root.mul(Nat.from_u64(u64(trial)))
    }
  }

  last = rest.sqrt()
  (if last.mul(last) == rest { root.mul(last) } else { root }).to_integer()
}
