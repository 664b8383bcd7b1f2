part of notation

// A surd is a square root with no name under it. Each is a letter of its own, so a sum of them can
// be zero though its terms don't cancel, as sqrt(2) - 2*sqrt(1/2) is.

fn Alphabet.without_zero_surds(self, take value: Fraction) -> Fraction {
  var surds = Set<Letter>()
  for at, radicand in @radicands {
    if radicand.letters().all(letter => surds.has(letter)) { surds.add(@names.size + at) }
  }

  if surds.is_empty() { return value }
  value.without_parts(surds, part => @surds_cancel(part))
}

// Says exactly whether a polynomial in surds, none of them squared, comes to zero.
fn Alphabet.surds_cancel(self, value: Polynomial) -> Bool {
  if value.terms.size <= 1 { return value.is_zero() }

  nested = value.letters().last_where(letter => not @is_root_of_fraction(letter))
    else return @with_like_surds_added(value).is_zero()

  // x + y*sqrt(z) can only be zero if its two parts have the same size, which is quicker to test.
  @surds_cancel(@difference_of_squares(value, nested).numerator) and @sign_of_surds(value) == 0
}

fn Alphabet.is_root_of_fraction(self, letter: Letter) -> Bool {
  @radicand(letter) is some(radicand)
    and radicand.letters().is_empty()
    and not radicand.numerator.starts_negative()
}

// Writes each product of fractions' roots as a multiple of an earlier one, where it is one. Those
// that are left can't cancel (Besicovitch, 1940).
fn Alphabet.with_like_surds_added(self, value: Polynomial) -> Fraction {
  others = Set.of(value.letters().filter(letter => not @is_root_of_fraction(letter)))
  var squares = Map<Polynomial, Fraction>(), total = Fraction.of(polynomial.whole(0))
  for product, multiple in value.parts_in(others) {
    square = @with_squares_replaced(Fraction.of(product.power(2)))
    var same = Fraction.of(product)
    for earlier, its_square in squares {
      if exact_root(square.over(its_square)) is some(scale) {
        same = scale.times(Fraction.of(earlier))
      }
    }

    if same.numerator == product { squares[product] = square }
    total = total.plus(same.times(Fraction.of(multiple)))
  }

  total
}

// Returns the square root of a positive fraction of plain numbers, if that's a fraction too.
fn exact_root(value: Fraction) -> Fraction? {
  product = value.numerator.times(value.denominator).terms[0].coefficient.magnitude
  root = product.sqrt()
  if root.mul(root) != product { return none }
  fraction.ratio(polynomial.constant(root.to_integer()), value.denominator)
}

// Returns x^2 - y^2*z, where the value is x + y*sqrt(z) and `root` stands for sqrt(z).
fn Alphabet.difference_of_squares(self, value: Polynomial, root: Letter) -> Fraction {
  conjugate = value.coefficient(root, 0).times(polynomial.whole(2)).minus(value)
  @with_squares_replaced(Fraction.of(value.times(conjugate)))
}

// Returns -1, 0 or 1. Where x and y*sqrt(z) pull in opposite ways, the larger decides.
fn Alphabet.sign_of_surds(self, value: Polynomial) -> Int {
  root = value.letters().last() else return value.terms.first()?.coefficient.sign() else 0
  (x, y) = (@sign_of_surds(value.coefficient(root, 0)), @sign_of_surds(value.coefficient(root, 1)))
  if x * y >= 0 { return (x + y).sign() }

  squares = @difference_of_squares(value, root)
  x * @sign_of_surds(squares.numerator) * @sign_of_surds(squares.denominator)
}
