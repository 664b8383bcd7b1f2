// Quotients of polynomials, and substitution into them.
import ./factors { common_factor, quotient }
import ./polynomial { Letter, Polynomial }

// A fraction is in lowest terms, and its denominator is upright and not zero. So `==` compares
// values. Cancelling forgets what was divided by, so it's up to the caller to list that first.
pub type Fraction { pub readonly numerator: Polynomial, pub readonly denominator: Polynomial }

pub data DividesByZero {}

pub fn Fraction.of(take value: Polynomial) -> Fraction {
  Fraction { numerator: value, denominator: polynomial.whole(1) }
}

pub fn ratio(numerator: Polynomial, denominator: Polynomial) -> Fraction {
  if denominator.is_zero() { fail DividesByZero {} }
  in_lowest_terms(numerator, denominator)
}

fn in_lowest_terms(numerator: Polynomial, denominator: Polynomial) -> Fraction {
  require not denominator.is_zero()

  var common = common_factor(numerator, denominator)
  if denominator.starts_negative() { common = common.negated() }
  Fraction { numerator: quotient(numerator, common), denominator: quotient(denominator, common) }
}

pub fn Fraction.is_zero(self) -> Bool { @numerator.is_zero() }

fn Fraction.is_number(self) -> Bool { @numerator.is_constant() and @denominator.is_constant() }

pub fn Fraction.mentions(self, letter: Letter) -> Bool {
  @numerator.mentions(letter) or @denominator.mentions(letter)
}

pub fn Fraction.degree(self, letter: Letter) -> Int {
  max(@numerator.degree(letter), @denominator.degree(letter))
}

pub fn Fraction.letters(self) -> List<Letter> {
  Set.of(@numerator.letters() + @denominator.letters()).keys()
}

pub fn Fraction.negated(self) -> Fraction { Fraction { ..self, numerator: @numerator.negated() } }

// Takes out the positive number that multiplies the whole fraction, which leaves its sign alone.
pub fn Fraction.without_numbers(self) -> Fraction {
  if @is_zero() { return self }

  Fraction {
    numerator: quotient(@numerator, factors.common_number(@numerator)),
    denominator: quotient(@denominator, factors.common_number(@denominator)),
  }
}

// Leaves out each part in these letters that's really zero, given what the letters stand for.
pub fn Fraction.without_parts<E>(
  take self,
  letters: Set<Letter>,
  is_zero: fn(Polynomial) -> Bool fails E,
) -> Fraction {
  var sides = [@numerator, @denominator], has_changed = false
  for edit side in sides {
    for product, part in side.parts_in(letters) {
      if is_zero(part) {
        side = side.plus(product.times(part).negated())
        has_changed = true
      }
    }
  }

  if has_changed { ratio(sides[0], sides[1]) } else { self }
}

pub fn Fraction.plus(self, other: Fraction) -> Fraction {
  common = common_factor(@denominator, other.denominator)
  (mine, theirs) = (quotient(@denominator, common), quotient(other.denominator, common))
  numerator = @numerator.times(theirs).plus(other.numerator.times(mine))
  if common.is_one() and @is_number() and other.is_number() {
    return Fraction { numerator, denominator: @denominator.times(theirs) }
  }

  in_lowest_terms(numerator, @denominator.times(theirs))
}

pub fn Fraction.minus(self, other: Fraction) -> Fraction { @plus(other.negated()) }

pub fn Fraction.times(self, other: Fraction) -> Fraction {
  if @is_number() and other.is_number() { return @times_number(other.numerator, other.denominator) }
  in_lowest_terms(@numerator.times(other.numerator), @denominator.times(other.denominator))
}

// Looking for a common factor of two long numbers is slow, and there's none between a fraction's
// own top and bottom. So this cancels before it multiplies.
fn Fraction.times_number(self, top: Polynomial, bottom: Polynomial) -> Fraction {
  (a, b) = (in_lowest_terms(@numerator, bottom), in_lowest_terms(top, @denominator))
  Fraction {
    numerator: a.numerator.times(b.numerator),
    denominator: a.denominator.times(b.denominator),
  }
}

pub fn Fraction.over(self, other: Fraction) -> Fraction {
  if @is_number() and other.is_number() and not other.is_zero() {
    return @times_number(other.denominator, other.numerator)
  }

  ratio(@numerator.times(other.denominator), @denominator.times(other.numerator))
}

pub fn Fraction.power(self, exponent: Int) -> Fraction {
  Fraction { numerator: @numerator.power(exponent), denominator: @denominator.power(exponent) }
}

// Says that `letter` to the power `exponent` equals `value`. The value's numerator may have lower
// powers of the letter, as in x^2 = x + 1.
pub data Substitution { letter: Letter, exponent: Int = 1, value: Fraction }
  where exponent >= 1
    and value.numerator.degree(letter) < exponent
    and not value.denominator.mentions(letter)

// Returns what a letter is if `zero` is zero. It has to be there, and only to the first power.
pub fn solved_for(letter: Letter, zero: Polynomial) -> Substitution {
  value = ratio(zero.coefficient(letter, 0).negated(), zero.coefficient(letter, 1))
  Substitution { letter, value }
}

pub fn Substitution.applies_to(self, target: Fraction) -> Bool {
  target.degree(@letter) >= @exponent
}

// Substitutes until only lower powers of the letter are left.
pub fn Substitution.applied_to(self, target: Fraction) -> Fraction {
  var result = copy target
  while @applies_to(result) {
    scale = result.degree(@letter) / @exponent
    result = ratio(@applied_once(result.numerator, scale), @applied_once(result.denominator, scale))
  }

  result
}

// Substitutes, and clears fractions by multiplying by the value's denominator to the power `scale`.
fn Substitution.applied_once(self, target: Polynomial, scale: Int) -> Polynomial {
  var total = polynomial.whole(0)
  for (exponent, coefficient) in target.collected(@letter) {
    count = exponent / @exponent
    replaced = @value.numerator.power(count).times(@value.denominator.power(scale - count))
    kept = coefficient.times(polynomial.power_of(@letter, exponent % @exponent))
    total = total.plus(kept.times(replaced))
  }

  total
}
