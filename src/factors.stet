// Common factors of polynomials.
import big { Integer }
import ./coprime
import ./polynomial { Letter, Polynomial, Power, Term }

// Returns the greatest common divisor, less any part that isn't worth cancelling. It starts with a
// positive term.
pub fn common_factor(a: Polynomial, b: Polynomial) -> Polynomial {
  common = greatest_factor(a, b)
  if common.has_kept_sum() { worth_cancelling(common, [copy a, copy b]) } else { common }
}

// With s for a kept sum, s^360 - 1 and s^119 - 1 have s - 1 in common. But cancelling that would
// leave hundreds of terms, so then the kept sums are only cancelled as whole factors.
fn worth_cancelling(common: Polynomial, values: [Polynomial]) -> Polynomial {
  if values.sum(value => quotient(value, common).terms.size - value.terms.size) <= 0 {
    return copy common
  }

  term = common_term(common.terms)
  var rest = quotient(common, term)
  for letter in rest.letters().filter(letter => letter >= polynomial.first_kept_sum) {
    rest = full_content(rest, letter)
  }

  term.times(rest)
}

fn greatest_factor(a: Polynomial, b: Polynomial) -> Polynomial {
  if a.is_zero() { return b.upright() }
  if b.is_zero() { return a.upright() }

  (term_of_a, term_of_b) = (common_term(a.terms), common_term(b.terms))
  both = common_term(term_of_a.terms + term_of_b.terms)
  if a.terms.size == 1 or b.terms.size == 1 { return both }

  both.times(common_sum(quotient(a, term_of_a).upright(), quotient(b, term_of_b).upright()))
}

// Returns the largest factor that doesn't mention `letter`, and is worth cancelling.
pub fn content(value: Polynomial, letter: Letter) -> Polynomial {
  common = full_content(value, letter)
  if common.has_kept_sum() { worth_cancelling(common, [copy value]) } else { common }
}

fn full_content(value: Polynomial, letter: Letter) -> Polynomial {
  common_to_all(coefficients(value, letter))
}

// Returns the largest whole number that divides every term of a polynomial that isn't zero.
pub fn common_number(value: Polynomial) -> Polynomial {
  polynomial.constant(common_term(value.terms).terms[0].coefficient)
}

// Divides by something that's known to be a factor.
pub fn quotient(value: Polynomial, factor: Polynomial) -> Polynomial {
  value.divided_by(factor) else panic("a factor divides exactly")
}

// Divides out every factor, other than a number, that a nonzero value shares with `other`.
pub fn without_factors_of(take value: Polynomial, other: Polynomial) -> Polynomial {
  loop {
    common = common_factor(value, other)
    if common.is_constant() { return value }
    value = quotient(value, common)
  }
}

fn coefficients(value: Polynomial, letter: Letter) -> List<Polynomial> {
  value.collected(letter).map(((_, coefficient)) => coefficient)
}

fn common_to_all(take values: List<Polynomial>) -> Polynomial {
  values.sort_by(value => value.terms.size)  // A short one is likely to settle it cheaply.
  var common = polynomial.whole(0)
  for value in values {
    common = greatest_factor(common, value)
    if common.is_one() { break }
  }

  common
}

// Returns the largest single term that divides all of these.
pub fn common_term(terms: [Term]) -> Polynomial {
  require not terms.is_empty()

  var number = terms[0].coefficient.magnitude, powers = terms[0].powers
  for term in terms[1..] {
    number = number.gcd(term.coefficient.magnitude)
    for edit power in powers {
      power.exponent = min(power.exponent, term.degree(power.letter))
    }

    powers.retain(power => power.exponent > 0)
  }

  Polynomial.of([Term { coefficient: number.to_integer(), powers }])
}

// The greatest common divisor of two upright sums, neither of which has a term as a factor.
// Euclid's algorithm swells badly with many letters, so it comes after every cheaper way.
fn common_sum(a: Polynomial, b: Polynomial) -> Polynomial {
  if a == b { return copy a }

  (letters_of_a, letters_of_b) = (a.letters(), b.letters())
  if letters_of_a.first_where(letter => not letters_of_b.has(letter)) is some(letter) {
    return common_to_all(coefficients(a, letter) + [copy b])
  }

  if letters_of_a != letters_of_b { return common_sum(b, a) }
  if letters_of_a.first_where(letter => coprime.cannot_share(a, b, letter)) is some(letter) {
    return common_to_all(coefficients(a, letter) + coefficients(b, letter))
  }

  if a.divided_by(b) is not none { return copy b }
  if b.divided_by(a) is not none { return copy a }

  letter = letters_of_a.min_by(letter => max(a.degree(letter), b.degree(letter)))
    else panic("a sum has a letter")

  if by_evaluating(a, b, letter) is some(common) { return common }

  greatest_factor(full_content(a, letter), full_content(b, letter)).times(euclid(a, b, letter))
}

// The numbers in `by_evaluating` have about as many digits as there could be terms.
const most_possible_terms = 20_000

// Puts a large number in place of `letter`, finds the common factor of what results, and reads the
// powers of the letter back from its digits in that base. If the base is over twice the largest
// coefficient and the outcome divides both, it's their greatest common divisor (Char, Geddes and
// Gonnet, 1989). Returns none if that doesn't work out.
fn by_evaluating(a: Polynomial, b: Polynomial, letter: Letter) -> Polynomial? {
  var possible_terms: i128 = 1
  for each in a.letters() {
    possible_terms *= i128(max(a.degree(each), b.degree(each))) + 1
    if possible_terms > most_possible_terms { return none }
  }

  bits = try (a.terms + b.terms).map(term => term.coefficient.magnitude.bit_length()).max()
  for offset in [1, 27, 115] {
    base = Integer.from_int(1).shl(bits + 10).add_int(offset)
    digits = greatest_factor(evaluated(a, letter, base), evaluated(b, letter, base))
    guess = from_digits(digits, letter, base)
    common = quotient(guess, common_number(guess)).upright()
    if a.divided_by(common) is not none and b.divided_by(common) is not none { return common }
  }

  none
}

fn evaluated(value: Polynomial, letter: Letter, number: Integer) -> Polynomial {
  Polynomial.of(value.terms.map(term => {
    coefficient = term.coefficient.mul(number.pow(term.degree(letter)))
    Term { ..term.without(letter), coefficient }
  }))
}

// Undoes `evaluated`, for coefficients that are less than half of `base` in size.
fn from_digits(value: Polynomial, letter: Letter, base: Integer) -> Polynomial {
  var terms = List<Term>()
  for term in value.terms {
    var rest = term.coefficient, exponent = 0
    while not rest.is_zero() {
      higher = rest.div_rounded(base, :half_even) else panic("the base is positive")
      digit =
        Polynomial.of([Term { coefficient: rest.sub(higher.mul(base)), powers: copy term.powers }])
      terms.extend(digit.times(polynomial.power_of(letter, exponent)).terms)
      rest = higher
      exponent += 1
    }
  }

  Polynomial.of(terms)
}

// Returns the part of the greatest common divisor that's left when its content is taken out.
fn euclid(a: Polynomial, b: Polynomial, letter: Letter) -> Polynomial {
  var larger = a, smaller = b
  while not smaller.is_zero() {
    smaller = quotient(smaller, full_content(smaller, letter))
    larger = scaled_remainder(larger, smaller, letter)
    swap(edit larger, edit smaller)
  }

  larger.upright()
}

// Returns the remainder of a long division in `letter`, multiplied up to avoid fractions.
fn scaled_remainder(dividend: Polynomial, divisor: Polynomial, letter: Letter) -> Polynomial {
  (degree, leading) = (divisor.degree(letter), divisor.leading(letter))
  var remainder = copy dividend
  while not remainder.is_zero() and remainder.degree(letter) >= degree {
    shift = polynomial.power_of(letter, remainder.degree(letter) - degree)
    taken = divisor.times(remainder.leading(letter)).times(shift)
    remainder = remainder.times(leading).minus(taken)
  }

  remainder
}

pub data Factor { base: Polynomial, exponent: Int }

// A number times powers of upright factors, no two of which have anything in common.
pub data Factored { number: Integer, factors: List<Factor> }

// Separates single letters, repeated factors and factors that lack one of the letters. That's
// enough to find every square, though it leaves a^2 - b^2 whole.
pub fn factored(value: Polynomial) -> Factored {
  if value.is_zero() { return Factored { number: Integer.from_int(0), factors: [] } }

  common = common_term(value.terms)
  term = common.terms[0]
  letters = term.powers.map(power => {
    Factor { base: polynomial.power_of(power.letter), exponent: power.exponent }
  })

  Factored {
    number: if value.starts_negative() { term.coefficient.neg() } else { term.coefficient },
    factors: letters + factors_of_sum(quotient(value, common).upright()),
  }
}

fn factors_of_sum(value: Polynomial) -> List<Factor> {
  letters = value.letters()
  first = letters.first() else return []
  for letter in letters {
    part = content(value, letter)
    if not part.is_one() {
      return factors_of_sum(quotient(value, part)) + factors_of_sum(part)
    }
  }

  if not value.has_kept_sum() { return by_exponent(value, first).reversed() }

  // As in `worth_cancelling`, this is left whole if its factors would be longer.
  whole: List<Factor> = [Factor { base: value, exponent: 1 }]
  if not full_content(value, first).is_one() { return whole }

  found = by_exponent(value, first).reversed()
  if found.any(factor => factor.base.terms.size > value.terms.size) { whole } else { found }
}

// Returns the product of the factors that appear once, then of those that appear twice, and so on
// (Yun, 1976). Every factor has to mention `letter`. Only the first round works on the whole value,
// which matters for a power such as (1 + r)^360.
fn by_exponent(value: Polynomial, letter: Letter) -> List<Factor> {
  // `rest` has each factor once. `slope` is like its derivative, but with each factor's part
  // multiplied by how often that factor is still to appear.
  repeated = greatest_factor(value, derivative(value, letter))
  var rest = quotient(value, repeated), slope = quotient(derivative(value, letter), repeated)
  var found = List<Factor>(), exponent = 0
  while not rest.is_one() {
    exponent += 1
    lowered = slope.minus(derivative(rest, letter))
    base = greatest_factor(rest, lowered)
    rest = quotient(rest, base)
    slope = quotient(lowered, base)
    if not base.is_one() { found.push(Factor { base, exponent }) }
  }

  found
}

fn derivative(value: Polynomial, letter: Letter) -> Polynomial {
  Polynomial.of(value.terms.filter(term => term.degree(letter) > 0).map(term => {
    lowered = term.powers.map(power => {
      if power.letter == letter { Power { letter, exponent: power.exponent - 1 } } else { power }
    })

    Term {
      coefficient: term.coefficient.mul_int(term.degree(letter)),
      powers: lowered.filter(power => power.exponent > 0),
    }
  }))
}
