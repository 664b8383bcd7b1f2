// Polynomials in any number of letters, with exact whole coefficients of any size.
import big { Integer }

// A letter is its position in a list of names.
pub type Letter = Int

pub data Power { letter: Letter, exponent: Int }

// The powers are in order of their letters, and every exponent is at least 1.
pub data Term { coefficient: Integer, powers: List<Power> = [] }

// Like terms are collected, none is zero, and they're sorted by `comes_before`. So a polynomial
// has only one form, and `==` compares values.
pub type Polynomial { pub readonly terms: List<Term> }

// An exponent has outgrown an Int.
pub data PowerTooLarge {}

pub fn Polynomial.of(take terms: List<Term>) -> Polynomial {
  terms.sort_with((a, b) => comes_before(a.powers, b.powers))
  var collected = List<Term>()
  for term in take terms {
    if edit collected.last() is some(last) and last.powers == term.powers {
      last.coefficient = last.coefficient.add(term.coefficient)
    } else {
      collected.push(term)
    }
  }

  collected.retain(term => not term.coefficient.is_zero())
  Polynomial { terms: collected }
}

pub fn constant(value: Integer) -> Polynomial { Polynomial.of([Term { coefficient: value }]) }

pub fn whole(value: Int) -> Polynomial { constant(Integer.from_int(value)) }

pub fn power_of(letter: Letter, exponent: Int = 1) -> Polynomial {
  require exponent >= 0

  if exponent == 0 { return whole(1) }
  Polynomial.of([Term { coefficient: Integer.from_int(1), powers: [Power { letter, exponent }] }])
}

// The order of a dictionary, with higher powers first. Multiplying by a term doesn't disturb it,
// which long division relies on.
fn comes_before(a: [Power], b: [Power]) -> Bool {
  for at, power in a {
    other = b.get(at) else return true
    if power.letter != other.letter { return power.letter < other.letter }
    if power.exponent != other.exponent { return power.exponent > other.exponent }
  }

  false
}

pub fn Term.degree(self, letter: Letter) -> Int {
  @powers.first_where(power => power.letter == letter)?.exponent else 0
}

pub fn Term.without(self, letter: Letter) -> Term {
  Term { coefficient: @coefficient, powers: @powers.filter(power => power.letter != letter) }
}

fn Term.times(self, other: Term) -> Term {
  var powers = @powers
  for power in other.powers {
    at = powers.partition_point(earlier => earlier.letter < power.letter)
    if edit powers.get(at) is some(same) and same.letter == power.letter {
      same.exponent = same.exponent.checked_add(power.exponent) else fail PowerTooLarge {}
    } else {
      powers.insert(at, power)
    }
  }

  Term { coefficient: @coefficient.mul(other.coefficient), powers }
}

// Returns none unless the division is exact.
fn Term.divided_by(self, divisor: Term) -> Term? {
  if divisor.powers.any(power => @degree(power.letter) < power.exponent) { return none }

  division = try @coefficient.div_rem_truncated(divisor.coefficient)
  if not division.remainder.is_zero() { return none }

  powers = @powers
    .map(power => Power { ..power, exponent: power.exponent - divisor.degree(power.letter) })
    .filter(power => power.exponent > 0)

  Term { coefficient: division.quotient, powers }
}

pub fn Polynomial.is_zero(self) -> Bool { @terms.is_empty() }

pub fn Polynomial.is_constant(self) -> Bool { @terms.all(term => term.powers.is_empty()) }

pub fn Polynomial.is_one(self) -> Bool {
  @terms is [term] and term.powers.is_empty() and term.coefficient.to_int() == 1
}

pub fn Polynomial.starts_negative(self) -> Bool {
  @terms.first() is some(first) and first.coefficient.negative
}

pub fn Polynomial.mentions(self, letter: Letter) -> Bool {
  @terms.any(term => term.degree(letter) > 0)
}

// Returns the letters that appear, in order.
pub fn Polynomial.letters(self) -> List<Letter> {
  var letters = Set<Letter>()
  for term in @terms {
    for power in term.powers { letters.add(power.letter) }
  }

  letters.keys().sorted()
}

pub fn Polynomial.degree(self, letter: Letter) -> Int {
  @terms.map(term => term.degree(letter)).max() else 0
}

// Returns what multiplies `letter` to exactly this power.
pub fn Polynomial.coefficient(self, letter: Letter, exponent: Int) -> Polynomial {
  matching = @terms.filter(term => term.degree(letter) == exponent)
  Polynomial { terms: matching.map(term => term.without(letter)) }
}

// Returns what multiplies the highest power of `letter`.
pub fn Polynomial.leading(self, letter: Letter) -> Polynomial {
  @coefficient(letter, @degree(letter))
}

// Returns each exponent of `letter` that appears, from the highest down, with what multiplies it.
pub fn Polynomial.collected(self, letter: Letter) -> List<(Int, Polynomial)> {
  exponents = Set.of(@terms.map(term => term.degree(letter))).keys().sorted().reversed()
  exponents.map(exponent => (exponent, @coefficient(letter, exponent)))
}

pub fn Polynomial.negated(self) -> Polynomial {
  Polynomial { terms: @terms.map(term => Term { ..term, coefficient: term.coefficient.neg() }) }
}

// Returns the polynomial or its negative, whichever starts with a positive term.
pub fn Polynomial.upright(self) -> Polynomial {
  if @starts_negative() { @negated() } else { self }
}

pub fn Polynomial.plus(take self, other: Polynomial) -> Polynomial {
  Polynomial.of(take @terms + other.terms)
}

pub fn Polynomial.minus(self, other: Polynomial) -> Polynomial { @plus(other.negated()) }

pub fn Polynomial.times(self, other: Polynomial) -> Polynomial {
  var sums = Map<List<Power>, Integer>()
  for left in @terms {
    for right in other.terms {
      product = left.times(right)
      edit sum = sums.get_or_insert(product.powers, Integer.from_int(0))
      sum = sum.add(product.coefficient)
    }
  }

  Polynomial.of(sums.map((powers, coefficient) => Term { coefficient, powers }))
}

pub fn Polynomial.power(self, exponent: Int) -> Polynomial {
  require exponent >= 0

  if exponent == 0 { return whole(1) }
  if exponent == 1 { return copy self }

  half = @power(exponent / 2)
  square = half.times(half)
  if exponent % 2 == 0 { square } else { square.times(self) }
}

// Returns none unless the division is exact.
pub fn Polynomial.divided_by(self, divisor: Polynomial) -> Polynomial? {
  first = try divisor.terms.first()
  var quotient = List<Term>()
  if divisor.terms.size == 1 {
    for term in @terms { quotient.push(try term.divided_by(first)) }
    return Polynomial { terms: quotient }
  }

  // The last terms have to divide too, and testing them saves most long divisions that would fail.
  if @terms.last() is some(last) { _ = try last.divided_by(try divisor.terms.last()) }

  var remainder = copy self
  while remainder.terms.first() is some(highest) {
    next = try highest.divided_by(first)
    taken = divisor.times(Polynomial { terms: [next] }).negated()
    remainder = Polynomial.of(take remainder.terms + taken.terms)
    quotient.push(next)
  }

  Polynomial { terms: quotient }
}
