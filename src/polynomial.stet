// Polynomials in any number of letters, with exact whole coefficients of any size.
import big { Integer }

part polynomial_lemmas

// A letter is its position in a list of names.
pub type Letter = Int

// Letters from here up stand for sums that are kept whole.
pub const first_kept_sum = 1 << 30

pub type Exponent = Int where it >= 0

pub data Power { letter: Letter, exponent: Exponent }

// The powers are in order of their letters, and every exponent is at least 1.
pub data Term { coefficient: Integer, powers: List<Power> = [] }

// Like terms are collected, none is zero, and they're sorted by `comes_before`. So a polynomial
// has only one form, and `==` compares values.
pub type Polynomial { pub readonly terms: List<Term> }
  claim every term in @terms { term.coefficient.value() != 0 }

// An exponent has outgrown an Int.
pub data PowerTooLarge {}

// A whole number of any size for each letter. Polynomials that agree at every such point agree for
// all real numbers too.
pub spec data Values { list: List<Int> }

pub spec fn Values.of(self, letter: Letter) -> Int { @list.get(letter) else 0 }

pub spec fn product_at(powers: [Power], point: Values) -> Int {
  last = powers.last() else return 1
  product_at(powers[..powers.size - 1], point) * point.of(last.letter).power(last.exponent)
}

pub spec fn Term.at(self, point: Values) -> Int {
  @coefficient.value() * product_at(@powers, point)
}

pub spec fn sum_at(terms: [Term], point: Values) -> Int { terms.sum(term => term.at(point)) }

pub spec fn Polynomial.at(self, point: Values) -> Int { sum_at(@terms, point) }

pub fn Polynomial.of(take terms: List<Term>) -> Polynomial {
  claim every point: Values { result.at(point) == sum_at(old terms, point) }

  terms.sort_with((a, b) => comes_before(a.powers, b.powers))
  var collected = List<Term>()
  spec sorted = terms
  for at, term in take terms {
    invariant every point: Values { sum_at(collected, point) == sum_at(sorted[..at], point) }

    if edit collected.last() is some(last) and last.powers == term.powers {
      last.coefficient = last.coefficient.add(term.coefficient)
    } else {
      collected.push(term)
    }
  }

  collected.retain(term => not term.coefficient.is_zero())
  Polynomial { terms: collected }
}

pub fn constant(value: Integer) -> Polynomial {
  claim every point: Values { result.at(point) == value.value() }

  Polynomial.of([Term { coefficient: value }])
}

pub fn whole(value: Int) -> Polynomial {
  claim every point: Values { result.at(point) == value }

  constant(Integer.from_int(value))
}

pub fn power_of(letter: Letter, exponent: Int = 1) -> Polynomial {
  require exponent >= 0
  claim every point: Values { result.at(point) == point.of(letter).power(exponent) }

  if exponent == 0 { return whole(1) }
  Polynomial.of([Term { coefficient: Integer.from_int(1), powers: [Power { letter, exponent }] }])
}

// The order of a dictionary, with higher powers first. Multiplying by a term doesn't disturb it,
// which long division relies on.
fn comes_before(a: [Power], b: [Power]) -> Bool {
  for at, power in a {
    other = b.get(at) else return true
    if power.letter != other.letter { return power.letter < other.letter }
    if power.exponent != other.exponent { return power.exponent > other.exponent }
  }

  false
}

pub fn Term.degree(self, letter: Letter) -> Int {
  @powers.first_where(power => power.letter == letter)?.exponent else 0
}

pub fn Term.without(self, letter: Letter) -> Term {
  Term { coefficient: @coefficient, powers: @powers.filter(power => power.letter != letter) }
}

fn Term.times(self, other: Term) -> Term {
  claim every point: Values {
    if succeeds { result.at(point) == @at(point) * other.at(point) }
  }

  var powers = @powers
  for done, power in other.powers {
    invariant every point: Values {
      product_at(powers, point)
        == product_at(@powers, point) * product_at(other.powers[..done], point)
    }

    spec before = powers
    at = powers.partition_point(earlier => earlier.letter < power.letter)
    if edit powers.get(at) is some(same) and same.letter == power.letter {
      same.exponent = same.exponent.checked_add(power.exponent) else fail PowerTooLarge {}
    } else {
      powers.insert(at, power)
    }

    prove every point: Values {
      product_at(powers, point)
        == product_at(before, point) * point.of(power.letter).power(power.exponent)
    } by {
      one_more_power(before, powers, at, power, point)
    }
  }

  Term { coefficient: @coefficient.mul(other.coefficient), powers }
}

// Returns none unless the division is exact.
fn Term.divided_by(self, divisor: Term) -> Term? {
  if divisor.powers.any(power => @degree(power.letter) < power.exponent) { return none }

  division = try @coefficient.div_rem_truncated(divisor.coefficient)
  if not division.remainder.is_zero() { return none }

  powers = @powers
    .map(power => Power { ..power, exponent: power.exponent - divisor.degree(power.letter) })
    .filter(power => power.exponent > 0)

  Term { coefficient: division.quotient, powers }
}

pub fn Polynomial.is_zero(self) -> Bool { @terms.is_empty() }

pub fn Polynomial.is_constant(self) -> Bool { @terms.all(term => term.powers.is_empty()) }

pub fn Polynomial.is_one(self) -> Bool {
  @terms is [term] and term.powers.is_empty() and term.coefficient.to_int() == 1
}

pub fn Polynomial.starts_negative(self) -> Bool {
  @terms.first() is some(first) and first.coefficient.negative
}

pub fn Polynomial.mentions(self, letter: Letter) -> Bool {
  @terms.any(term => term.degree(letter) > 0)
}

pub fn Polynomial.has_kept_sum(self) -> Bool {
  @terms.any(term => term.powers.last() is some(last) and last.letter >= first_kept_sum)
}

// Returns the letters that appear, in order.
pub fn Polynomial.letters(self) -> List<Letter> {
  var letters = Set<Letter>()
  for term in @terms {
    for power in term.powers { letters.add(power.letter) }
  }

  letters.keys().sorted()
}

pub fn Polynomial.degree(self, letter: Letter) -> Int {
  @terms.map(term => term.degree(letter)).max() else 0
}

// Returns what multiplies `letter` to exactly this power.
pub fn Polynomial.coefficient(self, letter: Letter, exponent: Int) -> Polynomial {
  matching = @terms.filter(term => term.degree(letter) == exponent)
  Polynomial { terms: matching.map(term => term.without(letter)) }
}

// Returns what multiplies the highest power of `letter`.
pub fn Polynomial.leading(self, letter: Letter) -> Polynomial {
  @coefficient(letter, @degree(letter))
}

// Returns each exponent of `letter` that appears, from the highest down, with what multiplies it.
pub fn Polynomial.collected(self, letter: Letter) -> List<(Int, Polynomial)> {
  exponents = Set.of(@terms.map(term => term.degree(letter))).keys().sorted().reversed()
  exponents.map(exponent => (exponent, @coefficient(letter, exponent)))
}

// Returns each product of the other letters that appears, with the polynomial in these `letters`
// that multiplies it.
pub fn Polynomial.parts_in(self, letters: Set<Letter>) -> Map<Polynomial, Polynomial> {
  var parts = Map<List<Power>, List<Term>>()
  for term in @terms {
    inside = Term { ..term, powers: term.powers.filter(power => letters.has(power.letter)) }
    parts.get_or_insert(term.powers.filter(power => not letters.has(power.letter)), []).push(inside)
  }

  Map.of_pairs(parts.map((powers, terms) => {
    (Polynomial.of([Term { coefficient: Integer.from_int(1), powers }]), Polynomial.of(terms))
  }))
}

pub fn Polynomial.negated(self) -> Polynomial {
  claim every point: Values { result.at(point) == -@at(point) }

  Polynomial { terms: @terms.map(term => Term { ..term, coefficient: term.coefficient.neg() }) }
}

// Returns the polynomial or its negative, whichever starts with a positive term.
pub fn Polynomial.upright(self) -> Polynomial {
  if @starts_negative() { @negated() } else { self }
}

pub fn Polynomial.plus(take self, other: Polynomial) -> Polynomial {
  claim every point: Values { result.at(point) == (old self).at(point) + other.at(point) }

  Polynomial.of(take @terms + other.terms)
}

pub fn Polynomial.minus(self, other: Polynomial) -> Polynomial {
  claim every point: Values { result.at(point) == @at(point) - other.at(point) }

  @plus(other.negated())
}

pub fn Polynomial.times(self, other: Polynomial) -> Polynomial {
  claim every point: Values {
    if succeeds { result.at(point) == @at(point) * other.at(point) }
  }

  var sums = Map<List<Power>, Integer>()
  for row, left in @terms {
    invariant every point: Values {
      total_at(sums, point) == sum_at(@terms[..row], point) * other.at(point)
    }

    for column, right in other.terms {
      invariant every point: Values {
        total_at(sums, point)
          == sum_at(@terms[..row], point) * other.at(point)
            + left.at(point) * sum_at(other.terms[..column], point)
      }

      product = left.times(right)
      spec before = sums
      edit sum = sums.get_or_insert(product.powers, Integer.from_int(0))
      sum = sum.add(product.coefficient)
      prove every point: Values {
        total_at(sums, point) == total_at(before, point) + product.at(point)
      } by {
        one_more_term(
          before.entry_list(),
          sums.entry_list(),
          before.position(product.powers) else before.size,
          product,
          point,
        )
      }

      prove every point: Values {
        sum_at(other.terms[..column + 1], point)
          == sum_at(other.terms[..column], point) + right.at(point)
      }
    }
  }

  Polynomial.of(sums.map((powers, coefficient) => Term { coefficient, powers }))
}

pub fn Polynomial.power(self, exponent: Int) -> Polynomial {
  require exponent >= 0

  claim every point: Values {
    if succeeds { result.at(point) == @at(point).power(exponent) }
  }

  if exponent == 0 { return whole(1) }
  if exponent == 1 { return copy self }

  half = @power(exponent / 2)
  square = half.times(half)
  prove every point: Values {
    square.at(point) == @at(point).power(exponent / 2 + exponent / 2)
  } by {
    power_of_sum(@at(point), exponent / 2, exponent / 2)
  }

  if exponent % 2 == 0 { square } else { square.times(self) }
}

// Returns none unless the division is exact.
pub fn Polynomial.divided_by(self, divisor: Polynomial) -> Polynomial? {
  first = try divisor.terms.first()
  var quotient = List<Term>()
  if divisor.terms.size == 1 {
    for term in @terms { quotient.push(try term.divided_by(first)) }
    return Polynomial { terms: quotient }
  }

  // The last terms have to divide too, and testing them saves most long divisions that would fail.
  if @terms.last() is some(last) { _ = try last.divided_by(try divisor.terms.last()) }

  var remainder = copy self
  while remainder.terms.first() is some(highest) {
    next = try highest.divided_by(first)
    taken = divisor.times(Polynomial { terms: [next] }).negated()
    remainder = Polynomial.of(take remainder.terms + taken.terms)
    quotient.push(next)
  }

  Polynomial { terms: quotient }
}
