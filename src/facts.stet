// Works out the signs that a formula can have, given some assumptions. The answer may include
// signs that can't really occur, but never leaves out one that can. So a doubtful root is kept.
import ./factors { Factor }
import ./fraction { DividesByZero, Fraction }
import ./notation { Alphabet }
import ./polynomial { Letter, Polynomial, Term, Values }
import ./signs { Relation, Signs }

// How many facts may be chained, as a > b and b > c are to show that a > c.
const longest_chain = 2

// Squaring away each square root doubles the size of a sum, so one with many is left in doubt.
const most_roots_squared = 2

// Looking inside each kept sum doubles the work, so a value with many is left in doubt too.
const most_sums_opened = 2

type Fact { value: Polynomial, signs: Signs }

pub type Facts {
  alphabet: Alphabet,
  of_letters: Map<Letter, Signs> = Map(),
  of_others: List<Fact> = [],
}

pub fn Facts.new(take alphabet: Alphabet) -> Facts {
  var facts = Facts { alphabet }
  facts.learn_of_sums(facts.alphabet.sums.keys())
  facts
}

// Says that all that's been learned is true of these values, and that no square root is negative.
spec fn Facts.hold_at(self, point: Values) -> Bool {
  (every fact in @of_others { fact.signs.allows(fact.value.at(point)) })
    and (every letter, known in @of_letters { known.allows(point.of(letter)) })
    and every letter: Int {
      if 0 <= letter - @alphabet.names.size < @alphabet.radicands.size { point.of(letter) >= 0 }
    }
}

// Learns that `value` exists, and compares with zero in this way.
pub fn Facts.add(edit self, value: Fraction, relation: Relation) {
  @learn(value, relation.signs)

  // There may be scores of factors, so only those that this says something about are looked at.
  about = @alphabet.letters_behind(value.letters())
  @learn_of_sums(@alphabet.sums.keys().filter(sum => {
    not @alphabet.factor_sums.has(sum) or about.has_any(@alphabet.letters_behind([sum]))
  }))
}

fn Facts.learn(edit self, value: Fraction, allowed: Signs) {
  (top, bottom) = (factors.factored(value.numerator), factors.factored(value.denominator))
  nonzero = if allowed.zero { bottom.factors } else { bottom.factors + top.factors }
  for factor in nonzero { @record(factor.base, Relation.unequal.signs) }
  if not (allowed.negative and allowed.positive) and not value.is_zero() {
    parts = @separate(top.factors + bottom.factors)
    @record(parts.rest, allowed.times(parts.of_sure).times(signs.of(top.number.sign())))
  }

  // What's true of a kept sum's letter is true of the sum.
  for sum in @alphabet.sums_in(value) { @learn(copy @alphabet.sums[sum], @of_letter(sum)) }
  if @alphabet.opened(value) is some(same) { @learn(same, allowed) }
}

// Gives each kept sum's letter the signs that the sum can have.
fn Facts.learn_of_sums(edit self, sums: [Letter]) {
  for sum in sums {
    found = @signs_of(@alphabet.sums[sum])
    if found != signs.anything { @record(polynomial.power_of(sum), found) }
  }
}

pub fn Facts.implies(self, value: Fraction, relation: Relation) -> Bool {
  @signs_of(value).is_within(relation.signs)
}

pub fn Facts.contradicts(self, value: Fraction, relation: Relation) -> Bool {
  @signs_of(value).narrowed(relation.signs).is_impossible()
}

// Returns the signs that `value` can have wherever it exists.
pub fn Facts.signs_of(self, value: Fraction) -> Signs {
  (top, bottom) = (factors.factored(value.numerator), factors.factored(value.denominator))
  parts = @separate(top.factors + bottom.factors)
  of_rest = parts.of_rest.narrowed(@by_comparing(parts.rest, longest_chain))
  of_rest.times(parts.of_sure).times(signs.of(top.number.sign()))
}

fn Facts.record(edit self, value: Polynomial, allowed: Signs) {
  claim every point: Values {
    if succeeds and (old self).hold_at(point) and allowed.allows(value.at(point)) {
      @hold_at(point)
    }
  }

  if value.is_constant() { return }

  fact = Fact { value, signs: allowed }
  if @of_others.has(fact) { return }

  @of_others.push(fact)
  for letter in value.letters() {
    @of_letters[letter] = @by_comparing(polynomial.power_of(letter), 1)
  }
}

// A product, split into the factors that have one sure sign and the rest.
type Parts { of_sure: Signs, rest: Polynomial, of_rest: Signs }

fn Facts.separate(self, product: [Factor]) -> Parts {
  var parts = Parts { of_sure: signs.of(1), rest: polynomial.whole(1), of_rest: signs.of(1) }
  for factor in product {
    of_base = @by_comparing(factor.base, longest_chain)
      .narrowed(@by_squaring(factor.base))
      .narrowed(@by_opening(factor.base))
    of_factor = of_base.power(factor.exponent)
    if of_factor == signs.of(1) or of_factor == signs.of(-1) {
      parts.of_sure = parts.of_sure.times(of_factor)
    } else {
      parts.rest = parts.rest.times(factor.base.power(2 - factor.exponent % 2))
      parts.of_rest = parts.of_rest.times(of_factor)
    }
  }

  parts
}

// Adds up the signs of the terms. If that leaves a doubt, it tries the value as a multiple of each
// fact plus a remainder.
fn Facts.by_comparing(self, value: Polynomial, chain: Int) -> Signs {
  claim every point: Values {
    if succeeds and @hold_at(point) { result.allows(value.at(point)) }
  }

  var found = signs.of(0)
  for at, term in value.terms {
    invariant every point: Values {
      if @hold_at(point) { found.allows(polynomial.sum_at(value.terms[..at], point)) }
    }

    found = found.plus(@of_term(term))
  }

  if chain == 0 { return found }

  for fact in @of_others {
    if found == signs.of(1) or found == signs.of(-1) or found == signs.of(0) { break }

    (of_multiple, remainder) = fact.taken_from(value) else continue
    if remainder.is_zero() or not (of_multiple.negative and of_multiple.positive) {
      found = found.narrowed(of_multiple.plus(@by_comparing(remainder, chain - 1)))
    }
  }

  found
}

// Splits a positive multiple of `value` into a multiple of this fact and a remainder, so that a
// term which they share drops out. Returns the signs of the first, and the remainder.
fn Fact.taken_from(self, value: Polynomial) -> (Signs, Polynomial)? {
  claim every point: Values {
    every rest: Signs {
      if succeeds
          and result is some((of_multiple, remainder))
          and @signs.allows(@value.at(point))
          and rest.allows(remainder.at(point)) {
        of_multiple.plus(rest).allows(value.at(point))
      }
    }
  }

  for mine in @value.terms {
    if mine.powers.is_empty() { continue }

    theirs = value.terms.first_where(term => term.powers == mine.powers) else continue
    multiple = theirs.coefficient.mul_int(mine.coefficient.sign())
    scaled = value.times(polynomial.constant(mine.coefficient.abs()))
    remainder = scaled.minus(@value.times(polynomial.constant(multiple)))
    return (@signs.times(signs.of(multiple.sign())), remainder)
  }

  none
}

// Finds the signs of x + y*sqrt(z) by comparing x^2 with y^2*z.
fn Facts.by_squaring(self, value: Polynomial) -> Signs {
  root = @alphabet.last_root(value) else return signs.anything
  radicand = @alphabet.radicand(root) else return signs.anything
  roots = value.letters().count(letter => @alphabet.radicand(letter) is not none)
  if value.degree(root) > 1 or roots > most_roots_squared { return signs.anything }

  (x, y) = (Fraction.of(value.coefficient(root, 0)), Fraction.of(value.coefficient(root, 1)))
  of_radicand = @signs_of(radicand)
  of_root = @of_letter(root).narrowed(Signs { ..of_radicand, negative: false })
  squares = @alphabet.reduced(x.power(2).minus(y.power(2).times(radicand))) catch DividesByZero {} {
    return signs.anything
  }  // Only if some radicand doesn't exist.

  @signs_of(x).plus_by_size(@signs_of(y).times(of_root), @signs_of(squares))
}

// Finds signs by looking inside a kept sum s. If it's too long to multiply out, a*s^9 + b*s^5 is
// taken as a*(s^9 - s^5) + (a + b)*s^5, and for a positive s, the difference has the sign of s - 1.
fn Facts.by_opening(self, value: Polynomial) -> Signs {
  sums = @alphabet.sums_in(Fraction.of(value))
  if sums.is_empty() or value.terms.size == 1 { return signs.anything }
  if @alphabet.opened(Fraction.of(value)) is some(same) { return @signs_of(same) }

  sum = sums[sums.size - 1]
  if sums.size > most_sums_opened or @of_letter(sum) != signs.of(1) { return signs.anything }

  of_differences = @signs_of(@alphabet.sums[sum].minus(Fraction.of(polynomial.whole(1))))
  var found = signs.of(0), total = Fraction.of(polynomial.whole(0))
  for (_, coefficient) in value.collected(sum) {
    found = found.plus(@signs_of(total).times(of_differences))
    total = total.plus(Fraction.of(coefficient))
  }

  found.plus(@signs_of(total))
}

fn Facts.of_term(self, term: Term) -> Signs {
  claim every point: Values {
    if @hold_at(point) { result.allows(term.at(point)) }
  }

  var found = signs.of(term.coefficient.sign())
  for at, power in term.powers {
    invariant every point: Values {
      if @hold_at(point) { found.allows(start_of(term, at, point)) }
    }

    of_base = @of_letter(power.letter)
    spec before = found
    found = found.times(of_base.power(power.exponent))
    prove every point: Values {
      if @hold_at(point) { found.allows(start_of(term, at + 1, point)) }
    } by {
      prove term.powers[..at + 1][..at] == term.powers[..at]
      prove start_of(term, at + 1, point)
        == start_of(term, at, point) * point.of(power.letter).power(power.exponent)
      signs.times_a_power(
        before,
        of_base,
        start_of(term, at, point),
        point.of(power.letter),
        power.exponent,
      )
    }
  }

  found
}

// The value of a term's coefficient and its first few powers.
spec fn start_of(term: Term, count: Int, point: Values) -> Int {
  term.coefficient.value()
    * polynomial.product_at(term.powers[..count.clamp(0, term.powers.size)], point)
}

fn Facts.of_letter(self, letter: Letter) -> Signs {
  claim every point: Values {
    if @hold_at(point) { result.allows(point.of(letter)) }
  }

  if @of_letters.get(letter) is some(known) { return known }
  if @alphabet.radicand(letter) is none { signs.anything } else { Relation.at_least.signs }
}
