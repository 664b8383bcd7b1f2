// Converts between expressions, which people read, and fractions, which are calculated with.
import big { Integer }
import ./coprime
import ./expression { Expression, Number }
import ./factors { Factor }
import ./fraction { DividesByZero, Fraction, Substitution }
import ./high_powers
import ./number_limit { NumberTooLarge }
import ./polynomial { Letter, Polynomial, Term }

part kept_sums, long_products, sum_letters, surds

// What each letter stands for. The sheet's names come first, and the letters after those stand for
// the square roots of `radicands`. A radicand has only known letters and earlier roots in it. Kept
// sums come last. `spellings` has each way that they're written, and the first is what's printed.
// `aliases` puts in known quantities those that are written with a letter which another line gives.
pub data Alphabet {
  names: List<Text>,
  radicands: List<Fraction> = [],
  sums: Map<Letter, Fraction> = Map(),
  spellings: List<(Expression, Letter)> = [],
  aliases: Map<Expression, Expression> = Map(),
  factor_sums: Set<Letter> = Set(),  // the kept sums that may be brought into a long product
}

pub fn Alphabet.letter(self, name: Str) -> Letter {
  @names.find_where(each => each == name) else panic("every name was checked against the sheet")
}

// Returns what's under the square root that this letter stands for, or none if it's a name.
pub fn Alphabet.radicand(self, letter: Letter) -> read Fraction? {
  @radicands.get(letter - @names.size)
}

// Returns the value's latest square root, which is under none of its others.
pub fn Alphabet.last_root(self, value: Polynomial) -> Letter? {
  value.letters().last_where(letter => @radicand(letter) is not none)
}

pub fn Alphabet.has_square_root(self, value: Polynomial) -> Bool { @last_root(value) is not none }

// Returns these letters, and all that are in what they stand for, at any depth.
pub fn Alphabet.letters_behind(self, letters: [Letter]) -> Set<Letter> {
  var all = Set<Letter>(), waiting = copy letters
  while waiting.pop() is some(letter) {
    if all.has(letter) { continue }

    all.add(letter)
    if @radicand(letter) is some(radicand) { waiting.append(radicand.letters()) }
    if @sums.get(letter) is some(sum) { waiting.append(sum.letters()) }
  }

  all
}

// Returns the letter for the square root of `radicand`, and adds one if there's none yet.
pub fn Alphabet.square_root(edit self, radicand: Fraction) -> Letter {
  same = @radicands.find_where(each => {
    each == radicand or (not @sums.is_empty() and @are_equal(each, radicand))
  })

  if same is some(at) { return @names.size + at }

  @radicands.push(radicand)
  @names.size + @radicands.size - 1
}

// Returns the same value, using what its letters stand for. Every new value has to come through
// here before it's tested for zero.
pub fn Alphabet.reduced(self, value: Fraction) -> Fraction {
  @with_sums_tidied(@without_zero_surds(@with_squares_replaced(value)))
}

pub fn Alphabet.are_equal(self, a: Fraction, b: Fraction) -> Bool {
  @reduced(a.minus(b)).is_zero() catch DividesByZero {} { false }  // Then one of them has no value.
}

// Replaces the square of each square root by its radicand.
pub fn Alphabet.with_squares_replaced(self, value: Fraction) -> Fraction {
  var result = value
  for at, radicand in reverse @radicands {
    square = Substitution { letter: @names.size + at, exponent: 2, value: radicand }
    result = square.applied_to(result)
  }

  result
}

// Multiplies a value by what it would be with every other choice of signs for its square roots.
// That leaves no roots, and is zero wherever one of the choices is.
pub fn Alphabet.times_conjugates(self, value: Polynomial) -> Polynomial {
  var product = copy value
  for root in reverse @names.size..@names.size + @radicands.size {
    if not product.mentions(root) { continue }

    squares = @reduced(@difference_of_squares(product, root)) catch DividesByZero {} {
      return polynomial.whole(0)  // Some choice of signs makes a radicand's own divisor zero.
    }

    product = squares.numerator
  }

  product
}

// `power` is the power that it stands to, which decides whether a sum is kept whole.
pub fn Alphabet.value_of(self, written: Expression, power: Int = 1) -> Fraction {
  if high_powers.is_high(power) and @aliases.get(written) is some(same) {
    return @value_of(same, power)
  }

  if high_powers.is_high(power) and @kept_letter(written) is some(letter) {
    return Fraction.of(polynomial.power_of(letter))
  }

  value = match written {
    :number(number) => value_of_number(number)
    :letter(name) => Fraction.of(polynomial.power_of(@letter(name)))
    :sum(terms) => {
      var total = Fraction.of(polynomial.whole(0))
      for term in terms {
        total = total.plus(@value_of(term))

        // This keeps a common denominator from having one sum both kept and multiplied out.
        if total.denominator.has_kept_sum() { total = @with_sums_matched(total) }
      }

      total
    }
    :product(parts) => {
      var total = Fraction.of(polynomial.whole(1))
      for part in parts {
        total = number_limit.checked(total.times(@value_of(part, power)))
        total = @as_long_product(total) else total
      }

      total
    }
    :negative(inner) => @value_of(inner, power).negated()
    :reciprocal(inner) => Fraction.of(polynomial.whole(1)).over(@value_of(inner, power))
    :power(base, exponent) =>
      number_limit.power(@value_of(base, high_powers.power_within(power, exponent)), exponent)
    :square_root(_) => panic("a sheet has no square roots")
  }

  // Tidying would multiply out a kept sum that's still to be raised to its power.
  is_complete = power == 1 or written is :sum(_)
  number_limit.checked(if is_complete { @with_sums_tidied(value) } else { value })
}

fn value_of_number(number: Number) -> Fraction {
  digits = Fraction.of(polynomial.constant(number.digits.to_integer()))
  if digits.is_zero() { return digits }

  // The digits are within the limit, so they can't make up for more than that of a negative scale.
  if number.scale.abs() > 2 * number_limit.most_digits { fail NumberTooLarge {} }

  scale = Fraction.of(polynomial.whole(10).power(number.scale.abs()))
  if number.scale < 0 { digits.over(scale) } else { digits.times(scale) }
}

// Returns the fraction as a product of factors over another.
pub fn Alphabet.formula(self, value: Fraction) -> Expression {
  var top = factors.factored(value.numerator), bottom = factors.factored(value.denominator)
  is_negative = top.number.negative
    and not flip_a_difference(edit top.factors)
    and not flip_a_difference(edit bottom.factors)

  var parts = @written_factors(top.number, top.factors)
  if not value.denominator.is_one() {
    if parts.is_empty() { parts.push(expression.product_of([])) }
    parts.push(:reciprocal(expression.product_of(@written_factors(bottom.number, bottom.factors))))
  }

  product = expression.product_of(parts)
  if is_negative { :negative(product) } else { product }
}

// Turns one a - b into b - a, to absorb a minus sign. Returns false if there's none to turn.
fn flip_a_difference(edit found: List<Factor>) -> Bool {
  at = found.find_where(factor => {
    factor.exponent % 2 == 1 and factor.base.terms.any(term => term.coefficient.negative)
  }) else return false

  found[at].base = found[at].base.negated()
  true
}

fn Alphabet.written_factors(self, number: Integer, found: [Factor]) -> List<Expression> {
  written_size(number) + found.map(factor => raised(@expanded(factor.base), factor.exponent))
}

// Returns the polynomial as a sum of terms, which starts with a positive one if it has any.
pub fn Alphabet.expanded(self, value: Polynomial) -> Expression {
  var terms = value.terms
  if terms.find_where(term => not term.coefficient.negative) is some(at) {
    terms.insert(0, terms.remove(at))
  }

  expression.sum_of(terms.map(term => @written_term(term)))
}

fn Alphabet.written_term(self, term: Term) -> Expression {
  powers = term.powers.map(power => raised(@written_letter(power.letter), power.exponent))
  product = expression.product_of(written_size(term.coefficient) + powers)
  if term.coefficient.negative { :negative(product) } else { product }
}

fn Alphabet.written_letter(self, letter: Letter) -> Expression {
  if @spellings.first_where(spelling => spelling.1 == letter) is some((sum, _)) { return sum }

  radicand = @radicand(letter) else return :letter(@names[letter])
  :square_root(@formula(radicand))
}

// Returns a coefficient without its sign, as a list of factors. That's empty for 1.
fn written_size(number: Integer) -> List<Expression> {
  if number.magnitude.to_u64() == 1 { [] } else { [expression.whole_number(number.magnitude)] }
}

fn raised(take base: Expression, exponent: Int) -> Expression {
  if exponent == 1 { base } else { :power(base, exponent) }
}
