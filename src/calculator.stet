// Puts values into formulas, exactly. A letter that has no value stays as a letter.
import ./estimate
import ./expression { Expression }
import ./facts { Facts }
import ./fraction { DividesByZero, Fraction }
import ./notation { Alphabet }
import ./number_limit
import ./polynomial { Polynomial }
import ./rounding { Digits }
import ./signs { Relation }

// Its results are in an alphabet of its own, which has the sheet's names, and the square roots and
// kept sums that it has met. A square root of plain numbers is always of a positive.
pub type Calculator { values: Map<Text, Fraction>, alphabet: Alphabet }

type NotReal {}

pub fn Calculator.new(take names: List<Text>, take values: Map<Text, Fraction>) -> Calculator {
  Calculator { values, alphabet: Alphabet { names } }
}

pub fn Calculator.has_value(self, name: Text) -> Bool { @values.has(name) }

// Returns none if the formula divides by zero or isn't real.
pub fn Calculator.value_of(edit self, written: Expression) -> Fraction? {
  @worked_out(written) catch failure {
    match failure {
      DividesByZero(_) | NotReal(_) => return none
      else => fail failure
    }
  }
}

pub fn Calculator.has_letter(self, value: Fraction) -> Bool {
  @alphabet.letters_behind(value.letters()).any(letter => letter < @alphabet.names.size)
}

pub fn Calculator.is_zero(self, value: Fraction) -> Bool {
  not @has_letter(value) and estimate.sign(value, @alphabet) == 0
}

// Returns true if the comparison with zero is false. With a letter left, it has to be seen to be
// false whatever that letter is.
pub fn Calculator.refutes(self, value: Fraction, relation: Relation) -> Bool {
  if @has_letter(value) { return Facts(@alphabet).contradicts(value, relation) }
  not signs.of(estimate.sign(value, @alphabet)).is_within(relation.signs)
}

// Returns the sign of a - b.
pub fn Calculator.compare(self, a: Fraction, b: Fraction) -> Int {
  require not @has_letter(a), not @has_letter(b)

  difference = @alphabet.with_squares_replaced(a.minus(b)) catch DividesByZero {} {
    panic("both have values")
  }

  estimate.sign(difference, @alphabet)
}

pub fn Calculator.figure(self, value: Fraction, digits: Digits) -> Text {
  require not @has_letter(value)

  estimate.figure(value, @alphabet, digits)
}

fn Calculator.worked_out(edit self, written: Expression) -> Fraction {
  match written {
    :letter(name) if @values.has(name) => copy @values[name]
    :number(_) | :letter(_) => @alphabet.value_of(written)
    :sum(terms) => {
      var total = Fraction.of(polynomial.whole(0))
      for term in terms { total = number_limit.checked(total.plus(@worked_out(term))) }
      @tidied(total)
    }
    :product(parts) => {
      var total = Fraction.of(polynomial.whole(1))
      for part in parts {
        factor = @worked_out(part)
        if parts.size >= notation.fewest_factor_sums and @has_letter(factor) {
          @alphabet.keep_unspelled_factor(factor)
        }

        total = total.times(factor)
        total = @tidied(@alphabet.as_long_product(total) else total)
      }

      total
    }
    :negative(inner) => @worked_out(inner).negated()
    :reciprocal(inner) => {
      divisor = @worked_out(inner)
      if @is_zero(divisor) { fail DividesByZero {} }
      Fraction.of(polynomial.whole(1)).over(divisor)
    }
    :power(inner, exponent) => {
      base = @worked_out(inner)
      kept = if @has_letter(base) { @alphabet.kept_for(base, exponent) } else { base }
      @tidied(number_limit.power(kept, exponent))
    }
    :square_root(inner) => {
      radicand = @worked_out(inner)
      @square_root(radicand)
    }
  }
}

fn Calculator.square_root(edit self, radicand: Fraction) -> Fraction {
  if not @has_letter(radicand) {
    sign = estimate.sign(radicand, @alphabet)
    if sign < 0 { fail NotReal {} }
    if sign == 0 { return Fraction.of(polynomial.whole(0)) }
  }

  Fraction.of(polynomial.power_of(@alphabet.square_root(radicand)))
}

// Looking for square roots that cancel can be slow. It's only needed to see a letter drop out.
fn Calculator.tidied(self, value: Fraction) -> Fraction {
  if @has_letter(value) { return number_limit.checked(@alphabet.reduced(value)) }
  number_limit.checked(@alphabet.with_squares_replaced(value))
}
