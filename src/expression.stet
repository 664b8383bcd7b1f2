// Formulas as people write them: what a sheet is parsed into, and what an answer is printed from.
import big { Nat }

// A number's exact value is `digits` times ten to the power `scale`.
pub data Number { written: Text, digits: Nat, scale: Int = 0 }

// Sums and products are lists, so that a long formula isn't a deep one. `a - b` is a sum with a
// negative in it, and `a/b` is a product with a reciprocal in it.
pub type Expression =
  | number(Number)
  | letter(Text)
  | sum(List<Expression>)
  | product(List<Expression>)
  | negative(Expression)
  | reciprocal(Expression)
  | power(Expression, Int)  // The exponent isn't negative: `a^-2` is the reciprocal of `a^2`.
  | square_root(Expression)

pub fn whole_number(value: Nat) -> Expression {
  :number(Number { written: value.decimal(), digits: value })
}

// A sum of one term is just that term.
pub fn sum_of(take terms: List<Expression>) -> Expression {
  if terms.is_empty() { return whole_number(Nat.zero()) }
  if terms.size == 1 { terms.remove(0) } else { :sum(terms) }
}

// A product of one factor is just that factor.
pub fn product_of(take factors: List<Expression>) -> Expression {
  if factors.is_empty() { return whole_number(Nat.from_u64(1)) }
  if factors.size == 1 { factors.remove(0) } else { :product(factors) }
}

pub spec fn Expression.mentions(self, sought: Text) -> Bool {
  match self {
    :number(_) => false
    :letter(name) => name == sought
    :sum(parts) | :product(parts) => any part in parts { part.mentions(sought) }
    :negative(inner) | :reciprocal(inner) | :power(inner, _) | :square_root(inner) =>
      inner.mentions(sought)
  }
}

pub spec fn Expression.divides_by(self, divisor: Expression) -> Bool {
  match self {
    :number(_) | :letter(_) => false
    :sum(parts) | :product(parts) => any part in parts { part.divides_by(divisor) }
    :reciprocal(inner) => inner == divisor or inner.divides_by(divisor)
    :negative(inner) | :power(inner, _) | :square_root(inner) => inner.divides_by(divisor)
  }
}

// Returns each letter as often as it's written, from left to right.
pub fn Expression.letters(self) -> List<Text> {
  claim every name: Text { result.has(name) == @mentions(name) }

  match self {
    :number(_) => []
    :letter(name) => [name]
    :sum(parts) | :product(parts) => parts.flat_map(part => part.letters())
    :negative(inner) | :reciprocal(inner) | :power(inner, _) | :square_root(inner) =>
      inner.letters()
  }
}

// Puts formulas in place of some of the letters.
pub fn Expression.given(self, formulas: Map<Text, Expression>) -> Expression {
  match self {
    :number(_) => self
    :letter(name) => formulas.get(name) else self
    :sum(terms) => :sum(terms.flat_map(term => match term.given(formulas) {
      :sum(inner) if term is :letter(_) => inner
      whole => [whole]
    }))
    :product(parts) => :product(parts.map(part => part.given(formulas)))
    :negative(inner) => :negative(inner.given(formulas))
    :reciprocal(inner) => :reciprocal(inner.given(formulas))
    :power(base, exponent) => :power(base.given(formulas), exponent)
    :square_root(inner) => :square_root(inner.given(formulas))
  }
}

// Returns everything that's divided by, at any depth.
pub fn Expression.divisors(self) -> List<Expression> {
  claim every divisor: Expression { result.has(divisor) == @divides_by(divisor) }

  match self {
    :number(_) | :letter(_) => []
    :sum(parts) | :product(parts) => parts.flat_map(part => part.divisors())
    :reciprocal(inner) => inner.divisors() + [inner]
    :negative(inner) | :power(inner, _) | :square_root(inner) => inner.divisors()
  }
}

// Returns true if there are no fractions to clear and no parentheses to expand.
pub fn Expression.is_multiplied_out(self) -> Bool {
  match self {
    :number(number) => number.scale == 0
    :letter(_) => true
    :sum(terms) => terms.all(term => term.is_term())
    :product(parts) => parts.all(part => part.is_term())
    :negative(inner) | :power(inner, _) => inner.is_term()
    :reciprocal(_) | :square_root(_) => false
  }
}

fn Expression.is_term(self) -> Bool { self is not :sum(_) and @is_multiplied_out() }

// Returns the formula in the notation of a sheet, with only the parentheses that it needs.
pub fn Expression.written(self) -> Text {
  match self {
    :number(number) => number.written
    :letter(name) => name
    :sum(terms) => written_sum(terms)
    :product(factors) => written_product(factors)
    :negative(inner) => "-{inner.written_within(:product)}"
    :reciprocal(inner) => "1/{inner.written_within(:power)}"
    :power(base, exponent) => "{base.written_within(:atom)}^{exponent}"
    :square_root(inner) => "sqrt({inner.written()})"
  }
}

// How tightly an expression holds together, from the loosest to the tightest.
type Binding = sum | product | power | atom

fn Expression.binding(self) -> Binding {
  match self {
    :sum(_) | :negative(_) => :sum
    :product(_) | :reciprocal(_) => :product
    :power(_, _) => :power
    :number(_) | :letter(_) | :square_root(_) => :atom
  }
}

fn Expression.written_within(self, needed: Binding) -> Text {
  if Int(@binding()) < Int(needed) { "({@written()})" } else { @written() }
}

fn written_sum(terms: [Expression]) -> Text {
  var text = ""
  for at, term in terms {
    text.add(match term {
      _ if at == 0 => term.written()
      :negative(inner) => " - {inner.written_within(:product)}"
      else => " + {term.written_within(:product)}"
    })
  }

  text
}

fn written_product(factors: [Expression]) -> Text {
  var text = ""
  for at, factor in factors {
    text.add(match factor {
      _ if at == 0 => factor.written_within(:product)
      :reciprocal(inner) => "/{inner.written_within(:power)}"
      else => "*{factor.written_within(:power)}"
    })
  }

  text
}
