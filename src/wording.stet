// Puts steps and conditions into words.
import ./conditions { Condition }
import ./derivation { Objection, Step }
import ./expression { Expression }
import ./fraction { Fraction, Substitution }
import ./notation { Alphabet }
import ./polynomial { Letter, Polynomial }
import ./signs { Relation }

pub fn step(done: Step, alphabet: Alphabet) -> Text {
  match done {
    :taken(equation, given, result) => {
      sides = equation.sides
      is_plain =
        given.is_empty() and sides.left.is_multiplied_out() and sides.right.is_multiplied_out()
      worked = if is_plain { sides.written() } else { balanced(result, alphabet) }
      ending = if worked == sides.written() { "" } else { ", which multiplies out to {worked}" }
      put_in = given.map(each => equality(each, alphabet)).join(" and ")
      how = if given.is_empty() { "" } else { " with {put_in}" }
      "Take line {equation.line}: {sides.written()}{how}{ending}"
    }
    :collected(from, letter, result) =>
      "Collect {alphabet.names[letter]} in ({from}): {gathered(result, letter, alphabet)}"
    :cancelled(from, factor, letter, result) => {
      rest = if letter is some(subject) {
        gathered(result, subject, alphabet)
      } else {
        balanced(result, alphabet)
      }

      "Cancel the common factor {product(factor, alphabet)} in ({from}): {rest}"
    }
    :isolated(from, divisor, substitution) =>
      "Divide ({from}) by {product(divisor, alphabet)}: {equality(substitution, alphabet)}"
    :substituted(into, substitution, result) =>
      "Put {equality(substitution, alphabet)} into ({into}): {balanced(result, alphabet)}"
    :solved_square(from, divisor, letter, roots) => {
      how = if divisor.is_one() { "" } else { ", dividing by {product(divisor, alphabet)}" }
      values = roots.map(value => equality(Substitution { letter, value }, alphabet))
      "Solve the quadratic ({from}){how}: {values.join(" or ")}"
    }
    :tried_root(from, root) => "From ({from}), try {equality(root, alphabet)}"
    :supposed_zero(step, divisor) => "Step {step} divided by {product(divisor, alphabet)}, so now try {balanced(divisor, alphabet)}"
    :remaining(from, result) => "Then ({from}) becomes {balanced(result, alphabet)}"
    :dead_end(reason) => "Rule this out: {objection(reason, alphabet)}"
  }
}

pub fn equality(substitution: Substitution, alphabet: Alphabet) -> Text {
  left = product(polynomial.power_of(substitution.letter, substitution.exponent), alphabet)
  "{left} = {alphabet.formula(substitution.value).written()}"
}

pub fn objection(reason: Objection, alphabet: Alphabet) -> Text {
  match reason {
    :breaks(broken) if broken.source is :real_root(step) =>
      "{alphabet.formula(broken.stated).written()} is negative, so step {step} has no real root"
    :breaks(broken) if broken.relation == :equal => "it needs {statement(broken, alphabet)} ({origin(broken, alphabet)}), which can't be true here"
    :breaks(broken) => "it breaks {statement(broken, alphabet)} ({origin(broken, alphabet)})"
    :breaks_unless_double(broken) =>
      "{objection(:breaks(copy broken), alphabet)}, except where it equals the other root"
    :false_equation(step) => "({step}) can't be true"
    :needs_coincidence(step) => "({step}) is only true for special values of the known quantities"
    :zero_divisor => "it makes a divisor zero"
    :left_open => "no way was found to solve this case, which may still have solutions"
  }
}

// Returns the condition as it first arose. One from the sheet is given as the user wrote it.
pub fn statement(condition: Condition, alphabet: Alphabet) -> Text {
  match condition.source {
    :assumed(comparison) => comparison.written()
    :written_divisor(divisor, _) => "{divisor.written()} != 0"
    :divisor(_) | :real_root(_) | :real_value(_, _) | :left_over(_) =>
      against_zero(condition.stated, condition.relation, alphabet)
  }
}

pub fn origin(condition: Condition, alphabet: Alphabet) -> Text {
  match condition.source {
    :assumed(_) => "assumed"
    :written_divisor(_, some(line)) => "divided by on line {line}"
    :written_divisor(_, none) => "divided by in an assumption"
    :divisor(step) => "divided by in step {step}"
    :real_root(step) => "for a real root in step {step}"
    :real_value(letter, step) => "for some real {alphabet.names[letter]}, in step {step}"
    :left_over(step) => "left over in step {step}"
  }
}

// Writes a comparison with zero, less any number that multiplies the whole of it.
pub fn against_zero(value: Fraction, relation: Relation, alphabet: Alphabet) -> Text {
  match alphabet.formula(value.without_numbers()) {
    :negative(inner) => "{inner.written()} {relation.flipped().symbol} 0"
    plain => "{plain.written()} {relation.symbol} 0"
  }
}

fn product(value: Polynomial, alphabet: Alphabet) -> Text {
  alphabet.formula(Fraction.of(value)).written()
}

// Writes `value = 0` with the negative terms moved to the right.
fn balanced(value: Polynomial, alphabet: Alphabet) -> Text {
  left = Polynomial.of(value.terms.filter(term => not term.coefficient.negative))
  "{alphabet.expanded(left).written()} = {alphabet.expanded(left.minus(value)).written()}"
}

// Writes `value = 0` with the powers of `letter` on the left, and everything else on the right.
fn gathered(value: Polynomial, letter: Letter, alphabet: Alphabet) -> Text {
  var terms = List<Expression>()
  for (exponent, coefficient) in value.collected(letter) {
    if exponent == 0 { continue }

    power = alphabet.expanded(polynomial.power_of(letter, exponent))
    terms.push(multiplied(alphabet.formula(Fraction.of(coefficient)), power))
  }

  right = alphabet.expanded(value.coefficient(letter, 0).negated())
  "{expression.sum_of(terms).written()} = {right.written()}"
}

fn multiplied(take coefficient: Expression, take power: Expression) -> Expression {
  match coefficient {
    :negative(size) => :negative(multiplied(size, power))
    :number(number) if number.written == "1" => power
    else => :product([coefficient, power])
  }
}
