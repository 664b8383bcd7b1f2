// Puts what was found back into an equation from the sheet, as a check on all of the steps.
import ./conditions { Condition }
import ./fraction { Fraction, Substitution }
import ./notation { Alphabet }
import ./polynomial { Polynomial }
import ./problem { Premise }
import ./trail { Trail }

// Panics unless a root's substitutions satisfy the premises. If those tie the known quantities
// together, what's left of them is added to the root's conditions instead.
pub fn check_root(
  premises: [Premise],
  substitutions: [Substitution],
  edit trail: Trail,
  alphabet: Alphabet,
) {
  left_over = trail.conditions.find_where(condition => condition.source is :left_over(_))
  for premise in premises {
    rest = residue(premise.value, substitutions, alphabet)
    if rest.is_zero() { continue }

    at = left_over else {
      if is_zero_apart_from_divisors(rest, trail.conditions, substitutions, alphabet) { continue }
      panic("the answer doesn't satisfy line {premise.equation.line}")
    }

    // Where the known quantities have to obey an equation, what remains is zero only if they do.
    if not trail.conditions.any(condition => makes_zero(condition, rest)) {
      trail.add([Condition(copy trail.conditions[at].source, :equal, Fraction.of(rest))])
    }
  }
}

fn makes_zero(condition: Condition, value: Polynomial) -> Bool {
  condition.relation == :equal
    and value.divided_by(condition.current.without_numbers().numerator) is not none
}

// Returns what's left of an equation, which is zero if the substitutions satisfy it.
pub fn residue(value: Polynomial, substitutions: [Substitution], alphabet: Alphabet) -> Polynomial {
  alphabet.reduced(alphabet.substituted(Fraction.of(value), substitutions)).numerator
}

// More than one round is only needed where a divisor is zero at a repeated root.
const most_rounds = 8

// Returns true if a residue is zero wherever the divisors aren't. If u^2 = 1 and u - 1 was divided
// by, then u + 1 is zero, and that shows once it's multiplied by the divisor.
pub fn is_zero_apart_from_divisors(
  value: Polynomial,
  listed: [Condition],
  substitutions: [Substitution],
  alphabet: Alphabet,
) -> Bool {
  var rest = copy value
  for _round in 0..most_rounds {
    for divisor in listed.filter(condition => condition.is_divisor()) {
      rest = residue(rest.times(divisor.current.numerator), substitutions, alphabet)
      if rest.is_zero() { return true }
    }
  }

  false
}
