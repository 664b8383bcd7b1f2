// What a rearrangement depends on. Conditions are only ever added, and never taken away.
import ./expression { Expression }
import ./facts { Facts }
import ./fraction { DividesByZero, Fraction, Substitution }
import ./notation { Alphabet }
import ./polynomial { Letter }
import ./sheet { Comparison }
import ./signs { Relation }

// Steps are counted from 1, as they're printed.
pub type StepNumber = Int

pub type Source =
  | assumed(Comparison)
  | written_divisor(Expression, line: Int?)  // A divisor in an assumption has no line.
  | divisor(StepNumber)
  | real_root(StepNumber)
  | real_value(Letter, StepNumber)  // An equation that may have no real root, and can't be solved.
  | left_over(StepNumber)           // An equation that came down to known quantities alone.

// Says how a value compares with zero. `stated` is the value as it first arose, and `current` is
// what the substitutions since then have made of it.
pub data Condition { source: Source, relation: Relation, stated: Fraction, current: Fraction }

pub data Broken { condition: Condition }

pub fn Condition.new(take source: Source, relation: Relation, value: Fraction) -> Condition {
  Condition { source, relation, stated: value, current: value }
}

pub fn Condition.is_divisor(self) -> Bool { @source is :written_divisor(_, _) | :divisor(_) }

pub fn Condition.is_unchanged(self) -> Bool { @current == @stated }

// Returns the letters that the condition is printed with. That goes by how it's written, since a
// divisor such as x/(x*b) shows a letter that its value doesn't have.
pub fn Condition.letters(self, alphabet: Alphabet) -> List<Letter> {
  names: List<Text> = match @source {
    :assumed(comparison) => comparison.letters()
    :written_divisor(divisor, _) => divisor.letters()
    :divisor(_) | :real_root(_) | :real_value(_, _) | :left_over(_) => []
  }

  @stated.letters() + names.map(name => alphabet.letter(name))
}

// Says that all of the earlier conditions are still there, just as they were stated.
pub spec fn keeps(all: [Condition], earlier: [Condition]) -> Bool {
  all.size >= earlier.size and every at in 0..earlier.size {
    all[at].source == earlier[at].source
      and all[at].relation == earlier[at].relation
      and all[at].stated == earlier[at].stated
  }
}

// Substitutes into every condition, and fails if one of them can't be met any more.
pub fn substitute(edit all: List<Condition>, substitution: Substitution, alphabet: Alphabet) {
  claim keeps(all, old all)  // A divisor stays listed even if it cancels.

  var has_changed = false
  for edit condition in all {
    if condition.relation == :unequal
        and missing_power(condition.current, substitution) is some(power) {
      condition.current = condition.current.times(power)
    }

    if not substitution.applies_to(condition.current) { continue }

    has_changed = true
    condition.current = alphabet.reduced(
      alphabet.put_into(condition.current, substitution)
    ) catch DividesByZero {} {
      fail Broken { condition }
    }

    if condition.current.is_zero() and not condition.relation.signs.zero {
      fail Broken { condition }
    }
  }

  if has_changed { check(all, alphabet) }
}

// w^3 != 0 says no more than w^5 != 0, and only that has a place for w^5 = a. Returns the power of
// the letter that makes up such a difference.
fn missing_power(nonzero: Fraction, substitution: Substitution) -> Fraction? {
  Substitution { letter, exponent, value } = substitution
  if exponent == 1 or value.mentions(letter) or nonzero.denominator.mentions(letter) { return none }

  degree = nonzero.numerator.degree(letter)
  is_factor = nonzero.numerator.terms.all(term => term.degree(letter) == degree)
  if not is_factor or degree % exponent == 0 { return none }
  Fraction.of(polynomial.power_of(letter, exponent - degree % exponent))
}

// Fails if the conditions are seen to contradict each other.
pub fn check(all: [Condition], alphabet: Alphabet) {
  // Without an inequality, a value can only be seen to be zero by being 0, which is tested first.
  if all.first_where(each => each.relation == :unequal and each.current.is_zero()) is some(zero) {
    fail Broken { condition: zero }
  }

  if all.all(condition => condition.relation == :unequal) { return }

  // The blame should go to a condition that a root went into, so those are learned last. The
  // second pass lets the earlier conditions benefit from the later ones.
  in_order = all.sorted_by(condition => not condition.is_unchanged())
  var known = Facts(alphabet)
  for condition in in_order + in_order.reversed() {
    if known.contradicts(condition.current, condition.relation) { fail Broken { condition } }
    known.add(condition.current, condition.relation)
  }
}

pub fn facts_from(all: [Condition], alphabet: Alphabet) -> Facts {
  var known = Facts(alphabet)
  for _pass in 0..2 {
    for condition in all { known.add(condition.current, condition.relation) }
  }

  known
}
