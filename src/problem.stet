// A sheet and what's known, checked and turned into polynomials.
import ./conditions { Broken, Condition }
import ./expression { Expression }
import ./factors
import ./fraction { DividesByZero, Fraction, Substitution }
import ./high_powers
import ./notation { Alphabet }
import ./number_limit { NumberTooLarge }
import ./polynomial { Letter, Polynomial, PowerTooLarge }
import ./sheet { Comparison, Equation, Sheet }

part definitions

// An equation from the sheet. Wherever its divisors aren't zero, it says that `value` is zero.
// `given` has what was put into its high powers, from other lines that it's then never used
// without.
pub data Premise {
  equation: Equation,
  value: Polynomial,
  divisors: List<Condition>,
  given: List<Substitution> = [],
}

// Returns what the equation comes to once the factors that it divides by are cancelled.
pub fn Premise.cancelled(self) -> Polynomial {
  var rest = @value
  if rest.is_zero() { return rest }

  for divisor in @divisors {
    rest = factors.without_factors_of(rest, divisor.stated.numerator)
  }

  rest
}

pub data Problem {
  alphabet: Alphabet,
  known: Set<Letter>,
  premises: List<Premise>,
  assumptions: List<Condition>,
  definitions: List<Definition>,
}

// A mistake in what the user gave.
pub data Invalid { message: Text }

// A known name that isn't on the sheet does no harm, and is left out.
pub fn Problem.new(given: Sheet, known: [Text]) -> Problem {
  known_names = Set.of(given.letters()).intersection(Set.of(known))
  var alphabet = alphabet_of(given, known_names)
  definitions = define(given, known_names, edit alphabet)
  premises = given.equations.map(equation => premise_of(equation, alphabet, definitions))
  alphabet = with_factors(alphabet, given, known_names, premises)
  known_letters = Set.of(known_names.map(name => alphabet.letter(name)))
  assumptions = assumed(given.assumptions, alphabet)
  Problem { alphabet, known: known_letters, premises, assumptions, definitions }
}

fn premise_of(equation: Equation, alphabet: Alphabet, definitions: [Definition] = []) -> Premise {
  (difference, divisors) = evaluate(equation.sides, equation.line, alphabet)
  given = given_for(equation.sides, alphabet, definitions)
  Premise { equation, value: difference.numerator, divisors, given }
}

fn alphabet_of(given: Sheet, known_names: Set<Text>) -> Alphabet {
  var alphabet = Alphabet { names: given.letters() }
  for sides in given.comparisons() {
    alphabet.keep_sums(sides.left, known_names)
    alphabet.keep_sums(sides.right, known_names)
  }

  with_factors(alphabet, given, known_names)
}

// Adds the sums that may be factors of a long product, if there are enough to make one. Those that
// are written as factors are needed to work the lines out, and the premises then show the rest.
fn with_factors(
  take alphabet: Alphabet,
  given: Sheet,
  known: Set<Text>,
  premises: [Premise] = [],
) -> Alphabet {
  var wider = alphabet
  for sides in given.comparisons() {
    wider.keep_factors(sides.left, known)
    wider.keep_factors(sides.right, known)
  }

  // Putting one line into another makes a factor of what multiplies an unknown, as in y = x - x*p,
  // or of what a lone unknown comes to, as in g = 1 + r.
  for premise in premises {
    letters = premise.value.letters()
    inside = Set.of(letters.filter(each => wider.sums.has(each) or known.has(wider.names[each])))
    for product, coefficient in premise.value.parts_in(inside) {
      if not product.is_one() or letters.size == inside.size + 1 {
        wider.keep_factors_of(Fraction.of(coefficient))
      }
    }
  }

  if wider.factor_sums.size >= notation.fewest_factor_sums { wider } else { alphabet }
}

// Returns the letter of a quantity to solve for.
pub fn Problem.wanted(self, name: Text) -> Letter {
  letter = @alphabet.names.find(name) else fail Invalid { message: "no equation has {name} in it" }
  if @known.has(letter) {
    fail Invalid { message: "{name} can't be both known and wanted" }
  }

  letter
}

// Returns the problem with one more letter, which comes last and is defined to equal `value`.
pub fn Problem.with_definition(self, name: Text, value: Polynomial) -> Problem {
  sides = Comparison { left: :letter(name), relation: :equal, right: @alphabet.expanded(value) }
  definition = Premise {
    equation: Equation { line: 0, sides },
    value: polynomial.power_of(@alphabet.names.size).minus(value),
    divisors: [],
  }

  alphabet = Alphabet { ..@alphabet, names: @alphabet.names + [name] }
  Problem { ..self, alphabet, premises: @premises + [definition] }
}

// Returns the problem with only these letters known, and no assumptions. A kept sum of other
// letters becomes a known quantity that has nothing to do with them, since they may now be
// substituted.
pub fn Problem.knowing_only(self, known: [Letter]) -> Problem {
  var loosened = Problem { ..self, known: Set.of(known), assumptions: [] }
  still_known = @alphabet.sums.filter((sum, _) => {
    not @alphabet.letters_behind([sum]).any(letter => loosened.is_unknown(letter))
  })

  loosened.alphabet.factor_sums.retain(sum => still_known.has(sum))
  loosened.alphabet.sums = still_known
  loosened
}

// Makes a premise say nothing, and leaves the others in their positions.
pub fn Problem.set_aside(edit self, at: Int) { @premises[at].value = polynomial.whole(0) }

// Returns what each premise says is zero.
pub fn Problem.equations(self) -> List<Polynomial> { @premises.map(premise => premise.value) }

// Square roots and kept sums only ever have known quantities in them, so they count as known.
pub fn Problem.is_unknown(self, letter: Letter) -> Bool {
  letter < @alphabet.names.size and not @known.has(letter)
}

pub fn Problem.unknowns(self, value: Polynomial) -> List<Letter> {
  value.letters().filter(letter => @is_unknown(letter))
}

// Returns the assumptions that bear on these letters, directly or through another assumption.
pub fn Problem.assumptions_about(self, letters: [Letter]) -> List<Condition> {
  var reached = Set.of(letters)
  loop {
    found = @assumptions.filter(each => reached.has_any(@letters_of(each)))
    size_before = reached.size
    for assumption in found { reached.add_all(@letters_of(assumption)) }
    if reached.size == size_before { return found }
  }
}

fn Problem.letters_of(self, assumption: Condition) -> Set<Letter> {
  @alphabet.letters_behind(assumption.stated.letters())
}

fn assumed(assumptions: [Comparison], alphabet: Alphabet) -> List<Condition> {
  var all = List<Condition>()
  for assumption in assumptions {
    if assumption.letters().first_where(name => not alphabet.names.has(name)) is some(name) {
      fail Invalid {
        message: "{assumption.written()} is assumed, but no equation has {name} in it",
      }
    }

    (difference, divisors) = evaluate(assumption, none, alphabet)
    all.append(divisors)
    all.push(Condition(:assumed(assumption), assumption.relation, difference))
    conditions.check(all, alphabet) catch Broken { .. } {
      fail Invalid { message: "the assumptions can't all be true, once {assumption.written()} is" }
    }
  }

  all
}

// Returns the left side minus the right, and a condition for each divisor that has a letter in it.
// The divisors are taken from the equation as it's written, before anything can cancel.
fn evaluate(sides: Comparison, line: Int?, alphabet: Alphabet) -> (Fraction, List<Condition>) {
  claim if succeeds {
    every divisor: Expression {
      if (sides.left.divides_by(divisor) or sides.right.divides_by(divisor))
          and (any name: Text { divisor.mentions(name) }) {
        any condition in result.1 {
          condition.source is :written_divisor(listed, _)
            and listed == divisor
            and condition.relation == :unequal
        }
      }
    }
  }

  place = if line is some(number) { "line {number}" } else { "the assumption {sides.written()}" }
  {
    divisors = sides.divisors().filter(divisor => not divisor.letters().is_empty()).map(divisor => {
      Condition(:written_divisor(divisor, line), :unequal, alphabet.value_of(divisor))
    })

    difference = alphabet.value_of(sides.left).minus(alphabet.value_of(sides.right))
    (alphabet.reduced(difference), divisors)
  } catch failure {
    fail Invalid {
      message: match failure {
        DividesByZero(_) => "{place} divides by zero"
        NumberTooLarge(_) => "{place} has a number that's too large"
        PowerTooLarge(_) => "{place} has a power that's too large"
      },
    }
  }
}
