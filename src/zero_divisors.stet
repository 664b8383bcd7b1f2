part of choose

// A sheet that states a law in several ways can be solved by dividing by something that it also
// says is zero. That gives a formula which holds for none of the sheet's solutions.

// Searching is slow, so this remembers which polynomials were seen to be zero, and which weren't.
// `of_suspects` is apart because those get a shorter search.
type Verdicts { is_zero: Map<Polynomial, Bool> = Map(), of_suspects: Map<Polynomial, Bool> = Map() }

// Returns true if the sheet makes one of a derivation's gaps zero.
fn Verdicts.has_zero_gap(
  edit self,
  problem: Problem,
  gaps: [Polynomial],
  alphabet: Alphabet,
) -> Bool {
  gaps.any(gap => @is_forced_to_zero(problem, alphabet.times_conjugates(gap)))
}

// Returns true if the answer divides by known quantities, or by a suspect, that the sheet makes
// zero.
fn Verdicts.is_void(edit self, problem: Problem, found: Derivation) -> Bool {
  // A known divisor gets no zero case, so any one case may have lost the sheet's solutions.
  everywhere = found.roots.flat_map(root => step_divisors(root.trail))
    + found.dead_ends.flat_map(end => step_divisors(end.trail))
  for divisor in everywhere {
    known = known_factor(problem, divisor.stated.numerator)

    // With square roots it may be zero for just one choice of signs, and rightly cost just that
    // root. But if it's a factor of the whole equation, then that choice leaves the letter open.
    if found.alphabet.has_square_root(known) and not is_common_factor(divisor, found) { continue }
    if @is_forced_to_zero(problem, found.alphabet.times_conjugates(known)) { return true }
  }

  if found.suspects.any(suspect => @is_zero_suspect(problem, suspect, found.alphabet)) {
    return true
  }

  // An unknown divisor had its zero case, which may have given a root that doesn't need it.
  not found.roots.is_empty() and found.roots.all(root => step_divisors(root.trail).any(divisor => {
    known = known_factor(problem, divisor.current.numerator)
    not found.alphabet.has_square_root(known) and @is_forced_to_zero(problem, known)
  }))
}

fn Verdicts.is_zero_suspect(
  edit self,
  problem: Problem,
  suspect: Suspect,
  alphabet: Alphabet,
) -> Bool {
  // With nothing known, its own case judged it fully. This also keeps the search from recurring.
  if problem.known.is_empty() { return false }

  value = in_sheet_letters(suspect, alphabet) else return false
  @of_suspects.get_or_insert_by(value, () => comes_to_zero_knowing([], problem, value))
}

// Puts back the letter that each square root was taken for. So if v is sqrt(p/g) in one case and
// minus that in another, g*sqrt(p/g) - i and -g*sqrt(p/g) - i are both g*v - i.
fn in_sheet_letters(suspect: Suspect, alphabet: Alphabet) -> Polynomial? {
  var value = suspect.divisor
  while alphabet.last_root(value) is some(root) {
    taken = try suspect.found.first_where(each => each.exponent == 1 and each.value.mentions(root))
    letter = polynomial.power_of(taken.letter)
    equation = taken.value.numerator.minus(taken.value.denominator.times(letter))
    if alphabet.last_root(equation) != root { return none }

    value = fraction.solved_for(root, equation)
        .applied_to(Fraction.of(value)).numerator catch DividesByZero {} {
      return none
    }
  }

  Fraction.of(value).without_numbers().numerator.upright()
}

fn step_divisors(case: Trail) -> List<Condition> {
  case.conditions.filter(condition => condition.source is :divisor(_))
}

fn is_common_factor(divisor: Condition, found: Derivation) -> Bool {
  divisor.source is :divisor(step) and found.steps.list[step - 1] is :cancelled(_, _, some(_), _)
}

fn known_factor(problem: Problem, value: Polynomial) -> Polynomial {
  var factor = copy value
  for letter in problem.unknowns(value) { factor = factors.content(factor, letter) }
  factor
}

// `value` has no square roots.
fn Verdicts.is_forced_to_zero(edit self, problem: Problem, value: Polynomial) -> Bool {
  // The divisors in a long chain of lines share most of their factors, so each is judged alone.
  if value.terms.size == 1 and problem.alphabet.has_long_product(Fraction.of(value)) {
    for letter in value.letters() {
      if @is_forced_to_zero(problem, polynomial.power_of(letter)) { return true }
    }

    return false
  }

  @is_zero.get_or_insert_by(value, () => {
    if problem.unknowns(value).is_empty() {
      is_tied_to_zero(problem, value)
    } else {
      comes_to_zero(problem, value) or comes_to_zero_knowing([], problem, value)
    }
  })
}

// A formula that needs F - m*a to be nonzero is no use if another line says that F = m*a. So this
// gives the value a letter of its own, and solves the whole sheet for that.
fn comes_to_zero(problem: Problem, value: Polynomial) -> Bool {
  letter = problem.alphabet.names.size
  searched(problem.with_definition("(divisor)", value), letter).found.any(found => {
    flaw(found) == :flawless and found.roots.all(root => {
      top = root.value.numerator
      not found.alphabet.has_square_root(top) and is_tied_to_zero(problem, top)
    })
  })
}

// Someone who knows all of V, I and R can't use a formula that needs V - I*R to be nonzero. `value`
// has only known letters.
fn is_tied_to_zero(problem: Problem, value: Polynomial) -> Bool {
  if value.is_constant() { return value.is_zero() }

  if problem.premises.any(premise => follows_from(problem, premise.value, value)) { return true }
  if problem.alphabet.opened(Fraction.of(value)) is some(same)
      and is_tied_to_zero(problem, same.numerator) {
    return true
  }

  factors.factored(value).factors.any(factor => is_factor_tied_to_zero(problem, factor.base))
}

// If several lines make a sum zero, then they give any one of its letters from the rest. A lone
// letter isn't searched for, which spares most formulas the time. Nor is a sum with only cubes and
// higher powers, which can take minutes.
fn is_factor_tied_to_zero(problem: Problem, base: Polynomial) -> Bool {
  sums = problem.alphabet.sums_in(Fraction.of(copy base))
  if base.terms.size == 1 {
    return sums is [sum] and is_tied_to_zero(problem, problem.alphabet.sums[sum].numerator)
  }

  inside = problem.alphabet.letters_behind(sums).intersection(problem.known)
  outside = base.letters().filter(letter => problem.known.has(letter) and not inside.has(letter))
  freed = outside.min_by(letter => base.degree(letter)) else return false
  if base.degree(freed) > 2 { return false }

  // The rest may be tied together too, and then it's only seen to be zero with nothing known.
  rest = outside.filter(letter => letter != freed) + inside.keys()
  comes_to_zero_knowing(rest, problem, base) or comes_to_zero_knowing([], problem, base)
}

// Returns true if an equation has only known letters, and is seen to make `value` zero.
fn follows_from(problem: Problem, equation: Polynomial, value: Polynomial) -> Bool {
  if equation.is_constant() or not problem.unknowns(equation).is_empty() { return false }

  line = Fraction.of(copy equation).without_numbers().numerator
  if value.divided_by(line) is not none { return true }
  if not value.has_kept_sum() and not line.has_kept_sum() { return false }

  if line.terms.size == 1 and line.letters() is [sum] and problem.alphabet.sums.has(sum) {
    return follows_from(problem, problem.alphabet.sums[sum].numerator, value)
  }

  // Division can't see that r = s makes (1 + r)^360 - (1 + s)^360 zero, but substituting can.
  inside = problem.alphabet.letters_behind(problem.alphabet.sums_in(Fraction.of(line)))
  letter = problem.known.difference(inside).keys().first_where(letter => {
    line.degree(letter) == 1 and factors.content(line, letter).is_one()
  }) else return false

  problem.alphabet.is_zero_along(line, letter, value)
}

// Lines that tie the known quantities together are only put to use once some of those are unknown.
// The assumptions are left out, so that x > 0 doesn't turn a*x = b*x into a reason for a = b.
fn comes_to_zero_knowing(known: [Letter], problem: Problem, value: Polynomial) -> Bool {
  loosened = problem.knowing_only(known)
  not is_left_open(loosened.with_definition("(divisor)", value), problem.alphabet.names.size)
    and comes_to_zero(loosened, value)
}
