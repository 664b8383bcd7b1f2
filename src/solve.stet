// Solves a chosen set of equations for one letter.
import ./conditions { Broken, Condition, StepNumber }
import ./derivation { DeadEnd, Derivation, Objection, Root, Step, Stuck }
import ./factors
import ./fraction { DividesByZero, Fraction, Substitution }
import ./polynomial { Letter, Polynomial }
import ./problem { Premise, Problem }

// An equation that's still to be used: `value` is zero, as was last shown in `step`.
data Pending { value: Polynomial, step: StepNumber }

// One line of reasoning.
type Case {
  equations: List<Pending> = [],
  conditions: List<Condition> = [],
  substitutions: List<Substitution> = [],
  answer: Fraction? = none,
}

type Solver { problem: read Problem, premises: List<Premise>, record: Derivation }

// `chosen` has positions in the problem's premises.
pub fn derive(problem: Problem, chosen: [Int], wanted: Letter) -> Derivation {
  premises = chosen.map(at => problem.premises[at])
  record = Derivation { wanted, alphabet: problem.alphabet }
  var solver = Solver { problem, premises, record }
  solver.follow(Case {})
  take solver.record
}

// Takes a case to its end, which is a root or an objection.
fn Solver.follow(edit self, take case: Case) {
  objection: Objection = {
    @open(edit case)
    @work_through(edit case)
    return
  } catch failure {
    match failure {
      Objection(objection) => objection
      Broken(broken) => :breaks(broken.condition)
      DividesByZero(_) => :zero_divisor
      else => fail failure
    }
  }

  step = @note(:dead_end(objection))
  @record.dead_ends.push(DeadEnd { step, objection, conditions: case.conditions })
}

fn Solver.note(edit self, take step: Step) -> StepNumber {
  @record.steps.push(step)
  @record.steps.size
}

fn Solver.open(edit self, edit case: Case) {
  names = @premises.flat_map(premise => premise.equation.sides.letters())
  case.conditions = @problem.assumptions_about(names.map(name => @record.alphabet.letter(name)))
    + @premises.flat_map(premise => premise.divisors)

  for premise in copy @premises {
    step = @note(:taken(premise.equation, premise.value))
    @admit(edit case, Pending { value: premise.value, step })
  }
}

fn Solver.work_through(edit self, edit case: Case) {
  letter = @record.wanted
  at = case.equations.find_where(equation => @problem.unknowns(equation.value) == [letter])
    else fail Stuck.undetermined

  degree = case.equations[at].value.degree(letter)
  if degree > 1 { fail Stuck.too_high(letter, degree) }

  equation = @collect(edit case, case.equations.remove(at), letter)
  @isolate(edit case, equation, letter)

  value = case.answer else fail Stuck.undetermined
  @record.roots.push(Root { value, conditions: case.conditions })
}

// Adds an equation to the case, less any factor that's already listed as nonzero.
fn Solver.admit(edit self, edit case: Case, take equation: Pending) {
  if equation.value.is_zero() { return }

  var rest = equation.value
  for condition in case.conditions {
    if not condition.is_divisor() { continue }

    loop {
      common = factors.common_factor(rest, condition.current.numerator)
      if common.is_constant() { break }
      rest = factors.quotient(rest, common)
    }
  }

  if rest != equation.value {
    factor = factors.quotient(equation.value, rest)
    equation = Pending { value: rest, step: @note(:cancelled(equation.step, factor, none, rest)) }
    case.divide_by(factor, equation.step)
  }

  if rest.is_constant() { fail Objection.false_equation(equation.step) }
  if not @problem.unknowns(rest).is_empty() { return case.equations.push(equation) }

  case.conditions.push(Condition(:left_over(equation.step), :equal, Fraction.of(rest)))
  conditions.check(case.conditions, @record.alphabet)
}

// Every step that divides calls this.
fn Case.divide_by(edit self, divisor: Polynomial, step: StepNumber) {
  if divisor.is_constant() { return }
  @conditions.push(Condition(:divisor(step), :unequal, Fraction.of(divisor)))
}

// Gathers the powers of `letter`, and cancels what all of the terms have in common.
fn Solver.collect(edit self, edit case: Case, equation: Pending, letter: Letter) -> Pending {
  is_upside_down = equation.value.leading(letter).terms.all(term => term.coefficient.negative)
  value = if is_upside_down { equation.value.negated() } else { equation.value }
  collected = Pending { value, step: @note(:collected(equation.step, letter, value)) }
  factor = factors.content(value, letter)
  if factor.is_one() { return collected }

  rest = factors.quotient(value, factor)
  step = @note(:cancelled(collected.step, factor, letter, rest))
  case.divide_by(factor, step)
  Pending { value: rest, step }
}

// Gets the highest power of `letter` by itself.
fn Solver.isolate(edit self, edit case: Case, equation: Pending, letter: Letter) {
  (exponent, divisor) = (equation.value.degree(letter), equation.value.leading(letter))
  other_side = divisor.times(polynomial.power_of(letter, exponent)).minus(equation.value)
  substitution = Substitution { letter, exponent, value: fraction.ratio(other_side, divisor) }
  var step = equation.step
  if not divisor.is_one() {
    step = @note(:isolated(equation.step, divisor, substitution))
  }

  case.divide_by(divisor, step)
  @commit(edit case, substitution)
}

// Makes a substitution final.
fn Solver.commit(edit self, edit case: Case, substitution: Substitution) {
  case.substitutions.push(substitution)
  if substitution.letter == @record.wanted { case.answer = substitution.value }
  conditions.substitute(edit case.conditions, substitution, @record.alphabet)
}
