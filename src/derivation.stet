// The record of a rearrangement: its steps, and how each of its cases ended.
import ./conditions { Condition, StepNumber }
import ./fraction { Fraction, Substitution }
import ./notation { Alphabet }
import ./polynomial { Letter, Polynomial }
import ./request { Request }
import ./sheet { Equation }
import ./trail { Steps, Trail }

// A polynomial named `result` stands for the equation which says that it's zero.
pub type Step =
  | taken(Equation, given: List<Substitution>, result: Polynomial)
  | collected(from: StepNumber, Letter, result: Polynomial)
  | cancelled(from: StepNumber, factor: Polynomial, Letter?, result: Polynomial)
  | isolated(from: StepNumber, divisor: Polynomial, Substitution)
  | substituted(into: StepNumber, Substitution, result: Polynomial)
  | solved_square(from: StepNumber, divisor: Polynomial, Letter, roots: List<Fraction>)
  | tried_root(from: StepNumber, Substitution)
  | supposed_zero(divided_in: StepNumber, Polynomial)
  | remaining(from: StepNumber, result: Polynomial)  // What's left once a coefficient is zero.
  | dead_end(Objection)

pub fn Step.divisor(self) -> Polynomial? {
  match self {
    :cancelled(_, divisor, _, _) | :isolated(_, divisor, _) | :solved_square(_, divisor, _, _) =>
      divisor
    :taken(_, _, _) | :collected(_, _, _) | :substituted(_, _, _) | :tried_root(_, _) => none
    :supposed_zero(_, _) | :remaining(_, _) | :dead_end(_) => none
  }
}

// Why a case has no root.
pub type Objection =
  | breaks(Condition)
  | breaks_unless_double(Condition)  // It can only be met where this root equals the other one.
  | false_equation(StepNumber)
  | needs_coincidence(StepNumber)
  | zero_divisor
  | left_open  // It may have solutions, but no way was found to them.

// `step` is where the value was reached. `sources` has the positions of the premises that went into
// it. `solved_letters` has the unknowns that its case left with at most two values.
pub data Root {
  value: Fraction,
  step: StepNumber,
  trail: Trail = Trail(),
  sources: Set<Int> = Set(),
  solved_letters: Set<Letter> = Set(),
  substitutions: List<Substitution> = [],
  uses_reserve: Bool = false,
}

// `tried` is the last root that the case took, if it took any.
pub data DeadEnd {
  step: StepNumber,
  tried: Substitution?,
  objection: Objection,
  trail: Trail,
  forgone: List<Fraction> = [],  // what another letter's root would have made the wanted one
}

// A divisor that has square roots in it, or whose zero case gave nothing new. That case takes the
// known quantities to be unrelated, which the sheet may deny. `found` has the substitutions that
// had been made, which say what each square root was taken for.
pub data Suspect { divisor: Polynomial, found: List<Substitution> }

pub data Derivation {
  request: Request,  // with any lines added that its high powers rely on
  alphabet: Alphabet,
  steps: Steps = Steps(),
  roots: List<Root> = [],
  dead_ends: List<DeadEnd> = [],

  // Divisors with unknowns in them. If one is zero, these equations don't give the wanted letter.
  gaps: List<Polynomial> = [],

  // Other divisors that only the rest of the sheet could show to be zero.
  suspects: List<Suspect> = [],

  // What was divided by in the steps to the route's waypoints.
  earlier_divisors: List<Polynomial> = [],
}

// Why some equations gave no formula.
pub type Stuck = undetermined | too_high(degree: Int)
