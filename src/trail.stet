// The steps of a rearrangement, and what each of its cases depends on. A step can only be recorded
// through a case's trail, which then lists the step's divisor for good.
import ./conditions { Condition, StepNumber }
import ./derivation { Step }
import ./fraction { Fraction, Substitution }
import ./notation { Alphabet }
import ./polynomial { Polynomial }

// The steps of all of the cases, as they're printed.
pub type Steps { pub readonly list: List<Step> }

pub fn Steps.new() -> Steps { Steps { list: [] } }

pub fn Steps.next(self) -> StepNumber { @list.size + 1 }

// `taken` has the steps of this case alone.
pub type Trail {
  pub readonly conditions: List<Condition>,
  pub readonly taken: ProofOnly<List<(StepNumber, Step)>>,
}
  // Whatever a step of this case divided by is listed as nonzero, unless it's a plain number.
  claim every each in @taken {
    if each.1.divisor() is some(divisor) and not divisor.is_constant() {
      any condition in @conditions { is_listing(condition, each.0, divisor) }
    }
  }

pub spec fn is_listing(condition: Condition, step: StepNumber, divisor: Polynomial) -> Bool {
  condition.source is :divisor(number)
    and number == step
    and condition.relation == :unequal
    and condition.stated.numerator == divisor
}

pub fn Trail.new() -> Trail { Trail { conditions: [], taken: proof_only([]) } }

pub fn Trail.note(edit self, edit steps: Steps, take step: Step) -> StepNumber {
  claim steps.list == old steps.list + [old step] and result == steps.list.size
  claim @taken == old @taken + [(result, old step)]
  claim conditions.keeps(@conditions, old @conditions)

  number = steps.next()
  if step.divisor() is some(divisor) and not divisor.is_constant() {
    @conditions.push(Condition(:divisor(number), :unequal, Fraction.of(divisor)))
  }

  @taken = proof_only(@taken + [(number, step)])
  steps.list.push(step)
  number
}

pub fn Trail.add(edit self, take more: List<Condition>) {
  claim @conditions == old @conditions + old more and @taken == old @taken

  @conditions.append(more)
}

// Substitutes into every condition, and fails if one of them can't be met any more.
pub fn Trail.substitute(edit self, substitution: Substitution, alphabet: Alphabet) {
  claim conditions.keeps(@conditions, old @conditions) and @taken == old @taken

  conditions.substitute(edit @conditions, substitution, alphabet)
}
