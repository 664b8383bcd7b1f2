part of solve

// A probe follows the cases of some lines until it meets one that isn't ruled out. So it only errs
// one way: a case that it can't finish is taken to have solutions. The lines' known quantities have
// to be plain numbers.

// Each factor and each square root doubles the cases. Any beyond these are taken to have solutions.
const most_probed_cases = 300

// Substituting a longer equation than this can take minutes, if it has a cube or a higher power.
const most_tangled_terms = 30

// Returns false if the lines are seen to allow the letter only a few values.
pub fn may_leave_open(problem: Problem, lines: [Int], wanted: Letter) -> Bool {
  var solver = prober(problem, lines, wanted)
  solver.seeks_open_case = true
  solver.has_live_case([])
}

// Returns false if the lines are seen to rule this root's value out.
pub fn may_allow(problem: Problem, lines: [Int], wanted: Letter, root: Root) -> Bool {
  var solver = prober(problem, lines, wanted)
  bare = Root { value: root.value, step: root.step }
  solver.has_live_case([Finding { letter: wanted, roots: [bare] }])
}

fn prober(problem: Problem, lines: [Int], wanted: Letter) -> Solver {
  request = Request { wanted, chosen: lines }
  var solver = Solver(problem, request, :every_root, Prelude { alphabet: problem.alphabet })
  solver.is_scouting = true
  solver
}

fn Solver.has_live_case(edit self, take findings: List<Finding>) -> Bool {
  // As in a zero case, an equation that's left with no unknown is false, and isn't a condition.
  var waiting: List<Case> = [Case { is_zero_case: true, findings }]
  for _count in 0..most_probed_cases {
    case = waiting.pop() else return false
    forks = @follow(case) catch failure {
      match failure {
        Stuck(_) | polynomial.PowerTooLarge(_) => return true
      }
    }

    if not @record.roots.is_empty() { return true }
    waiting.append(replace(edit @zero_cases, []) + forks)
  }

  not waiting.is_empty()
}

// An equation in the wanted letter alone allows it only a few values, whatever its power.
fn Solver.end_if_settled(self, equation: Pending) {
  if @seeks_open_case and @problem.unknowns(equation.value) == [@record.request.wanted] {
    fail Objection.needs_coincidence(equation.step)
  }
}

fn Solver.give_up_if_tangled(self, equation: Pending) {
  value = equation.value
  if @seeks_open_case
      and value.terms.size > most_tangled_terms
      and value.letters().any(letter => value.degree(letter) > 2) {
    fail Stuck.undetermined
  }
}

// A case that has used up its equations is open, unless its conditions clash or hide one more. So
// x^2 + y^2 = 0 leaves -x^2 >= 0, and the case goes on with that as an equation.
fn Solver.with_hidden_equation(self, case: Case) -> Case {
  conditions.check(case.trail.conditions, @record.alphabet)
  known = conditions.facts_from(case.trail.conditions, @record.alphabet)
  for condition in case.trail.conditions {
    value = condition.current.numerator
    lacks_value = @record.alphabet.letters_behind(value.letters()).has_any(@problem.known)
    if lacks_value or @problem.unknowns(value).is_empty() { continue }

    if known.implies(condition.current, :equal) {
      equation = Pending { value, step: @record.steps.list.size, sources: Set() }
      return Case { ..case, opening: :zero(equation, none) }
    }
  }

  fail Stuck.undetermined
}
