part of solve

// A probe follows the cases of some lines until it meets one that isn't ruled out. So it only errs
// one way: a case that it can't finish is taken to have solutions. The lines' known quantities have
// to be plain numbers.

// Each factor and each square root doubles the cases. Any beyond these are taken to have solutions.
const most_probed_cases = 300

// Substituting a longer equation than this can take minutes, if it has a cube or a higher power.
const most_tangled_terms = 30

// Returns false if the lines are seen to allow the letter only a few values. A case ends once it
// limits the letter to those. Any other is taken as far as if it had its answer, to see whether it
// holds.
pub fn may_leave_open(problem: Problem, lines: [Int], wanted: Letter) -> Bool {
  has_live_case(problem, Request { wanted, chosen: lines }, :probe_for_open_case, [])
}

// Returns false if the lines are seen to rule this root's value out.
pub fn may_allow(problem: Problem, lines: [Int], wanted: Letter, root: Root) -> Bool {
  bare = Finding { letter: wanted, roots: [Root { value: root.value, step: root.step }] }
  has_live_case(problem, Request { wanted, chosen: lines }, :probe_for_root, [bare])
}

fn has_live_case(
  problem: Problem,
  take request: Request,
  probe: Purpose,
  take findings: List<Finding>,
) -> Bool {
  var solver = Solver(problem, request, probe, :every_root, Prelude { alphabet: problem.alphabet })
  var waiting: List<Case> = [Case { findings }]
  for _count in 0..most_probed_cases {
    case = waiting.pop() else return false
    forks = solver.follow(case) catch failure {
      match failure {
        Stuck(_) | polynomial.PowerTooLarge(_) => return true
      }
    }

    if not solver.record.roots.is_empty() { return true }
    waiting.append(replace(edit solver.zero_cases, []) + forks)
  }

  not waiting.is_empty()
}

// An equation in the wanted letter alone allows it only a few values, whatever its power.
fn Solver.end_if_settled(self, equation: Pending) {
  if @purpose == :probe_for_open_case
      and @problem.unknowns(equation.value) == [@record.request.wanted] {
    fail Objection.needs_coincidence(equation.step)
  }
}

fn Solver.give_up_if_tangled(self, equation: Pending) {
  value = equation.value
  if @purpose == :probe_for_open_case
      and value.terms.size > most_tangled_terms
      and value.letters().any(letter => value.degree(letter) > 2) {
    fail Stuck.undetermined
  }
}

// A case that has used up its equations is open, unless its conditions clash or hide one more. So
// x^2 + y^2 = 0 leaves -x^2 >= 0, and the case goes on with that as an equation.
fn Solver.with_hidden_equation(self, case: Case) -> Case {
  conditions.check(case.trail.conditions, @record.alphabet)
  known = conditions.facts_from(case.trail.conditions, @record.alphabet)
  for condition in case.trail.conditions {
    value = condition.current.numerator
    lacks_value = @record.alphabet.letters_behind(value.letters()).has_any(@problem.known)
    if lacks_value or @problem.unknowns(value).is_empty() { continue }

    if known.implies(condition.current, :equal) {
      equation = Pending { value, step: @record.steps.list.size }
      return Case { ..case, opening: :zero(equation, none) }
    }
  }

  fail Stuck.undetermined
}
