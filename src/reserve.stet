part of solve

// The fewest lines that give a letter may say nothing of it where a divisor is zero. Other lines
// are held in reserve for those cases, so that the rest are solved just as they were without them.

// Stands among an equation's sources for a divisor's being zero, while scouting.
const supposition = -1

// Each factor and each square root doubles the cases. Any beyond these are left open.
const most_reserve_cases = 300

// Solves again with more premises in reserve.
pub fn reinforced(problem: Problem, found: Derivation, more: [Int]) -> Derivation {
  carry_on(problem, with_reserve(problem, found, more))
}

// Returns those of the premises that new roots would come from, if they were all in reserve, or
// none if there would be no new root.
pub fn scouted(problem: Problem, found: Derivation, more: [Int]) -> List<Int>? {
  trial = carry_on(problem, Derivation { ..with_reserve(problem, found, more), is_scouting: true })
  if not trial.roots.any(root => root.uses_reserve) { return none }
  more.filter(at => trial.roots.any(root => root.sources.has(at)))
}

fn with_reserve(problem: Problem, found: Derivation, more: [Int]) -> Derivation {
  Derivation {
    wanted: found.wanted,
    chosen: (found.chosen + more).sorted(),
    alphabet: problem.alphabet,
    route: found.route,
    afterward: found.afterward,
    reserve: Set.of(more).union(found.reserve else Set()),
    starts_with_reserve: found.starts_with_reserve,
  }
}

fn Solver.allow_for_reserve(self, case: Case, edit position: Position) {
  reserve = @record.reserve else return
  if position.has_answer {
    // A scout only goes on in case the other lines simply rule a new root out.
    if @record.is_scouting { position.plan = :no_roots }
    if @record.is_scouting and not case.uses_reserve { position.equations.clear() }
  } else if case.uses_reserve {
    position.plan = :factors_first
  } else {
    for at, equation in case.equations {
      if equation.sources.has_any(reserve) { position.equations[at] = polynomial.whole(0) }
    }
  }
}

// A line that turns out not to be needed may tie the known quantities together. That only counts
// against a zero case if it comes of the divisor's being zero.
fn Solver.is_beside_the_point(self, equation: Pending) -> Bool {
  @record.is_scouting
    and @record.reserve is some(reserve)
    and equation.sources.has_any(reserve)
    and not equation.sources.has(supposition)
}

fn Solver.count_reserve_case(edit self) {
  @reserve_cases += 1
  if @reserve_cases > most_reserve_cases { fail Stuck.undetermined }
}
