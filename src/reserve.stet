part of solve

// The fewest lines that give a letter may say nothing of it where a divisor is zero. Other lines
// are held in reserve for those cases, so that the rest are solved just as they were without them.
// A *scout* goes first, with every line that might help in reserve, to see which are needed.

// Stands among an equation's sources for a divisor's being zero, while scouting.
const supposition = -1

// Each factor and each square root doubles the cases. Any beyond these are left open.
const most_reserve_cases = 300

// Returns those of the premises that new roots would come from, if they were all added to the
// reserve, or none if there would be no new root.
pub fn scouted(problem: Problem, request: Request, more: [Int]) -> List<Int>? {
  prelude = Prelude { alphabet: problem.alphabet }
  trial = carry_out(problem, request.with_reserve(more), :scout, prelude)
  if not trial.roots.any(root => root.uses_reserve) { return none }
  more.filter(at => trial.roots.any(root => root.sources.has(at)))
}

fn Solver.allow_for_reserve(self, case: Case, edit position: Position) {
  reserve = @record.request.reserve else return
  if position.has_answer {
    // A scout only goes on in case the other lines simply rule a new root out.
    if @purpose == :scout { position.plan = :no_roots }
    if @purpose == :scout and not case.uses_reserve { position.equations.clear() }
  } else if case.uses_reserve {
    position.plan = :factors_first
  } else {
    for at, equation in case.equations {
      if equation.sources.has_any(reserve.premises) { position.equations[at] = polynomial.whole(0) }
    }
  }
}

// A line that turns out not to be needed may tie the known quantities together. That only counts
// against a zero case if it comes of the divisor's being zero.
fn Solver.is_beside_the_point(self, equation: Pending) -> Bool {
  @purpose == :scout
    and @record.request.reserve is some(reserve)
    and equation.sources.has_any(reserve.premises)
    and not equation.sources.has(supposition)
}

fn Solver.count_reserve_case(edit self) {
  @reserve_cases += 1
  if @reserve_cases > most_reserve_cases { fail Stuck.undetermined }
}
