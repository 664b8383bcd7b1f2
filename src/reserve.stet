part of solve

// The fewest lines that give a letter may say nothing of it where a divisor is zero. Other lines
// are held in reserve for those cases, so that the rest are solved just as they were without them.
// A *scout* goes first, with every line that might help in reserve, to see which are needed.

// Each factor and each square root doubles the cases. Any beyond these are left open.
const most_reserve_cases = 300

// Returns those of the premises that new roots would come from, if they were all added to the
// reserve, or none if there would be no new root.
pub fn scouted(problem: Problem, request: Request, more: [Int]) -> List<Int>? {
  prelude = Prelude { alphabet: problem.alphabet }
  trial = carry_out(problem, request.with_reserve(more), :scout, prelude)
  if not trial.roots.any(root => root.uses_reserve) { return none }
  more.filter(at => trial.roots.any(root => root.sources.has(at)))
}

// Returns true if the case may not use this equation as things stand. A scout needs nothing more of
// a case that got its answer without the reserve.
fn Solver.holds_back(self, case: Case, equation: Pending) -> Bool {
  if case.uses_reserve { return false }
  if case.answer is none { @draws_on_reserve(equation) } else { @purpose == :scout }
}

fn Solver.draws_on_reserve(self, equation: Pending) -> Bool {
  @record.request.reserve is some(reserve) and equation.sources.premises.has_any(reserve.premises)
}

// A line that turns out not to be needed may tie the known quantities together. That only counts
// against a zero case if it comes of the divisor's being zero.
fn Solver.is_beside_the_point(self, equation: Pending) -> Bool {
  @purpose == :scout and @draws_on_reserve(equation) and not equation.sources.has_supposition
}

fn Solver.count_reserve_case(edit self) {
  @reserve_cases += 1
  if @reserve_cases > most_reserve_cases { fail Stuck.undetermined }
}
