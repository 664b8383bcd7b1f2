part of solve

// Dividing x*y = a*x by x would lose any root where x is 0. So that case is tried too, once the
// others have ended.

// Leaves a divisor's zero case for later. This comes before the step that divides, which lists the
// divisor as nonzero. `rest` is what the equation comes to in that case, if it says anything more.
fn Solver.leave_zero_case(edit self, case: Case, divisor: Pending, rest: Pending?) {
  if @problem.unknowns(divisor.value).is_empty() { return }
  @zero_cases.push(Case { ..case, opening: :zero(divisor, rest), is_zero_case: true })
}

// A zero case is only shown if it has a new root. Either way, the divisor stays listed for the
// roots that relied on it.
fn Solver.explore_zero_case(edit self, take case: Case) {
  :zero(divisor, _) = copy case.opening else panic("a zero case opens with its divisor")
  if case.answer is some(value) and @is_covered(value, case.trail, @record.roots) { return }

  before = copy @record
  suspect = Suspect { divisor: divisor.value, found: case.substitutions }
  @explore(case) catch Stuck(_) {
    @zero_cases.clear()
    @record = before
    if before.request.reserve is none { return @record.gaps.push(divisor.value) }
    @explore(Case { ..case, uses_reserve: true })
  }

  if @record.dead_ends[before.dead_ends.size..].any(end => end.objection is :left_open) {
    @record.gaps.push(divisor.value)
  }

  // Within a case that uses the reserve, a line is needed even if it only confirms a root.
  if @purpose == :scout and case.uses_reserve { return }

  added = @record.roots[before.roots.size..]
  if added.any(root => not @is_covered(root.value, root.trail, before.roots)) { return }

  @record = Derivation { ..before, gaps: @record.gaps, suspects: before.suspects + [suspect] }
}

// Returns true if one of the roots has this value, and holds wherever this case does. That leaves
// aside what only has to be nonzero, since it takes special values to break that.
fn Solver.is_covered(self, value: Fraction, case: Trail, roots: [Root]) -> Bool {
  roots.filter(root => @record.alphabet.are_equal(root.value, value)).any(root => {
    more = root.trail.conditions.filter(each => {
      each.relation != :unequal
        and not each.current.letters().any(letter => @problem.is_unknown(letter))
        and not case.conditions.has(each)
    })

    if more.is_empty() { return true }

    known = conditions.facts_from(case.conditions, @record.alphabet)
    more.all(each => known.implies(each.current, each.relation))
  })
}
