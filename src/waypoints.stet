part of solve

// A route's waypoints are letters that are found first. Their roots are then put in, one at a time.

// What a waypoint came to.
data Finding { letter: Letter, roots: List<Root> }

// Takes on the conditions of the steps to a waypoint's root. The case has the sheet's own already.
// They're taken as they first arose, since this case may give their other unknowns different
// values.
fn Solver.rely_on(self, edit case: Case, root: Root) {
  var added = root.trail.conditions
    .filter(condition => condition.source is :divisor(_) | :real_root(_) | :left_over(_))
    .map(condition => Condition(copy condition.source, condition.relation, condition.stated))

  for substitution in case.substitutions {
    conditions.substitute(edit added, substitution, @record.alphabet)
  }

  case.trail.add(added)
  conditions.check(case.trail.conditions, @record.alphabet)
}

// Where a divisor on the way to a waypoint is zero, the wanted letter may have another root, even
// if the waypoint hasn't. So that case is tried again, without the findings that rely on it.
fn Solver.leave_earlier_zero_cases(edit self, case: Case) {
  for condition in case.findings.flat_map(finding => finding.divisors()) {
    value = condition.stated.numerator
    :divisor(step) = condition.source else panic("these divisors are from steps")
    if @record.earlier_divisors.has(value) { continue }

    @record.earlier_divisors.push(value)
    var without = copy case
    without.findings.retain(finding => {
      finding.divisors().all(divisor => divisor.stated.numerator != value)
    })

    @leave_zero_case(without, Pending { value, step }, none)
  }
}

// If u is a or 0, then x*u = b gives no x for the second root. Dividing by u first lists u != 0,
// which rules that root out.
fn Solver.isolate_in_advance(edit self, edit case: Case, premise: Int) {
  wanted = @record.request.wanted
  equation = copy case.equations.first_where(each => each.sources.premises.has(premise)) else return
  if equation.value.mentions(wanted) { _ = @divide_by_leading(edit case, equation, wanted) }
}

fn Finding.divisors(self) -> List<Condition> {
  @roots.flat_map(
    root => root.trail.conditions.filter(condition => condition.source is :divisor(_))
  )
}
