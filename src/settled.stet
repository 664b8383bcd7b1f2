part of choose

// Solving x*y = 0 finds x = 0 in one case, but where y is 0 any x fits. That root is only one of
// endless solutions, unless y != 0 is asked for, or the rest of the sheet sees to it.

// Returns true if the sheet is seen to allow the wanted letter only a few values, wherever the
// `provisos` hold. They're some of the root's conditions. The lines have had their values put in.
pub fn is_settled(problem: Problem, found: Derivation, root: Root, provisos: [Condition]) -> Bool {
  if covers_every_case(found) { return true }

  // The problem has the assumptions and the lines' own divisors already.
  of_steps = provisos
    .filter(each => each.source is not :assumed(_) | :written_divisor(_, _))
    .map(each => Condition(copy each.source, each.relation, each.stated))

  assumptions = problem.assumptions + of_steps
  granted = Problem { ..problem, alphabet: found.alphabet, assumptions }
  if not solve.may_leave_open(granted, found.request.chosen, found.request.wanted) { return true }

  others = restricting_lines(granted, found.request)
  all = found.request.chosen + others
  if others.is_empty() or solve.may_leave_open(granted, all, found.request.wanted) { return false }

  // A line that's a little out leaves no solution at all, and that doesn't settle the letter.
  fitting = with_fitting(granted, found.request.chosen, others, found.request.wanted, root)
  fitting == all or not solve.may_leave_open(granted, fitting, found.request.wanted)
}

// A waypoint's own gaps aren't recorded, so a route may have left cases out.
fn covers_every_case(found: Derivation) -> Bool {
  found.gaps.is_empty()
    and found.request.route is none
    and not found.dead_ends.any(end => end.objection is :left_open)
}

// Returns the unused lines that could rule out a case. One with a letter of its own still can, by
// its divisors, by an assumption on that letter, or because the letter may have no value.
fn restricting_lines(problem: Problem, request: Request) -> Selection {
  tied = problem.assumptions.map(each => unknowns_of(problem, each))
  assumed = Set.of(tied.flat_map(letters => letters))
  outlines = problem.premises.map(premise => {
    (value, unknowns) = (premise.value, problem.unknowns(premise.value))
    in_divisors = premise.divisors.flat_map(each => unknowns_of(problem, each))
    free = unknowns.filter(letter => {
      not assumed.has(letter) and value.degree(letter) == 1 and value.leading(letter).is_constant()
    })

    Outline {
      unknowns: Set.of(unknowns + in_divisors).keys(),
      may_be_loose: if in_divisors.is_empty() { free } else { [] },
    }
  })

  Network(request.wanted, outlines).connected(tied).filter(at => not request.chosen.has(at))
}

fn unknowns_of(problem: Problem, condition: Condition) -> List<Letter> {
  condition.current.letters().filter(letter => problem.is_unknown(letter))
}

// Adds the other lines, but for any that the root doesn't fit.
fn with_fitting(
  problem: Problem,
  lines: [Int],
  others: [Int],
  wanted: Letter,
  root: Root,
) -> Selection {
  all = (copy lines) + others
  if solve.may_allow(problem, all, wanted, root) { return all }
  if others.size == 1 { return copy lines }

  half = others.size / 2
  earlier = with_fitting(problem, lines, others[..half], wanted, root)
  with_fitting(problem, earlier, others[half..], wanted, root)
}
