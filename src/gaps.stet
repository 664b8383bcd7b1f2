part of choose

// x^2*y = a*y says nothing about x where y is 0, but x - y = b does. So where an answer has a gap,
// the rest of the sheet is asked for more roots.

fn with_gaps_filled(problem: Problem, take found: Derivation) -> Derivation {
  if found.gaps.is_empty() { found } else { filled(problem, found.request) else found }
}

// Carries out the request with the lines that give a new root in reserve, if there is such a root.
fn filled(problem: Problem, request: Request) -> Derivation? {
  wider = {
    needed = try solve.scouted(problem, request, spare_lines(problem, request))
    solve.derive(problem, request.with_reserve(needed))
  } catch failure {
    match failure {
      Stuck(_) | PowerTooLarge(_) => return none
    }
  }

  if not wider.roots.any(root => root.uses_reserve) or is_hollow(wider) { return none }

  var verdicts = Verdicts {}
  if verdicts.is_void(problem, wider) { none } else { wider }
}

// Returns the unused lines that could bear on the wanted letter once something unknown is zero. Any
// letter that's multiplied by an unknown may then drop out, as z does from x = b + y*z. The
// used lines are kept whatever their letters, since others may be connected through them.
fn spare_lines(problem: Problem, request: Request) -> Selection {
  outlines = List.filled_by(problem.premises.size, at => {
    value = problem.premises[at].value
    unknowns = problem.unknowns(value)
    has_product = value.terms.any(term => {
      term.powers.count(power => problem.is_unknown(power.letter)) > 1
    })

    is_kept = has_product or request.chosen.has(at)
    Outline { unknowns, may_be_loose: if is_kept { [] } else { unknowns } }
  })

  Network(request.wanted, outlines).connected().filter(at => not request.chosen.has(at))
}
