part of solve

// A letter that's found first may lose a root to an assumption. The answer then says which root of
// the wanted letter is *forgone* with it, on a `which rules out` line.

// Returns the derivation with the forgone roots of each dead end filled in.
pub fn with_forgone_roots(problem: Problem, found: Derivation) -> Derivation {
  var noted = found
  for at, end in found.dead_ends {
    tried = end.tried else continue
    source = match end.objection {
      :breaks(broken) | :breaks_unless_double(broken) => copy broken.source
      else => continue
    }

    if tried.letter == found.request.wanted or source is not :assumed(_) { continue }

    assumptions = problem.assumptions.filter(each => each.source != source)
    root = Root { value: copy tried.value, step: end.step }
    given = [Finding { letter: tried.letter, roots: [root] }]
    without = Problem { ..copy problem, assumptions }
    prelude = Prelude { alphabet: copy noted.alphabet }

    // With that root given, the other waypoints may not be needed.
    direct = Request { ..found.request, route: none }
    relaxed = by_plan(without, direct, :answer, :roots_first, prelude, given) catch Stuck(_) {
      carry_out(without, found.request, :answer, prelude, given) catch Stuck(_) { continue }
    }

    fixed = relaxed.alphabet.letters_behind(tried.value.letters())
    values =
      Set.of(relaxed.roots.filter_map(each => general_value(each, fixed, relaxed.alphabet))).keys()
    noted.dead_ends[at].forgone = values.filter(
      value => not found.roots.any(kept => relaxed.alphabet.are_equal(kept.value, value))
    )
    noted.alphabet = relaxed.alphabet
  }

  noted
}

// Returns a root's value in a form that can be shown without the equations that were left over, or
// none if those take special values of the known quantities.
//
// An equation such as sqrt(z^2) = z is true over a whole range. It has a factor that's always zero
// for some choice of signs, which says what that square root comes to. But a `fixed` square root
// has to keep its own sign, so an equation in one has to be seen to hold.
fn general_value(root: Root, fixed: Set<Letter>, alphabet: Alphabet) -> Fraction? {
  all = root.trail.conditions
  var value = root.value
  for equation in all.filter(each => each.source is :left_over(_) and not each.current.is_zero()) {
    known = conditions.facts_from(all.filter(each => each.relation != :equal), alphabet)
    bases = factors.factored(equation.current.numerator).factors.map(factor => factor.base)
    zero = try bases.first_where(base => {
      alphabet.times_conjugates(base).is_zero() and not known.contradicts(Fraction.of(base), :equal)
    })

    letter = try alphabet.last_root(zero)
    if fixed.has(letter) {
      if known.implies(Fraction.of(zero), :equal) { continue }
      return none
    }

    value = alphabet.reduced(
      fraction.solved_for(letter, zero).applied_to(value)
    ) catch DividesByZero {} {
      return none
    }
  }

  value
}
