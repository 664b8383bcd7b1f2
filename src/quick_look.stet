part of solve

// A letter that the sheet leaves open is refused after this one pass, which spares it a search.

// Substitutes away all that it can without taking a root, and returns the equations that are left.
// Returns none if that's enough to give the wanted letter, or to show that nothing fits. It also
// gives up rather than cancel an unknown factor, since the answer may be where that factor is zero.
pub fn left_after_substituting(
  problem: Problem,
  chosen: [Int],
  wanted: Letter,
) -> List<Polynomial>? {
  prelude = Prelude { alphabet: problem.alphabet }
  var solver = Solver(problem, Request { wanted, chosen }, :answer, :no_roots, prelude)
  var case = Case {}
  {
    solver.open(edit case)
    while pivot.choose(problem, solver.position(case)) is some(next) {
      if next.letter == wanted { return none }

      taken = case.equations.remove(next.equation)
      if not problem.unknowns(factors.content(taken.value, next.letter)).is_empty() { return none }

      equation = solver.collect(edit case, taken, next.letter)
      solver.isolate(edit case, equation, next)
    }
  } catch failure {
    match failure {
      Objection(_) | Broken(_) | DividesByZero(_) => return none
      else => fail failure
    }
  }

  case.equations.map(equation => equation.value)
}
