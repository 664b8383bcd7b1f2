part of figures

// A formula says nothing where one of its steps divides by zero, though the lines may still have a
// solution there. So they're solved again, with the values put in, and with the rest of the sheet
// wherever they leave the letter open.

// Returns the figures that this gives, from the lowest. A value may come more than once.
fn solved_again(edit calculator: Calculator, problem: Problem, found: Derivation) -> List<Figure> {
  (used, wanted) = (found.request.chosen, found.request.wanted)
  if lines_lack_values(calculator, problem, used) or not divides_by_zero(edit calculator, found) {
    return []
  }

  sound = without_false_definitions(edit calculator, problem) else return []
  valued = with_values(edit calculator, sound, used) else return []
  solved = choose.using_lines(valued, used, wanted) catch PowerTooLarge {} { none }
  again = solved else return []

  var figures = List<Figure>()
  for root in again.roots {
    outcome = outcome_of(edit calculator, root, root.trail.conditions, again.alphabet)
    :figure(figure) = outcome else continue
    if choose.is_settled(valued, again, root, figure.provisos) { figures.push(figure) }
  }

  // Of two that are equal, the one that asks for less comes first.
  figures.sort_by(figure => figure.if_lines.size)
  figures.sort_with((a, b) => calculator.compare(a.value, b.value) < 0)
  figures
}

fn lines_lack_values(calculator: Calculator, problem: Problem, lines: [Int]) -> Bool {
  problem.with_lines_behind(lines).any(at => {
    lacks_values(calculator, problem, problem.premises[at].equation.sides.letters())
  })
}

fn lacks_values(calculator: Calculator, problem: Problem, names: [Text]) -> Bool {
  names.any(
    name => problem.known.has(problem.alphabet.letter(name)) and not calculator.has_value(name)
  )
}

// Returns true if the values make a step's divisor zero, in any of the cases. One that's zero
// whatever they are was already dealt with.
fn divides_by_zero(edit calculator: Calculator, found: Derivation) -> Bool {
  all = found.roots.flat_map(root => root.trail.conditions)
    + found.dead_ends.flat_map(end => end.trail.conditions)

  divisors =
    all.filter(each => each.source is :divisor(_)).flat_map(each => [each.stated, each.current])
  Set.of(divisors).keys().any(divisor => {
    not divisor.is_zero()
      and calculator.value_of(found.alphabet.formula(divisor)) is some(value)
      and calculator.is_zero(value)
  })
}

// With i*n = r, a high power has r/n in place of i. If n is 0, it has to be read as it's written.
// Returns none if that takes too large a number, or shows that the assumptions can't be met.
fn without_false_definitions(edit calculator: Calculator, problem: Problem) -> Problem? {
  are_sound = problem.definitions.all(each => {
    calculator.value_of(problem.alphabet.expanded(each.divisor)) is some(value)
      and not calculator.is_zero(value)
  })

  if are_sound {
    problem
  } else {
    problem.as_written() catch Invalid { .. } { return none }
  }
}

// Returns none if the values break a chosen line's divisor. Any other line is just set aside if it
// can't be given its values.
fn with_values(edit calculator: Calculator, problem: Problem, chosen: [Int]) -> Problem? {
  var valued = copy problem
  for at, premise in problem.premises {
    if chosen.has(at) {
      valued.premises[at] = try premise_with_values(edit calculator, problem, premise)
      continue
    }

    valued.set_aside(at)
    if lines_lack_values(calculator, problem, [at]) { continue }

    spare = premise_with_values(edit calculator, problem, premise) catch failure {
      match failure {
        NumberTooLarge(_) | PowerTooLarge(_) => continue
      }
    }

    valued.premises[at] = spare else continue
  }

  valued.assumptions = try conditions_with_values(edit calculator, problem, problem.assumptions)
  valued
}

fn premise_with_values(
  edit calculator: Calculator,
  problem: Problem,
  premise: Premise,
) -> Premise? {
  Premise {
    ..premise,
    value: (try calculator.value_of(problem.alphabet.expanded(premise.value))).numerator,
    divisors: try conditions_with_values(edit calculator, problem, premise.divisors),
  }
}

// Each is still stated as it was, so it reads the same, and bears on the same letters. One that
// lacks a value is left for when the roots are judged.
fn conditions_with_values(
  edit calculator: Calculator,
  problem: Problem,
  take all: List<Condition>,
) -> List<Condition>? {
  for edit condition in all {
    (top, bottom) = (condition.stated.numerator, condition.stated.denominator)

    // Multiplied out, it has no power of an unknown sum for the calculator to keep whole.
    written: Expression =
      :product([problem.alphabet.expanded(top), :reciprocal(problem.alphabet.expanded(bottom))])

    if lacks_values(calculator, problem, written.letters()) { continue }

    condition.current = try calculator.value_of(written)
    if condition.is_divisor() and condition.current.is_zero() { return none }
  }

  all
}
