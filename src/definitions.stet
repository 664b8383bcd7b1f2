part of problem

// With i = r/12, (1 + i)^360 is a sum of known quantities to a high power. It has to be seen as one
// before its line is worked out, or it would be multiplied out.

// The premise at this position gives a letter in known quantities, once the earlier definitions are
// put into it, and provided that `divisor` isn't zero.
pub data Definition { at: Int, found: Substitution, divisor: Polynomial }

// Returns the problem with nothing put into its high powers.
pub fn Problem.as_written(self) -> Problem {
  alphabet = Alphabet { ..@alphabet, aliases: Map() }
  comparisons = @assumptions.filter_map(each => if each.source is :assumed(comparison) {
    some(comparison)
  } else {
    none
  })

  Problem {
    alphabet,
    known: @known,
    premises: @premises.map(premise => premise_of(premise.equation, alphabet)),
    assumptions: assumed(comparisons, alphabet),
    definitions: [],
  }
}

// Returns the definitions that these premises and their assumptions rely on, in order.
pub fn Problem.definitions_behind(self, chosen: [Int]) -> List<Definition> {
  if @definitions.is_empty() { return [] }

  names = chosen.flat_map(at => @premises[at].equation.sides.letters())
  var given = chosen.flat_map(at => @premises[at].given)
  for assumption in @assumptions_about(names.map(name => @alphabet.letter(name))) {
    :assumed(comparison) = assumption.source else continue
    given.append(given_for(comparison, @alphabet, @definitions))
  }

  var needed = Set.of(given.map(each => @alphabet.names[each.letter])), behind = List<Definition>()
  for each in reverse @definitions {
    if not needed.has(@alphabet.names[each.found.letter]) { continue }

    needed.extend(@premises[each.at].equation.sides.letters())
    behind.insert(0, each)
  }

  behind
}

// Returns these premises and the definitions' own. Those may bring in more assumptions.
pub fn Problem.with_lines_behind(self, chosen: [Int]) -> List<Int> {
  more = @definitions_behind(chosen).map(each => each.at).filter(at => not chosen.has(at))
  if more.is_empty() { chosen } else { @with_lines_behind(((copy chosen) + more).sorted()) }
}

// Returns what was put into the high powers on these sides.
fn given_for(
  sides: Comparison,
  alphabet: Alphabet,
  definitions: [Definition],
) -> List<Substitution> {
  if definitions.is_empty() { return [] }

  names =
    high_bases(sides).filter(base => alphabet.aliases.has(base)).flat_map(base => base.letters())
  definitions.map(each => each.found).filter(each => names.has(alphabet.names[each.letter]))
}

fn high_bases(sides: Comparison) -> List<Expression> {
  high_powers.bases(sides.left) + high_powers.bases(sides.right)
}

// Finds the unknowns that are in high powers, where it can, and keeps the sums that they make.
fn define(given: Sheet, known: Set<Text>, edit alphabet: Alphabet) -> List<Definition> {
  bases = given.comparisons().flat_map(sides => high_bases(sides))
  sought = Set.of(bases.flat_map(base => base.letters())).difference(known)
  if sought.is_empty() { return [] }

  var definitions = List<Definition>(), formulas = Map<Text, Expression>()
  for (name, at) in lines_towards(sought, given, known) {
    for base in high_bases(given.equations[at].sides) { alphabet.keep_given(base, known, formulas) }

    (found, divisor) = solved(given.equations[at], name, alphabet, definitions) else continue
    formula = alphabet.formula(found.value)
    if not formula.letters().all(each => known.has(each)) { continue }

    formulas[name] = formula
    definitions.push(Definition { at, found, divisor })
  }

  for base in bases { alphabet.keep_given(base, known, formulas) }
  definitions
}

// Returns what the letter is and what that divides by, or none if it drops out once the earlier
// ones are put in. A mistake is met again when the line is worked out for good.
fn solved(
  equation: Equation,
  name: Text,
  alphabet: Alphabet,
  earlier: [Definition],
) -> (Substitution, Polynomial)? {
  letter = alphabet.letter(name)
  {
    line = Fraction.of(premise_of(equation, alphabet).cancelled())
    zero = alphabet.reduced(alphabet.substituted(line, earlier.map(each => each.found))).numerator
    if zero.degree(letter) != 1 { return none }

    value = alphabet.reduced(fraction.solved_for(letter, zero).value)
    (Substitution { letter, value }, zero.leading(letter))
  } catch _ {
    return none
  }
}

// Returns the letters that lead to those that are sought, in order, each with the position of a
// line that has it to the first power and has no other unknown but earlier ones.
fn lines_towards(sought: Set<Text>, given: Sheet, known: Set<Text>) -> List<(Text, Int)> {
  // Taking every name for known keeps any high power from being multiplied out here.
  alphabet = alphabet_of(given, Set.of(given.letters()))
  var open = List.filled_by(given.equations.size, at => {
    (at, Set.of(given.equations[at].sides.letters()).difference(known))
  })

  var reached = List<(Text, Int)>(), found = Set<Text>()
  while open.find_where(((_, names)) => names.count(name => not found.has(name)) == 1)
      is some(next) {
    (at, names) = open.remove(next)
    name = copy names.difference(found).keys()[0]
    if is_linear(given.equations[at], name, alphabet) {
      reached.push((name, at))
      found.add(name)
    }
  }

  var needed = copy sought, lines = List<(Text, Int)>()
  for (name, at) in reverse reached {
    if not needed.has(name) { continue }

    needed.extend(given.equations[at].sides.letters())
    lines.insert(0, (name, at))
  }

  lines
}

fn is_linear(equation: Equation, name: Text, alphabet: Alphabet) -> Bool {
  if high_bases(equation.sides).any(base => base.letters().has(name)) { return false }
  premise = premise_of(equation, alphabet) catch _ { return false }
  premise.cancelled().degree(alphabet.letter(name)) == 1
}
