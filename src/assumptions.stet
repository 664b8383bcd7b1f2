part of choose

// An assumption that p > 0 can exclude a root for v, or say when each root applies, though p = m*v
// isn't needed to find v. So where there are several roots, lines are added for such letters.

// There are two passes. The first only drops roots, and needn't find the assumed letters to do so.
// The second has to find them, which shows a root twice if such a letter has two values. So it
// comes last, and isn't needed where the first leaves one root.
fn with_assumptions(problem: Problem, take best: Derivation) -> Derivation {
  var verdicts = Verdicts {}
  for assumption in problem.assumptions {
    if best.roots.size < 2 { break }
    if with_fewer_roots(problem, best, assumption, edit verdicts) is some(wider) { best = wider }
  }

  for assumption in problem.assumptions.filter(each => each.source is :assumed(_)) {
    if distinct_roots(best).size < 2 { break }
    if carried(problem, best, assumption, edit verdicts) is some(wider) { best = wider }
  }

  best
}

// Solves the lines that give an assumption's letters together with the rest, if that drops a root.
fn with_fewer_roots(
  problem: Problem,
  found: Derivation,
  assumption: Condition,
  edit verdicts: Verdicts,
) -> Derivation? {
  afterward = Problem { ..problem, known: problem.known.union(used_letters(problem, found)) }
  var lines = List<Int>()
  for letter in assumption.stated.letters().filter(letter => afterward.is_unknown(letter)) {
    link = smallest_derivation(afterward, letter) catch Stuck(_) { continue }
    lines.extend(link.request.chosen)
  }

  request = found.request.with_premises(lines)
  if request.chosen.size == found.request.chosen.size { return none }

  together = solve.derive(problem, request) catch Stuck(_) { return none }
  wider = with_gaps_filled(problem, together)
  if is_hollow(wider) or flaw(wider) == :restricts_knowns { return none }
  if wider.roots.size >= found.roots.size or verdicts.is_void(problem, wider) { return none }
  wider
}

fn used_letters(problem: Problem, found: Derivation) -> Set<Letter> {
  Set.of(found.request.chosen.flat_map(at => problem.unknowns(problem.premises[at].value)))
}

fn distinct_roots(found: Derivation) -> List<Fraction> {
  Set.of(found.roots.map(root => root.value)).keys()
}

// Goes on from each root to put an assumption in known quantities, if that tells the roots apart.
fn carried(
  problem: Problem,
  found: Derivation,
  assumption: Condition,
  edit verdicts: Verdicts,
) -> Derivation? {
  letters = found.roots.flat_map(root => reading(assumption, root).letters())
  if not letters.any(letter => problem.is_unknown(letter)) { return none }

  afterward = knowing_roots(problem, found)
  sought = Set.of(letters.filter(letter => afterward.is_unknown(letter))).keys()
  var links = sought.map(letter => any_derivation(afterward, letter)) catch Stuck(_) { return none }
  var best = carried_by(problem, found, assumption, links, edit verdicts)

  // The nearest lines may give a letter two values, or give it from known quantities and not from
  // the root. Other lines may then say more.
  for at, letter in sought {
    if best is not none and follows_the_root(problem, links[at]) { continue }

    nearest = copy links[at]
    for other in other_ways(afterward, letter, nearest.request.chosen) {
      if best is not none and not follows_the_root(problem, other) { continue }

      links[at] = other
      wider = carried_by(problem, found, assumption, links, edit verdicts)
      if wider is none { links[at] = nearest } else { best = wider }
      if wider is not none and follows_the_root(problem, other) { break }
    }
  }

  best
}

fn carried_by(
  problem: Problem,
  found: Derivation,
  assumption: Condition,
  links: [Derivation],
  edit verdicts: Verdicts,
) -> Derivation? {
  request = found.request.with_afterward(links.flat_map(link => link.request.chosen))
  continued = solve.derive(problem, request) catch Stuck(_) { return none }
  wider = with_gaps_filled(problem, continued)
  if is_telling(problem, found, wider, assumption) and not verdicts.is_void(problem, wider) {
    wider
  } else {
    none
  }
}

// Returns true if a link gives one value from the root, with no help from an assumption.
fn follows_the_root(problem: Problem, link: Derivation) -> Bool {
  link.roots is [only]
    and link.dead_ends.is_empty()
    and link.alphabet.letters_behind(only.value.letters()).any(each => problem.is_unknown(each))
}

// A sheet that states its laws in several ways has hundreds, and the long ones are slow to solve.
const most_attempts_at_other_ways = 50

// Returns other sets of lines that give a letter and have none to spare, from the smallest. It's up
// to the caller to see that one isn't void.
fn other_ways(problem: Problem, letter: Letter, nearest: Selection) -> List<Derivation> {
  lines = network.of_equations(problem, letter, problem.equations())
  if lines.connected().all(at => nearest.has(at)) { return [] }

  var ways = List<Derivation>(), walk = lines.walk(most_attempts_at_other_ways)
  while walk.next_size(selection => ways.any(way => is_more_than(selection, way)))
      is some(selections) {
    for chosen in take selections {
      way = solve.derive(problem, Request { wanted: letter, chosen }) catch Stuck(_) { continue }
      if not is_hollow(way) and flaw(way) is :flawless | :has_gap { ways.push(way) }
    }
  }

  ways.filter(way => way.request.chosen != nearest)
}

// Returns true if the selection only adds lines to a way that needs no more.
fn is_more_than(selection: Selection, way: Derivation) -> Bool {
  way.request.chosen.size < selection.size
    and way.request.chosen.all(at => selection.has(at))
    and flaw(way) == :flawless
}

// Returns the problem as it stands once a root is chosen. A used line has no more to say, unless it
// ties together letters that are still open.
fn knowing_roots(problem: Problem, found: Derivation) -> Problem {
  solved = used_letters(problem, found)
    .filter(letter => found.roots.all(root => root.solved_letters.has(letter)))

  var afterward = Problem { ..problem, known: problem.known.union(solved) }
  for at in found.request.chosen {
    if afterward.unknowns(problem.premises[at].value).size < 2 { afterward.set_aside(at) }
  }

  afterward
}

// Returns what an assumption has come to for this root, in the same form wherever it says the same.
fn reading(assumption: Condition, root: Root) -> Fraction {
  at = root.trail.conditions.find_where(each => each.source == assumption.source)
    else return assumption.stated
  value = root.trail.conditions[at].current.without_numbers()
  is_flipped = assumption.relation == :unequal and value.numerator.starts_negative()
  if is_flipped { value.negated() } else { value }
}

// Returns true if `wider` has dropped a root, or has the assumption differently for some of them.
fn is_telling(
  problem: Problem,
  found: Derivation,
  wider: Derivation,
  assumption: Condition,
) -> Bool {
  // The added lines mustn't just tie the known quantities together.
  most_ties = found.roots.map(root => ties(root)).max() else panic("there are several roots")
  is_tied = not wider.roots.is_empty() and wider.roots.all(root => ties(root) > most_ties)
  if is_tied or is_hollow(wider) { return false }

  values = distinct_roots(wider)
  readings = values.map(value => {
    alike = wider.roots.filter(root => root.value == value).map(root => reading(assumption, root))
    Set.of(alike.filter(each => not each.letters().any(letter => problem.is_unknown(letter))))
  })

  values.size < distinct_roots(found).size or readings.any(each => each != readings[0])
}

fn ties(root: Root) -> Int {
  root.trail.conditions.count(each => each.source is :left_over(_))
}
