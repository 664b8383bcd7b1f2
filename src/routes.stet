part of choose

// Solving equations together can tangle them, though a user could ask for one letter after another
// and so reach the wanted one. This search does what that user would.

// A line that may give `letter`, once the `others` are found. `at` is its position.
data Link { at: Int, letter: Letter, others: List<Letter> }

type RouteSearch {
  problem: read Problem,
  skips_open: Bool,
  links: List<Link>,     // those still to be tried, from the nearest to the wanted letter
  missing: Set<Letter>,  // letters that only a link can give
  reached: Map<Letter, Waypoint> = Map(),
}

// Searching for a letter is slow, so it's only done for a link that nothing else holds up. Tests
// turn `skips_open` off, to see that it only saves time.
fn by_a_route(problem: Problem, wanted: Letter, skips_open: Bool = true) -> Derivation? {
  if skips_open and is_left_open(problem, wanted) { return none }

  var search = RouteSearch {
    problem,
    skips_open,
    links: links_to(problem, wanted),
    missing: Set.of([wanted]),
  }

  loop {
    open = search.links.filter(link => not link.others.any(other => search.missing.has(other)))
    letter = try open.first()?.letter
    links = open.filter(link => link.letter == letter)
    needed = links.flat_map(link => link.others)
    if needed.first_where(other => not search.reached.has(other)) is some(other) {
      search.look_for(other)
      continue
    }

    search.links.retain(link => not links.has(link))
    options = links.filter_map(link => search.through(link))
    found = options.min_by(option => rank(option)) else continue
    if letter == wanted { return copy found }
    search.keep(found)
  }
}

// Returns true if the whole sheet is seen to allow a letter endlessly many values, so that nothing
// can give it. This takes one pass, where a search may take hundreds.
fn is_left_open(problem: Problem, letter: Letter) -> Bool {
  chosen = network.of_equations(problem, letter, problem.equations()).connected()
  left = solve.left_after_substituting(problem, chosen, letter) else return false

  // A law that's stated in two ways leaves one equation twice, give or take a term as a factor.
  distinct = Map.of(left, value => (without_common_term(value), value)).values()
  network.of_equations(problem, letter, distinct).connected().is_empty()
}

fn without_common_term(value: Polynomial) -> Polynomial {
  if value.terms.size == 1 { return copy value }

  common = factors.common_factor(value, Polynomial.of(copy value.terms[..1]))
  factors.quotient(value, common).upright()
}

// It takes powers that are 1 or 2 apart to give a letter, as in x^2 = a or x^4 = a*x^3.
fn links_to(problem: Problem, letter: Letter) -> List<Link> {
  var links = List<Link>()
  for at, premise in problem.premises {
    powers = premise.value.terms.map(term => term.degree(letter))
    if powers.any(high => 1 <= high <= 2 or powers.any(low => 1 <= high - low <= 2)) {
      others = problem.unknowns(premise.value).filter(other => other != letter)
      links.push(Link { at, letter, others })
    }
  }

  links
}

fn RouteSearch.look_for(edit self, letter: Letter) {
  @missing.add(letter)
  if @skips_open and is_left_open(@problem, letter) { return }

  @links.append(links_to(@problem, letter))
  found = smallest_derivation(@problem, letter) catch failure {
    match failure {
      Stuck(_) | PowerTooLarge(_) => return
    }
  }

  @keep(found)
}

fn RouteSearch.keep(edit self, found: Derivation) {
  if found.roots.is_empty() { return }

  letter = found.request.wanted
  @reached[letter] = Waypoint { letter, chosen: found.request.chosen, route: found.request.route }
  @missing.retain(each => each != letter)
  @links.retain(link => link.letter != letter)
}

// Solves the link's line together with the lines that give its other letters.
fn RouteSearch.through(self, link: Link) -> Derivation? {
  others = link.others.map(other => @reached[other])
  chosen = Set.of(others.flat_map(other => other.chosen) + [link.at]).keys().sorted()
  var options = List<Derivation>()
  for route in routes_by(others, link.at) {
    request = Request { wanted: link.letter, chosen: copy chosen, route }
    found = solve.derive(@problem, request) catch Stuck(_) { continue }
    if is_misleading(@problem, found) { continue }
    if flaw(found) is :flawless | :has_gap { return found }
    options.push(found)
  }

  options.min_by(found => rank(found))
}

// Finding all of a line's other letters works whenever the line then gives its own. But fewer
// waypoints take fewer steps, and pair up fewer roots that can't go together, so they come first.
fn routes_by(others: [Waypoint], premise: Int) -> List<Route> {
  earliest = Set.of(others.flat_map(other => other.route?.waypoints else [other])).keys()
  var choices = Set.of([List<Waypoint>()])
  choices.extend(earliest.map(waypoint => List.filled(1, waypoint)))
  choices.extend([earliest, copy others])
  choices.map(waypoints => Route { waypoints })
    + choices.map(waypoints => Route { waypoints, isolating: premise })
}

fn is_misleading(problem: Problem, found: Derivation) -> Bool {
  // x*y = 0 gives x if y != 0, and y if x != 0. It doesn't follow that nothing fits x + y.
  is_self_defeating = found.roots.is_empty() and found.dead_ends.all(end => {
    end.objection is :breaks(condition) and condition.source is :divisor(_)
  })

  var verdicts = Verdicts {}
  is_self_defeating
    or is_hollow(found)
    or verdicts.is_void(problem, found)
    or verdicts.has_zero_gap(problem, own_gaps(found), found.alphabet)
}
