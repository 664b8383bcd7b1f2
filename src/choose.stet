// Chooses which of a sheet's equations to use: the fewest that give a good answer.
import ./conditions { Condition }
import ./derivation { Derivation, Root, Stuck, Suspect }
import ./factors
import ./fraction { DividesByZero, Fraction }
import ./network { Network, Outline, Selection }
import ./notation { Alphabet }
import ./polynomial { Letter, Polynomial, PowerTooLarge }
import ./problem { Problem }
import ./request { Request, Reserve, Route, Waypoint }
import ./solve
import ./trail { Trail }

part assumptions, gaps, routes, settled, zero_divisors

// Once it has solved this many selections, or the walk through them ends, the search stops looking
// for the smallest, and solves everything that bears on the wanted letter together.
const most_attempts = 300

// What's wrong with an answer, from the least serious to the most.
type Flaw = flawless | has_gap | has_no_root | restricts_knowns

fn flaw(found: Derivation) -> Flaw {
  if found.roots.is_empty() { return :has_no_root }
  if found.roots.any(root => root.trail.conditions.any(condition => condition.relation == :equal)) {
    return :restricts_knowns
  }

  if found.gaps.is_empty() { :flawless } else { :has_gap }
}

// Returns the gaps that weren't already accepted along with a waypoint.
fn own_gaps(found: Derivation) -> List<Polynomial> {
  found.gaps.filter(divisor => not found.earlier_divisors.has(divisor))
}

// F = m*a and F = m*g say nothing about m if a = g. With a unknown, it would mislead to answer that
// m is 0, or that no m fits, provided that a != g. A lone x*y = 0 is taken at its word.
fn is_hollow(found: Derivation) -> Bool {
  not own_gaps(found).is_empty()
    and found.roots.all(root => root.value.is_zero())
    and (found.roots.is_empty() or found.request.chosen.size > 1)
}

// Something to sort answers by, with the best first.
fn rank(found: Derivation) -> (Int, Int, Int, Int) {
  conditions = found.roots.sum(root => root.trail.conditions.size)
  (Int(flaw(found)), found.request.chosen.size, found.roots.size, conditions)
}

type Search {
  problem: read Problem,
  wanted: Letter,
  found: List<Derivation> = [],
  hollow: Derivation? = none,  // the first that was passed over for that
  obstacle: Stuck = :undetermined,
  verdicts: Verdicts = Verdicts {},
}

pub fn best_derivation(problem: Problem, wanted: Letter) -> Derivation {
  best = with_assumptions(problem, any_derivation(problem, wanted))
  if best.request.route is none { best } else { solve.with_forgone_roots(problem, best) }
}

// Finds the roots that fit all of these lines, even if fewer would give the letter. The others are
// only used in a case that these leave open.
pub fn using_lines(problem: Problem, lines: [Int], wanted: Letter) -> Derivation? {
  var alone = copy problem
  for at in 0..problem.premises.size {
    if not lines.has(at) { alone.set_aside(at) }
  }

  found = {
    fewest = any_derivation(alone, wanted).request
    solve.derive(problem, fewest.with_afterward(lines))
  } catch Stuck(_) {
    reserve = Reserve { is_used_from_the_start: true }
    return filled(problem, Request { wanted, chosen: lines, reserve })
  }

  with_gaps_filled(problem, found)
}

fn any_derivation(problem: Problem, wanted: Letter) -> Derivation {
  var search = searched(problem, wanted)
  if (search.best() else by_a_route(problem, wanted)) is some(found) {
    return with_gaps_filled(problem, found)
  }

  hollow = search.hollow else fail search.obstacle
  filled(problem, hollow.request) else fail search.obstacle
}

fn smallest_derivation(problem: Problem, wanted: Letter) -> Derivation {
  var search = searched(problem, wanted)
  search.best() else fail search.obstacle
}

fn Search.best(edit self) -> Derivation? {
  for found in @found.sorted_by(found => rank(found)) {
    if not @verdicts.has_zero_gap(@problem, found.gaps, found.alphabet) { return found }
  }

  none
}

fn searched(problem: Problem, wanted: Letter) -> Search {
  lines = network.of_equations(problem, wanted, problem.equations())
  var search = Search { problem, wanted }, walk = lines.walk(most_attempts)
  while walk.next_size(_ => false) is some(selections) {
    for selection in selections { search.attempt(selection) }
    if search.found.any(found => flaw(found) == :flawless) { return search }
  }

  search.try_all_together(lines.connected())
  search
}

// Solves all of the connected equations at once, to see which of them the answer comes from.
fn Search.try_all_together(edit self, selection: Selection) {
  found = @derived(selection) else return
  needed = Set.of(found.roots.flat_map(root => root.sources.keys())).keys().sorted()
  if not needed.is_empty() and needed != selection { @attempt(needed) }
  @found.push(found)
}

fn Search.attempt(edit self, selection: Selection) {
  if @derived(selection) is some(found) { @found.push(found) }
}

fn Search.derived(edit self, selection: Selection) -> Derivation? {
  found = solve.derive(@problem, Request {
    wanted: @wanted,
    chosen: selection,
  }) catch Stuck(obstacle) {
    if @obstacle == :undetermined { @obstacle = obstacle }
    return none
  }

  if is_hollow(found) {
    if @hollow is none { @hollow = found }
    return none
  }

  if @verdicts.is_void(@problem, found) { none } else { found }
}
