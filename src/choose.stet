// Chooses which of a sheet's equations to use: the fewest that give a good answer.
import ./conditions { Condition }
import ./derivation { Derivation, Root, Stuck, Suspect }
import ./factors
import ./fraction { DividesByZero, Fraction }
import ./notation { Alphabet }
import ./polynomial { Letter, Polynomial, PowerTooLarge }
import ./problem { Problem }
import ./request { Request, Reserve, Route, Waypoint }
import ./solve
import ./trail { Trail }

part assumptions, gaps, routes, settled, zero_divisors

// Positions in the problem's premises, in order.
type Selection = List<Int>

// The number of selections grows exponentially. Past these, the search stops looking for the
// smallest, and solves everything that bears on the wanted letter together.
const most_visits = 20_000
const most_attempts = 300

// What's wrong with an answer, from the least serious to the most.
type Flaw = flawless | has_gap | has_no_root | restricts_knowns

fn flaw(found: Derivation) -> Flaw {
  if found.roots.is_empty() { return :has_no_root }
  if found.roots.any(root => root.trail.conditions.any(condition => condition.relation == :equal)) {
    return :restricts_knowns
  }

  if found.gaps.is_empty() { :flawless } else { :has_gap }
}

// Returns the gaps that weren't already accepted along with a waypoint.
fn own_gaps(found: Derivation) -> List<Polynomial> {
  found.gaps.filter(divisor => not found.earlier_divisors.has(divisor))
}

// F = m*a and F = m*g say nothing about m if a = g. With a unknown, it would mislead to answer that
// m is 0, or that no m fits, provided that a != g. A lone x*y = 0 is taken at its word.
fn is_hollow(found: Derivation) -> Bool {
  not own_gaps(found).is_empty()
    and found.roots.all(root => root.value.is_zero())
    and (found.roots.is_empty() or found.request.chosen.size > 1)
}

// Something to sort answers by, with the best first.
fn rank(found: Derivation) -> (Int, Int, Int, Int) {
  conditions = found.roots.sum(root => root.trail.conditions.size)
  (Int(flaw(found)), found.request.chosen.size, found.roots.size, conditions)
}

// An equation as the search sees it. `may_cancel` says that an unknown might drop out of it.
// A letter in `never_loose` doesn't make it useless, even if no other equation has that letter.
data Outline { unknowns: List<Letter>, may_cancel: Bool, never_loose: List<Letter> = [] }

type Search {
  problem: read Problem,
  wanted: Letter,
  outlines: List<Outline>,
  usable: Selection,
  wants_every_way: Bool = false,  // If so, it's up to the caller to see that one isn't void.
  found: List<Derivation> = [],
  hollow: Derivation? = none,  // the first that was passed over for that
  obstacle: Stuck = :undetermined,
  attempts: Int = 0,
  verdicts: Verdicts = Verdicts {},
}

pub fn best_derivation(problem: Problem, wanted: Letter) -> Derivation {
  best = with_assumptions(problem, any_derivation(problem, wanted))
  if best.request.route is none { best } else { solve.with_forgone_roots(problem, best) }
}

// Finds the roots that fit all of these lines, even if fewer would give the letter. The others are
// only used in a case that these leave open.
pub fn using_lines(problem: Problem, lines: [Int], wanted: Letter) -> Derivation? {
  var alone = copy problem
  for at in 0..problem.premises.size {
    if not lines.has(at) { alone.set_aside(at) }
  }

  found = {
    fewest = any_derivation(alone, wanted).request
    solve.derive(problem, fewest.with_afterward(lines))
  } catch Stuck(_) {
    reserve = Reserve { is_used_from_the_start: true }
    return filled(problem, Request { wanted, chosen: lines, reserve })
  }

  with_gaps_filled(problem, found)
}

fn any_derivation(problem: Problem, wanted: Letter) -> Derivation {
  var search = searched(problem, wanted)
  if (search.best() else by_a_route(problem, wanted)) is some(found) {
    return with_gaps_filled(problem, found)
  }

  hollow = search.hollow else fail search.obstacle
  filled(problem, hollow.request) else fail search.obstacle
}

fn smallest_derivation(problem: Problem, wanted: Letter) -> Derivation {
  var search = searched(problem, wanted)
  search.best() else fail search.obstacle
}

fn Search.best(edit self) -> Derivation? {
  for found in @found.sorted_by(found => rank(found)) {
    if not @verdicts.has_zero_gap(@problem, found.gaps, found.alphabet) { return found }
  }

  none
}

fn searched(problem: Problem, wanted: Letter) -> Search {
  var search = Search(problem, wanted, outlines_of(problem, problem.equations()))
  search.try_smallest_first()
  if not search.is_settled() { search.try_all_together() }
  search
}

fn Search.new(problem: Problem, wanted: Letter, take outlines: List<Outline>) -> Search {
  usable = List.filled_by(outlines.size, at => at)
  var search = Search { problem, wanted, outlines, usable }
  search.drop_loose_equations()
  search
}

fn outlines_of(problem: Problem, equations: [Polynomial]) -> List<Outline> {
  // After h = 0, the m in m*g*h needn't be known.
  zeros =
    equations.filter(value => value.terms.size == 1).flat_map(value => problem.unknowns(value))
  equations.map(value => {
    unknowns = problem.unknowns(value)
    has_unknown_factor = unknowns.any(letter => {
      not problem.unknowns(factors.content(value, letter)).is_empty()
    })

    Outline { unknowns, may_cancel: has_unknown_factor or unknowns.any(each => zeros.has(each)) }
  })
}

fn Search.is_settled(self) -> Bool {
  if @wants_every_way { return false }
  @found.any(found => flaw(found) == :flawless)
}

fn Search.try_smallest_first(edit self, attempts: Int = most_attempts) {
  var level = Set.of(@having([@wanted]).map(at => List.filled(1, at))), visits = 0
  while not level.is_empty() and not @is_settled() {
    var next = Set<Selection>()
    for selection in level {
      visits += 1
      if visits > most_visits or @attempts >= attempts { return }

      if @wants_every_way and @has_more_than_a_way(selection) { continue }

      // A loose letter has to be in the next equation. Otherwise any shared letter will do.
      loose = @loose_letters(selection)
      if loose.is_empty() { @attempt(selection) }
      links = if loose.is_empty() { @unknowns_in(selection) } else { copy loose[..1] }
      for at in @having(links) {
        if not selection.has(at) { next.add(((copy selection) + [at]).sorted()) }
      }
    }

    level = next
  }
}

fn Search.has_more_than_a_way(self, selection: Selection) -> Bool {
  @found.any(way => {
    way.request.chosen.size < selection.size
      and way.request.chosen.all(at => selection.has(at))
      and flaw(way) == :flawless
  })
}

// Solves all of the connected equations at once, to see which of them the answer comes from.
fn Search.try_all_together(edit self) {
  selection = @connected()
  found = @derived(selection) else return
  needed = Set.of(found.roots.flat_map(root => root.sources.keys())).keys().sorted()
  if not needed.is_empty() and needed != selection { @attempt(needed) }
  @found.push(found)
}

// Returns the usable equations that bear on the wanted letter, directly or through others.
fn Search.connected(self) -> Selection {
  var selection = List<Int>()
  loop {
    reached = @having(@unknowns_in(selection) + [@wanted])
    if reached == selection { return selection }
    selection = reached
  }
}

fn Search.attempt(edit self, selection: Selection) {
  if @derived(selection) is some(found) { @found.push(found) }
}

fn Search.derived(edit self, selection: Selection) -> Derivation? {
  @attempts += 1
  found = solve.derive(@problem, Request {
    wanted: @wanted,
    chosen: selection,
  }) catch Stuck(obstacle) {
    if @obstacle == :undetermined { @obstacle = obstacle }
    return none
  }

  if is_hollow(found) {
    if @hollow is none { @hollow = found }
    return none
  }

  if not @wants_every_way and @verdicts.is_void(@problem, found) { none } else { found }
}

// Dropping an equation with a loose letter can leave others loose, so this repeats.
fn Search.drop_loose_equations(edit self) {
  loop {
    loose = Set.of(@loose_letters(@usable))
    if loose.is_empty() { return }
    @usable = @usable.filter(at => not @outlines[at].unknowns.any(letter => loose.has(letter)))
  }
}

// Returns the unwanted unknowns that only one of these equations has, and that can't cancel there.
// Such an equation says what that letter is, and nothing about the others.
fn Search.loose_letters(self, selection: Selection) -> List<Letter> {
  var counts = Map<Letter, Int>()
  for at in selection {
    for letter in @outlines[at].unknowns { counts.increment(letter) }
  }

  selection
    .filter(at => not @outlines[at].may_cancel)
    .flat_map(at => @outlines[at].unknowns.filter(each => {
      each != @wanted and counts[each] == 1 and not @outlines[at].never_loose.has(each)
    }))
}

fn Search.unknowns_in(self, selection: Selection) -> List<Letter> {
  selection.flat_map(at => @outlines[at].unknowns)
}

// Returns the usable equations that have any of these letters.
fn Search.having(self, letters: [Letter]) -> Selection {
  sought = Set.of(letters)
  @usable.filter(at => @outlines[at].unknowns.any(letter => sought.has(letter)))
}
