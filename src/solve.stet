// Solves a chosen set of equations for one letter.
import ./conditions { Broken, Condition, StepNumber }
import ./derivation { DeadEnd, Derivation, Objection, Root, Step, Stuck, Suspect }
import ./factors
import ./facts { Facts }
import ./fraction { DividesByZero, Fraction, Substitution }
import ./notation { Alphabet }
import ./pivot { Offer, Pivot, Plan, Position }
import ./polynomial { Letter, Polynomial }
import ./problem { Premise, Problem }
import ./quadratic
import ./request { Request }
import ./trail { Steps, Trail }
import ./verify

part forgone, probe, quick_look, reserve, waypoints, zero_cases

// An equation that's still to be used: `value` is zero, as was last shown in `step`.
data Pending { value: Polynomial, step: StepNumber, sources: Sources = Sources {} }

// What went into an equation: some premises, by their positions, and perhaps the supposition of a
// zero case that its divisor is zero.
data Sources { premises: Set<Int> = Set(), has_supposition: Bool = false }

fn Sources.union(self, other: Sources) -> Sources {
  Sources {
    premises: @premises.union(other.premises),
    has_supposition: @has_supposition or other.has_supposition,
  }
}

// How a case begins.
type Opening =
  | sheet
  | root(from: Pending, Substitution, objection: Objection?)
  | zero(divisor: Pending, rest: Pending?)
  | found(Letter, Root, is_only_root: Bool)

// One line of reasoning. A quadratic forks it into one for each root, and dividing by an unknown
// quantity leaves a *zero case*, in which that divisor is zero after all.
type Case {
  is_zero_case: Bool = false,
  uses_reserve: Bool = false,  // If so, it's only this case that ends when it's stuck.
  opening: Opening = :sheet,
  findings: List<Finding> = [],  // those that are still to be put in
  equations: List<Pending> = [],
  trail: Trail = Trail(),
  substitutions: List<Substitution> = [],
  answer: Fraction? = none,
  answer_step: StepNumber = 0,
  answer_sources: Set<Int> = Set(),
}

// Why the solver is run. Only the first purpose gives roots that are shown. A scout is described in
// reserve.stet, and the two probes in probe.stet. Where an equation is left with only known
// quantities in it, `may_tie_knowns` makes it a condition. Otherwise its case is ruled out.
table Purpose         | checks_roots: Bool | may_tie_knowns: Bool {
  answer              | true               | true
  scout               | false              | true
  probe_for_root      | false              | false
  probe_for_open_case | false              | false
}

type Solver {
  problem: read Problem,
  premises: List<Premise>,
  purpose: Purpose,
  plan: Plan,
  record: Derivation,
  zero_cases: List<Case> = [],
  reserve_cases: Int = 0,  // how many cases have used the reserve
}

// What's been worked out before a request is begun. The steps to any waypoints come first in it.
data Prelude { alphabet: Alphabet, steps: Steps = Steps(), dead_ends: List<DeadEnd> = [] }

pub fn derive(problem: Problem, request: Request) -> Derivation {
  carry_out(problem, request, :answer, Prelude { alphabet: problem.alphabet })
}

// Anything that's `given` is put in first, on the way to each waypoint too.
fn carry_out(
  problem: Problem,
  request: Request,
  purpose: Purpose,
  take prelude: Prelude,
  given: [Finding] = [],
) -> Derivation {
  route = request.route else return by_either_plan(problem, request, purpose, prelude, given)

  var findings = copy given
  for waypoint in route.waypoints {
    if given.any(finding => finding.letter == waypoint.letter) { continue }

    found = carry_out(problem, waypoint.request(), :answer, prelude, given)
    findings.push(Finding { letter: waypoint.letter, roots: found.roots })
    prelude = Prelude { alphabet: found.alphabet, steps: found.steps, dead_ends: found.dead_ends }
  }

  // This plan always uses a line as soon as it has one unknown left, to the first or second power.
  by_plan(problem, request, purpose, :roots_first, prelude, findings)
}

fn by_either_plan(
  problem: Problem,
  request: Request,
  purpose: Purpose,
  prelude: Prelude,
  given: [Finding],
) -> Derivation {
  by_plan(problem, request, purpose, :roots_last, prelude, given) catch Stuck.too_high(_) {
    by_plan(problem, request, purpose, :roots_first, prelude, given)
  }
}

fn by_plan(
  problem: Problem,
  take request: Request,
  purpose: Purpose,
  plan: Plan,
  take prelude: Prelude,
  findings: [Finding],
) -> Derivation {
  request.chosen = problem.with_lines_behind(request.chosen)
  uses_reserve = request.reserve?.is_used_from_the_start else false
  var solver = Solver(problem, request, purpose, plan, prelude)
  solver.explore(Case { findings, uses_reserve })
  take solver.record
}

fn Solver.new(
  problem: Problem,
  take request: Request,
  purpose: Purpose,
  plan: Plan,
  take prelude: Prelude,
) -> Solver {
  premises = request.chosen.map(at => problem.premises[at])
  Prelude { alphabet, steps, dead_ends } = take prelude
  record = Derivation { request, alphabet, steps, dead_ends }
  Solver { problem, premises, purpose, plan, record }
}

// Follows a case and all of its forks, each to its end before the next begins.
fn Solver.explore(edit self, take start: Case) {
  var waiting: List<Case> = [start]
  while waiting.pop() is some(case) { waiting.append(@follow(case).reversed()) }
  for case in take replace(edit @zero_cases, []) { @explore_zero_case(case) }
}

// Takes a case as far as a root, an objection or a fork. Returns the cases that it forks into.
fn Solver.follow(edit self, take case: Case) -> List<Case> {
  objection: Objection = {
    @open(edit case)
    return @work_through(edit case)
  } catch failure {
    match failure {
      Objection(objection) => objection
      Broken(broken) => :breaks(broken.condition)
      DividesByZero(_) => :zero_divisor
      Stuck(_) if case.uses_reserve => :left_open
      else => fail failure
    }
  }

  step = @note(edit case, :dead_end(objection))
  tried: Substitution? = match case.opening {
    :root(_, root, _) => root
    :found(letter, root, _) => Substitution { letter, value: root.value }
    :sheet | :zero(_, _) => none
  }

  @record.dead_ends.push(DeadEnd { step, tried, objection, trail: case.trail })
  []
}

fn Solver.note(edit self, edit case: Case, take step: Step) -> StepNumber {
  if step.divisor() is some(divisor) and @record.alphabet.has_square_root(divisor) {
    @record.suspects.push(Suspect { divisor, found: case.substitutions })
  }

  case.trail.note(edit @record.steps, step)
}

fn Solver.open(edit self, edit case: Case) {
  match copy case.opening {
    :sheet => {
      @take_premises(edit case)
      @use_definitions(edit case)
      @leave_earlier_zero_cases(case)
      if @record.request.route?.isolating is some(at) { @isolate_in_advance(edit case, at) }
    }
    :found(letter, root, is_only_root) => {
      substitution = Substitution { letter, value: root.value }
      if not is_only_root { _ = @note(edit case, :tried_root(root.step, substitution)) }
      @rely_on(edit case, root)
      @commit(edit case, substitution, Sources { premises: root.sources })
    }
    :root(from, root, objection) => {
      _ = @note(edit case, :tried_root(from.step, root))
      if objection is some(reason) { fail reason }
      @commit(edit case, root, from.sources)
    }
    :zero(divisor, rest) => {
      supposed = Condition(:left_over(divisor.step), :equal, Fraction.of(divisor.value))
      conditions.check(case.trail.conditions + [supposed], @record.alphabet)
      step = @note(edit case, :supposed_zero(divisor.step, divisor.value))
      sources = Sources { has_supposition: true }
      @admit(edit case, Pending { ..divisor, step, sources: sources.union(divisor.sources) })
      if rest is some(equation) {
        remaining_step = @note(edit case, :remaining(equation.step, equation.value))
        @admit(edit case, Pending {
          ..equation,
          step: remaining_step,
          sources: sources.union(equation.sources),
        })
      }
    }
  }
}

fn Solver.take_premises(edit self, edit case: Case) {
  names = @premises.flat_map(premise => premise.equation.sides.letters())
  case.trail.add(@problem.assumptions_about(names.map(name => @record.alphabet.letter(name))))
  case.trail.add(@premises.flat_map(premise => premise.divisors))

  for at, premise in copy @premises {
    step = @note(edit case, :taken(premise.equation, premise.given, premise.value))
    sources = Sources { premises: Set.of([@record.request.chosen[at]]) }
    @admit(edit case, Pending { value: premise.value, step, sources })
  }
}

// A letter that was put into a high power has to come from the same line here, so that whatever
// that divides by is listed. Doing so doesn't draw on the reserve, even if the line is in it.
fn Solver.use_definitions(edit self, edit case: Case) {
  for definition in @problem.definitions_behind(@record.request.chosen) {
    letter = definition.found.letter
    at = case.equations.find_where(each => {
      each.sources.premises.has(definition.at)
        and @problem.unknowns(each.value) == [letter]
        and each.value.degree(letter) == 1
    }) else continue

    var equation = @collect(edit case, case.equations.remove(at), letter)
    if @record.request.reserve is some(reserve) {
      equation.sources.premises = equation.sources.premises.difference(reserve.premises)
    }

    @isolate(edit case, equation, Pivot { equation: at, letter, move: :direct })
  }
}

fn Solver.work_through(edit self, edit case: Case) -> List<Case> {
  if not case.findings.is_empty() {
    Finding { letter, roots } = case.findings.remove(0)
    return roots.map(root => Case { ..case, opening: :found(letter, root, roots.size == 1) })
  }

  if case.uses_reserve { @count_reserve_case() }
  while pivot.choose(@problem, @position(case)) is some(next) {
    equation = @collect(edit case, case.equations.remove(next.equation), next.letter)
    @end_if_settled(equation)
    @give_up_if_tangled(equation)
    match next.move {
      :root | :early_root => return @solve_square(edit case, equation, next.letter)
      :split => @admit(edit case, equation)
      :zero_root => @cancel_letter(edit case, equation, next.letter)
      :direct | :linear | :pure_power | :lowering | :set_aside =>
        @isolate(edit case, equation, next)
    }
  }

  if @purpose == :probe_for_open_case { return [@with_hidden_equation(case)] }

  value = case.answer else fail @obstacle(case)
  if @purpose.checks_roots {
    verify.check_root(@premises, case.substitutions, edit case.trail, @record.alphabet)
  }

  @record.roots.push(Root {
    value,
    step: case.answer_step,
    trail: case.trail,
    sources: case.answer_sources,
    solved_letters: @letters_solved_by(case.substitutions),
    substitutions: case.substitutions,
    uses_reserve: case.uses_reserve,
  })

  []
}

fn Solver.letters_solved_by(self, substitutions: [Substitution]) -> Set<Letter> {
  var solved = Set<Letter>()
  for each in reverse substitutions {
    others =
      each.value.letters().filter(letter => @problem.is_unknown(letter) and letter != each.letter)
    if each.exponent <= 2 and others.all(letter => solved.has(letter)) { solved.add(each.letter) }
  }

  solved
}

fn Solver.position(self, case: Case) -> Position {
  var offers = List<Offer>()
  for at, equation in case.equations {
    if @holds_back(case, equation) { continue }
    offers.push(Offer { at, value: equation.value, is_deferred: @defers(case, equation) })
  }

  Position {
    offers,
    wanted: @record.request.wanted,
    has_answer: case.answer is not none or @purpose == :probe_for_open_case,
    plan: @plan_for(case),
  }
}

fn Solver.plan_for(self, case: Case) -> Plan {
  if case.answer is none {
    return if case.uses_reserve { :factors_first } else { @plan }
  }

  // A scout only goes on in case the other lines simply rule a new root out.
  if @purpose == :scout { return :no_roots }
  if @record.request.afterward is none { @plan } else { :every_root }
}

// The premises for afterward wait until there's an answer. A scout has no use for them even then.
fn Solver.defers(self, case: Case, equation: Pending) -> Bool {
  (case.answer is none or @purpose == :scout)
    and @record.request.afterward is some(afterward)
    and equation.sources.premises.has_any(afterward)
}

// Says why a case that has no move left has no answer.
fn Solver.obstacle(self, case: Case) -> Stuck {
  wanted = @record.request.wanted
  for equation in case.equations {
    core = factors.quotient(equation.value, factors.content(equation.value, wanted))
    if @problem.unknowns(core) == [wanted] { return :too_high(core.degree(wanted)) }
  }

  :undetermined
}

// Adds an equation to the case, less any factor that's already listed as nonzero.
fn Solver.admit(edit self, edit case: Case, take equation: Pending) {
  if equation.value.is_zero() { return }

  var rest = equation.value
  for condition in case.trail.conditions {
    if condition.is_divisor() {
      rest = factors.without_factors_of(rest, condition.current.numerator)
    }
  }

  if rest != equation.value {
    factor = factors.quotient(equation.value, rest)
    equation.value = rest
    equation.step = @note(edit case, :cancelled(equation.step, factor, none, rest))
  }

  @end_if_settled(equation)
  if not @problem.unknowns(rest).is_empty() { return case.equations.push(equation) }
  if @is_beside_the_point(equation) { return }
  if rest.is_constant() { fail Objection.false_equation(equation.step) }

  // A zero case that needs a coincidence among the known quantities is no general answer.
  if case.is_zero_case or not @purpose.may_tie_knowns {
    fail Objection.needs_coincidence(equation.step)
  }

  case.trail.add([Condition(:left_over(equation.step), :equal, Fraction.of(rest))])
  conditions.check(case.trail.conditions, @record.alphabet)
}

// Gathers the powers of `letter`, and cancels what all of the terms have in common.
fn Solver.collect(edit self, edit case: Case, equation: Pending, letter: Letter) -> Pending {
  is_upside_down = equation.value.leading(letter).terms.all(term => term.coefficient.negative)
  value = if is_upside_down { equation.value.negated() } else { equation.value }
  collected = Pending {
    ..equation,
    value,
    step: @note(edit case, :collected(equation.step, letter, value)),
  }

  factor = factors.content(value, letter)
  if factor.is_one() { return collected }

  rest = factors.quotient(value, factor)
  @leave_zero_case(case, Pending { ..equation, value: factor, step: @record.steps.next() }, none)
  step = @note(edit case, :cancelled(collected.step, factor, letter, rest))
  Pending { ..equation, value: rest, step }
}

// Turns x^3 = a*x into x^2 = a. The zero case has the other root.
fn Solver.cancel_letter(edit self, edit case: Case, equation: Pending, letter: Letter) {
  lowest = equation.value.terms.map(term => term.degree(letter)).min() else panic("it has terms")
  factor = polynomial.power_of(letter, lowest)
  rest = factors.quotient(equation.value, factor)
  step = @record.steps.next()
  @leave_zero_case(case, Pending { ..equation, value: polynomial.power_of(letter), step }, none)
  _ = @note(edit case, :cancelled(equation.step, factor, none, rest))
  @admit(edit case, Pending { ..equation, value: rest, step })
}

// Gets the highest power of the letter by itself. Returns that, and the step that shows it.
fn Solver.divide_by_leading(
  edit self,
  edit case: Case,
  equation: Pending,
  letter: Letter,
) -> (Substitution, StepNumber) {
  (exponent, divisor) = (equation.value.degree(letter), equation.value.leading(letter))
  other_side = divisor.times(polynomial.power_of(letter, exponent)).minus(equation.value)
  value = @record.alphabet.with_sums_tidied(fraction.ratio(other_side, divisor))
  substitution = Substitution { letter, exponent, value }
  if divisor.is_one() { return (substitution, equation.step) }

  step = @record.steps.next()
  rest = if other_side.is_zero() { none } else { some(Pending { ..equation, value: other_side }) }
  @leave_zero_case(case, Pending { ..equation, value: divisor, step }, rest)
  _ = @note(edit case, :isolated(equation.step, divisor, substitution))
  (substitution, step)
}

// Gets the highest power of the letter by itself, and takes it out of the other equations.
fn Solver.isolate(edit self, edit case: Case, equation: Pending, next: Pivot) {
  (substitution, step) = @divide_by_leading(edit case, equation, next.letter)
  (letter, exponent) = (next.letter, substitution.exponent)

  // The other equations may keep lower powers of the letter, so this one is still needed.
  if next.move == :lowering {
    @substitute(edit case, substitution, equation.sources)
    return case.equations.push(equation)
  }

  if exponent == 2 {
    @require_real(edit case, quadratic.discriminant(equation.value, letter, @record.alphabet), step)
  } else if exponent % 2 == 0 and not substitution.value.mentions(letter) {
    @require_real(edit case, substitution.value, step)
  } else if exponent % 2 == 0 {
    case.trail.add([Condition(:real_value(letter, step), :equal, Fraction.of(equation.value))])
  }

  @commit(edit case, substitution, equation.sources)

  // A line that's held in reserve may keep a lower power too, so this one is held along with it.
  if copy case.equations.first_where(each => each.value.mentions(letter)) is some(held) {
    case.equations.push(Pending { ..equation, sources: equation.sources.union(held.sources) })
  }
}

// Substitutes into the equations that are still to be used.
fn Solver.substitute(edit self, edit case: Case, substitution: Substitution, sources: Sources) {
  for equation in take replace(edit case.equations, []) {
    before = Fraction.of(equation.value)
    if not substitution.applies_to(before) {
      case.equations.push(equation)
      continue
    }

    value = @record.alphabet.reduced(@record.alphabet.put_into(before, substitution)).numerator
    step = @note(edit case, :substituted(equation.step, substitution, value))
    @admit(edit case, Pending { value, step, sources: equation.sources.union(sources) })
  }
}

// Returns a case for each root.
fn Solver.solve_square(
  edit self,
  edit case: Case,
  equation: Pending,
  letter: Letter,
) -> List<Case> {
  (divisor, step) = (equation.value.leading(letter), @record.steps.next())
  nonzero = Condition(:divisor(step), :unequal, Fraction.of(divisor))
  known = conditions.facts_from(case.trail.conditions + [nonzero], @record.alphabet)
  found = quadratic.roots(equation.value, letter, known, edit @record.alphabet)
  var values: List<Fraction> = [found.center.plus(found.spread)]
  if not found.spread.is_zero() { values.push(found.center.minus(found.spread)) }
  values = values.map(value => @record.alphabet.reduced(value))
  _ = @note(edit case, :solved_square(equation.step, divisor, letter, values))
  @require_real(edit case, found.radicand, step)

  // x >= 0 excludes -sqrt(a), though that's allowed when a is 0, as the other root then covers it.
  // So only one of the two may be dropped in this way.
  roots = values.map(value => Substitution { letter, value })
  var objections = List.filled<Objection?>(roots.size, none)
  for at, root in reverse roots {
    if roots.size == 2 and objections.all(objection => objection is none) {
      objections[at] = @objection_if_distinct(case, root, found.spread)
    }
  }

  from = Pending { ..equation, step }
  List.filled_by(roots.size, at => Case { ..case, opening: :root(from, roots[at], objections[at]) })
}

fn Solver.require_real(self, edit case: Case, radicand: Fraction, step: StepNumber) {
  if Facts(@record.alphabet).implies(radicand, :at_least) { return }

  case.trail.add([Condition(:real_root(step), :at_least, radicand)])
  conditions.check(case.trail.conditions, @record.alphabet)
}

// Returns an objection if the root is allowed only where the two roots are equal.
fn Solver.objection_if_distinct(
  self,
  case: Case,
  root: Substitution,
  spread: Fraction,
) -> Objection? {
  var trial = case.trail.conditions
  conditions.substitute(edit trial, root, @record.alphabet) catch Broken { .. } { return none }

  trial.insert(0, Condition(:divisor(@record.steps.list.size), :unequal, spread))
  conditions.check(trial, @record.alphabet) catch Broken(broken) {
    if broken.condition.source is :assumed(_) { return :breaks_unless_double(broken.condition) }
  }

  none
}

// Makes a substitution everywhere, and for good.
fn Solver.commit(edit self, edit case: Case, substitution: Substitution, sources: Sources) {
  case.substitutions.push(substitution)
  if substitution.letter == @record.request.wanted {
    case.answer = substitution.value
    case.answer_step = @record.steps.list.size
    case.answer_sources = sources.premises
  }

  case.trail.substitute(substitution, @record.alphabet)
  @substitute(edit case, substitution, sources)
}
