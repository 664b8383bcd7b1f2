// Decides which letter to take out of which equation next. Any choice gives a correct answer, so
// this only affects whether one is found and how tidy it is.
import ./factors
import ./polynomial { Letter, Polynomial }
import ./problem { Problem }

// The ways to use an equation, from the most welcome to the least.
pub type Move =
  | direct      // The letter is to the first power, and it's the only unknown.
  | early_root  // As for `root`, but under the plan `roots_first`.
  | split       // An unknown factor is cancelled, and no more, under the plan `factors_first`.
  | linear      // The letter is to the first power, and other unknowns take its place.
  | pure_power  // The letter only ever appears as this power, so the power is substituted whole.
  | root        // The letter is squared, and it's the only unknown.
  | zero_root   // The letter is the only unknown, its power is too high, and it's a factor.
  | lowering    // Its highest power is substituted, which leaves lower ones in other equations.
  | set_aside   // The answer is found, and this equation only says what the letter is.

// Leaving square roots till last gives tidier formulas, but can end in a fourth power. `no_roots`
// stops once nothing can simply be substituted. `every_root` solves for a letter that could be set
// aside, too. `factors_first` is like `roots_first`, but parts an equation's factors before a
// substitution can multiply them into a cube.
pub type Plan = roots_last | roots_first | factors_first | no_roots | every_root

pub data Pivot { equation: Int, letter: Letter, move: Move }

// An equation that may be used next, which says that `value` is zero. `at` is its position among
// its case's equations. A deferred one is only used if no other can be.
pub data Offer { at: Int, value: Polynomial, is_deferred: Bool }

// Where the solver has got to.
pub data Position { offers: List<Offer>, wanted: Letter, has_answer: Bool, plan: Plan }

// Something to sort pivots by, with the best first.
data Rank {
  is_last_resort: Bool = false,
  divides_by_unknown: Bool = false,
  move: Int,
  other_unknowns: Int = 0,
  has_wanted: Bool = false,
  divisor_terms: Int = 0,
  terms: Int,
}

Rank is Ordered

// How a letter appears across all of the equations.
data Usage { equations: Int = 0, common_exponent: Int = 0, lowest_degree: Int = Int.max_value() }

pub fn choose(problem: Problem, position: Position) -> Pivot? {
  if position.plan == :factors_first and urgent_split(problem, position.offers) is some(split) {
    return split
  }

  usage = usage_of(problem, position.offers)

  // Lowering one letter can raise another, so it keeps to a fixed order to be sure of ending. It
  // takes the earliest letter that's shared, and never an equation that would spread an earlier
  // one.
  shared = usage.keys().filter(letter => letter != position.wanted and usage[letter].equations > 1)
  to_lower = shared.min()

  var options = List<(Bool, Rank, Pivot)>()
  for offer in position.offers {
    Offer { at, value, is_deferred } = offer
    earliest = problem.unknowns(value).filter(letter => letter != position.wanted).min()
    for letter in problem.unknowns(value) {
      content = factors.content(value, letter)
      core = factors.quotient(value, content)
      is_alone = problem.unknowns(core).size == 1
      if position.plan == :factors_first and not problem.unknowns(content).is_empty() {
        rank = Rank { move: Int(Move.split), terms: value.terms.size }
        options.push((is_deferred, rank, Pivot { equation: at, letter, move: :split }))
        continue
      }

      move = move_for(position, letter, core, is_alone, usage[letter]) else continue
      if move == :lowering and (letter != to_lower or letter != earliest) { continue }

      rank = rank_of(problem, position.wanted, letter, move, content, core)
      options.push((is_deferred, rank, Pivot { equation: at, letter, move }))
    }
  }

  options.min_by(((is_deferred, rank, _)) => (is_deferred, rank))?.2
}

// A product that's a cube already has to be parted while its factors can still be seen. Any name
// that's in just one of them will show it, even a known one.
fn urgent_split(problem: Problem, offers: [Offer]) -> Pivot? {
  for offer in offers {
    value = offer.value
    high = problem.unknowns(value).filter(letter => value.degree(letter) > 2)
    if high.is_empty() { continue }

    for letter in value.letters().filter(letter => letter < problem.alphabet.names.size) {
      content = factors.content(value, letter)
      rest = factors.quotient(value, content)
      if high.any(each => content.mentions(each)) and not problem.unknowns(rest).is_empty() {
        return Pivot { equation: offer.at, letter, move: :split }
      }
    }
  }

  none
}

fn usage_of(problem: Problem, offers: [Offer]) -> Map<Letter, Usage> {
  var all = Map<Letter, Usage>()
  for offer in offers {
    value = offer.value
    for letter in problem.unknowns(value) {
      edit usage = all.get_or_insert(letter, Usage {})
      usage.equations += 1
      usage.lowest_degree = min(usage.lowest_degree, value.degree(letter))
      for term in value.terms {
        usage.common_exponent = usage.common_exponent.gcd(term.degree(letter))
      }
    }
  }

  all
}

// `core` is the equation with its common factors cancelled. `is_alone` says that it has no other
// unknown.
fn move_for(
  position: Position,
  letter: Letter,
  core: Polynomial,
  is_alone: Bool,
  usage: Usage,
) -> Move? {
  (is_wanted, degree) = (letter == position.wanted, core.degree(letter))
  if is_alone and degree == 2 and position.plan == :every_root { return :early_root }
  if not is_wanted and usage.equations == 1 {
    return if position.has_answer { :set_aside } else { none }
  }

  if is_alone and degree == 1 { return :direct }
  if is_alone and degree == 2 and position.plan is :roots_first | :factors_first {
    return :early_root
  }

  if not is_wanted and degree == 1 { return :linear }
  if not is_wanted and degree == usage.common_exponent { return :pure_power }
  if position.plan == :no_roots { return none }
  if is_alone and degree == 2 { return :root }
  if is_alone and core.coefficient(letter, 0).is_zero() { return :zero_root }

  // Lowering a cube or more nearly always ends in too high a power, and can take minutes to. But
  // once there's an answer, every equation that's left has to be used up, to see that it holds.
  may_lower = degree == 2 or position.has_answer
  if not is_wanted and may_lower and degree == usage.lowest_degree { :lowering } else { none }
}

fn rank_of(
  problem: Problem,
  wanted: Letter,
  letter: Letter,
  move: Move,
  content: Polynomial,
  core: Polynomial,
) -> Rank {
  // In m*(a - g) = 0, it's more useful to cancel m than to cancel a - g and find that m is 0.
  cancels_unknown = not problem.unknowns(content).is_empty()
  cancels_too_much = cancels_unknown and (core.terms.size == 1 or content.mentions(wanted))
  divisor = core.leading(letter)
  Rank {
    is_last_resort: cancels_too_much or Int(move) >= Int(Move.lowering),
    divides_by_unknown: cancels_unknown or not problem.unknowns(divisor).is_empty(),
    move: Int(move),
    other_unknowns: problem.unknowns(core).size - 1,
    has_wanted: core.mentions(wanted),
    divisor_terms: divisor.terms.size,
    terms: core.terms.size,
  }
}
