// A sheet as the searches see it: which equations have which unknowns, and nothing more.
import ./factors
import ./polynomial { Letter, Polynomial }
import ./problem { Problem }

// Positions of equations, in order.
pub type Selection = List<Int>

// An unwanted unknown that only one equation has is usually *loose*. The equation then says what
// that letter is, and nothing about its others, so it's no use. `may_be_loose` leaves out any
// unknowns that can't make the equation useless in that way.
pub data Outline { unknowns: List<Letter>, may_be_loose: List<Letter> }

// `usable` has the equations that are left once those with loose letters are dropped.
pub type Network { wanted: Letter, outlines: List<Outline>, usable: Selection }

pub fn Network.new(wanted: Letter, take outlines: List<Outline>) -> Network {
  usable = List.filled_by(outlines.size, at => at)
  var network = Network { wanted, outlines, usable }
  network.drop_loose_equations()
  network
}

// An unknown that might cancel needs no other equation, so then none is taken to be loose.
pub fn of_equations(problem: Problem, wanted: Letter, equations: [Polynomial]) -> Network {
  // After h = 0, the m in m*g*h needn't be known.
  zeros =
    equations.filter(value => value.terms.size == 1).flat_map(value => problem.unknowns(value))
  outlines = equations.map(value => {
    unknowns = problem.unknowns(value)
    has_unknown_factor = unknowns.any(letter => {
      not problem.unknowns(factors.content(value, letter)).is_empty()
    })

    may_cancel = has_unknown_factor or unknowns.any(each => zeros.has(each))
    Outline { unknowns, may_be_loose: if may_cancel { [] } else { unknowns } }
  })

  Network(wanted, outlines)
}

// Returns the usable equations that bear on the wanted letter, directly or through others. The
// letters in each of the `ties` bear on one another too.
pub fn Network.connected(self, ties: [List<Letter>] = []) -> Selection {
  var reached = Set.of([@wanted])
  loop {
    (selection, size_before) = (@having(reached), reached.size)
    reached.extend(@unknowns_in(selection))
    for tie in ties {
      if tie.any(letter => reached.has(letter)) { reached.extend(tie) }
    }

    if reached.size == size_before { return selection }
  }
}

// Dropping an equation with a loose letter can leave others loose, so this repeats.
fn Network.drop_loose_equations(edit self) {
  loop {
    loose = Set.of(@loose_letters(@usable))
    if loose.is_empty() { return }
    @usable = @usable.filter(at => not @outlines[at].unknowns.any(letter => loose.has(letter)))
  }
}

fn Network.loose_letters(self, selection: Selection) -> List<Letter> {
  var counts = Map<Letter, Int>()
  for at in selection {
    for letter in @outlines[at].unknowns { counts.increment(letter) }
  }

  selection.flat_map(
    at => @outlines[at].may_be_loose.filter(each => each != @wanted and counts[each] == 1)
  )
}

fn Network.unknowns_in(self, selection: Selection) -> List<Letter> {
  selection.flat_map(at => @outlines[at].unknowns)
}

// Returns the usable equations that have any of these letters.
fn Network.having(self, letters: Set<Letter>) -> Selection {
  @usable.filter(at => @outlines[at].unknowns.any(letter => letters.has(letter)))
}

// The number of selections grows exponentially, so a walk ends once it has looked at this many.
const most_visits = 20_000

// Goes through the selections that might give the wanted letter, from the smallest. Those are
// connected, and have no loose letter.
pub type Walk {
  network: read Network,
  waiting: Set<Selection>,
  attempts_left: Int,
  visits_left: Int = most_visits,
}

// The walk gives no more than `most_attempts` selections in all.
pub fn Network.walk(self, most_attempts: Int) -> Walk {
  waiting = Set.of(@having(Set.of([@wanted])).map(at => List.filled(1, at)))
  Walk { network: self, waiting, attempts_left: most_attempts }
}

// Returns the selections of the next size, or none once the walk has ended. One that it `skips`
// isn't added to, either.
pub fn Walk.next_size(edit self, skips: fn(Selection) -> Bool) -> List<Selection>? {
  if @waiting.is_empty() { return none }

  var ready = List<Selection>(), next = Set<Selection>()
  for selection in take replace(edit @waiting, Set()) {
    if @visits_left == 0 or @attempts_left == 0 { return ready }

    @visits_left -= 1
    if skips(selection) { continue }

    // A loose letter has to be in the next equation. Otherwise any shared letter will do.
    loose = @network.loose_letters(selection)
    links = if loose.is_empty() { @network.unknowns_in(selection) } else { copy loose[..1] }
    for at in @network.having(Set.of(links)) {
      if not selection.has(at) { next.add(((copy selection) + [at]).sorted()) }
    }

    if loose.is_empty() {
      @attempts_left -= 1
      ready.push(selection)
    }
  }

  @waiting = next
  ready
}
