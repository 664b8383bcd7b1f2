// What the solver is asked to do.
import ./polynomial { Letter }

// A plain request names a letter, and the premises to solve together for it. Each of the other
// three fields says how to use some of those premises, and any of them can go with the others.
// Premises are given by their positions in the problem.
pub data Request {
  wanted: Letter,
  chosen: List<Int>,  // all of the premises, including those that the fields below name

  // The letters to find first, where solving the premises together tangles them.
  route: Route? = none,

  // If the assumed letters are to be found from each root, the premises that were only chosen for
  // that. There may be no such premises, and every root is still taken that far.
  afterward: Set<Int>? = none,

  // The premises to turn to in a zero case that's stuck. With no reserve, that case is just a gap.
  // With one, even if it's empty, the case is tried again.
  reserve: Reserve? = none,
}

// A letter to find on the way to the wanted one, and how it's found.
pub data Waypoint { letter: Letter, chosen: List<Int>, route: Route? }

// `isolating` is the position of a premise in which the wanted letter is isolated before the
// waypoints' roots are put in.
pub data Route { waypoints: List<Waypoint>, isolating: Int? = none }

// A case leaves these premises alone until it has its answer, unless it can't get one without them.
// If no case can, then even the first one uses them.
pub data Reserve { premises: Set<Int> = Set(), is_used_from_the_start: Bool = false }

// Adds premises that are solved together with the rest.
pub fn Request.with_premises(self, more: [Int]) -> Request {
  Request { ..self, chosen: Set.of(@chosen + more).keys().sorted() }
}

// Adds premises that go on from each root to find the other letters.
pub fn Request.with_afterward(self, more: [Int]) -> Request {
  added = Set.of(more.filter(at => not @chosen.has(at)))
  Request { ..@with_premises(more), afterward: added.union(@afterward else Set()) }
}

// Adds premises to the reserve. None of them is chosen yet.
pub fn Request.with_reserve(self, more: [Int]) -> Request {
  earlier = @reserve else Reserve {}
  reserve = Reserve { ..earlier, premises: Set.of(more).union(earlier.premises) }
  Request { ..@with_premises(more), reserve }
}

// A waypoint is found from the lines as they're written, just as if it had been asked for.
pub fn Waypoint.request(self) -> Request {
  Request { wanted: @letter, chosen: @chosen, route: @route }
}
