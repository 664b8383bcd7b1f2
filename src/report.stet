// Lays out an answer: the formulas, any figures, their conditions, what was ruled out, what wasn't
// checked and the steps.
import ./conditions { Condition }
import ./derivation { Derivation, Root }
import ./expression { Expression }
import ./notation { Alphabet }
import ./problem { Problem }
import ./wording

// A condition as it's printed. A restated one is another condition, put in known quantities.
data Entry { statement: Text, origin: Text, is_restated: Bool = false }

// A short answer has no steps, and no notes after its conditions. It still has every divisor and
// every assumption, even if that takes a section after the conditions.
pub type Length = full | short

pub fn written(problem: Problem, found: Derivation, figures: Str, length: Length) -> Text {
  // Every condition of every root is printed.
  claim every root in found.roots {
    every condition in root.trail.conditions {
      if succeeds {
        result.contains(entry_for(condition, found.alphabet).statement)
      }
    }
  }

  // So is every assumption, whether or not it's a condition.
  claim every condition in problem.assumptions {
    if succeeds and condition.source is :assumed(comparison) {
      result.contains(comparison.written())
    }
  }

  // And so is every divisor of a case that was ruled out.
  claim every end in found.dead_ends {
    every condition in end.trail.conditions {
      if succeeds and condition.is_divisor() {
        result.contains(entry_for(condition, found.alphabet).statement)
      }
    }
  }

  // If no root is left, the reason for each case is given, however short the answer.
  claim every end in found.dead_ends {
    if succeeds and found.roots.is_empty() {
      result.contains(wording.objection(end.objection, found.alphabet))
    }
  }

  of_roots = entries_of_roots(problem, found)
  of_dead_ends = found.dead_ends.map(end => grounds(end.trail.conditions, found.alphabet))
  everywhere = in_all(if of_roots.is_empty() { of_dead_ends } else { of_roots })

  formulas = roots_section(problem, found, of_roots, everywhere, length)
  shared = if everywhere.is_empty() { "  none\n" } else { lines(everywhere, "  ", length) }
  ruled_out = ruled_out_section(found, of_dead_ends, of_roots, everywhere, length)
  unchecked = unchecked_section(problem, of_roots + of_dead_ends)

  // Wording a step can fail, and a short answer has to be refused whenever the full one is.
  steps = steps_section(found)
  working = if length == :full { steps } else { "" }
  "{formulas}{figures}\nConditions\n{shared}{ruled_out}{unchecked}{working}"
}

// A root with its conditions in the order of the answer, which has the shared ones first.
pub data Listing { root: Root, conditions: List<Condition> }

// Returns, for each root that's printed and in the same order, all of the roots that it stands for.
pub fn printed_roots(problem: Problem, found: Derivation) -> List<List<Listing>> {
  of_roots = entries_of_roots(problem, found)
  everywhere = in_all(of_roots)
  readings(problem, found, of_roots, everywhere).values().map(alike => alike.map(at => {
    root = found.roots[at]
    in_order = root.trail.conditions.sorted_by(condition => {
      statement = wording.statement(condition, found.alphabet)
      everywhere.find_where(entry => entry.statement == statement) else everywhere.size
    })

    Listing { root, conditions: in_order }
  }))
}

// How a root reads in a full answer: its formula, and the conditions that not every root has.
data Reading { formula: Text, provisos: List<Entry> }

// Roots that read just the same are only printed once. This returns the readings in order, each
// with the positions of its roots. The formulas and the figures both go by it, which is what keeps
// each figure in the place of its root.
fn readings(
  problem: Problem,
  found: Derivation,
  of_roots: [List<Entry>],
  everywhere: [Entry],
) -> Map<Reading, List<Int>> {
  claim every listed in of_roots {
    every entry in listed {
      if succeeds {
        is_among(entry, everywhere) or any reading, _ in result { reading.provisos.has(entry) }
      }
    }
  }

  known = problem.known.map(letter => problem.alphabet.names[letter])
  var alike = Map<Reading, List<Int>>()
  for at, listed in of_roots {
    formula = final_formula(found.roots[at], found.alphabet, known).written()
    reading = Reading { formula, provisos: listed.filter(entry => not is_among(entry, everywhere)) }
    alike.get_or_insert(reading, []).push(at)
  }

  alike
}

fn entries_of_roots(problem: Problem, found: Derivation) -> List<List<Entry>> {
  claim if succeeds {
    result.size == found.roots.size and every at, root in found.roots {
      every condition in root.trail.conditions {
        entry_for(condition, found.alphabet) succeeds
          and is_among(entry_for(condition, found.alphabet), result[at])
      }
    }
  }

  var all = List<List<Entry>>()
  for next in found.roots {
    all.push(entries(problem, next.trail.conditions, found.alphabet))
  }

  all
}

fn roots_section(
  problem: Problem,
  found: Derivation,
  of_roots: [List<Entry>],
  everywhere: [Entry],
  length: Length,
) -> Text {
  claim every listed in of_roots {
    every entry in listed {
      if succeeds {
        is_among(entry, everywhere) or result.contains(entry.statement)
      }
    }
  }

  name = found.alphabet.names[found.request.wanted]
  if of_roots.is_empty() {
    return "No real value of {name} fits, given the conditions below.\n"
  }

  var text = ""
  shown = readings(problem, found, of_roots, everywhere).keys()
  for at, reading in shown {
    invariant every earlier in shown[..at] {
      every entry in earlier.provisos { text.contains(entry.statement) }
    }

    block = "{name} = {reading.formula}\n{lines(reading.provisos, "    if ", length)}"
    text.add(if at == 0 { block } else { "or {block}" })
  }

  text
}

// A short answer that has a root only keeps the cases that rest on something which isn't listed
// above them.
fn ruled_out_section(
  found: Derivation,
  of_dead_ends: [List<Entry>],
  of_roots: [List<Entry>],
  everywhere: [Entry],
  length: Length,
) -> Text {
  claim if succeeds and of_dead_ends.size == found.dead_ends.size {
    every listed in of_dead_ends {
      every entry in listed {
        is_among(entry, everywhere)
          or (length == :short and is_listed(entry.statement, of_roots))
          or result.contains(entry.statement)
      }
    }
  }

  claim every end in found.dead_ends {
    if succeeds and found.roots.is_empty() {
      wording.objection(end.objection, found.alphabet) succeeds
        and result.contains(wording.objection(end.objection, found.alphabet))
    }
  }

  var text = ""
  for at, end in found.dead_ends {
    what = if end.tried is some(root) {
      wording.equality(root, found.alphabet)
    } else {
      "Any value"
    }

    reason = wording.objection(end.objection, found.alphabet)
    var block = "  {what}, in step {end.step}: {reason}\n"
    name = found.alphabet.names[found.request.wanted]
    for value in end.forgone {
      invariant block.contains(reason)

      block.add("    which rules out {name} = {found.alphabet.formula(value).written()}\n")
    }

    adds_nothing = of_dead_ends[at].all(entry => {
      is_among(entry, everywhere) or is_listed(entry.statement, of_roots)
    })

    if length == :short and adds_nothing and not found.roots.is_empty() { continue }

    text.add("{block}{provisos(of_dead_ends[at], everywhere, length)}")
  }

  if text.is_empty() { text } else { "\nRuled out\n{text}" }
}

// Lists the assumptions that no case has as a condition.
fn unchecked_section(problem: Problem, cases: [List<Entry>]) -> Text {
  claim every condition in problem.assumptions {
    if condition.source is :assumed(comparison) {
      is_listed(comparison.written(), cases) or result.contains(comparison.written())
    }
  }

  var text = "", shown = Set<Text>()
  for condition in problem.assumptions {
    invariant every statement in shown { text.contains(statement) }

    :assumed(comparison) = condition.source else continue
    statement = comparison.written()
    if is_listed(statement, cases) or shown.has(statement) { continue }

    text.add("  {statement}\n")
    shown.add(statement)
  }

  if text.is_empty() { text } else { "\nNot checked\n{text}" }
}

fn is_listed(statement: Text, cases: [List<Entry>]) -> Bool {
  cases.any(listed => listed.any(entry => entry.statement == statement))
}

fn steps_section(found: Derivation) -> Text {
  var text = "\nSteps\n"
  for at, step in found.steps.list {
    text.add("  ({at + 1}) {wording.step(step, found.alphabet)}\n")
  }

  text
}

// Every formula that's given as an answer comes through here.
fn final_formula(root: Root, alphabet: Alphabet, known: [Text]) -> Expression {
  claim if succeeds {
    every name: Text {
      if result.mentions(name) { known.has(name) }
    }
  }

  formula = alphabet.formula(root.value)
  if not formula.letters().all(name => known.has(name)) { panic("a formula has an unknown in it") }
  formula
}

// Lists the conditions as they arose. Then it restates those about unknown quantities in terms of
// known ones, so that the user can check them, unless they already follow from the others.
fn entries(problem: Problem, all: [Condition], alphabet: Alphabet) -> List<Entry> {
  claim if succeeds {
    every condition in all {
      entry_for(condition, alphabet) succeeds and is_among(entry_for(condition, alphabet), result)
    }
  }

  var listed = all.map(condition => entry_for(condition, alphabet))
  granted =
    conditions.facts_from(all.filter(condition => is_checkable(problem, condition)), alphabet)
  for condition in all {
    (value, relation) = (condition.current, condition.relation)
    if is_checkable(problem, condition) { continue }
    if value.letters().any(letter => problem.is_unknown(letter)) { continue }
    if granted.implies(value, relation) { continue }

    listed.push(Entry {
      statement: wording.against_zero(value, relation, alphabet),
      origin: "so that {wording.statement(condition, alphabet)}",
      is_restated: true,
    })
  }

  without_repeats(listed)
}

// Returns true if the condition is printed in known quantities alone.
fn is_checkable(problem: Problem, condition: Condition) -> Bool {
  not condition.letters(problem.alphabet).any(letter => problem.is_unknown(letter))
}

// Lists what the ruling out of a case rests on: the assumptions, and the divisors on the way to it.
fn grounds(all: [Condition], alphabet: Alphabet) -> List<Entry> {
  claim every condition in all {
    if succeeds and condition.is_divisor() {
      entry_for(condition, alphabet) succeeds and is_among(entry_for(condition, alphabet), result)
    }
  }

  relied_on = all.filter(condition => condition.is_divisor() or condition.source is :assumed(_))
  without_repeats(relied_on.map(condition => entry_for(condition, alphabet)))
}

fn entry_for(condition: Condition, alphabet: Alphabet) -> Entry {
  Entry {
    statement: wording.statement(condition, alphabet),
    origin: wording.origin(condition, alphabet),
  }
}

fn without_repeats(listed: [Entry]) -> List<Entry> {
  claim every entry in listed { is_among(entry, result) }

  var kept = List<Entry>()
  for entry in listed {
    if not is_among(entry, kept) { kept.push(entry) }
  }

  kept
}

fn is_among(entry: Entry, listed: [Entry]) -> Bool {
  listed.any(other => other.statement == entry.statement)
}

// Returns the conditions that every case has. One case's divisor mustn't hide behind another's
// restatement, even if they read the same.
fn in_all(cases: [List<Entry>]) -> List<Entry> {
  first = cases.first() else return []
  first.filter(entry => cases.all(listed => listed.any(other => {
    other.statement == entry.statement and other.is_restated == entry.is_restated
  })))
}

// Writes the conditions that one case has beyond those that are listed for all.
fn provisos(listed: [Entry], everywhere: [Entry], length: Length) -> Text {
  claim every entry in listed {
    is_among(entry, everywhere) or result.contains(entry.statement)
  }

  lines(listed.filter(entry => not is_among(entry, everywhere)), "    if ", length)
}

fn lines(listed: [Entry], opening: Str, length: Length) -> Text {
  claim every entry in listed { result.contains(entry.statement) }

  var text = ""
  for entry in listed {
    note = if length == :full { "  [{entry.origin}]" } else { "" }
    text.add("{opening}{entry.statement}{note}\n")
  }

  text
}
