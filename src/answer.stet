// Answers a question about a sheet, from text to text.
import scan { ParseError }
import ./choose
import ./derivation { Derivation, Stuck }
import ./figures { Section }
import ./number_limit { NumberTooLarge }
import ./polynomial { Letter, PowerTooLarge }
import ./problem { Invalid, Problem }
import ./report { Length }
import ./rounding { Digits }
import ./sheet
import ./values { Known }

// `known` has the text of each --know, such as V,R=4.7e3.
pub data Question {
  known: List<Text>,
  wanted: List<Text>,
  assumptions: List<Text> = [],
  digits: Digits = rounding.usual_digits,
  length: Length = :full,
}

// `is_complete` is true if every wanted letter has a formula, or with values, a figure.
pub data Answer { text: Text, is_complete: Bool }

pub fn answer(sheet_text: Str, question: Question) -> Answer {
  known = values.read_known(question.known)
  problem = problem_from(sheet_text, known.names, question.assumptions)
  letters = question.wanted.map(name => problem.wanted(name))
  known.check_assumptions(problem)
  parts = letters.map(letter => answer_for(problem, letter, known, question))
  Answer {
    text: parts.map(part => part.text).join("\n----\n\n"),
    is_complete: parts.all(part => part.is_complete),
  }
}

fn problem_from(sheet_text: Str, known: [Text], assumptions: [Text]) -> Problem {
  var given = sheet.parse_sheet(sheet_text) catch ParseError(e) {
    fail Invalid { message: "line {e.line}, column {e.column}: {e.message}" }
  }

  for text in assumptions {
    links = sheet.parse_assumptions(text) catch ParseError(e) {
      fail Invalid { message: "the assumption {text}, column {e.column}: {e.message}" }
    }

    given.assumptions.append(links)
  }

  Problem(given, known) catch PowerTooLarge {} {
    fail Invalid { message: "an assumption has a power that's too large" }
  }
}

fn answer_for(problem: Problem, wanted: Letter, known: Known, question: Question) -> Answer {
  {
    found = choose.best_derivation(problem, wanted) catch Stuck(stuck) {
      return refusal(problem, wanted, explanation(problem, wanted, stuck))
    }

    if known.values.is_empty() or found.roots.is_empty() {
      return Answer {
        text: report.written(problem, found, "", question.length),
        is_complete: not found.roots.is_empty(),
      }
    }

    section = figures_for(problem, found, known, question.digits)
    Answer {
      text: report.written(problem, found, section.text, question.length),
      is_complete: section.has_figure,
    }
  } catch PowerTooLarge {} {
    refusal(problem, wanted, "a power grew too large.\n")
  }
}

fn figures_for(problem: Problem, found: Derivation, known: Known, digits: Digits) -> Section {
  figures.section(problem, found, known.values, digits) catch failure {
    name = problem.alphabet.names[found.request.wanted]
    match failure {
      NumberTooLarge(_) | PowerTooLarge(_) => fail Invalid {
        message: "the figure for {name} takes a number that's too large",
      }
    }
  }
}

fn refusal(problem: Problem, wanted: Letter, reason: Str) -> Answer {
  Answer { text: "No formula for {problem.alphabet.names[wanted]}: {reason}", is_complete: false }
}

fn explanation(problem: Problem, wanted: Letter, stuck: Stuck) -> Text {
  names = problem.alphabet.names
  if stuck is :too_high(degree) {
    return "it comes out to the power {degree}, and only 1 and 2 can be solved.\n"
  }

  var text = "no way was found to get it from the known quantities.\n"
  for premise in problem.premises {
    if not premise.equation.sides.letters().has(names[wanted]) { continue }

    value = premise.cancelled()
    others = problem.unknowns(value).filter(letter => letter != wanted)
    if not value.mentions(wanted) {
      text.add("  It cancels out of line {premise.equation.line}.\n")
    } else if not others.is_empty() {
      needed = others.map(letter => names[letter]).join(", ")
      text.add("  Line {premise.equation.line} also needs {needed}.\n")
    } else {
      text.add(
        "  Line {premise.equation.line} would divide by something that the sheet makes zero.\n"
      )
    }
  }

  text
}
