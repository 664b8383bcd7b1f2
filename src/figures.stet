// Puts the user's values into an answer. Each root gets a figure, or the reason that it has none.
import ./calculator { Calculator }
import ./choose
import ./conditions { Condition }
import ./derivation { Derivation, Root }
import ./expression { Expression }
import ./fraction { DividesByZero, Fraction }
import ./notation { Alphabet }
import ./number_limit { NumberTooLarge }
import ./polynomial { Letter, PowerTooLarge }
import ./problem { Invalid, Premise, Problem }
import ./report
import ./rounding { Digits }
import ./wording

part solve_again

pub data Section { text: Text, has_figure: Bool }

// `provisos` are the conditions that still have a letter. `if_lines` words them, without repeats.
data Figure { value: Fraction, provisos: List<Condition>, if_lines: List<Text> }

type Outcome = figure(Figure) | broken(statement: Text) | lacking(names: List<Text>)

type Verdict = met | broken | has_letter | has_no_value

pub fn section(
  problem: Problem,
  found: Derivation,
  values: Map<Text, Fraction>,
  digits: Digits,
) -> Section {
  var calculator = Calculator(problem.alphabet.names, values)
  var text = "\nFigures\n", given = List<Figure>()
  name = problem.alphabet.names[found.request.wanted]
  for cases in report.printed_roots(problem, found) {
    outcomes =
      cases.map(case => outcome_of(edit calculator, case.root, case.conditions, found.alphabet))

    // A printed root only fails if all of the cases that it stands for do.
    match outcomes.first_where(outcome => outcome is not :broken(_)) else outcomes[0] {
      :broken(statement) => text.add("  no figure: {statement} fails\n")
      :lacking(names) => text.add("  no figure: no value for {names.join(", ")}\n")
      :figure(figure) => {
        text.add("  {name} = {calculator.figure(figure.value, digits)}\n{figure.ifs()}")
        given.push(figure)
      }
    }
  }

  for figure in solved_again(edit calculator, problem, found) {
    if given.any(earlier => calculator.compare(earlier.value, figure.value) == 0) { continue }

    text.add("  {name} = {calculator.figure(figure.value, digits)}  [solved again]\n{figure.ifs()}")
    given.push(figure)
  }

  Section { text, has_figure: not given.is_empty() }
}

fn Figure.ifs(self) -> Text { @if_lines.map(statement => "    if {statement}\n").join("") }

// `listed` has the root's conditions, in the order in which they're to be tried.
fn outcome_of(
  edit calculator: Calculator,
  root: Root,
  listed: [Condition],
  alphabet: Alphabet,
) -> Outcome {
  var provisos = List<Condition>(), has_passed_over = false
  for condition in listed {
    match verdict(edit calculator, condition, root, alphabet) {
      :met => {}
      :broken => return :broken(wording.statement(condition, alphabet))
      :has_letter => provisos.push(condition)
      :has_no_value => has_passed_over = true
    }
  }

  // Each divisor and each radicand has a condition of its own, so one of those should have failed.
  if has_passed_over { panic("a condition has no value, though none fails") }

  formula = alphabet.formula(root.value)
  needed = Set.of(formula.letters())
  lacking = alphabet.names.filter(name => needed.has(name) and not calculator.has_value(name))
  if not lacking.is_empty() { return :lacking(lacking) }

  value = calculator.value_of(formula)
    else panic("a formula has no value, though none of its conditions fails")
  if_lines = Set.of(provisos.map(each => wording.statement(each, alphabet))).keys()
  :figure(Figure { value, provisos, if_lines })
}

fn verdict(
  edit calculator: Calculator,
  condition: Condition,
  root: Root,
  alphabet: Alphabet,
) -> Verdict {
  // This one has been substituted into itself, so it seems to be met. Its letter was never found.
  if condition.source is :real_value(_, _) { return :has_letter }

  value = calculator.value_of(alphabet.formula(condition.current)) else return :has_no_value
  if calculator.has_letter(value) { return :has_letter }
  if not calculator.refutes(value, condition.relation) { return :met }

  // With x = sqrt(a), x^2 > 1 has become a > 1. But if a is negative, there's no x to judge.
  is_judged =
    condition.letters(alphabet).all(letter => exists(edit calculator, letter, root, alphabet))
  if is_judged { :broken } else { :has_no_value }
}

// Returns false if what a letter comes to for this root divides by zero or isn't real.
fn exists(edit calculator: Calculator, letter: Letter, root: Root, alphabet: Alphabet) -> Bool {
  value = alphabet.reduced(
    alphabet.substituted(Fraction.of(polynomial.power_of(letter)), root.substitutions)
  ) catch DividesByZero {} {
    return false
  }

  calculator.value_of(alphabet.formula(value)) is not none
}
