// Reads the known names and their values, and checks those against the assumptions.
import scan { ParseError }
import ./calculator { Calculator }
import ./expression { Expression }
import ./fraction { DividesByZero, Fraction }
import ./notation { Alphabet }
import ./number_limit { NumberTooLarge }
import ./parse
import ./polynomial { PowerTooLarge }
import ./problem { Invalid, Problem }
import ./sheet { Comparison }

pub data Known { names: List<Text> = [], values: Map<Text, Fraction> = Map() }

// Each item is like R or R=4.7e3.
pub fn read_known(items: [Text]) -> Known {
  var known = Known {}
  for at, item in items {
    (name, written) = item.cut('=')

    // Taking the rest of V=1,000 or V=1 + 2 for spare names would give figures for the wrong V.
    if at > 0 and not parse.is_name(name) and (name.is_empty() or items[at - 1].has('=')) {
      fail malformed("{item} after {items[at - 1]}")
    }

    known.names.push(name)
    text = written else continue
    if not parse.is_name(name) { fail malformed(item) }

    value = value_in(item, text)
    if known.values.get_or_insert(name, value) != value {
      fail Invalid { message: "{name} is given two different values" }
    }
  }

  known
}

fn malformed(what: Str) -> Invalid {
  Invalid {
    message: "--know has {what}, but a value is given as NAME=VALUE, without spaces or commas",
  }
}

fn value_in(item: Str, text: Str) -> Fraction {
  written = parse.whole_expression(text) catch ParseError(e) {
    fail Invalid { message: "the value {item}: {e.message}" }
  }

  if not written.letters().is_empty() {
    fail Invalid { message: "the value {item} has to be plain numbers, with no letters" }
  }

  Alphabet { names: [] }.value_of(written) catch failure {
    fail Invalid {
      message: match failure {
        DividesByZero(_) => "the value {item} divides by zero"
        NumberTooLarge(_) | PowerTooLarge(_) => "the value {item} has a number that's too large"
      },
    }
  }
}

// Fails if the values break an assumption with no help from the equations.
pub fn Known.check_assumptions(self, problem: Problem) {
  for assumption in problem.assumptions {
    :assumed(comparison) = assumption.source else continue
    valued = Set.of(comparison.letters().filter(name => @values.has(name))).keys()
    if valued.is_empty() { continue }

    (names, stated) = (valued.join(", "), comparison.written())
    is_broken = @breaks(comparison, problem.alphabet.names) catch failure {
      match failure {
        NumberTooLarge(_) | PowerTooLarge(_) => fail Invalid {
          message: "the assumption {stated} comes to a number that's too large",
        }
      }
    }

    if is_broken {
      fail Invalid { message: "the assumption {stated} is broken by what's given for {names}" }
    }
  }
}

fn Known.breaks(self, comparison: Comparison, names: [Text]) -> Bool {
  var calculator = Calculator(copy names, @values)
  difference: Expression = :sum([comparison.left, :negative(comparison.right)])
  value = calculator.value_of(difference) else return true
  calculator.refutes(value, comparison.relation)
}
