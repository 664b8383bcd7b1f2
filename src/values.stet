// Reads the known names and their values, and checks those against the assumptions.
import scan { ParseError }
import ./calculator { Calculator }
import ./expression { Expression }
import ./fraction { DividesByZero, Fraction }
import ./notation { Alphabet }
import ./number_limit { NumberTooLarge }
import ./parse
import ./polynomial { PowerTooLarge }
import ./problem { Invalid, Problem }
import ./sheet { Comparison }

pub data Known { names: List<Text> = [], values: Map<Text, Fraction> = Map() }

// Each list has items like R or R=4.7e3, with commas or spaces between them.
pub fn read_known(lists: [Text]) -> Known {
  var known = Known {}
  for item in items_in(lists) {
    (name, written) = item.cut('=')
    known.names.push(name)
    text = written else continue
    if not parse.is_name(name) { fail malformed(item) }

    value = value_in(item, text)
    if known.values.get_or_insert(name, value) != value {
      fail Invalid { message: "{name} is given two different values" }
    }
  }

  known
}

// Taking the rest of V=1,000, V=1 + 2 or V=1 k for spare names would give figures for the wrong V.
fn items_in(lists: [Text]) -> List<Text> {
  var items = List<Text>()
  for between_commas in lists.join(",").split(',') {
    for at, item in between_commas.words().list() {
      (name, written) = item.cut('=')
      if items.last() is some(before) {
        is_own_item = parse.is_name(name) and (at == 0 or written is not none)
        if name.is_empty() or (before.has('=') and not is_own_item) {
          fail malformed("{item} after {before}")
        }
      }

      items.push(item)
    }
  }

  items
}

fn malformed(what: Str) -> Invalid {
  Invalid {
    message: "--know has {what}, but a value is given as NAME=VALUE, without spaces or commas",
  }
}

fn value_in(item: Str, text: Str) -> Fraction {
  written = parse.whole_expression(text) catch ParseError(e) {
    fail Invalid { message: "the value {item}: {e.message}" }
  }

  if not written.letters().is_empty() {
    fail Invalid { message: "the value {item} has to be plain numbers, with no letters" }
  }

  Alphabet { names: [] }.value_of(written) catch failure {
    fail Invalid {
      message: match failure {
        DividesByZero(_) => "the value {item} divides by zero"
        NumberTooLarge(_) | PowerTooLarge(_) => "the value {item} has a number that's too large"
      },
    }
  }
}

// Fails if the values break an assumption with no help from the equations.
pub fn Known.check_assumptions(self, problem: Problem) {
  for assumption in problem.assumptions {
    :assumed(comparison) = assumption.source else continue
    valued = Set.of(comparison.letters().filter(name => @values.has(name))).keys()
    if valued.is_empty() { continue }

    (names, stated) = (valued.join(", "), comparison.written())
    is_broken = @breaks(comparison, problem.alphabet.names) catch failure {
      match failure {
        NumberTooLarge(_) | PowerTooLarge(_) => fail Invalid {
          message: "the assumption {stated} comes to a number that's too large",
        }
      }
    }

    if is_broken {
      fail Invalid { message: "the assumption {stated} is broken by what's given for {names}" }
    }
  }
}

fn Known.breaks(self, comparison: Comparison, names: [Text]) -> Bool {
  var calculator = Calculator(copy names, @values)
  difference: Expression = :sum([comparison.left, :negative(comparison.right)])
  value = calculator.value_of(difference) else return true
  calculator.refutes(value, comparison.relation)
}
