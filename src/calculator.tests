import ./number_limit { NumberTooLarge }
import ./parse

fn typed(text: Str) -> Expression { parse.whole_expression(text) }

fn root(text: Str) -> Expression { :square_root(typed(text)) }

// a has this value, and m has none.
fn outcome(written: Expression, a: Str) -> Text {
  value = Alphabet { names: [] }.value_of(typed(a))
  var calculator = Calculator(["a", "m"], Map.of_pairs([("a", value)]))
  found = calculator.value_of(written) else return "no value"
  if calculator.has_letter(found) { "a letter" } else { calculator.figure(found, 6) }
}

test "arithmetic is exact" {
  expect outcome(typed("a + 0.2 - 0.3"), "0.1") == "0"
  expect outcome(typed("(1 + a/365)^3650"), "0.05") == "1.64866"
  expect outcome(typed("a^999999999999"), "-1") == "-1"
  expect outcome(:product([root("a"), root("a"), root("a + 1")]), "3") == "6"
}

test "there's no value over zero, or for the root of a negative" {
  zero: Expression = :sum([root("2*a"), :product([typed("-2"), root("a/2")])])
  expect outcome(zero, "1") == "0" and outcome(:square_root(zero), "1") == "0"
  expect outcome(:reciprocal(zero), "1") == "no value"
  expect outcome(typed("0*m/a"), "0") == "no value"
  expect outcome(root("a"), "-1e-300") == "no value"
  expect outcome(root("a"), "1e-300") == "1e-150"
}

test "a letter stays unless the value cancels it" {
  expect outcome(typed("a*m + 1"), "2") == "a letter"
  expect outcome(typed("a*m + 1"), "0") == "1"
  expect outcome(root("a*m"), "2") == "a letter"
  expect outcome(:sum([root("a*m"), :negative(root("2*m"))]), "2") == "0"
  expect outcome(typed("(m + a)^999999999 - (m + 2)^999999999"), "3") == "a letter"
  expect outcome(typed("(m + a)^999999999 - (m + 2)^999999999"), "2") == "0"
}

test "a number of over a million digits isn't worked out" {
  expect outcome(typed("a^999999999999"), each("2", "0.5")) fails NumberTooLarge {}
}
