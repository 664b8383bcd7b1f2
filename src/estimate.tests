import ./parse

// p is sqrt(2), q is sqrt(1/2), and r is sqrt(3 + 2*p), which comes to 1 + p.
fn value(text: Str) -> Fraction {
  Alphabet { names: ["p", "q", "r"] }.value_of(parse.whole_expression(text))
}

fn surds() -> Alphabet {
  Alphabet { names: [], radicands: ["2", "1/2", "3 + 2*p"].map(value) }
}

fn figure_of(text: Str, digits: Digits = 6) -> Text { figure(value(text), surds(), digits) }

test "every digit is right" {
  expect figure_of("p", 49) == "1.414213562373095048801688724209698078569671875377"
  expect figure_of("1/(1 - r)") == "-0.707107"
  expect figure_of("-12/4700") == "-0.00255319"
}

test "zero is told from what's only near it" {
  zero = each("0", "p - 2*q", "r - 1 - p", "p*q - 1")
  expect figure_of(zero) == "0"
  expect figure_of("{zero} + 1e-300") == "1e-300"
  expect figure_of("1/({zero} - 3e-3000)") == "-3.33333e2999"
}

test "a half is told from what's only near it" {
  half = each("2.5", "2.5*p*q", "r - p + 1.5", "5*q/p")
  expect figure_of(half, 1) == "3"
  expect figure_of("-({half})", 1) == "-3"
  expect figure_of("{half} - 1e-300", 1) == "2"
  expect figure_of("{half} + 1e-300", 1) == "3"
  expect figure_of("({half})*399999.8") == "1e6"
  expect figure_of("({half})*399999.8 - 1e-300") == "999999"
}
