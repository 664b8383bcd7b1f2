import ./fraction { DividesByZero, Substitution }
import ./parse
import ./samples { Sample }

const abc = Alphabet { names: ["a", "b", "c"] }

fn value(text: Str) -> Fraction { abc.value_of(parse.whole_expression(text)) }

fn simplified(text: Str) -> Text { abc.formula(value(text)).written() }

test "terms are collected, and common factors cancelled" {
  expect simplified("(a^2 - b^2)/(a + b)") == "a - b"
  expect simplified("1/(1/a + 1/b)") == "a*b/(a + b)"
  expect simplified("0.5*a*b^2 + 2.5e1*a*c") == "a*(b^2 + 50*c)/2"
  expect simplified("(a^2 + 2*a*b + b^2)/c^2") == "(a + b)^2/c^2"
  expect simplified("a/a - 1") == "0"
}

test "a minus sign goes into a difference where there is one" {
  expect simplified("-(a - b)/c") == "(b - a)/c"
  expect simplified("-1/(a - b)") == "1/(b - a)"
  expect simplified("-a - b") == "-(a + b)"
  expect simplified("-(a - b)^2") == "-(a - b)^2"
}

test "dividing by what's always zero is refused" {
  expect value("(a/(b - b))^0") fails DividesByZero {}
}

test "a substitution leaves only lower powers" {
  golden = Substitution { letter: 0, exponent: 2, value: value("a + 1") }
  expect golden.applied_to(value("a^5/b")) == value("(5*a + 3)/b")
  expect Substitution { letter: 0, value: value("b/c") }.applied_to(value("(a + 1)/a^2"))
    == value("c*(b + c)/b^2")

  expect Substitution { letter: 0, value: value("b") }.applied_to(
    value("1/(a - b)")
  ) fails DividesByZero {}
}

test "what's printed reads back as the same value" (top: Sample, bottom: Sample) {
  if bottom.polynomial().is_zero() { return }

  original = fraction.ratio(top.polynomial(), bottom.polynomial())
  expect value(abc.formula(original).written()) == original
  expect value(abc.expanded(original.numerator).written()) == Fraction.of(original.numerator)
}
