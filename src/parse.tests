fn reprinted(text: Str) -> Text { whole_expression(text).written() }

fn complaint(text: Str) -> Text {
  _ = whole_expression(text) catch e { return "{e.column}: {e.message}" }
  "none"
}

fn divisors_in(text: Str) -> List<Text> {
  whole_expression(text).divisors().map(divisor => divisor.written())
}

test "a formula is printed as it was written" {
  text = each(
    "a + b*c",
    "(a + b)*c",
    "a - (b - c)",
    "a/b/c",
    "a/(b/c)",
    "a/(b*c)",
    "-a^2",
    "(-a)^2",
    "(a^2)^3",
    "a*(-b)",
    "6.674e-11*ρ_0/R2",
  )

  expect reprinted(text) == text
}

test "spaces, spare parentheses and signs are tidied" {
  expect reprinted(" ( a )+ - b * ((c)) ") == "a - b*c"
  expect reprinted("a*b^-2 + c^(-1)") == "a/b^2 + 1/c^1"
}

test "a decimal is exact" {
  expect whole_expression("6.674e-11")
    == :number(Number { written: "6.674e-11", digits: Nat.from_u64(6674), scale: -14 })
}

test "divisors are found at any depth, and under negative powers" {
  expect divisors_in("a/(b + c/d) - (e/f)^0 + g^-2") == ["d", "b + c/d", "f", "g^2"]
}

test "a mistake is reported with its column" {
  expect complaint("1/2 m") == "5: expected an operator (write * to multiply)"
  expect complaint("2e") == "2: expected an operator (write * to multiply)"
  expect complaint("sqrt(a)")
    == "5: expected an operator (write * to multiply; there are no functions)"
  expect complaint("a^0.5") == "3: a power has to be a whole number"
  expect complaint("a^(1/2)") == "4: a power has to be a whole number"
  expect complaint("a^b") == "3: a power has to be a whole number"
  expect complaint("a^2^3") == "4: a power of a power needs parentheses"
  expect complaint("a^99999999999999999999") == "3: this power is too large"
  expect complaint("a +") == "4: expected a number, a letter or ("
  expect complaint(".") == "1: expected a digit"
  expect complaint("(".repeat(5000)) == "1001: too many nested parentheses"
}

test "any text is parsed or refused, and printing settles after one pass" (picks: List<u8>) {
  pieces = ["a", "b", "2", ".", "e", "+", "-", "*", "/", "^", "(", ")", " ", "é"]
  text = picks.map(pick => pieces[Int(pick) % pieces.size]).join("")
  printed = reprinted(text) catch _ { return }
  expect reprinted(printed) == printed
}
