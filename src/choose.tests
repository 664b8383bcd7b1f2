import ./sheet

// Returns the lines that were used, and the roots.
fn solved(text: Str, known: Str, wanted: Str) -> Text {
  given = Problem(sheet.parse_sheet(text), known.words().map(name => copy name))
  found = best_derivation(given, given.wanted(wanted))
  lines = found.chosen.map(at => "{given.premises[at].equation.line}").join(" ")
  "{lines}: {found.roots.map(root => found.alphabet.formula(root.value).written()).join(", ")}"
}

const circuit = "V = I*R\nP = V*I\nP = I^2*R\nW = P*t\nQ = I*t"

test "the fewest equations are used" {
  expect solved(circuit, "I R", "P") == "3: I^2*R"
  expect solved(circuit, "V R t", "W") == "1 2 4: V^2*t/R"
  expect solved(circuit, "W Q", "V") == "2 4 5: W/Q"
}

test "repeating a law doesn't make up for a missing quantity" {
  expect solved(circuit, "R", "P") fails Stuck.undetermined
}

test "an equation that can't be solved is passed over" {
  expect solved("x^3 = a\nx = 2*y\ny = b", "a b", "x") == "2 3: 2*b"
  expect solved("x^3 = y\ny = b", "b", "x") fails Stuck.too_high(3)
}

test "an unknown needs no equation if it cancels or is multiplied by zero" {
  expect solved("F = m*a\nF = G*M*m/r^2", "G M r", "a") == "1 2: G*M/r^2"
  expect solved("m*a = m*g\nv = a*t", "g t", "v") == "1 2: g*t"
  expect solved("E = m*g*h + K\nh = 0", "K", "E") == "1 2: K"
}

test "more equations are used if they show another root" {
  expect solved("y*(x - 2) = 0\nx + y = 5", "", "x") == "1 2: 5, 2"
}

test "equations that are too tangled to search are solved together" {
  // Each line has the sum of all 12 letters and one of them again, so every letter is `a`.
  total = List.filled_by(12, at => "x{at}").join(" + ")
  lines = List.filled_by(12, at => "{total} + x{at} = 13*a") + ["x0*x1 = b"]
  expect solved(lines.join("\n"), "a", "x5") == "1 2 3 4 5 6 7 8 9 10 11 12: a"
}

test "an equation is added only if it lets an assumption exclude a root" {
  moving = "v^2 = w\np = m*v\nassume p < 0"
  expect solved(moving, "w m", "v") == "1: sqrt(w), -sqrt(w)"
  expect solved("{moving}\nassume m > 0", "w m", "v") == "1 2: -sqrt(w)"
}

test "a wanted letter that would rather cancel is undetermined, and not zero or impossible" {
  expect solved("F = m*a\nF = m*g", "g", "m") fails Stuck.undetermined
  expect solved("m*a = m*g\nassume m > 0", "g", "m") fails Stuck.undetermined
  expect solved("x*y = 0", "", "x") == "1: 0"
}

test "a factor isn't cancelled if another line says that it's zero" {
  product = "x*(F - m*a) = b*(F - m*a)"
  expect solved(product, "b", "x") == "1: b"
  expect solved("{product}\nF = m*a", "b", "x") fails Stuck.undetermined
}

test "a divisor isn't used if a line about known quantities says that it's zero" {
  sheet_text = "V = I*R\nx*V = x*I*R\nx = y + 1\ny = b"
  expect solved(sheet_text, "V I R b", "x") == "3 4: b + 1"
}

test "a tangle in which a divisor is zero at one root of a spare letter passes the check" {
  tangle = "y*z*x = x\ny/z*z^2 - z^2 = y^2 - 7\nz - (z + x)*2 = z + y"
  expect solved(tangle, "", "x") == "1: 0"
}
