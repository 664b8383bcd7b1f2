import ./asking { pipe, problem_of, shaft }
import ./notation { Alphabet }
import ./sheet

// Returns the lines that were used, and the roots.
fn solved(text: Str, known: Str, wanted: Str) -> Text {
  given = problem_of(text, known)
  found = best_derivation(given, given.wanted(wanted))
  lines = found.request.chosen.map(at => "{given.premises[at].equation.line}").join(" ")
  "{lines}: {found.roots.map(root => found.alphabet.formula(root.value).written()).join(", ")}"
}

const circuit = "V = I*R\nP = V*I\nP = I^2*R\nW = P*t\nQ = I*t"

test "the fewest equations are used" {
  expect solved(circuit, "I R", "P") == "3: I^2*R"
  expect solved(circuit, "V R t", "W") == "1 2 4: V^2*t/R"
  expect solved(circuit, "W Q", "V") == "2 4 5: W/Q"
}

test "repeating a law doesn't make up for a missing quantity" {
  expect solved(circuit, "R", "P") fails Stuck.undetermined
}

test "an equation that can't be solved is passed over" {
  expect solved("x^3 = a\nx = 2*y\ny = b", "a b", "x") == "2 3: 2*b"
  expect solved("x^3 = y\ny = b", "b", "x") fails Stuck.too_high(3)
}

test "an unknown needs no equation if it cancels or is multiplied by zero" {
  expect solved("F = m*a\nF = G*M*m/r^2", "G M r", "a") == "1 2: G*M/r^2"
  expect solved("m*a = m*g\nv = a*t", "g t", "v") == "1 2: g*t"
  expect solved("E = m*g*h + K\nh = 0", "K", "E") == "1 2: K"
}

test "more equations are used if they show another root" {
  expect solved("y*(x - 2) = 0\nx + y = 5", "", "x") == "1 2: 5, 2"
}

test "only the lines that give a new root are added for a zero case" {
  cancelling = "x^2*y = a*y\np = x*y\nd = a + b"
  expect solved(cancelling, "a b d", "x") == "1: sqrt(a), -sqrt(a)"
  expect solved("{cancelling}\nx = b + y*z", "a b d", "x") == "1 4: sqrt(a), -sqrt(a), b"
}

test "a zero case adds no root if another line rules it out" {
  other = each("y*w = c", "w = c/y")
  expect solved("y*x = y*a\nx = b + y*z\n{other}", "a b c", "x") == "1: a"
}

test "a zero case parts a product even if both of its factors have every unknown" {
  lines = "(y - x)*x^2 = (y - x)*(b + y^2)\n(y - a)*x^2 = (y - a)*c"
  expect solved(lines, "a b c", "x") == "1 2: sqrt(c), -sqrt(c), sqrt(b + a^2), -sqrt(b + a^2), a"
}

test "a zero case keeps one root though another leaves the letter open" {
  expect solved("(y^2 - y)*(x - a) = 0\nx*y = b*y^3", "a b", "x").ends_with(", b")
}

test "equations that are too tangled to search are solved together" {
  // Each line has the sum of all 12 letters and one of them again, so every letter is `a`.
  total = List.filled_by(12, at => "x{at}").join(" + ")
  lines = List.filled_by(12, at => "{total} + x{at} = 13*a") + ["x0*x1 = b"]
  expect solved(lines.join("\n"), "a", "x5") == "1 2 3 4 5 6 7 8 9 10 11 12: a"
}

test "an equation is added only if it lets an assumption tell the roots apart" {
  moving = "v^2 = w\np = m*v\nassume p < 0"
  expect solved(moving, "w", "v") == "1: sqrt(w), -sqrt(w)"
  expect solved(moving, "w m", "v") == "1 2: sqrt(w), -sqrt(w)"
  expect solved("{moving}\nassume m > 0", "w m", "v") == "1 2: -sqrt(w)"
}

test "a wanted letter that would rather cancel is undetermined, and not zero or impossible" {
  expect solved("F = m*a\nF = m*g", "g", "m") fails Stuck.undetermined
  expect solved("m*a = m*g\nassume m > 0", "g", "m") fails Stuck.undetermined
  expect solved("x*y = 0", "", "x") == "1: 0"
}

test "a factor isn't cancelled if another line says that it's zero" {
  product = "x*(F - m*a) = b*(F - m*a)"
  expect solved(product, "b", "x") == "1: b"
  expect solved("{product}\nF = m*a", "b", "x") fails Stuck.undetermined
}

test "a divisor isn't used if a line about known quantities says that it's zero" {
  sheet_text = "V = I*R\nx*V = x*I*R\nx = y + 1\ny = b"
  expect solved(sheet_text, "V I R b", "x") == "3 4: b + 1"
}

test "a tangle in which a divisor is zero at one root of a spare letter passes the check" {
  tangle = "y*z*x = x\ny/z*z^2 - z^2 = y^2 - 7\nz - (z + x)*2 = z + y"
  expect solved(tangle, "", "x") == "1: 0"
}

const spring = "k = G*d^4/(8*D^3*n)\nF = k*x\ntau = 8*F*D/(pi*d^3)"

fn every_order(lines: [Str]) -> List<Text> {
  if lines is [only] { return [copy only] }

  lines.flat_map(first => {
    every_order(lines.filter(line => line != first)).map(rest => "{first}\n{rest}")
  })
}

// Expects these roots and no others, in any equal form, whatever the order of the lines. `root` is
// a square root that they may have, which they write as `r`.
fn expect_roots(text: Str, known: Str, wanted: Str, roots: [Str], root: Str = "0") {
  for ordered in every_order(text.lines()) {
    given = problem_of(ordered, known)
    found = best_derivation(given, given.wanted(wanted))
    with_root = Alphabet { names: given.alphabet.names + ["r"] }
    expect found.alphabet.radicands.all(radicand => radicand == value_of(root, with_root))
    expect found.roots.size == roots.size
    expect roots.all(each => found.roots.any(one => one.value == value_of(each, with_root)))
  }
}

fn value_of(formula: Str, alphabet: Alphabet) -> Fraction {
  alphabet.value_of(sheet.parse_sheet("0 = {formula}").equations[0].sides.right)
}

test "a shaft's torque is one line from its diameter and its polar moment" {
  expect_roots(shaft, "tau th L G pi", "T", ["pi*tau^4*L^3/(2*th^3*G^3)"])
}

test "a pipe's length is one line from letters that can be found" {
  expect_roots(pipe, "Q Re rho dp mu pi", "L", ["2*Q^3*rho^4*dp/(pi^3*Re^4*mu^5)"])
}

test "a spring's load is one line from its wire's diameter" {
  expect_roots(spring, "G tau x D n pi", "F", ["pi^4*D^5*n^3*tau^4/(8*G^3*x^3)"])
}

test "each root of a letter on the way gives a root, unless an assumption excludes it" {
  set_time_limit(120s)
  (known, positive) = ("A L rho dp mu pi", "rho*A*dp*r/(4*pi*mu^2*L)")
  expect_roots(pipe, known, "Re", [positive, "-{positive}"], root: "A/pi")
  expect_roots("{pipe}\nassume D > 0", known, "Re", [positive], root: "A/pi")
}

test "a letter that's reached through one line can lead to another" {
  expect solved("{shaft}\nP = T*w\nE = P*t", "tau th L G pi w t", "E")
    == "1 2 3 4 5: pi*tau^4*L^3*w*t/(2*th^3*G^3)"
}

test "a fourth power is no obstacle if a letter on the way takes half of it" {
  expect solved("x^4 = a\nu = x^2\nassume a > 0", "a", "x") == "1 2: sqrt(sqrt(a)), -sqrt(sqrt(a))"
}

test "a root isn't lost where a divisor on the way to another letter is zero" {
  // u is a, unless x is 0.
  expect solved("x*u = a*x\nu^4 + x = b", "a b", "x") == "1 2: b - a^4, 0"
  expect solved("{shaft}\nx*(u - T) = 0\nu^3 + x = b", "tau th L G pi b", "x").ends_with(", 0")
}

test "a letter may be zero, or impossible, though one on the way needs an unknown to be nonzero" {
  expect solved("m*a = m*g\nx = a - g", "g", "x") == "1 2: 0"
  expect solved("m*a = m*g\nx^2 + a^2 + 1 = 0", "g", "x") == "1 2: "
}

test "a line doesn't give a letter that drops out once the others are found" {
  expect solved("{shaft}\nx*d*th*G = 2*x*tau*L", "tau th L G pi", "x") fails Stuck.undetermined
  expect solved("x*y = 0\nz = x + y", "", "z") fails Stuck.undetermined
}

test "a line is added to a route if it lets an assumption exclude a root" {
  expect solved("{pipe}\nr = D/2\nassume r < 0", "A L rho dp mu pi", "Re")
    == "1 3 4 5 6: -A*rho*dp*sqrt(A/pi)/(4*pi*mu^2*L)"
}

fn is_open(text: Str, known: Str, name: Str) -> Bool {
  given = problem_of(text, known)
  is_left_open(given, given.wanted(name))
}

test "only a letter that the sheet leaves open is spared the search for a route" {
  expect is_open(circuit, "R", "P") and is_open(shaft, "tau L G pi", "T")
  expect is_open("x^3 + y^3 = a*x*y\n2*a*x*y = 2*x^3 + 2*y^3", "a", "x")
  expect not is_open(shaft, "tau th L G pi", "T")
  expect not is_open("u^2 = a*u\nx*u^3 = b + u^4", "a b", "x")
}

test "a letter isn't taken to be open because it is for special values of the known quantities" {
  // Cancelling x from line 2 leaves only (b + 3)*(a - b - 4) = 0. But z can be found, and then x.
  freak = "(x - z)*z = (x - z)*(a + x - 1)\nx*z = x*(b + x + 3)\nassume z != 0"
  expect solved(freak, "a b", "x") == "1 2: 0"
}

const small_lines: List<Text> = [
  "x*y = 0",
  "z = x + y",
  "y^2 = a",
  "x*z = b*y",
  "x*y^3 = b + y^4",
  "z^3 = a*x^2",
  "m*y = m*a",
  "x*z = x*(b + x)",
  "(x - z)*z = (x - z)*(a + x)",
  "(y - x)*x = (y - x)*a",
  "x^2 = y^2 + b",
  "x*(y - a) = z - b",
  "x*(y - a) = 2*(z - b)",
  "z = m*x + b",
  "m^2 = a*m",
  "y = m^3 + z",
]

test "the quick refusal of an open letter agrees with a full search, on any three awkward lines" {
  set_time_limit(120s)
  var open = 0, hidden = List<Text>()
  for third in 0..small_lines.size {
    for second in 0..third {
      for first in 0..second {
        text = "{small_lines[first]}\n{small_lines[second]}\n{small_lines[third]}"
        given = problem_of(text, "a b")
        for letter, name in given.alphabet.names {
          if not given.is_unknown(letter) or not is_left_open(given, letter) { continue }

          open += 1
          if by_a_route(given, letter, skips_open: false) is not none {
            _ = best_derivation(given, letter) catch Stuck(_) { hidden.push("{name} in {text}") }
          }
        }
      }
    }
  }

  // In these z really is open, since y = 0 makes it b - a*x for any x. So it's meant to be refused,
  // though a route would give b for the solutions where x is 0.
  expect hidden == [
    "z in x*y = 0\nx*(y - a) = z - b\nm^2 = a*m",
    "z in x*y = 0\nx*(y - a) = 2*(z - b)\nm^2 = a*m",
  ]

  expect open > 50
}

const series = "R = Ra + Rb\nG = 1/R\nP = V^2/R\nP = V^2*G"

test "a divisor isn't used if several lines together say that it's zero" {
  // Any V fits, though lines 3 and 4 make it 0 if G*(Ra + Rb) isn't 1.
  expect solved(series, "G Ra Rb", "V") fails Stuck.undetermined
  expect solved("{series}\nV = a + b\na = 2*c\nb = c*d\nd = 3*c", "G Ra Rb c", "V")
    == "5 6 7 8: c*(3*c + 2)"
}

test "it isn't said that nothing fits, on the strength of a divisor that's always zero" {
  expect solved("{series}\nassume V > 0", "G R", "V") fails Stuck.undetermined
}

test "a factor isn't cancelled if its square roots hide that it's zero" {
  // Any Rb fits, but V - I*R comes to sqrt(P*R) - R*sqrt(P/R).
  restated = "P = V^2/R\nP = I^2*R\nU = I*Rb\nU = V*Rb/R\nV = I*R"
  expect solved(restated, "P R", "Rb") fails Stuck.undetermined
}

test "a divisor that's zero for only one root on the way doesn't cost the other" {
  positive = "u^2 = b\nb = a^2\nx*(a + u) = c\nassume u > 0\nassume a > 0"
  expect solved(positive, "a b c", "x") == "1 3: c/(a + sqrt(b))"
  expect solved("u^2 = 2\nv^2 = 1/2\nx = 1/(u + 2*v)\nassume u > 0\nassume v > 0", "", "x")
    == "1 2 3: 1/(sqrt(2) + 2*sqrt(1/2))"
}

const divider = "r = ra + rb\nu = i*rb\nu = v*rb*g\np = i^2*r\ng = 1/r\np = v^2*g\ni = v/r\np = v*i"
const motor = """
  e = k*w
  p = v*i
  t = k*i
  out = t*w
  loss = i^2*r
  p = out + loss
  eta = out/p
  eta = e/v
  i = (v - e)/r
  """

test "a divisor isn't used if it's zero for known values that the sheet itself ties together" {
  // i - v*g can only be zero if g*r is 1, which line 5 says it is.
  expect solved(divider, "g r ra", "v") fails Stuck.undetermined
}

test "a divisor isn't used if the sheet makes it zero for whichever square root is the true one" {
  expect solved(divider, "i p g", "ra") fails Stuck.undetermined
  expect solved(motor, "t r k loss", "eta") fails Stuck.undetermined
  expect solved("{motor}\nassume out > 0", "t r k loss", "eta") fails Stuck.undetermined
}
