import ./asking { problem_of }
import ./wording

// Solves all of the sheet's equations together.
fn derived(text: Str, known: Str, wanted: Str) -> Derivation {
  given = problem_of(text, known)
  chosen = List.filled_by(given.premises.size, at => at)
  derive(given, Request { wanted: given.wanted(wanted), chosen })
}

fn roots(text: Str, known: Str, wanted: Str) -> List<Text> {
  found = derived(text, known, wanted)
  found.roots.map(root => found.alphabet.formula(root.value).written())
}

// Returns the first root's divisors, as they were when they were divided by.
fn divisors(text: Str, known: Str, wanted: Str) -> List<Text> {
  found = derived(text, known, wanted)
  listed = found.roots[0].trail.conditions.filter(condition => condition.is_divisor())
  listed.map(condition => found.alphabet.formula(condition.stated).written())
}

test "a letter to the first power is isolated" {
  expect roots("F = 9/5*C + 32", "F", "C") == ["5*(F - 32)/9"]
  expect roots("a*x + b = c*x + d", "a b c d", "x") == ["(d - b)/(a - c)"]
  expect roots("1/f = 1/u + 1/v", "f u", "v") == ["f*u/(u - f)"]
}

test "a factor that cancels is still listed" {
  expect roots("(a - b)*x = a^2 - b^2", "a b", "x") == ["a + b"]
  expect divisors("(a - b)*x = a^2 - b^2", "a b", "x") == ["a - b"]
  expect divisors("x = a*b/b", "a", "x") == ["b"]
}

test "a value that makes a divisor zero isn't a root" {
  expect roots("x^2/(x - 1) = 1/(x - 1)", "", "x") == ["-1"]
  expect roots("x/(x - a) = a/(x - a)", "a", "x").is_empty()
}

test "an assumption can rule out the only root" {
  expect roots("x + a = 0\nassume x > 0\nassume a > 0", "a", "x").is_empty()
}

test "there's no formula in letters that aren't known" {
  expect roots("x = a + b", "a", "x") fails Stuck.undetermined
  expect roots("x + a = x + b", "a b", "x") fails Stuck.undetermined
  expect roots("x^3 = a", "a", "x") fails Stuck.too_high(3)
}

test "both roots of a quadratic are kept" {
  expect roots("E = m*v^2/2", "E m", "v") == ["sqrt(2*E/m)", "-sqrt(2*E/m)"]
  expect roots("a*x^2 + b*x + c = 0", "a b c", "x")
    == ["(sqrt(b^2 - 4*a*c) - b)/(2*a)", "-(b + sqrt(b^2 - 4*a*c))/(2*a)"]

  expect roots("x^2 = a*x", "a", "x") == ["a", "0"]
  expect roots("x^2 - 2*x = 1", "", "x") == ["sqrt(2) + 1", "1 - sqrt(2)"]
  expect roots("(x - a)^2 = 0", "a", "x") == ["a"]
  expect roots("x^2 + a^2 + 1 = 0", "a", "x").is_empty()
}

test "an assumption excludes a root only where that's certain" {
  fall = "s = u*t + a*t^2/2\nassume t > 0\nassume a > 0"
  expect roots(fall, "s u a", "t").size == 2
  expect roots("{fall}\nassume s > 0", "s u a", "t") == ["(sqrt(2*s*a + u^2) - u)/a"]
  expect roots("x^2 = a^2\nassume x > 0", "a", "x") == ["a", "-a"]
  expect roots("x^2 = a^2\nassume x > 0 > a", "a", "x") == ["-a"]
}

test "a root that's allowed only as a double root is dropped, but never both" {
  expect roots("x^2 = a\nassume x >= 0", "a", "x") == ["sqrt(a)"]
  expect roots("x^2 = a\nassume x <= 0", "a", "x") == ["-sqrt(a)"]
  expect roots("x^2 = a\nassume 0 <= x <= 0", "a", "x") == ["sqrt(a)"]
}

test "a factor leaves the square root only if its sign is known" {
  pendulum = "T^2 = 4*pi^2*L/g\nassume T > 0"
  expect roots(pendulum, "pi L g", "T") == ["2*sqrt(pi^2*L/g)"]
  expect roots("{pendulum}\nassume pi > 0", "pi L g", "T") == ["2*pi*sqrt(L/g)"]
}

test "unknowns are substituted away" {
  expect roots("V = I*R\nP = V*I", "V R", "P") == ["V^2/R"]
  expect roots("V = I*R\nP = V*I", "P R", "V") == ["sqrt(R*P)", "-sqrt(R*P)"]
  expect roots("a*x + b*y = e\nc*x + d*y = f", "a b c d e f", "x") == ["(e*d - b*f)/(a*d - b*c)"]
}

test "an unknown that cancels is listed as nonzero" {
  fall = "E = m*g*h\nE = m*v^2/2\nassume v > 0"
  expect roots(fall, "g h", "v") == ["sqrt(2*g*h)"]
  expect divisors(fall, "g h", "v") == ["m"]
}

test "a power that's only ever used whole needs no root" {
  expect roots("V = s^3\nm = d*s^3", "m d", "V") == ["m/d"]
  expect roots("v^2 = 2*g*h\nE = m*v^2/2", "m g h", "E") == ["g*h*m"]
}

test "two circles are crossed by lowering a square" {
  circles = "x^2 + y^2 = 25\n(x - 1)^2 + (y - 1)^2 = 13"
  expect roots(circles, "", "x") == ["4", "3"]
}

test "a root of a root is taken where substituting first would give a fourth power" {
  expect roots("u^2 = a\nx^2 = u + b\nassume u > 0", "a b", "x")
    == ["sqrt(b + sqrt(a))", "-sqrt(b + sqrt(a))"]

  expect roots("u^2 = 4\nx^2 = u", "", "x") == ["sqrt(2)", "-sqrt(2)"]
}

test "an assumption about a substituted letter excludes a root" {
  expect roots("p = m*v\nv^2 = w\nassume v < 0 < m", "m w", "p") == ["-m*sqrt(w)"]
}

test "dividing by an unknown doesn't lose the root where it's zero" {
  expect roots("x*y = a*x\nx*y + y = x + b", "a b", "y") == ["a", "b"]
  expect roots("y*(x - 2) = 0\nx*y + x = 5", "", "x") == ["2", "5"]
  expect roots("x^3 = a*x", "a", "x") == ["sqrt(a)", "-sqrt(a)", "0"]
  expect roots("x^3 = 0", "", "x") == ["0"]
}

test "a divisor is tried at zero after the answer is found, too" {
  expect roots("x = a\ny*z = x - a\nassume {each("y", "z")} > 0", "a", "x") == ["a"]
}

test "a zero case is kept if it gives the same root on other terms" {
  // Where y isn't 0 it's b, so the first root needs b >= 0.
  expect roots("y*(x - a) = 0\ny*(y - b) = x - a\nassume y >= 0", "a b", "x") == ["a", "a"]
  expect roots("y*(x - a) = 0\ny*(y - b) = x - a", "a b", "x") == ["a"]
}

test "a zero case that says nothing about the wanted letter is a gap" {
  expect derived("m*a = m*g", "g", "a").gaps == [polynomial.power_of(0)]
  expect derived("m*a = m*g\nassume m > 0", "g", "a").gaps.is_empty()
}

test "the check passes a right answer and catches a wrong one" {
  given = problem_of("x^2 = 4", "")
  x = each(-3..=3)
  guess = Substitution { letter: 0, value: Fraction.of(polynomial.whole(x)) }
  expect verify.residue(given.premises[0].value, [guess], given.alphabet).is_zero()
    == (x.abs() == 2)
}

test "a spare equation becomes a condition on the known quantities" {
  found = derived("x = a\n2*x = b", "a b", "x")
  expect found.roots[0].trail.conditions is [only] and only.relation == :equal
  expect found.alphabet.formula(found.roots[0].trail.conditions[0].stated).written() == "2*a - b"
}

test "equations with high powers that are left after the answer are still used up" {
  expect roots("x = 1\nu^3 = u + 6\nu^4 = 16", "", "x") == ["1"]
  expect roots("x = 1\nu^3 = u + 6\nu^4 = 17", "", "x").is_empty()
  expect roots("x*(y + z) = x/y^2\nz^4 = z\ny*(4 - z)*y = z + 4", "", "x") == ["0"]
}

test "the check allows for a divisor, but only where it accounts for what's left" {
  given = problem_of("u + 1 = 0/(u - 1)\nu + 2 = 0", "")
  square = Substitution { letter: 0, exponent: 2, value: Fraction.of(polynomial.whole(1)) }
  (first, second) = (given.premises[0], given.premises[1])
  expect verify.is_zero_apart_from_divisors(first.value, first.divisors, [square], given.alphabet)
  expect not verify.is_zero_apart_from_divisors(
    second.value,
    first.divisors,
    [square],
    given.alphabet,
  )
}

test "a spare letter's equation is listed if it may have no real root" {
  found = derived("x = a\nu^4 + u^2 = x", "a", "x")  // No real u fits if a is negative.
  expect found.roots[0].trail.conditions is [only]
    and wording.statement(only, found.alphabet) == "u^4 - a + u^2 = 0"
    and wording.origin(only, found.alphabet) == "for some real u, in step 5"

  expect derived("x = a\nu^3 + u^2 = x", "a", "x").roots[0].trail.conditions.is_empty()
}

test "a root is dropped if it makes a divisor zero by way of a power that's used whole" {
  // If x is 0 then so is w.
  expect roots("w^2 = a*x/w^3\nw^10 = c*x", "a c", "x") == ["c/a^2"]
  expect roots("w^5 = a*x\nw^10 = c*x", "a c", "x") == ["c/a^2", "0"]
}

test "lowering one spare letter isn't undone by lowering another, for ever" {
  expect roots("x = 1\nu^2 - u = v^3\nv^5 = 1", "", "x") == ["1"]
}

test "the solver ends, whatever the powers and the order of its spare letters" {
  (p, q, r) = (each(2..=3), each(2..=4), each(3..=5))
  lines: List<Text> = ["u^{p} - u = v^{q} - v", "v^{r} + v = 2"]  // Both u and v can be 1.
  ordered = (if each(false, true) { lines } else { lines.reversed() }).join("\n")
  expect roots("x = 1\n{ordered}", "", "x").has("1")

  // Before there's an answer, only squares are lowered.
  open = "u^2 + u = v^2 + v\n(v^2 + v)^{q} = x^{r}"
  expect roots(open, "", "x") fails Stuck.undetermined
}
