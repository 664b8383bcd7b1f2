import ./asking { answered, pipe, question, shaft, short_answer }

test "a root that's ruled out is shown with the reason" {
  expect answered("E = m*g*h\nE = m*v^2/2\nassume v >= 0", "g h", "v").text == """
    v = sqrt(2*g*h)

    Conditions
      v >= 0  [assumed]
      m != 0  [divided by in step 6]
      g*h >= 0  [for a real root in step 7]

    Ruled out
      v = -sqrt(2*g*h), in step 10: it breaks v >= 0 (assumed), except where it equals the other root

    Steps
      (1) Take line 1: E = m*g*h
      (2) Take line 2: E = m*v^2/2, which multiplies out to 2*E = m*v^2
      (3) Collect E in (1): E = m*g*h
      (4) Put E = m*g*h into (2): 2*m*g*h = m*v^2
      (5) Collect v in (4): m*v^2 = 2*m*g*h
      (6) Cancel the common factor m in (5): v^2 = 2*g*h
      (7) Solve the quadratic (6): v = sqrt(2*g*h) or v = -sqrt(2*g*h)
      (8) From (7), try v = sqrt(2*g*h)
      (9) From (7), try v = -sqrt(2*g*h)
      (10) Rule this out: it breaks v >= 0 (assumed), except where it equals the other root

    """
}

test "a condition on an unknown is restated for each root in known quantities" {
  expect answered("x^2/(x - 1) = a^2/(x - 1)", "a", "x").text.starts_with("""
    x = a
        if a - 1 != 0  [so that x - 1 != 0]
    or x = -a
        if a + 1 != 0  [so that x - 1 != 0]

    Conditions
      x - 1 != 0  [divided by on line 1]

    """)
}

test "with no real root, there's no formula" {
  found = answered("x^2 = -3", "", "x")
  expect not found.is_complete and found.text.starts_with("No real value of x fits, given")
  expect found.text.contains("-3 is negative, so step 3 has no real root")
}

test "an answer that nothing fits lists the assumptions that it rests on" {
  expect answered("x^2 = a\nassume a < 0", "a", "x").text
    .contains("Conditions\n  a < 0  [assumed]\n")
}

test "one root's divisor is listed as a divisor, though the other root has the same condition" {
  text = answered("b = x*z + x\nz^2 = a\nassume z != 1", "a b", "x").text
  expect text.contains("if sqrt(a) - 1 != 0  [so that z != 1]")
  expect text.contains("if sqrt(a) - 1 != 0  [divided by in step")
}

test "a divisor is restated even if its unknown only appears to matter" {
  text = answered("x/(x/(x*b)) = x*b + x - a", "a b", "x").text
  expect text.contains("b*a != 0  [so that x*b != 0]")
}

test "each wanted letter gets its own answer" {
  expect answered("a = b + c\nd^3 = a\ne - e = a", "a c", "d e b") == Answer {
    is_complete: false,
    text: """
      No formula for d: it comes out to the power 3, and only 1 and 2 can be solved.

      ----

      No formula for e: no way was found to get it from the known quantities.
        It cancels out of line 3.

      ----

      b = a - c

      Conditions
        none

      Steps
        (1) Take line 1: a = b + c
        (2) Collect b in (1): b = a - c

      """,
  }
}

test "a letter that the known quantities don't settle is refused" {
  expect answered(shaft, "tau L G pi", "T") == Answer {
    is_complete: false,
    text: """
      No formula for T: no way was found to get it from the known quantities.
        Line 2 also needs J, d.
        Line 3 also needs J, th.

      """,
  }
}

test "a letter that substitution reaches is found by that alone" {
  expect answered(shaft, "d tau pi", "T").text == """
    T = pi*d^3*tau/16

    Conditions
      2*J != 0  [divided by on line 2]
      d != 0  [divided by in step 6]
      pi*d^4 != 0  [so that 2*J != 0]

    Steps
      (1) Take line 1: J = pi*d^4/32, which multiplies out to 32*J = pi*d^4
      (2) Take line 2: tau = T*d/(2*J), which multiplies out to 2*J*tau = d*T
      (3) Collect J in (1): 32*J = pi*d^4
      (4) Divide (3) by 32: J = pi*d^4/32
      (5) Put J = pi*d^4/32 into (2): pi*d^4*tau = 16*d*T
      (6) Cancel the common factor d in (5): pi*d^3*tau = 16*T
      (7) Collect T in (6): 16*T = pi*d^3*tau
      (8) Divide (7) by 16: T = pi*d^3*tau/16

    """
}

test "the divisors on the way to another letter are listed" {
  text = answered(shaft, "tau th L G pi", "T").text
  expect text.contains("(5) Divide (4) by L:") and text.contains("L != 0  [divided by in step 5]")
  expect text.contains("2*J != 0  [divided by on line 2]\n  G*J != 0  [divided by on line 3]")
}

test "a root on the way that leaves the letter open is ruled out by a listed divisor" {
  expect answered("u^2 = a*u\nx*u^3 = b + u^4", "a b", "x").text.starts_with("""
    x = (a^4 + b)/a^3

    Conditions
      u^3 != 0  [divided by in step 3]
      a^3 != 0  [divided by in step 9]

    Ruled out
      u = 0, in step 11: it breaks u^3 != 0 (divided by in step 3)

    """)
}

test "roots of two letters on the way aren't paired up if one letter gives the other" {
  found = answered("y = b*z^2*x^2\nx^4 = a\ny = c*z", "a b c", "x")
  expect found.is_complete and not found.text.contains("left over")
}

test "an assumption about a letter on the way shows which root it rules out" {
  text = answered("{pipe}\nassume D > 0", "A L rho dp mu pi", "Re").text
  expect text.starts_with("Re = A*rho*dp*sqrt(A/pi)/(4*pi*mu^2*L)\n\nConditions\n")
  expect text.contains("Ruled out\n  D = -2*sqrt(A/pi), in step 20: it breaks D > 0 (assumed)\n")
  expect text.contains("\n    which rules out Re = -A*rho*dp*sqrt(A/pi)/(4*pi*mu^2*L)\n")
}

test "the root that's ruled out is shown even if it too takes a letter on the way" {
  text = answered("z = 1/x\nw^2 = a\nc = z*y^4/w^3\nx = w*y^3\nassume w > 0", "a c", "x").text
  expect text.starts_with("x = a^7*c^3/sqrt(a)\n")
  expect text.contains("\n    which rules out x = -a^7*c^3/sqrt(a)\n")
}

test "a refusal says so if a line is no use because its divisor is zero" {
  expect answered("R = Ra + Rb\nG = 1/R\nx*G*(Ra + Rb) = x", "G Ra Rb", "x").text.ends_with("""
      Line 3 would divide by something that the sheet makes zero.

    """)
}

test "a divisor on the way to another letter is tested again for each root" {
  // y is found by dividing by x - 1, so the root x = 1 can't rely on that.
  expect answered("x^2 + x = x^3 + 1\nx^2 = y - 3", "", "x").text.starts_with("""
    x = -1
        if x - 1 != 0  [divided by in step 6]
    or x = 1

    Conditions
      none

    """)
}

test "a refusal leaves out a letter that cancels because it's divided by" {
  expect answered("v^2/v = k*v", "k", "v").text.ends_with("  It cancels out of line 1.\n")
  expect answered("x*y = z*y^2/y", "", "x").text.ends_with("  Line 1 also needs z.\n")
}

test "a case that needs an impossible equation isn't said to break it" {
  expect answered("u^2 = a*u\nx*u = w\nassume w > 0", "a w", "x").text.contains(
    "u = 0, in step 11: it needs w = 0 (left over in step 10), which can't be true here\n"
  )
}

test "no root is over square roots of numbers that come to zero" {
  text = each(
    "x*(y - 2*z) = a\ny^2 = 2\nz^2 = 1/2",
    "x*(y*z - w) = a\ny^2 = 2\nz^2 = 3\nw^2 = 6\nassume w > 0",
  )

  expect not answered("{text}\nassume y > 0\nassume z > 0", "a", "x").is_complete
}

test "a value that needs special known values isn't said to be ruled out" {
  // The first root for z makes x its cube. Minus that only fits if a is 1.
  lines = "x = y^3\ny^2 = a + z + 1\n(z - y)*y^2 = (z - y)*(a + z^2 - 1)\nassume z < 0"
  expect answered(lines, "a", "x").text.contains("""
      z = (sqrt(4*a + 5) + 1)/2, in step 11: it breaks z < 0 (assumed)
        which rules out x = (a*sqrt(4*a + 5) + 3*a + 2*sqrt(4*a + 5) + 4)/2
        if z^2 - z - 2 != 0
    """)
}

test "each root gets an assumption about a letter that other lines give from it" {
  text = answered("v^2 = u^2 + 2*a*s\nv = u + a*t\nassume t > 0", "u a s", "v").text
  expect text.starts_with("""
    v = sqrt(u^2 + 2*a*s)
        if (sqrt(u^2 + 2*a*s) - u)/a > 0  [so that t > 0]
    or v = -sqrt(u^2 + 2*a*s)
        if (u + sqrt(u^2 + 2*a*s))/a < 0  [so that t > 0]

    Conditions
      t > 0  [assumed]
      u^2 + 2*a*s >= 0  [for a real root in step 4]
      a != 0  [divided by in step 8]

    Steps

    """)
}

test "an assumption that isn't a condition is listed once as not checked, the sheet's first" {
  asked = Question { ..question("g h", "v"), assumptions: ["m>0", "g > 0", "p > 0"] }
  expect answer("v^2 = 2*g*h\np = m*v\nassume p > 0\n", asked).text == """
    v = sqrt(2*g*h)
    or v = -sqrt(2*g*h)

    Conditions
      g > 0  [assumed]
      g*h >= 0  [for a real root in step 3]

    Not checked
      p > 0
      m > 0

    Steps
      (1) Take line 1: v^2 = 2*g*h
      (2) Collect v in (1): v^2 = 2*g*h
      (3) Solve the quadratic (2): v = sqrt(2*g*h) or v = -sqrt(2*g*h)
      (4) From (3), try v = sqrt(2*g*h)
      (5) From (3), try v = -sqrt(2*g*h)

    """
}

test "with one root, no line is added for an assumption" {
  lines = "v = u + a*t\np = m*v\nassume 0 < p <= 100\nassume t > 0"
  expect answered(lines, "u a t m", "v").text == """
    v = u + a*t

    Conditions
      t > 0  [assumed]

    Not checked
      0 < p
      p <= 100

    Steps
      (1) Take line 1: v = u + a*t
      (2) Collect v in (1): v = u + a*t

    """
}

test "an assumption that's the same for every root adds no lines" {
  other = each("K = m*v^2/2\nassume K > 1", "K = m*v\nassume K != 0", "K = m + 1\nassume K > 0")
  text = answered("v^2 = w\n{other}", "w m", "v").text
  expect text.contains("\nNot checked\n  K ") and not text.contains("line 2")
}

test "an assumption reaches each root by the lines that can give its letter" {
  // Line 2 only gives t from a mass that isn't known.
  open = answered("m*v^2 = m*w\nt = m*v\nt = c*v\nassume t > 0", "w c", "v").text
  expect open.contains("if c*sqrt(w) > 0  [so that t > 0]")

  // Line 2 gives both roots the same two times.
  lines = "v^2 = u^2 + 2*a*s\ns = u*t + a*t^2/2\ngain = v - u\ngain = a*t\nassume t > 0"
  expect answered(lines, "u a s", "v").text.contains("if (sqrt(u^2 + 2*a*s) - u)/a > 0")
}

test "an answer that nothing fits lists what wasn't checked, and a refusal doesn't" {
  expect answered("x^2 = -3\np = m*x\nassume p > 0", "", "x").text
    .contains("Not checked\n  p > 0\n")
  expect not answered("p = m*x\nassume p > 0", "", "x").text.contains("Not checked")
}

fn formula_for(text: Str, known: Str, wanted: Str) -> Text {
  answered(text, known, wanted).text.cut('\n').0
}

test "a high power of a sum of known quantities is kept whole" {
  expect answered("A = P*(1 + r/365)^3650", "A r", "P").text == """
    P = A/(1 + r/365)^3650

    Conditions
      (1 + r/365)^3650 != 0  [divided by in step 3]

    Steps
      (1) Take line 1: A = P*(1 + r/365)^3650
      (2) Collect P in (1): (1 + r/365)^3650*P = A
      (3) Divide (2) by (1 + r/365)^3650: P = A/(1 + r/365)^3650

    """

  expect formula_for("x = (r + 2)^1200*(r + 1)^2", "r", "x") == "x = (r + 2)^1200*(r + 1)^2"
}

test "a loan's formula is short" {
  expect formula_for("M = P*r/(1 - (1 + r)^-360)", "M r", "P")
    == "P = M*((1 + r)^360 - 1)/(r*(1 + r)^360)"
}

test "a kept sum still cancels with an equal one, however that's written" {
  expect formula_for("x*(a + b)^5 = c*(b + a)^4", "a b c", "x") == "x = c/(a + b)"
  expect formula_for("x*(a + b)^5 = c*y^4\ny = b + a", "a b c", "x") == "x = c/(a + b)"
  expect formula_for("x*(a - b)^5 = c*(b - a)^5", "a b c", "x") == "x = -c"
  expect formula_for("x*(2*a + 2*b)^5 = c*(a + b)^6", "a b c", "x") == "x = c*(a + b)/32"
  expect formula_for("x = ((1 + r)^360 - 1)*(1 + r)", "r", "x") == "x = (1 + r)*((1 + r)^360 - 1)"
  expect formula_for("x = (1 + r)^-5 + (1 + r)^-4", "r", "x") == "x = (r + 2)/(1 + r)^5"
}

test "a sum is kept whole if other lines give its letters, and their divisors are listed" {
  expect formula_for("x = (1 + y)^5 - 1\ny = r", "r", "x") == "x = (1 + r)^5 - 1"
  expect answered("A = P*(1 + i)^360\ni*n = r", "A r n", "P").text == """
    P = A/(1 + r/n)^360

    Conditions
      n != 0  [divided by in step 4]
      (1 + r/n)^360 != 0  [divided by in step 6]

    Steps
      (1) Take line 1: A = P*(1 + i)^360 with i = r/n, which multiplies out to A = P*(1 + r/n)^360
      (2) Take line 2: i*n = r
      (3) Collect i in (2): n*i = r
      (4) Divide (3) by n: i = r/n
      (5) Collect P in (1): (1 + r/n)^360*P = A
      (6) Divide (5) by (1 + r/n)^360: P = A/(1 + r/n)^360

    """

  assumed = answered("x = r + n\ni*n = r\nassume (1 + i)^360 > 2", "r n", "x").text
  expect assumed.contains("  n != 0  [divided by")
    and assumed.contains("(1 + r/n)^360 - 2 > 0  [so")
}

test "a lower power is multiplied out, and so is a sum with no letter or one that takes a root" {
  expect formula_for("x = (1 + r)^4 - 1", "r", "x") == "x = r*(r^3 + 4*r^2 + 6*r + 4)"
  expect formula_for("x = (1 + y)^5 - 1\n(y - r)^2 = 0", "r", "x")
    == "x = r*(r^4 + 5*r^3 + 10*r^2 + 10*r + 5)"
  expect formula_for("x = (1 + 1)^5*r", "r", "x") == "x = 32*r"
}

test "a sum's divisors don't come in from an unused line" {
  text = answered("y = (1 + r/n)^5 + (1 + r*n/n)^5\nx = (n + r)^5 + (1 + r)^5", "r n", "x").text
  expect text.starts_with("x = (n + r)^5 + (1 + r)^5\n\nConditions\n  none\n")
  expect answered("y = (1 + 1/n^2)^5\nx^2 = n\nassume n <= 0", "n", "x").is_complete
}

test "an assumption about what's in a kept sum still excludes a root" {
  gain = each("(1 + r)^360", "(1 + r)^360 - 1", "(1 + r)^360 - (1 + r)^12", "(1 + r)^5 - 1 - r^5")
  text = answered("x^2 = 2\nv = x*({gain})\nassume v > 0\nassume r > 0", "r", "x").text
  expect text.starts_with("x = sqrt(2)\n\n")
  expect answered("x^2 = (1 + r)^2\nassume x > 0\nassume (r + 1)^361 > 0", "r", "x").text
    .starts_with("x = r + 1\n\n")
}

test "a kept sum doesn't hide that other lines make a divisor zero" {
  lines = each(
    "x*((1 + r)^360 - (1 + s)^360) = c\nr = s",
    "x*((1 + r)^360 - 1) = c\nr = 0",
    "x*(r + s)^360 = c\ny = r\ny = -s",
    "x*(r + s) = c\n(r + s)^360 = 0",
    "x*((r + s)^5 - c) = 1\ny = r + s\nc = y^5",
    "x*(y - z) = c\ny^2 = (r + s)^5\nz^2 = w^5\nw = r + s\nassume y > 0\nassume z > 0",
  )

  expect not answered(lines, "r s c", "x").is_complete
}

test "a short answer still lists the assumptions that weren't checked" {
  expect short_answer("x = u + a*t\np = m*x\nassume p > 0\nassume t > 0", "u a t m", "x") == """
    x = u + a*t

    Conditions
      t > 0

    Not checked
      p > 0

    """
}

// At a = 0, any positive x fits.
test "a short answer keeps a ruled-out case that has a divisor of its own" {
  expect short_answer("y^2 = y\n(a*y + 1 - y)*x = 1 - y\nassume x > 0", "a", "x") == """
    x = 1

    Conditions
      x > 0

    Ruled out
      y = 1, in step 9: it breaks x > 0 (assumed)
        if a != 0

    """
}

test "a short answer drops a ruled-out case whose divisor is listed under a root" {
  expect short_answer(
    "y^2 = 1\nz^2 = z\n(a*y*z + 1 - z)*x = z + (1 - z)*2\nassume x > 0\nassume a > 0",
    "a",
    "x",
  ) == """
    x = 1/a
        if a != 0
    or x = 2

    Conditions
      x > 0
      a > 0

    """
}

test "a short answer that nothing fits says why" {
  expect short_answer("x^2 = -1 - a^2", "a", "x") == """
    No real value of x fits, given the conditions below.

    Conditions
      none

    Ruled out
      Any value, in step 4: -(a^2 + 1) is negative, so step 3 has no real root

    """
}

test "a short answer that nothing fits keeps the divisors that it rests on" {
  expect short_answer("y^2 = 1\n(a + y)*x = 0\nassume x > 0", "a", "x") == """
    No real value of x fits, given the conditions below.

    Conditions
      x > 0

    Ruled out
      y = 1, in step 9: it breaks x > 0 (assumed)
        if a + 1 != 0
      y = -1, in step 14: it breaks x > 0 (assumed)
        if a - 1 != 0

    """
}

test "roots that differ only in their notes both stay in a short answer, with their figures" {
  expect short_answer("y^2 = 1\nz^2 = z\n(a*y*z + 1 - z)*x = y*z", "a=4", "x") == """
    x = 1/a
        if a != 0
    or x = 0
    or x = 1/a
        if a != 0

    Figures
      x = 0.25
      x = 0
      x = 0.25

    Conditions
      none

    """
}

test "a large value that's no long product is left multiplied out, so its square is still seen" {
  product = "(g - 1)*(1 - h)*(1 + d)*(g^2 - 1)*(1 + d/a)*(d^2 - 1)*(h + a)"
  expect formula_for("x - y = (1 + c)^2\ny*x = y*{product}", "a c d g h", "x") == "x = (c + 1)^2"
}
