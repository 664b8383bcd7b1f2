// How a full answer gives its roots, their conditions and what was ruled out.
import ./asking { answered }

test "a root that's ruled out is shown with the reason" {
  expect answered("E = m*g*h\nE = m*v^2/2\nassume v >= 0", "g h", "v").text == """
    v = sqrt(2*g*h)

    Conditions
      v >= 0  [assumed]
      m != 0  [divided by in step 6]
      g*h >= 0  [for a real root in step 7]

    Ruled out
      v = -sqrt(2*g*h), in step 10: it breaks v >= 0 (assumed), except where it equals the other root

    Steps
      (1) Take line 1: E = m*g*h
      (2) Take line 2: E = m*v^2/2, which multiplies out to 2*E = m*v^2
      (3) Collect E in (1): E = m*g*h
      (4) Put E = m*g*h into (2): 2*m*g*h = m*v^2
      (5) Collect v in (4): m*v^2 = 2*m*g*h
      (6) Cancel the common factor m in (5): v^2 = 2*g*h
      (7) Solve the quadratic (6): v = sqrt(2*g*h) or v = -sqrt(2*g*h)
      (8) From (7), try v = sqrt(2*g*h)
      (9) From (7), try v = -sqrt(2*g*h)
      (10) Rule this out: it breaks v >= 0 (assumed), except where it equals the other root

    """
}

test "a condition on an unknown is restated for each root in known quantities" {
  expect answered("x^2/(x - 1) = a^2/(x - 1)", "a", "x").text.starts_with("""
    x = a
        if a - 1 != 0  [so that x - 1 != 0]
    or x = -a
        if a + 1 != 0  [so that x - 1 != 0]

    Conditions
      x - 1 != 0  [divided by on line 1]

    """)
}

test "with no real root, there's no formula" {
  found = answered("x^2 = -3", "", "x")
  expect not found.is_complete and found.text.starts_with("No real value of x fits, given")
  expect found.text.contains("-3 is negative, so step 3 has no real root")
}

test "one root's divisor is listed as a divisor, though the other root has the same condition" {
  text = answered("b = x*z + x\nz^2 = a\nassume z != 1", "a b", "x").text
  expect text.contains("if sqrt(a) - 1 != 0  [so that z != 1]")
  expect text.contains("if sqrt(a) - 1 != 0  [divided by in step")
}

test "a divisor is restated even if its unknown only appears to matter" {
  text = answered("x/(x/(x*b)) = x*b + x - a", "a b", "x").text
  expect text.contains("b*a != 0  [so that x*b != 0]")
}

test "each wanted letter gets its own answer" {
  expect answered("a = b + c\nd^3 = a\ne - e = a", "a c", "d e b") == Answer {
    is_complete: false,
    text: """
      No formula for d: it comes out to the power 3, and only 1 and 2 can be solved.

      ----

      No formula for e: no way was found to get it from the known quantities.
        It cancels out of line 3.

      ----

      b = a - c

      Conditions
        none

      Steps
        (1) Take line 1: a = b + c
        (2) Collect b in (1): b = a - c

      """,
  }
}

test "a case that needs an impossible equation isn't said to break it" {
  expect answered("u^2 = a*u\nx*u = w\nassume w > 0", "a w", "x").text.contains(
    "u = 0, in step 11: it needs w = 0 (left over in step 10), which can't be true here\n"
  )
}

test "no root is over square roots of numbers that come to zero" {
  text = each(
    "x*(y - 2*z) = a\ny^2 = 2\nz^2 = 1/2",
    "x*(y*z - w) = a\ny^2 = 2\nz^2 = 3\nw^2 = 6\nassume w > 0",
  )

  expect not answered("{text}\nassume y > 0\nassume z > 0", "a", "x").is_complete
}

test "the steps go on to the case in which a cancelled factor is zero" {
  expect answered("x^2*y = a*y\nx - y = b", "a=9 b=5", "x").text == """
    x = sqrt(a)
        if y != 0  [divided by in step 4]
        if a >= 0  [for a real root in step 5]
        if sqrt(a) - b != 0  [so that y != 0]
    or x = -sqrt(a)
        if y != 0  [divided by in step 4]
        if a >= 0  [for a real root in step 5]
        if b + sqrt(a) != 0  [so that y != 0]
    or x = b

    Figures
      x = 3
      x = -3
      x = 5

    Conditions
      none

    Steps
      (1) Take line 1: x^2*y = a*y
      (2) Take line 2: x - y = b
      (3) Collect x in (1): y*x^2 = y*a
      (4) Cancel the common factor y in (3): x^2 = a
      (5) Solve the quadratic (4): x = sqrt(a) or x = -sqrt(a)
      (6) From (5), try x = sqrt(a)
      (7) Put x = sqrt(a) into (2): sqrt(a) = y + b
      (8) Collect y in (7): y = sqrt(a) - b
      (9) From (5), try x = -sqrt(a)
      (10) Put x = -sqrt(a) into (2): 0 = y + b + sqrt(a)
      (11) Collect y in (10): y = -b - sqrt(a)
      (12) Step 4 divided by y, so now try y = 0
      (13) Collect y in (12): y = 0
      (14) Put y = 0 into (2): x = b
      (15) Collect x in (14): x = b

    """
}
