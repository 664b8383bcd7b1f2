// What a short answer keeps. main.tests tries the option itself.
import ./asking { short_answer }

test "a short answer still lists the assumptions that weren't checked" {
  expect short_answer("x = u + a*t\np = m*x\nassume p > 0\nassume t > 0", "u a t m", "x") == """
    x = u + a*t

    Conditions
      t > 0

    Not checked
      p > 0

    """
}

// At a = 0, any positive x fits.
test "a short answer keeps a ruled-out case that has a divisor of its own" {
  expect short_answer("y^2 = y\n(a*y + 1 - y)*x = 1 - y\nassume x > 0", "a", "x") == """
    x = 1

    Conditions
      x > 0

    Ruled out
      y = 1, in step 9: it breaks x > 0 (assumed)
        if a != 0

    """
}

test "a short answer drops a ruled-out case whose divisor is listed under a root" {
  expect short_answer(
    "y^2 = 1\nz^2 = z\n(a*y*z + 1 - z)*x = z + (1 - z)*2\nassume x > 0\nassume a > 0",
    "a",
    "x",
  ) == """
    x = 1/a
        if a != 0
    or x = 2

    Conditions
      x > 0
      a > 0

    """
}

test "a short answer that nothing fits says why" {
  expect short_answer("x^2 = -1 - a^2", "a", "x") == """
    No real value of x fits, given the conditions below.

    Conditions
      none

    Ruled out
      Any value, in step 4: -(a^2 + 1) is negative, so step 3 has no real root

    """
}

test "a short answer that nothing fits keeps the divisors that it rests on" {
  expect short_answer("y^2 = 1\n(a + y)*x = 0\nassume x > 0", "a", "x") == """
    No real value of x fits, given the conditions below.

    Conditions
      x > 0

    Ruled out
      y = 1, in step 9: it breaks x > 0 (assumed)
        if a + 1 != 0
      y = -1, in step 14: it breaks x > 0 (assumed)
        if a - 1 != 0

    """
}

test "roots that differ only in their notes both stay in a short answer, with their figures" {
  expect short_answer("y^2 = 1\nz^2 = z\n(a*y*z + 1 - z)*x = y*z", "a=4", "x") == """
    x = 1/a
        if a != 0
    or x = 0
    or x = 1/a
        if a != 0

    Figures
      x = 0.25
      x = 0
      x = 0.25

    Conditions
      none

    """
}

test "a short answer with figures still lists an assumption that no root decides" {
  expect short_answer("V = I*R\nP = V*I\nE = P*t\nassume t > 0", "P=18 R=2", "I") == """
    I = sqrt(P/R)
    or I = -sqrt(P/R)

    Figures
      I = 3
      I = -3

    Conditions
      R != 0
      P/R >= 0

    Not checked
      t > 0

    """
}
