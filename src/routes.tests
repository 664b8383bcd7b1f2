// What an answer shows when other letters are found on the way to the wanted one.
import ./asking { answered, pipe, shaft }

test "a letter that substitution reaches is found by that alone" {
  expect answered(shaft, "d tau pi", "T").text == """
    T = pi*d^3*tau/16

    Conditions
      2*J != 0  [divided by on line 2]
      d != 0  [divided by in step 6]
      pi*d^4 != 0  [so that 2*J != 0]

    Steps
      (1) Take line 1: J = pi*d^4/32, which multiplies out to 32*J = pi*d^4
      (2) Take line 2: tau = T*d/(2*J), which multiplies out to 2*J*tau = d*T
      (3) Collect J in (1): 32*J = pi*d^4
      (4) Divide (3) by 32: J = pi*d^4/32
      (5) Put J = pi*d^4/32 into (2): pi*d^4*tau = 16*d*T
      (6) Cancel the common factor d in (5): pi*d^3*tau = 16*T
      (7) Collect T in (6): 16*T = pi*d^3*tau
      (8) Divide (7) by 16: T = pi*d^3*tau/16

    """
}

test "the divisors on the way to another letter are listed" {
  text = answered(shaft, "tau th L G pi", "T").text
  expect text.contains("(5) Divide (4) by L:") and text.contains("L != 0  [divided by in step 5]")
  expect text.contains("2*J != 0  [divided by on line 2]\n  G*J != 0  [divided by on line 3]")
}

test "a divisor on the way to another letter is tested again for each root" {
  // y is found by dividing by x - 1, so the root x = 1 can't rely on that.
  expect answered("x^2 + x = x^3 + 1\nx^2 = y - 3", "", "x").text.starts_with("""
    x = -1
        if x - 1 != 0  [divided by in step 6]
    or x = 1

    Conditions
      none

    """)
}

test "a root on the way that leaves the letter open is ruled out by a listed divisor" {
  expect answered("u^2 = a*u\nx*u^3 = b + u^4", "a b", "x").text.starts_with("""
    x = (a^4 + b)/a^3

    Conditions
      u^3 != 0  [divided by in step 3]
      a^3 != 0  [divided by in step 9]

    Ruled out
      u = 0, in step 11: it breaks u^3 != 0 (divided by in step 3)

    """)
}

test "roots of two letters on the way aren't paired up if one letter gives the other" {
  found = answered("y = b*z^2*x^2\nx^4 = a\ny = c*z", "a b c", "x")
  expect found.is_complete and not found.text.contains("left over")
}

test "an assumption about a letter on the way shows which root it rules out" {
  text = answered("{pipe}\nassume D > 0", "A L rho dp mu pi", "Re").text
  expect text.starts_with("Re = A*rho*dp*sqrt(A/pi)/(4*pi*mu^2*L)\n\nConditions\n")
  expect text.contains("Ruled out\n  D = -2*sqrt(A/pi), in step 20: it breaks D > 0 (assumed)\n")
  expect text.contains("\n    which rules out Re = -A*rho*dp*sqrt(A/pi)/(4*pi*mu^2*L)\n")
}

test "the root that's ruled out is shown even if it too takes a letter on the way" {
  text = answered("z = 1/x\nw^2 = a\nc = z*y^4/w^3\nx = w*y^3\nassume w > 0", "a c", "x").text
  expect text.starts_with("x = a^7*c^3/sqrt(a)\n")
  expect text.contains("\n    which rules out x = -a^7*c^3/sqrt(a)\n")
}

test "a value that needs special known values isn't said to be ruled out" {
  // The first root for z makes x its cube. Minus that only fits if a is 1.
  lines = "x = y^3\ny^2 = a + z + 1\n(z - y)*y^2 = (z - y)*(a + z^2 - 1)\nassume z < 0"
  expect answered(lines, "a", "x").text.contains("""
      z = (sqrt(4*a + 5) + 1)/2, in step 11: it breaks z < 0 (assumed)
        which rules out x = (a*sqrt(4*a + 5) + 3*a + 2*sqrt(4*a + 5) + 4)/2
        if z^2 - z - 2 != 0
    """)
}

test "the steps to a letter on the way come first, and each of its roots is tried" {
  expect answered("{pipe}\nassume D > 0", "A L rho dp mu pi", "Re").text == """
    Re = A*rho*dp*sqrt(A/pi)/(4*pi*mu^2*L)

    Conditions
      D > 0  [assumed]
      mu != 0  [divided by on line 3]
      Re != 0  [divided by on line 4]
      2*D != 0  [divided by on line 5]
      pi != 0  [divided by in step 6]
      A/pi >= 0  [for a real root in step 6]
      rho*sqrt(A/pi) != 0  [divided by in step 11]
      pi*mu^2*L != 0  [divided by in step 18]
      A*rho*dp*sqrt(A/pi)/(pi*mu^2*L) != 0  [so that Re != 0]

    Ruled out
      D = -2*sqrt(A/pi), in step 20: it breaks D > 0 (assumed)
        which rules out Re = -A*rho*dp*sqrt(A/pi)/(4*pi*mu^2*L)

    Steps
      (1) Take line 1: A = pi*D^2/4, which multiplies out to 4*A = pi*D^2
      (2) Take line 3: Re = rho*v*D/mu, which multiplies out to Re*mu = D*v*rho
      (3) Take line 4: f = 64/Re, which multiplies out to Re*f = 64
      (4) Take line 5: dp = f*L*rho*v^2/(2*D), which multiplies out to 2*D*dp = v^2*rho*f*L
      (5) Collect D in (1): pi*D^2 = 4*A
      (6) Solve the quadratic (5), dividing by pi: D = 2*sqrt(A/pi) or D = -2*sqrt(A/pi)
      (7) From (6), try D = 2*sqrt(A/pi)
      (8) Put D = 2*sqrt(A/pi) into (2): Re*mu = 2*v*rho*sqrt(A/pi)
      (9) Put D = 2*sqrt(A/pi) into (4): 4*dp*sqrt(A/pi) = v^2*rho*f*L
      (10) Collect v in (8): 2*rho*sqrt(A/pi)*v = Re*mu
      (11) Divide (10) by 2*rho*sqrt(A/pi): v = Re*mu/(2*rho*sqrt(A/pi))
      (12) Put v = Re*mu/(2*rho*sqrt(A/pi)) into (9): 16*A*rho*dp*sqrt(A/pi) = pi*Re^2*mu^2*f*L
      (13) Collect f in (3): Re*f = 64
      (14) Divide (13) by Re: f = 64/Re
      (15) Put f = 64/Re into (12): 16*A*rho*dp*sqrt(A/pi) = 64*pi*Re*mu^2*L
      (16) Collect Re in (15): 64*pi*mu^2*L*Re = 16*A*rho*dp*sqrt(A/pi)
      (17) Cancel the common factor 16 in (16): 4*pi*mu^2*L*Re = A*rho*dp*sqrt(A/pi)
      (18) Divide (17) by 4*pi*mu^2*L: Re = A*rho*dp*sqrt(A/pi)/(4*pi*mu^2*L)
      (19) From (6), try D = -2*sqrt(A/pi)
      (20) Rule this out: it breaks D > 0 (assumed)

    """
}
