// Where an assumption shows in an answer: under a root, among the conditions or as not checked.
import ./answer { Question }
import ./asking { answered, question }

test "an answer that nothing fits lists the assumptions that it rests on" {
  expect answered("x^2 = a\nassume a < 0", "a", "x").text
    .contains("Conditions\n  a < 0  [assumed]\n")
}

test "each root gets an assumption about a letter that other lines give from it" {
  text = answered("v^2 = u^2 + 2*a*s\nv = u + a*t\nassume t > 0", "u a s", "v").text
  expect text.starts_with("""
    v = sqrt(u^2 + 2*a*s)
        if (sqrt(u^2 + 2*a*s) - u)/a > 0  [so that t > 0]
    or v = -sqrt(u^2 + 2*a*s)
        if (u + sqrt(u^2 + 2*a*s))/a < 0  [so that t > 0]

    Conditions
      t > 0  [assumed]
      u^2 + 2*a*s >= 0  [for a real root in step 4]
      a != 0  [divided by in step 8]

    Steps

    """)
}

test "an assumption that isn't a condition is listed once as not checked, the sheet's first" {
  asked = Question { ..question("g h", "v"), assumptions: ["m>0", "g > 0", "p > 0"] }
  expect answer.answer("v^2 = 2*g*h\np = m*v\nassume p > 0\n", asked).text == """
    v = sqrt(2*g*h)
    or v = -sqrt(2*g*h)

    Conditions
      g > 0  [assumed]
      g*h >= 0  [for a real root in step 3]

    Not checked
      p > 0
      m > 0

    Steps
      (1) Take line 1: v^2 = 2*g*h
      (2) Collect v in (1): v^2 = 2*g*h
      (3) Solve the quadratic (2): v = sqrt(2*g*h) or v = -sqrt(2*g*h)
      (4) From (3), try v = sqrt(2*g*h)
      (5) From (3), try v = -sqrt(2*g*h)

    """
}

test "with one root, no line is added for an assumption" {
  lines = "v = u + a*t\np = m*v\nassume 0 < p <= 100\nassume t > 0"
  expect answered(lines, "u a t m", "v").text == """
    v = u + a*t

    Conditions
      t > 0  [assumed]

    Not checked
      0 < p
      p <= 100

    Steps
      (1) Take line 1: v = u + a*t
      (2) Collect v in (1): v = u + a*t

    """
}

test "an assumption that's the same for every root adds no lines" {
  other = each("K = m*v^2/2\nassume K > 1", "K = m*v\nassume K != 0", "K = m + 1\nassume K > 0")
  text = answered("v^2 = w\n{other}", "w m", "v").text
  expect text.contains("\nNot checked\n  K ") and not text.contains("line 2")
}

test "an assumption reaches each root by the lines that can give its letter" {
  // Line 2 only gives t from a mass that isn't known.
  open = answered("m*v^2 = m*w\nt = m*v\nt = c*v\nassume t > 0", "w c", "v").text
  expect open.contains("if c*sqrt(w) > 0  [so that t > 0]")

  // Line 2 gives both roots the same two times.
  lines = "v^2 = u^2 + 2*a*s\ns = u*t + a*t^2/2\ngain = v - u\ngain = a*t\nassume t > 0"
  expect answered(lines, "u a s", "v").text.contains("if (sqrt(u^2 + 2*a*s) - u)/a > 0")
}

test "an answer that nothing fits lists what wasn't checked, and a refusal doesn't" {
  expect answered("x^2 = -3\np = m*x\nassume p > 0", "", "x").text
    .contains("Not checked\n  p > 0\n")
  expect not answered("p = m*x\nassume p > 0", "", "x").text.contains("Not checked")
}
