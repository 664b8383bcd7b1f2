// Which sums are kept whole, and that keeping them changes nothing else.
import ./answer { Question }
import ./asking { answered, question, short_answer }

fn formula_for(text: Str, known: Str, wanted: Str) -> Text {
  answered(text, known, wanted).text.cut('\n').0
}

test "a high power of a sum of known quantities is kept whole" {
  expect answered("A = P*(1 + r/365)^3650", "A r", "P").text == """
    P = A/(1 + r/365)^3650

    Conditions
      (1 + r/365)^3650 != 0  [divided by in step 3]

    Steps
      (1) Take line 1: A = P*(1 + r/365)^3650
      (2) Collect P in (1): (1 + r/365)^3650*P = A
      (3) Divide (2) by (1 + r/365)^3650: P = A/(1 + r/365)^3650

    """

  expect formula_for("x = (r + 2)^1200*(r + 1)^2", "r", "x") == "x = (r + 2)^1200*(r + 1)^2"
}

test "a loan's formula is short" {
  expect formula_for("M = P*r/(1 - (1 + r)^-360)", "M r", "P")
    == "P = M*((1 + r)^360 - 1)/(r*(1 + r)^360)"
}

test "a kept sum still cancels with an equal one, however that's written" {
  expect formula_for("x*(a + b)^5 = c*(b + a)^4", "a b c", "x") == "x = c/(a + b)"
  expect formula_for("x*(a + b)^5 = c*y^4\ny = b + a", "a b c", "x") == "x = c/(a + b)"
  expect formula_for("x*(a - b)^5 = c*(b - a)^5", "a b c", "x") == "x = -c"
  expect formula_for("x*(2*a + 2*b)^5 = c*(a + b)^6", "a b c", "x") == "x = c*(a + b)/32"
  expect formula_for("x = ((1 + r)^360 - 1)*(1 + r)", "r", "x") == "x = (1 + r)*((1 + r)^360 - 1)"
  expect formula_for("x = (1 + r)^-5 + (1 + r)^-4", "r", "x") == "x = (r + 2)/(1 + r)^5"
}

test "a sum is kept whole if other lines give its letters, and their divisors are listed" {
  expect formula_for("x = (1 + y)^5 - 1\ny = r", "r", "x") == "x = (1 + r)^5 - 1"
  expect answered("A = P*(1 + i)^360\ni*n = r", "A r n", "P").text == """
    P = A/(1 + r/n)^360

    Conditions
      n != 0  [divided by in step 4]
      (1 + r/n)^360 != 0  [divided by in step 6]

    Steps
      (1) Take line 1: A = P*(1 + i)^360 with i = r/n, which multiplies out to A = P*(1 + r/n)^360
      (2) Take line 2: i*n = r
      (3) Collect i in (2): n*i = r
      (4) Divide (3) by n: i = r/n
      (5) Collect P in (1): (1 + r/n)^360*P = A
      (6) Divide (5) by (1 + r/n)^360: P = A/(1 + r/n)^360

    """

  assumed = answered("x = r + n\ni*n = r\nassume (1 + i)^360 > 2", "r n", "x").text
  expect assumed.contains("  n != 0  [divided by")
    and assumed.contains("(1 + r/n)^360 - 2 > 0  [so")
}

test "a lower power is multiplied out, and so is a sum with no letter or one that takes a root" {
  expect formula_for("x = (1 + r)^4 - 1", "r", "x") == "x = r*(r^3 + 4*r^2 + 6*r + 4)"
  expect formula_for("x = (1 + y)^5 - 1\n(y - r)^2 = 0", "r", "x")
    == "x = r*(r^4 + 5*r^3 + 10*r^2 + 10*r + 5)"
  expect formula_for("x = (1 + 1)^5*r", "r", "x") == "x = 32*r"
}

test "a sum's divisors don't come in from an unused line" {
  text = answered("y = (1 + r/n)^5 + (1 + r*n/n)^5\nx = (n + r)^5 + (1 + r)^5", "r n", "x").text
  expect text.starts_with("x = (n + r)^5 + (1 + r)^5\n\nConditions\n  none\n")
  expect answered("y = (1 + 1/n^2)^5\nx^2 = n\nassume n <= 0", "n", "x").is_complete
}

test "an assumption about what's in a kept sum still excludes a root" {
  gain = each("(1 + r)^360", "(1 + r)^360 - 1", "(1 + r)^360 - (1 + r)^12", "(1 + r)^5 - 1 - r^5")
  text = answered("x^2 = 2\nv = x*({gain})\nassume v > 0\nassume r > 0", "r", "x").text
  expect text.starts_with("x = sqrt(2)\n\n")
  expect answered("x^2 = (1 + r)^2\nassume x > 0\nassume (r + 1)^361 > 0", "r", "x").text
    .starts_with("x = r + 1\n\n")
}

test "a kept sum doesn't hide that other lines make a divisor zero" {
  lines = each(
    "x*((1 + r)^360 - (1 + s)^360) = c\nr = s",
    "x*((1 + r)^360 - 1) = c\nr = 0",
    "x*(r + s)^360 = c\ny = r\ny = -s",
    "x*(r + s) = c\n(r + s)^360 = 0",
    "x*((r + s)^5 - c) = 1\ny = r + s\nc = y^5",
    "x*(y - z) = c\ny^2 = (r + s)^5\nz^2 = w^5\nw = r + s\nassume y > 0\nassume z > 0",
  )

  expect not answered(lines, "r s c", "x").is_complete
}

test "a large value that's no long product is left multiplied out, so its square is still seen" {
  product = "(g - 1)*(1 - h)*(1 + d)*(g^2 - 1)*(1 + d/a)*(d^2 - 1)*(h + a)"
  expect formula_for("x - y = (1 + c)^2\ny*x = y*{product}", "a c d g h", "x") == "x = (c + 1)^2"
}

test "a loan whose rate is on another line has its conditions as they're written" {
  asked = Question { ..question("M=1200 r=0.06", "P"), digits: 8 }
  expect answer.answer("i = r/12\nM = P*i/(1 - (1 + i)^-360)", asked).text == """
    P = 12*M*((1 + r/12)^360 - 1)/(r*(1 + r/12)^360)

    Figures
      P = 200149.94

    Conditions
      (1 + i)^360 != 0  [divided by on line 2]
      1 - 1/(1 + i)^360 != 0  [divided by on line 2]
      r*(1 + r/12)^360 != 0  [divided by in step 7]
      ((1 + r/12)^360 - 1)/(1 + r/12)^360 != 0  [so that 1 - 1/(1 + i)^360 != 0]

    Steps
      (1) Take line 1: i = r/12, which multiplies out to 12*i = r
      (2) Take line 2: M = P*i/(1 - 1/(1 + i)^360) with i = r/12, which multiplies out to M*(1 + r/12)^360 = i*P*(1 + r/12)^360 + M
      (3) Collect i in (1): 12*i = r
      (4) Divide (3) by 12: i = r/12
      (5) Put i = r/12 into (2): 12*M*(1 + r/12)^360 = r*P*(1 + r/12)^360 + 12*M
      (6) Collect P in (5): r*(1 + r/12)^360*P = 12*M*(1 + r/12)^360 - 12*M
      (7) Divide (6) by r*(1 + r/12)^360: P = 12*M*((1 + r/12)^360 - 1)/(r*(1 + r/12)^360)

    """
}

test "a long product is kept whole though each factor has a line of its own" {
  years = List.filled_by(9, at => "B{at + 1} = B{at}*(1 + r{at + 1})").join("\n")
  rates = "r1=0.01 r2=0.02 r3=0.03 r4=0.04 r5=0.05 r6=-0.06 r7=0.07 r8=0.08 r9=0.09"
  expect short_answer(years, "B9=1000 {rates}", "B0") == """
    B0 = B9/((1 + r1)*(1 + r2)*(1 + r3)*(1 + r4)*(1 + r5)*(1 + r6)*(1 + r7)*(1 + r8)*(1 + r9))

    Figures
      B0 = 728.881

    Conditions
      r9 + 1 != 0
      (r8 + 1)*(r9 + 1) != 0
      (r7 + 1)*(r8 + 1)*(r9 + 1) != 0
      (r6 + 1)*(r7 + 1)*(r8 + 1)*(r9 + 1) != 0
      (r5 + 1)*(r6 + 1)*(r7 + 1)*(r8 + 1)*(r9 + 1) != 0
      (r4 + 1)*(r5 + 1)*(r6 + 1)*(r7 + 1)*(r8 + 1)*(r9 + 1) != 0
      (r3 + 1)*(r4 + 1)*(r5 + 1)*(r6 + 1)*(r7 + 1)*(r8 + 1)*(r9 + 1) != 0
      (1 + r2)*(1 + r3)*(1 + r4)*(1 + r5)*(1 + r6)*(1 + r7)*(1 + r8)*(1 + r9) != 0
      (1 + r1)*(1 + r2)*(1 + r3)*(1 + r4)*(1 + r5)*(1 + r6)*(1 + r7)*(1 + r8)*(1 + r9) != 0

    """
}
