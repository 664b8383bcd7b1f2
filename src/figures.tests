import ./answer { Question }
import ./asking { answered, items, problem_of, question, short_answer }
import ./problem { Invalid }
import ./request { Request }
import ./solve
import ./values

// Returns the lines of the Figures sections, and the exit code. The rest of the answer has to be as
// it is without values.
fn shown(text: Str, known: Str, wanted: Str, digits: Digits = 6) -> Text {
  found = answer.answer(text, Question { ..question(known, wanted), digits })
  var lines = List<Text>(), rest = ""
  for at, part in found.text.split_text("\nFigures\n") {
    (section, after) = if at == 0 { ("", some(part)) } else { part.cut_text("\n\n") }
    lines.extend(section.lines().map(line => copy line.trim_prefix("  ")))
    rest.add("{if at == 0 { "" } else { "\n" }}{after else ""}")
  }

  names = items(known).map(item => copy item.cut('=').0).join(" ")
  expect rest == answered(text, names, wanted).text
  "{lines.join("; ")} ({if found.is_complete { 0 } else { 1 }})"
}

const motion = "s = u*t + a*t^2/2\nassume t > 0"

test "each wanted letter gets a figure, or the names that it lacks" {
  expect shown("V = I*R\nP = V*I\nE = P*t", "V=12 R=4.7e3 t", "I P E")
    == "I = 0.00255319; P = 0.0306383; no figure: no value for t (1)"

  expect shown("v = u + a*t", "t=0 a u", "v") == "no figure: no value for u, a (1)"
  expect shown("v = u + a*t", "t a u spare=1", "v") == "no figure: no value for u, a, t (1)"
  expect shown("M = P*r/(1 - (1 + r)^-360)", "P=250000 r=0.05/12", "M", 8) == "M = 1342.0541 (0)"
}

test "an answer with no formula has no figures" {
  expect shown(each("x = a + y", "x^2 + a^2 = -1"), "a=1", "x") == " (1)"
}

test "each root is judged by its own value" {
  expect shown(motion, "s=20 u=3 a=2", "t") == "t = 3.21699; no figure: t > 0 fails (0)"
  expect shown(motion, "s=20 u=3 a=-2", "t")
    == "no figure: 2*s*a + u^2 >= 0 fails; no figure: 2*s*a + u^2 >= 0 fails (1)"

  expect shown(motion, "s=2 u=2 a=-1", "t") == "t = 2; t = 2 (0)"
}

test "judging and rounding are exact" {
  expect shown("s = u*t + a*t^2/2", "s=10 u=3 a=1e-30", "t", 12)
    == "t = 3.33333333333; t = -6e30 (0)"
  expect shown("x*(a + b - c) = d\ny^2 = d/16\nz = 999999*d", "a=0.1 b=0.2 c=0.3 d=1", "x y z", 1)
    == "no figure: a + b - c != 0 fails; y = 0.3; y = -0.3; z = 1e6 (1)"

  surds = "x*(y - 2*z) = 1\ny^2 = 2*a\nz^2 = b/2\nassume y > 0\nassume z > 0"
  expect shown(surds, "a=1 b=1", "x") == "no figure: sqrt(2*a) - 2*sqrt(b/2) != 0 fails (1)"
  expect shown(surds, "a=1+1e-300 b=1", "x") == "x = 1.41421e300 (0)"
}

test "a false condition comes before a missing value, and a shared one before a root's own" {
  expect shown("x = b/a", "a=0 b", "x") == "no figure: a != 0 fails (1)"
  expect shown("x*a*m = b", "a=0 b=1 m", "x") == "no figure: a*m != 0 fails (1)"

  forked = "y^2 = a\n(y - b)*(x^2 - c) = y^2 - a\nassume x > 0"
  expect shown(forked, "a=1 b=1 c=4", "x") == "no figure: b - sqrt(a) != 0 fails; x = 2 (0)"
  expect shown(forked, "a=1 b=1 c=-4", "x")
    == "no figure: c >= 0 fails; no figure: c >= 0 fails (1)"
}

test "a condition is passed over if its letter has no value, even where that cancels" {
  expect shown("x^2 = a\nassume x^2 > 1", "a=-4", "x")
    == "no figure: a >= 0 fails; no figure: a >= 0 fails (1)"

  expect shown("1/f = 1/u + 1/v", "f=2 u=2", "v") == "no figure: u - f != 0 fails (1)"
}

test "a condition that still has a letter goes under the figure" {
  expect shown(
    "m*g*h = m*v^2/2\nassume m > 0\nassume v > 0",
    each("g=9.81 h=2", "g=9.81 h=2 m"),
    "v",
  ) == "v = 6.26418;   if m > 0;   if m != 0 (0)"

  expect shown("m*x = m*a", "a=1 m=2", "x") == "x = 1 (0)"
  expect shown("x = a\ny = b\nassume x < b", "a=1 b", "x") == "x = 1;   if x < b (0)"
}

test "a root that stands for two cases only fails if both do" {
  // y is 1 or -2 where x is 1.
  text = "x^2 = c\ny^2 + y = x + a\nk = m*b\nassume y^2 + y > 0\nassume (y - b)*m != 0"
  b = each(1, -2)
  expect shown(text, "a=1 c=1 b={b}", "x").starts_with("x = 1;   if (y - b)*m != 0")
}

test "an equation that may have no real root isn't taken to be met" {
  problem = problem_of("x = a\nu^4 + u^2 = x", "a")
  found = solve.derive(problem, Request { wanted: problem.wanted("x"), chosen: [0, 1] })
  expect section(problem, found, values.read_known(["a=-1"]).values, 6).text
    == "\nFigures\n  x = -1\n    if u^4 - a + u^2 = 0\n"
}

test "the working of a figure keeps to the limit" {
  expect shown("x = a^999999999999", "a=2", "x") fails Invalid {
    message: "the figure for x takes a number that's too large",
  }

  expect shown("x = a^999999999999", "a=-1", "x") == "x = -1 (0)"
}

test "where a step divides by zero, the lines are solved again" {
  lost = "no figure: a != 0 fails; no figure: a != 0 fails"
  expect shown(motion, "s=20 u=4 a=0", "t") == "{lost}; t = 5  [solved again] (0)"
  expect shown("{motion}\nassume m > s\nF = m*a", "s=20 u=4 a=0", "t")
    == "{lost}; t = 5  [solved again];   if m > s (0)"

  expect shown("m*s = m*(u*t + a*t^2/2)", "s=20 u=4 a=0", "t")
    == "{lost}; t = 5  [solved again];   if m != 0 (0)"

  // It breaks the assumption, nothing fits, t is open, and a value is missing.
  expect shown(motion, each("s=-20 u=4 a=0", "s=20 u=0 a=0", "s=0 u=0 a=0", "s u=4 a=0"), "t")
    == "{lost} (1)"
}

test "a line's own divisors still apply when it's solved again" {
  expect shown("M = P*r/(1 - (1 + r)^-360)", "P=250000 r=0", "M")
    == "no figure: 1 - 1/(1 + r)^360 != 0 fails (1)"

  expect shown("(a*x^2 + x)/(x - b) = 2/(x - b)", "a=0 b=2", "x").ends_with("fails (1)")
  expect shown("(a*x^2 + x)/(x - b) = 2/(x - b)", "a=0 b=3", "x")
    .ends_with("x = 2  [solved again] (0)")
}

test "what's solved again has to fit every used line" {
  both = "x + a*y = b\nc*y + x = d"
  expect shown(both, "a=0 b=1 c=0 d=1", "x").ends_with("fails; x = 1  [solved again] (0)")
  expect shown(both, "a=0 b=1 c=0 d=2", "x").ends_with("fails (1)")

  squared = "a*x^2 + x + a*y^2 = 1\ny^2 = b + x"
  expect shown(squared, "a=0 b=0", "x").ends_with("fails; x = 1  [solved again] (0)")
  expect shown(squared, "a=0 b=-2", "x").ends_with("fails (1)")
  expect shown("{squared}\nassume y > 2", "a=0 b=0", "x").ends_with("fails (1)")
}

test "only new figures are added, from the lowest" {
  forked = "y^2 = b\na*x^2 + x = y + a*y^3"
  expect shown(forked, "a=0 b=2", "x")
    .ends_with("fails; x = -1.41421  [solved again]; x = 1.41421  [solved again] (0)")

  mixed = "y^2 = b\n(y - a)*x^2 + x = -1"
  expect shown(mixed, "a=1 b=1", "x")
    .ends_with("fails; x = 1; x = -0.5; x = -1  [solved again] (0)")
  expect shown("y^2 = b\n(y - a)*x^2 + x = 0", "a=1 b=1", "x").count("[solved again]") == 0
  expect shown("y^2 = b\na*x^2 + x = 1 + y + a*y^3", "a=0 b=1e-60", "x")
    .ends_with("fails; x = 1  [solved again]; x = 1  [solved again] (0)")
}

const flywheel = "I = m*r^2/2\nE = I*w^2/2\nv = w*r\na = v^2/r\nH = I*w"

test "knowing a flywheel's energy doesn't stop an assumption from reaching each root" {
  known = each("m=4 I=2 v=3", "m=4 I=2 v=3 E=9")
  expect shown("{flywheel}\nassume H > 0", known, "a") == "a = 9; no figure: H > 0 fails (0)"
  expect shown("{flywheel}\nassume H > 7", known, "a")
    == "no figure: H > 7 fails; no figure: H > 7 fails (1)"
}

// Returns the figures alone, each once and in order of their text.
fn figures_only(text: Str, known: Str, wanted: Str) -> Text {
  lines = shown(text, known, wanted).cut_text(" (0)").0.split_text("; ")
  values =
    lines.filter_map(line => line.trim_suffix("  [solved again]").strip_prefix("{wanted} = "))
  Set.of(values.map(value => copy value)).keys().sorted().join(" ")
}

test "a spinning mass needn't be at rest on the axis" {
  spinning = each("m*w^2*r = k*r\nL = (J + m*r^2)*w", "L = (J + m*r^2)*w\nm*w^2*r = k*r")
  expect figures_only(spinning, "m=1 k=16 J=2 L=12", "r") == "-1 0 1"
}

test "another line gives the root where a cancelled factor is zero" {
  lines = each("x^2*y = a*y\nx - y = b", "x^2*y = 16*y\nx - y = 1")
  expect figures_only(lines, "a=16 b=1", "x") == "-4 1 4"
  expect figures_only("{lines}\nassume 0 < x < 2", "a=16 b=1", "x") == "1"
}

test "a cart has both distances, whatever the order of its lines" {
  var lines: List<Text> = ["v = u + a*t", "v^2 = u^2 + 2*a*s", "s = u*t + a*t^2/2", "K = m*v^2/2"]
  for at in 0..3 { lines.swap(at, each(at..4)) }
  cart = lines.join("\n")
  expect figures_only(cart, "u=3 t=3 m=2 K=9", "s") == "0 9"
  expect figures_only("{cart}\nassume v > 0", "u=3 t=3 m=2 K=9", "s") == "9"
}

test "another line is only used to solve again where the used ones leave the letter open" {
  lines = "V = I*R\nP = I^2*S"
  expect shown(lines, "V=0 R=0 P=4 S=1", "I")
    == "no figure: R != 0 fails; I = -2  [solved again]; I = 2  [solved again] (0)"

  // Line 1 is false, line 2 lacks a value, and a line's own divisor is zero.
  expect shown(lines, each("V=1 R=0 P=4 S=1", "V=0 R=0 P=4 S"), "I")
    == "no figure: R != 0 fails (1)"
  expect shown("V = I*R\nI^2 = P/S", "V=0 R=0 P=4 S=0", "I") == "no figure: R != 0 fails (1)"

  // One line is a little out, and the other is too large to work out.
  spare = each("t^2 = y\ny = 12.5*g + 0.01", "y = t*g^999999999999")
  expect shown("{motion}\n{spare}", "s=20 u=4 a=0 g=2", "t").ends_with("t = 5  [solved again] (0)")
}

test "a high power is solved again as it's written, if the line that gave its letter says nothing" {
  // At a = b, line 2 allows any i, and not just a + b.
  lines = "x = (1 + i)^5\ni*(a - b) = a^2 - b^2\ni*j = 2\nj = c"
  expect shown(lines, "a=3 b=3 c=2", "x")
    == "no figure: a - b != 0 fails; x = 32  [solved again] (0)"
  expect shown("x = (1 + i)^5\ni*n = r\ni*j = 2\nj = c", "r=0 n=0 c=2", "x")
    == "no figure: n != 0 fails; x = 32  [solved again] (0)"
}

test "a line isn't used to solve again if a letter in its high power lacks a value" {
  expect shown("x*a = b\nx = (1 + i)^5\ni = r/12", "a=0 b=0 r", "x")
    == "no figure: a != 0 fails (1)"
}

test "an assumption reaches each root by lines that are solved together, or past a square root" {
  lines = each("p + q = 2*x\np - q = b\nE = p^2", "p = q + b\nq = x - b\nE*x^2 = 9*p^2")
  known = each("a=9 b=0", "a=9 b=0 E=9")
  expect figures_only("x^2 = a\n{lines}\nassume p > 0", known, "x") == "3"
}

test "a kept sum that lacks a value may be one of many factors" {
  expect shown("x*(a + c)^5*(a + 1)*b*d*e = 1", "a b=2 c=1 d=1 e=1", "x")
    == "no figure: no value for a (1)"
  expect shown("x*(a + c)^5*((a + c)^5 + 1)*b*d*e = 1", "a b=2 c=1 d=1 e=1", "x")
    == "no figure: no value for a (1)"
}

test "solving again gives no figure when any value fits" {
  log = "V = I*R\nP = V^2/R\nP = V*I\nP = I^2*R\nE = P*t"
  expect shown(log, "E=0 R=3 t=0", "I") == "no figure: t != 0 fails; no figure: t != 0 fails (1)"

  cart = "v = u + a*t\ns = u*t + a*t^2/2"
  expect shown(cart, "u=0 v=0 s=0", "t") == "no figure: v + u != 0 fails (1)"
  expect shown("{cart}\nv^2 = u^2 + 2*a*s\nK = m*v^2/2", "m=0 K=0 u=3 t=2", "s")
    == "no figure: m != 0 fails; no figure: m != 0 fails (1)"

  expect shown("M = F*L\nd = F*L^3/(3*E*I)", "M=0 d=0 E=200 I=5", "L")
    == "no figure: M != 0 fails; no figure: M != 0 fails (1)"
}

const spring = "F = k*x\nU = k*x^2/2"

test "a figure that its `if` lines or the other lines settle is still given" {
  expect shown("{spring}\nassume k > 0", "F=0 U=0", "x")
    == "no figure: F != 0 fails; x = 0  [solved again];   if k > 0 (0)"

  cart = "v = u + a*t\ns = u*t + a*t^2/2\nv^2 = u^2 + 2*a*s\ns = (u + v)*t/2"
  expect shown(cart, "s=0 u=2 t=0", "v") == "no figure: t != 0 fails; v = 2  [solved again] (0)"
}

const at_rest = "no figure: F != 0 fails; x = 0  [solved again]"

test "a line that isn't needed for a figure may still settle it" {
  // Each keeps k from being zero, or leaves x only a few values if it is.
  more = each("k^3 + k = 1", "k*y = 1", "y^2 = k - 1", "y = k - 1\nassume y > 0", "x^3 + x = k")
  expect shown("{spring}\n{more}", "F=0 U=0", "x").starts_with(at_rest)
  expect shown("{spring}\ny = c/k", each("F=0 U=0 c=0", "F=0 U=0 c"), "x").starts_with(at_rest)
}

test "a line or an assumption that leaves endless values doesn't settle a figure" {
  more = each("y = k*x", "y^2 = k + 1", "assume k >= 0", "assume 0 <= x < 1e-9", "assume k > c")
  expect shown("{spring}\n{more}\nd = c", "F=0 U=0 c", "x") == "no figure: F != 0 fails (1)"
}

test "a line that's a little out neither settles a figure nor costs it" {
  out = "y = k + z\nz = 5\nz = 5.01\nassume y > 0"
  expect shown("{spring}\n{out}", "F=0 U=0", "x") == "no figure: F != 0 fails (1)"
  expect shown("{spring}\n{out}\nk^3 + k = 1", "F=0 U=0", "x").starts_with(at_rest)

  // This allows only one x, but it isn't 0.
  expect shown("{spring}\nx^3 + x = 1", "F=0 U=0", "x") == "no figure: F != 0 fails (1)"
}

test "squares that add up to zero settle a figure" {
  expect shown("{spring}\nW = x^2 + y^2", "F=0 U=0 W=0", "x").starts_with(at_rest)
  expect shown("{spring}\nW = x^2 + y^2", "F=0 U=0 W=1", "x") == "no figure: F != 0 fails (1)"
}

test "there's no figure where it can't tell whether the letter is settled" {
  expect shown("{spring}\nk*y = c^2 + 1", "F=0 U=0 c", "x") == "no figure: F != 0 fails (1)"

  // Putting each of these into the next would make a power of 2^40.
  squares = List.filled_by(40, at => "z{at + 1} = z{at}^2 + 1").join("\n")
  expect shown("{spring}\nz0 = x + k\n{squares}\nassume z40 > 0", "F=0 U=0", "x")
    == "no figure: F != 0 fails (1)"
}

test "an assumption that only settles a figure is still listed as not checked" {
  expect short_answer("{spring}\nk = m*w^2\nassume m > 0", "F=0 U=0 w=3", "x") == """
    x = 2*U/F

    Figures
      no figure: F != 0 fails
      x = 0  [solved again]

    Conditions
      x != 0
      F != 0
      U/F != 0

    Not checked
      m > 0

    """
}

test "each figure is in the place of its root" {
  expect short_answer("{flywheel}\nassume H > 0", "m=4 I=2 v=3 E=9", "a") == """
    a = v^2/sqrt(2*I/m)
        if I*v/sqrt(2*I/m) > 0
    or a = -v^2/sqrt(2*I/m)
        if I*v/sqrt(2*I/m) < 0

    Figures
      a = 9
      no figure: H > 0 fails

    Conditions
      H > 0
      r != 0
      m != 0
      I/m >= 0
      sqrt(2*I/m) != 0

    """
}
