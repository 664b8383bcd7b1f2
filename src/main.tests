// These tests run the real main on a simulated machine.
import server/scenarios { CommandResult, run_command }

fn with_tool(scene: fn()) {
  scenarios.run(main, autostart: false, files: [("lens", "1/f = 1/u + 1/v\n")], scene)
}

fn refusal(message: Str) -> CommandResult {
  CommandResult { exit_code: 2, stderr: "rearrange: {message}\n" }
}

test "the formula comes with its conditions and steps" with scenarios {
  expected = """
    v = f*u/(u - f)

    Conditions
      f != 0  [divided by on line 1]
      u != 0  [divided by on line 1]
      v != 0  [divided by on line 1]
      u - f != 0  [divided by in step 3]

    Steps
      (1) Take line 1: 1/f = 1/u + 1/v, which multiplies out to u*v = f*u + f*v
      (2) Collect v in (1): (u - f)*v = f*u
      (3) Divide (2) by u - f: v = f*u/(u - f)

    """

  with_tool(() => {
    expect run_command("lens --know f,u --want v") == CommandResult { stdout: expected }
  })
}

test "with no formula, it says what's missing and exits with 1" with scenarios {
  expected = """
    No formula for v: no way was found to get it from the known quantities.
      Line 1 also needs u.

    """

  with_tool(() => {
    expect run_command("lens -k f -w v") == CommandResult { exit_code: 1, stdout: expected }
  })
}

test "a mistake in the question exits with 2" with scenarios {
  with_tool(() => {
    expect run_command("x -w v") == refusal("\"x\": no such file or folder")
    expect run_command("lens -w V") == refusal("no equation has V in it")
    expect run_command("lens -w v -a u")
      == refusal("the assumption u, column 2: expected >, >=, <, <= or !=")

    expect run_command("-w x", input: "\nx = 2 a")
      == refusal("line 2, column 7: expected an operator (write * to multiply)")

    expect run_command("lens -k f").exit_code == 2
    expect run_command("--help").stdout.contains("usage")
  })
}

test "a mistake in the values exits with 2" with scenarios {
  with_tool(() => {
    sheet = "v = u + a*t\nF = mass*a\nassume mass > 0\n"
    expect run_command("--know u=1,a=2,t=3,mass=-2 --want v", input: sheet)
      == refusal("the assumption mass > 0 is broken by what's given for mass")

    expect run_command("lens -k f=1,u=2 -k f=3 -w v") == refusal("f is given two different values")
    expect run_command("lens -k f=1,v=2 -w v") == refusal("v can't be both known and wanted")
    expect run_command("lens -k f,u -w v=2") == refusal("no equation has v=2 in it")
  })
}

test "figures have the digits that are asked for, and decide the exit code" with scenarios {
  with_tool(() => {
    done = run_command("lens -k f=1,u=4 -w v --digits 12")
    expect done.exit_code == 0
    expect done.stdout.starts_with(
      "v = f*u/(u - f)\n\nFigures\n  v = 1.33333333333\n\nConditions\n"
    )
    expect run_command("lens -k f=1,u=1 -w v").exit_code == 1

    for digits in ["0", "51", "-1", "1.5", "six"] {
      refused = run_command("lens -k f,u -w v --digits {digits}")
      expect refused.exit_code == 2 and refused.stderr.contains("--digits")
    }
  })
}

test "a short answer ends with its conditions, which have no notes" with scenarios {
  sheet = "V = I*R\nP = V*I\n"
  expected = """
    P = V^2/R

    Conditions
      R != 0

    """

  with_tool(() => {
    expect run_command("--know V,R --want P --short", input: sheet)
      == CommandResult { stdout: expected }
  })
}

test "a short answer with no conditions still says none" with scenarios {
  sheet = "V = I*R\n"
  expected = """
    V = I*R

    Figures
      V = 9.4

    Conditions
      none

    """

  with_tool(() => {
    expect run_command("-s --know I=0.002,R=4.7e3 --want V", input: sheet)
      == CommandResult { stdout: expected }
  })
}

test "a short answer keeps each root's if lines and its figure" with scenarios {
  sheet = "s = u*t + a*t^2/2\nF = m*a\nassume m > 0\n"
  expected = """
    t = (sqrt(m*(2*s*F + u^2*m)) - u*m)/F
        if (sqrt(m*(2*s*F + u^2*m)) - u*m)/F > 0
    or t = -(u*m + sqrt(m*(2*s*F + u^2*m)))/F
        if (u*m + sqrt(m*(2*s*F + u^2*m)))/F < 0

    Figures
      t = 3.21699
      no figure: t > 0 fails

    Conditions
      m > 0
      t > 0
      m != 0
      F != 0
      m*(2*s*F + u^2*m) >= 0

    """

  with_tool(() => {
    expect run_command("--know F=6,m=3,u=3,s=20 --want t --assume t>0 --short", input: sheet)
      == CommandResult { stdout: expected }
  })
}

test "a short answer leaves out the root that was ruled out" with scenarios {
  sheet = "A = pi*d^2/4\nQ = A*v\nassume d > 0\n"
  expected = """
    d = 2*sqrt(Q/(pi*v))

    Conditions
      d > 0
      v != 0
      pi*v != 0
      Q/(pi*v) >= 0
      sqrt(Q/(pi*v)) > 0

    """

  with_tool(() => {
    expect run_command("--know pi,Q,v --want d --short", input: sheet)
      == CommandResult { stdout: expected }
  })
}

test "a short answer still marks a figure that was solved again" with scenarios {
  sheet = "s = u*t + a*t^2/2\n"
  expected = """
    t = (sqrt(2*s*a + u^2) - u)/a
    or t = -(u + sqrt(2*s*a + u^2))/a

    Figures
      no figure: a != 0 fails
      no figure: a != 0 fails
      t = 5  [solved again]

    Conditions
      a != 0
      2*s*a + u^2 >= 0

    """

  with_tool(() => {
    expect run_command("--know a=0,u=4,s=20 --want t --short", input: sheet)
      == CommandResult { stdout: expected }
  })
}

test "a short answer keeps a figure's digits and its if lines" with scenarios {
  sheet = "m*g*h = m*v^2/2\n"
  expected = """
    h = v^2/(2*g)

    Figures
      h = 9.99
        if m != 0

    Conditions
      m != 0
      g != 0

    """

  with_tool(() => {
    expect run_command("--know g=9.81,v=14 --want h --digits 3 -s", input: sheet)
      == CommandResult { stdout: expected }
  })
}

test "each wanted letter's answer is shortened, and a refusal stays as it is" with scenarios {
  sheet = "V = I*R\nP = V*I\nE = P*t\n"
  expected = """
    I = V/R

    Conditions
      R != 0

    ----

    No formula for E: no way was found to get it from the known quantities.
      Line 3 also needs P, t.

    ----

    P = V^2/R

    Conditions
      R != 0

    """

  with_tool(() => {
    expect run_command("--know V,R --want I,E,P --short", input: sheet)
      == CommandResult { exit_code: 1, stdout: expected }
  })
}

test "a short answer with no figure still exits with 1" with scenarios {
  sheet = "V = I*R\n"
  expected = """
    I = V/R

    Figures
      no figure: R != 0 fails

    Conditions
      R != 0

    """

  with_tool(() => {
    expect run_command("--know V=12,R=0 --want I --short", input: sheet)
      == CommandResult { exit_code: 1, stdout: expected }
  })
}

test "--short is in the help, takes no value and leaves a mistake's message alone" with scenarios {
  with_tool(() => {
    expect run_command("--help").stdout.contains("-s, --short")
    expect run_command("-s lens -k f,u -w v") == run_command("lens -k f,u -w v --short")
    expect run_command("lens -k f,u -w v --short=yes").exit_code == 2
    expect run_command("lens -w V -s") == refusal("no equation has V in it")
  })
}

test "a unit after a value is a mistake, and not a spare name" with scenarios {
  with_tool(() => {
    for rest in ["k", "e3"] {
      refused = run_command("--know 'V=12,R=4.7 {rest}' --want I", input: "V = I*R\n")
      expect refused.exit_code == 2 and refused.stdout == "" and refused.stderr.contains("R=4.7")
    }

    expect run_command("--know 'V=12 R=4.7' --want I --short", input: "V = I*R\n")
      == CommandResult { stdout: "I = V/R\n\nFigures\n  I = 2.55319\n\nConditions\n  R != 0\n" }
  })
}

test "whatever follows a value has a comma before it, or a value of its own" with scenarios {
  (first, second) = (each("f", "f=2"), each("u", "u=3", "k", "k=3", "e3", "Ω"))
  gap = each(" ", " \t ", ",", ", ", " ,", "' --know '")
  is_cut_short = first.has('=') and gap.is_blank() and not second.has('=')
  with_tool(() => {
    done = run_command("lens --want v --know 'spare,{first}{gap}{second}'")
    if is_cut_short {
      expect done.exit_code == 2 and done.stdout == "" and done.stderr.contains(first)
    } else {
      expect done == run_command("lens --want v --know spare --know {first} --know {second}")
      expect done.exit_code != 2
    }
  })
}
