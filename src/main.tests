// These tests run the real main on a simulated machine.
import server/scenarios { CommandResult, run_command }

fn with_tool(scene: fn()) {
  scenarios.run(main, autostart: false, files: [("lens", "1/f = 1/u + 1/v\n")], scene)
}

fn refusal(message: Str) -> CommandResult {
  CommandResult { exit_code: 2, stderr: "rearrange: {message}\n" }
}

test "the formula comes with its conditions and steps" with scenarios {
  expected = """
    v = f*u/(u - f)

    Conditions
      f != 0  [divided by on line 1]
      u != 0  [divided by on line 1]
      v != 0  [divided by on line 1]
      u - f != 0  [divided by in step 3]

    Steps
      (1) Take line 1: 1/f = 1/u + 1/v, which multiplies out to u*v = f*u + f*v
      (2) Collect v in (1): (u - f)*v = f*u
      (3) Divide (2) by u - f: v = f*u/(u - f)

    """

  with_tool(() => {
    expect run_command("lens --know f,u --want v") == CommandResult { stdout: expected }
  })
}

test "with no formula, it says what's missing and exits with 1" with scenarios {
  expected = """
    No formula for v: no way was found to get it from the known quantities.
      Line 1 also needs u.

    """

  with_tool(() => {
    expect run_command("lens -k f -w v") == CommandResult { exit_code: 1, stdout: expected }
  })
}

test "a mistake in the question exits with 2" with scenarios {
  with_tool(() => {
    expect run_command("x -w v") == refusal("\"x\": no such file or folder")
    expect run_command("lens -w V") == refusal("no equation has V in it")
    expect run_command("lens -w v -a u")
      == refusal("the assumption u, column 2: expected >, >=, <, <= or !=")

    expect run_command("-w x", input: "\nx = 2 a")
      == refusal("line 2, column 7: expected an operator (write * to multiply)")

    expect run_command("lens -k f").exit_code == 2
    expect run_command("--help").stdout.contains("usage")
  })
}

test "a mistake in the values exits with 2" with scenarios {
  with_tool(() => {
    sheet = "v = u + a*t\nF = mass*a\nassume mass > 0\n"
    expect run_command("--know u=1,a=2,t=3,mass=-2 --want v", input: sheet)
      == refusal("the assumption mass > 0 is broken by what's given for mass")

    expect run_command("lens -k f=1,u=2 -k f=3 -w v") == refusal("f is given two different values")
    expect run_command("lens -k f=1,v=2 -w v") == refusal("v can't be both known and wanted")
    expect run_command("lens -k f,u -w v=2") == refusal("no equation has v=2 in it")
  })
}

test "figures have the digits that are asked for, and decide the exit code" with scenarios {
  with_tool(() => {
    done = run_command("lens -k f=1,u=4 -w v --digits 12")
    expect done.exit_code == 0
    expect done.stdout.starts_with(
      "v = f*u/(u - f)\n\nFigures\n  v = 1.33333333333\n\nConditions\n"
    )
    expect run_command("lens -k f=1,u=1 -w v").exit_code == 1

    for digits in ["0", "51", "-1", "1.5", "six"] {
      refused = run_command("lens -k f,u -w v --digits {digits}")
      expect refused.exit_code == 2 and refused.stderr.contains("--digits")
    }
  })
}
