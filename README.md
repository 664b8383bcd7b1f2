# rearrange

Isolates a letter across a sheet of formulas. You say what you know and what you want. It chooses the equations, substitutes, collects and cancels, and prints the new formula, the conditions under which it holds, and the steps. It solves for a letter that comes out to the first or second power, and all of its arithmetic is exact. If the equations tangle when they're solved together, it finds the other unknowns in a line first, and then your letter from that line.

Build it with `stet release -o out/rearrange`. With this sheet, examples/motion.txt:

    # A cart that's pushed from a rolling start
    v = u + a*t
    s = u*t + a*t^2/2
    F = m*a
    K = 0.5*m*v^2

    assume m > 0

it prints:

    $ out/rearrange examples/motion.txt --know F,m,u,s --want t --assume "t > 0" --assume "F > 0" --assume "s > 0"
    t = (sqrt(m*(u^2*m + 2*s*F)) - u*m)/F

    Conditions
      m > 0  [assumed]
      t > 0  [assumed]
      F > 0  [assumed]
      s > 0  [assumed]
      m != 0  [divided by in step 4]
      F != 0  [divided by in step 7]
      m*(u^2*m + 2*s*F) >= 0  [for a real root in step 7]

    Ruled out
      t = -(u*m + sqrt(m*(u^2*m + 2*s*F)))/F, in step 10: it breaks t > 0 (assumed)

    Steps
      (1) Take line 3: s = u*t + a*t^2/2, which multiplies out to 2*s = 2*u*t + a*t^2
      (2) Take line 4: F = m*a
      (3) Collect a in (2): m*a = F
      (4) Divide (3) by m: a = F/m
      (5) Put a = F/m into (1): 2*s*m = 2*u*t*m + t^2*F
      (6) Collect t in (5): F*t^2 + 2*u*m*t = 2*s*m
      (7) Solve the quadratic (6), dividing by F: t = (sqrt(m*(u^2*m + 2*s*F)) - u*m)/F or t = -(u*m + sqrt(m*(u^2*m + 2*s*F)))/F
      (8) From (7), try t = (sqrt(m*(u^2*m + 2*s*F)) - u*m)/F
      (9) From (7), try t = -(u*m + sqrt(m*(u^2*m + 2*s*F)))/F
      (10) Rule this out: it breaks t > 0 (assumed)

## Writing a sheet
- Each line is an equation, or an assumption such as `assume 0 < x <= L`, with `>`, `>=`, `<`, `<=` or `!=`. A `#` starts a comment. With no file named, the sheet is read from standard input.
- Use `+ - * / ( )` and whole powers such as `r^2` or `r^-2`. Always write the `*`. Numbers may be like `9.81` or `6.674e-11`.
- A name starts with a letter of any alphabet, may go on with digits and `_`, and is case-sensitive. No name is special, so list `pi` as known like any other.
- `--want a,b` answers for each letter in turn.

## Reading the answer
- Each root has its own line. Those under "Conditions" apply to every root, and an indented `if` applies to the root above it.
- A condition can mention something that you don't know, such as a mass that cancelled. Where it comes down to known quantities, it's also given in those, marked `so that`.
- If other letters were found first, the steps to each come first too. An indented `which rules out` gives the root of your letter that's lost with one of theirs.
- The exit code is 0 if every wanted letter has a formula, 1 if one hasn't, 2 for a mistake in the sheet or the options, and 3 if the output was lost.

## How sure it is
**Proved**
- Every divisor in a parsed formula is found, at any depth. Parsing it, and carrying its divisors through to the printed list, are only tested.
- The rules for the sign of a sum, a product and a square never leave out a sign that's possible. That's proved for whole numbers. Applying those rules to a root, to decide whether an assumption excludes it, is only tested.

**Checked on every run**, which stops the program rather than print a bad answer
- The formula mentions only known quantities.
- Each root, put back into the equations that were used, satisfies them exactly. If those equations also tie the known quantities together, what's left over is listed as a condition instead. This check shares the solver's polynomial arithmetic.

**Only tested**
- The polynomial arithmetic, the choice of equations, that each step's divisor is listed, that no root is lost, and that a letter isn't refused when it's one line from letters that can be found. test/planted.py checks the printed answers to 2,000 random sheets against a planted solution, with arithmetic of its own.

Ordinary sheets take well under a second, and a chain of 1,000 equations takes a few seconds. There's no time limit, and a tangle of cubes and higher powers can take much longer, since other letters are tried before yours is refused. Now and then a refusal takes a few seconds on a sheet of dozens of lines that states its laws in several ways.
