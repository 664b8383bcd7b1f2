# rearrange

This command is for anyone who has the right formulas with the wrong letter on the left. You give it a sheet of equations, and say which quantities you know and which you want. It prints the new formula, the conditions under which it holds, and the steps. If you give it values, it prints the figures too.

It chooses the equations, substitutes, collects terms and cancels, and all of its arithmetic is exact. It can solve for a letter that comes out to the first or second power.

## Getting a formula
Build the program with `stet release -o out/rearrange`. The file examples/motion.txt holds this sheet:

    # A cart that's pushed from a rolling start
    v = u + a*t
    s = u*t + a*t^2/2
    F = m*a
    K = 0.5*m*v^2

    assume m > 0

To get the speed v from the force, the mass, the starting speed and the time, run:

    $ out/rearrange examples/motion.txt --know F,m,u,t --want v
    v = (u*m + t*F)/m

    Conditions
      m > 0  [assumed]
      m != 0  [divided by in step 4]

    Steps
      (1) Take line 2: v = u + a*t
      (2) Take line 4: F = m*a
      (3) Collect a in (2): m*a = F
      (4) Divide (3) by m: a = F/m
      (5) Put a = F/m into (1): v*m = u*m + t*F
      (6) Collect v in (5): m*v = u*m + t*F
      (7) Divide (6) by m: v = (u*m + t*F)/m

Where there are two roots, you get both, unless an assumption rules one out. An assumption can go on the sheet, or in an option such as `--assume "t > 0"`.

## Putting your numbers in
If you give a known name a value, the answer gains a line for each root, with its conditions checked. These examples add `--short`, which leaves out the steps:

    $ out/rearrange examples/motion.txt --know F=6,m=3,u=3,s=20 --want t --assume "t > 0" --short
    t = (sqrt(m*(u^2*m + 2*s*F)) - u*m)/F
        if (sqrt(m*(u^2*m + 2*s*F)) - u*m)/F > 0
    or t = -(u*m + sqrt(m*(u^2*m + 2*s*F)))/F
        if (u*m + sqrt(m*(u^2*m + 2*s*F)))/F < 0

    Figures
      t = 3.21699
      no figure: t > 0 fails

    Conditions
      m > 0
      t > 0
      m != 0
      F != 0
      m*(u^2*m + 2*s*F) >= 0

With no force, the formula divides by zero, so the lines are solved again at those values:

    $ out/rearrange examples/motion.txt --know F=0,m=3,u=4,s=20 --want t --short
    t = (sqrt(m*(u^2*m + 2*s*F)) - u*m)/F
    or t = -(u*m + sqrt(m*(u^2*m + 2*s*F)))/F

    Figures
      no figure: F != 0 fails
      no figure: F != 0 fails
      t = 5  [solved again]

    Conditions
      m > 0
      m != 0
      F != 0
      m*(u^2*m + 2*s*F) >= 0

- A value is any arithmetic of plain numbers, without spaces, such as `-4.7e3` or `0.05/12`. It's exact, so `0.1+0.2-0.3` is zero and `1e-300` isn't. Values that break an assumption by themselves are a mistake. So is a unit, as in `R=4.7 k`, since a bare name after a value needs a comma before it.
- A root with no figure names its first false condition, or else the letters that still need a value. An indented `if m > 0` is a condition that the values don't settle, which is left for you to check.
- A figure has six significant digits, or `--digits N` from 1 to 50. Halves round away from zero. Below 0.001 and from a million up, it's written like `-2.5e-7`.
- Solving again needs a value for every known letter on the used lines. If those leave your letter open, it turns to the other lines that have their values. Your assumptions and the lines' own divisors still apply.
- It never guesses. If endlessly many values of your letter fit, as for t in `v = u + a*t` and `s = u*t + a*t^2/2` at `u=0,v=0,s=0`, it only adds a figure whose `if` lines are enough to settle the letter.

## A short answer
Once you trust a sheet, add `--short` or `-s`, with or without values. It leaves out the steps, what was ruled out, and the notes after conditions.

The formulas, the figures and the exit code are the same as without it. It never hides an assumption, a divisor or why nothing fits, so two things can still follow the conditions:
- A case stays under "Ruled out" if it rests on a condition that isn't listed above it, and every case does if no root is left. It's worded as in the full answer, step numbers and all, but for the notes on its `if` lines.
- "Not checked" stays if an assumption wasn't checked, since the formula may break it.

## Writing a sheet
- Each line is an equation, or an assumption such as `assume 0 < x <= L`, with `>`, `>=`, `<`, `<=` or `!=`. A `#` starts a comment. With no file named, the sheet is read from standard input.
- Use `+ - * / ( )` and whole powers such as `r^2` or `r^-2`. Always write the `*`. Numbers may be like `9.81` or `6.674e-11`.
- A name starts with a letter of any alphabet, may go on with digits and `_`, and is case-sensitive. No name is special, so list `pi` as known like any other.
- `--want a,b` answers for each letter in turn.

## Reading the answer
- Each root has its own line. The conditions under "Conditions" apply to every root, and an indented `if` applies to the root above it.
- A sum of known quantities to a power of 5 or more, or -5 or less, is kept whole, as in `P = A/(1 + r/365)^3650`. So is `(1 + i)^360`, if a line such as `i = r/12` gives i, and so is a long product such as `(1 + r1)*(1 + r2)*...*(1 + r20)`.
- Every divisor with a letter in it is listed as having to be nonzero, even if it later cancels. Those of unused lines, and of assumptions under "Not checked", aren't listed.
- A condition can mention something that you don't know, such as a mass that cancelled. Where it comes down to known quantities, it's also given in those, marked `so that`.
- An assumption that isn't among the conditions is under "Not checked". The formula may break it.
- A condition marked `for some real u` is an equation in a spare letter that it can't solve. The formula holds only if that has a real root.
- Where it cancels or divides by something unknown, it also tries that at zero, with any other lines that then give your letter. So `x^2*y = a*y` and `x - y = b` give `x = b` as well as the square roots of a. If part of such a case can't be solved, it's under "Ruled out" and says that it may still have solutions.
- Where there are several roots, lines that give an assumed letter from them are used too. So with `v = u + a*t` and `t > 0`, each root for v gets its own `if`.
- If solving the lines together gives nothing, it finds the other unknowns in a line first, and then your letter from that line. The steps to each of them come first too. An indented `which rules out` gives the root of your letter that's lost with one of theirs, unless it needs special values of the known quantities.
- The exit code is 0 if every wanted letter has a formula, or with values a figure, 1 if one hasn't, 2 for a mistake in the sheet or the options, and 3 if the output was lost.

## How sure it is
Parts of the work are proved, and each formula is put back into its equations on every run. But it isn't proved that a formula is right, that no root is lost, or that your sheet is read rightly.

### What is proved
- Every divisor with a letter in it, however deep in a line or an assumption, is made into a "not zero" condition. That a root gets those of its own lines and assumptions is only tested.
- Whatever a step divides by, unless it's a plain number, is recorded as nonzero, and no later step removes it. That a step names what it really divided by, and that each root gets the records of all the steps that led to it, are only tested.
- Every condition that's recorded for a root is somewhere in the answer, full or short. So is every divisor that's recorded for a case that was ruled out, and every assumption that the solver is given, unless the answer is "No formula". If no root is left, so is the reason for each case that was ruled out. It's only tested that each is worded rightly on its own line in the right place, and that the solver is given all of your assumptions. So are the `so that` lines, and that each square root gets its `>= 0` condition.
- Adding, subtracting and multiplying polynomials, raising them to a power and collecting like terms give the right value. Gathering a letter's powers, division, common factors, fractions and substitution are only tested.
- When it works out whether a sum, a product, a power or a polynomial can be negative, zero or positive, it never leaves out the true sign, provided that the facts it starts from are true. That's proved only where the letters are whole numbers. The rest of deciding that an assumption excludes a root is only tested: turning assumptions into those facts, factoring, and handling square roots and sums that are kept whole.
- A positive fraction is rounded at the right significant digit, to the nearest, with a half going up. The rest of a figure is only tested: putting in your values, judging its conditions, closing in on square roots, and writing its sign and digits.

### What is checked on every run
If one of these checks fails, the program stops rather than print a bad answer.
- The formula mentions only known quantities.
- Each root, put back into the equations that were used, satisfies them exactly. If those equations also tie the known quantities together, what's left over is listed as a condition instead. This check shares the solver's fractions and substitution, and doesn't see whether the other unknowns are real.
- No figure is given for a root whose formula, or one of whose conditions, divides by zero or isn't real at your values.

### What is only tested
Everything else is only tested. The built program is asked about thousands of random sheets, and its answers are compared with those of a model that solves them by another method and shares no code with it. Where a sheet's solutions are endless, the model only samples them, so a few roots and figures go unconfirmed. The tests check these things:
- A root that meets its conditions is part of a real solution, and each step towards it is true.
- No solution that the assumptions allow is lost, apart from those under "Limits" and those in a case that says it wasn't solved. None is ruled out for a false reason, and a `which rules out` line gives the values that really go with it.
- An assumption about another letter leaves you with just the roots that it allows.
- A refusal gives a true reason, and a letter isn't refused when it's one line from letters that can be found.
- A formula doesn't rest on square roots of numbers that come to zero, or on a divisor that other lines make zero, apart from the kinds under "Limits".
- Where its `if` lines hold, a figure is a solution of the used lines, correctly rounded, and a root only goes without one if a condition is false or a value is missing.
- Solving again adds the missing figures, and where their `if` lines hold, none is one of endless solutions.
- A sum or a product that's kept whole gives a short answer with the right value, and hides no divisor. The proofs treat it as any other letter, so they say nothing of what's inside it.
- A short answer is the full one with just the right parts left out.

## Limits
### What it can't solve
- A third or higher power of your letter is refused, as in `x^4 = a`. There are three ways round that: the letter is a factor, as in `x^3 = a*x`, which has three roots; the power is only ever used whole, as `s^3` is in `V = s^3` and `m = d*s^3`; or another letter can be found first, as u can in `x^4 = a` and `u = x^2`.
- A letter that takes more than substitution may be refused, so "no way was found" isn't a proof that there's none.
- A letter that a quick look shows to be open is refused, even if some of its solutions have a formula. `x*y = 0` and `x*(y - a) = z - b` give no z, though it's b if `y != 0`.
- A number of over a million digits is a mistake, however it's written. That covers your values and the working of a figure too.
- Parentheses have to nest less than 1,000 deep, and a power has to fit in 63 bits.

### Formulas that could be simpler
- A common factor stays if it's inside a sum that's kept whole, or if cancelling it would make the formula longer. So `((1 + r)^360 - 1)/r` keeps its r, and lists it as a divisor.
- Where a long product's factors share letters with the rest of a formula, a common factor or a square may be missed.

### Answers that can mislead
- Unused lines aren't checked against your values. `V = I*R` and `P = V*I` give `P = 12` at `V=12,R=4,I=1`, though 12 isn't 1*4. A short answer doesn't show which lines were used.
- A figure can break an assumption and still exit with 0. That's so if the assumption is under "Not checked", or is left as an `if` line, as `s > 0` is under `V = -0.5` with `V = s^3` and `m = d*s^3`.
- "No real value fits" ignores your values. `a*x^2 + x + a = 0`, with `x >= 0` and `a >= 0`, says so given `a != 0`. It isn't solved again at a = 0, where x = 0 fits.
- With `--want a,b`, the figures for the two letters don't pair up. `P = 2*(a + b)` and `A = a*b`, at `P=10,A=6`, give 3 and then 2 for both.
- A bare carriage return doesn't end a line, so a comment then hides the rest of the sheet.
- A solution at which a divisor is zero can still be missed, if it needs special values of the known quantities, or if the lines tangle into a cube there. The divisor is listed, but solving again may not find that figure either.

### Divisors that are always zero
On a sheet that says the same thing in several ways, a listed condition may be one that the other lines rule out. The program looks for such divisors and avoids them, but it misses these kinds. In each example, a, b and c are known.
- The divisor is only zero because of an assumption, as in `u^2 = b; b = a^2; x*(a - u) = c` with a and u positive.
- It follows a root that came out without a square root, as in `v^2 = a^2; b = v; x*(v - b) = c`.
- It takes several lines, and has only cubes and higher powers, as in `x*(a^3 - b^3) = c; y = a^3; y = b^3`.
- It's written on a line and cancels there, so no step divides by it, as in `x = (a^2 - b^2)/(a - b); a = b`.
- It has different square roots of letters that happen to cancel, as in `sqrt(2*a) - 2*sqrt(a/2)`.

### Figures that are left out
Where solving again can't tell whether your letter is settled, it gives no figure, even if only a few values fit. That's so if:
- It takes a line that has a known letter with no value, as `k*y = c^2 + 1` has if c is only named. Only that line's divisors count.
- It takes more reasoning about signs than the program has. It sees that `x^2 + y^2 = 0` settles x, but not that `x^2 + y^4 + y^2 = 0` does.
- The lines split into over 300 cases, or tangle into an equation of over 30 terms that has a cube or a higher power.

### Time
Ordinary sheets take well under a second, as does a product of 60 known sums, and a chain of 1,000 equations takes a few seconds. So, now and then, does a sheet of dozens of lines that states its laws in several ways. But there's no time limit and no sign of life, and these can run for minutes or more:
- A tangle of cubes and higher powers, since other letters are tried before yours is refused. slow/tangles.py has a four-line one.
- Some tangles of squares. A collision's four lines for momentum, bounce and the two energies take 9 minutes for v2 from m1, u1, e and the energies.
- A kept power in a tangle. `b = (x*y + a)/(c + x)` and `(y*x - 2*a^2)*(c + a)^10 = 2*c + c*b` take 2 minutes for x, though powers of 4 and 360 take no time.
- Four pipes in parallel, with `h = k1*Q1^2` and so on and `Q = Q1 + Q2 + Q3 + Q4`, asked for h.
- A dozen branches in parallel, as in `1/R = 1/(R1 + S1) + ... + 1/(R12 + S12)`.
- A curve of degree 5 through six known points.
- A high power of a sum whose unknown isn't given by first powers, one line at a time. It's multiplied out, as `(1 + i)^360` is if `i = (r + m)/12` and m is wanted. So is a long product of sums that have unknowns in them.
- Sixty lines that each add something as well as multiply, as in `B1 = B0*(1 + r1) + d`. Twenty take under a second.
- A number near the limit of a million digits, or a huge power of one that comes from another line. A figure whose working is near that limit can take 15 seconds.

## Working on it
NOTES.md has the rules that must always hold, and the finer ones that this page leaves out. Run `stet test` as you work, and `stet prove --thorough` and `stet test --thorough --scripts` before a change lands.

A question goes through these modules in src/, starting from answer.stet:
1. sheet.stet parses the text, and problem.stet turns it into polynomials. notation.stet says what each letter stands for, including the sums that are kept whole.
2. choose.stet picks the lines to use, by putting requests (request.stet) to the solver.
3. solve.stet carries out one request, and returns its steps and roots (derivation.stet).
4. figures.stet puts your values in, and report.stet lays out the answer.

Each .tests file in src/ is named for the module or the subject that it tests, and asking.tests has the helpers and sheets that they share. The scripts in test/ run the built program, and each begins by saying what it checks. Their model and other helpers are in test/support/. The script in slow/ takes minutes, so it's run by hand.
