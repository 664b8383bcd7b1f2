# rearrange

Isolates a letter across a sheet of formulas. You say what you know and what you want. It chooses the equations, substitutes, collects and cancels, and prints the new formula, the conditions under which it holds, and the steps. It solves for a letter that comes out to the first or second power, and all of its arithmetic is exact. Give it values, and it gives the figures too. If the equations tangle when they're solved together, it finds the other unknowns in a line first, and then your letter from that line.

Build it with `stet release -o out/rearrange`. With this sheet, examples/motion.txt:

    # A cart that's pushed from a rolling start
    v = u + a*t
    s = u*t + a*t^2/2
    F = m*a
    K = 0.5*m*v^2

    assume m > 0

it prints:

    $ out/rearrange examples/motion.txt --know F,m,u,s --want t --assume "t > 0" --assume "F > 0" --assume "s > 0"
    t = (sqrt(m*(u^2*m + 2*s*F)) - u*m)/F

    Conditions
      m > 0  [assumed]
      t > 0  [assumed]
      F > 0  [assumed]
      s > 0  [assumed]
      m != 0  [divided by in step 4]
      F != 0  [divided by in step 7]
      m*(u^2*m + 2*s*F) >= 0  [for a real root in step 7]

    Ruled out
      t = -(u*m + sqrt(m*(u^2*m + 2*s*F)))/F, in step 10: it breaks t > 0 (assumed)

    Steps
      (1) Take line 3: s = u*t + a*t^2/2, which multiplies out to 2*s = 2*u*t + a*t^2
      (2) Take line 4: F = m*a
      (3) Collect a in (2): m*a = F
      (4) Divide (3) by m: a = F/m
      (5) Put a = F/m into (1): 2*s*m = 2*u*t*m + t^2*F
      (6) Collect t in (5): F*t^2 + 2*u*m*t = 2*s*m
      (7) Solve the quadratic (6), dividing by F: t = (sqrt(m*(u^2*m + 2*s*F)) - u*m)/F or t = -(u*m + sqrt(m*(u^2*m + 2*s*F)))/F
      (8) From (7), try t = (sqrt(m*(u^2*m + 2*s*F)) - u*m)/F
      (9) From (7), try t = -(u*m + sqrt(m*(u^2*m + 2*s*F)))/F
      (10) Rule this out: it breaks t > 0 (assumed)

## Putting your numbers in
Give a known name a value, and the answer gains a line for each root, with its conditions checked:

    $ out/rearrange examples/motion.txt --know F=6,m=3,u=3,s=20 --want t --assume "t > 0"
    t = (sqrt(m*(u^2*m + 2*s*F)) - u*m)/F
        if (sqrt(m*(u^2*m + 2*s*F)) - u*m)/F > 0  [so that t > 0]
    or t = -(u*m + sqrt(m*(u^2*m + 2*s*F)))/F
        if (u*m + sqrt(m*(u^2*m + 2*s*F)))/F < 0  [so that t > 0]

    Figures
      t = 3.21699
      no figure: t > 0 fails

    Conditions
      ...

With `F=0,m=3,u=4,s=20` the formula divides by zero, so the lines are solved again at those values:

    Figures
      no figure: F != 0 fails
      no figure: F != 0 fails
      t = 5  [solved again]

- A value is any arithmetic of plain numbers, without spaces, such as `-4.7e3` or `0.05/12`. It's exact, so `0.1+0.2-0.3` is zero and `1e-300` isn't. Values that break an assumption by themselves are a mistake. So is a unit, as in `R=4.7 k`, since a bare name after a value needs a comma before it.
- A root with no figure names its first false condition, or else the letters that still need a value. An indented `if m > 0` is a condition that the values don't settle, which is left for you to check.
- A figure has six significant digits, or `--digits N` from 1 to 50. Halves round away from zero. Below 0.001 and from a million up, it's written like `-2.5e-7`.
- Solving again needs a value for every known letter on the used lines. If those leave your letter open, it turns to the other lines that have their values. Your assumptions and the lines' own divisors still apply.
- It never guesses. If endlessly many values of your letter fit, as for t in `v = u + a*t` and `s = u*t + a*t^2/2` at `u=0,v=0,s=0`, it only adds a figure whose `if` lines are enough to settle the letter.
- The limit of a million digits covers values, and the working of a figure.

## A short answer
Once you trust a sheet, add `--short` or `-s`, with or without values. It leaves out the steps, what was ruled out, and the notes after conditions:

    $ out/rearrange examples/motion.txt --know F=6,m=3,u=3,t=4 --want v --short
    v = (u*m + t*F)/m

    Figures
      v = 11

    Conditions
      m > 0
      m != 0

The formulas, the figures and the exit code are the same as without it. It never hides an assumption, a divisor or why nothing fits, so two things can still follow the conditions:
- A case stays under "Ruled out" if it rests on a condition that isn't listed above it, and every case does if no root is left. It's worded as in the full answer, step numbers and all, but for the notes on its `if` lines.
- "Not checked" stays if an assumption wasn't checked, since the formula may break it.

## Writing a sheet
- Each line is an equation, or an assumption such as `assume 0 < x <= L`, with `>`, `>=`, `<`, `<=` or `!=`. A `#` starts a comment. With no file named, the sheet is read from standard input.
- Use `+ - * / ( )` and whole powers such as `r^2` or `r^-2`. Always write the `*`. Numbers may be like `9.81` or `6.674e-11`. One of over a million digits is a mistake, however it's written.
- A name starts with a letter of any alphabet, may go on with digits and `_`, and is case-sensitive. No name is special, so list `pi` as known like any other.
- `--want a,b` answers for each letter in turn.

## Reading the answer
- Each root has its own line. Those under "Conditions" apply to every root, and an indented `if` applies to the root above it.
- A sum of known quantities to a power of 5 or more, or -5 or less, is kept whole, as in `P = A/(1 + r/365)^3650`. So is `(1 + i)^360`, if a line such as `i = r/12` gives i, and so is a long product such as `(1 + r1)*(1 + r2)*...*(1 + r20)`.
- A condition can mention something that you don't know, such as a mass that cancelled. Where it comes down to known quantities, it's also given in those, marked `so that`.
- An assumption that isn't among the conditions is under "Not checked". The formula may break it.
- A condition marked `for some real u` is an equation in a spare letter that it can't solve. The formula holds only if that has a real root.
- Where an unknown factor is cancelled, it's also tried at zero, with any other lines that then give your letter. So `x^2*y = a*y` and `x - y = b` give `x = b` as well as the square roots of a. If part of such a case can't be solved, it's under "Ruled out" and says that it may still have solutions.
- Where there are several roots, lines that give an assumed letter from them are used too. So with `v = u + a*t` and `t > 0`, each root for v gets its own `if`.
- If other letters were found first, the steps to each come first too. An indented `which rules out` gives the root of your letter that's lost with one of theirs, unless it needs special values of the known quantities.
- The exit code is 0 if every wanted letter has a formula, or with values a figure, 1 if one hasn't, 2 for a mistake in the sheet or the options, and 3 if the output was lost.

## How sure it is
**Proved**

These cover parts of the work. That a formula is right and that no root is lost aren't proved, and nor is reading the sheet.
- Every divisor with a letter in it, however deep in a line or an assumption, is made into a "not zero" condition. That a root gets those of its own lines and assumptions is only tested. Those of unused lines, and of assumptions under "Not checked", aren't listed.
- Whatever a step divides by, unless it's a plain number, is recorded as nonzero, and no later step removes it. That a step names what it really divided by, and that each root gets the records of all the steps that led to it, are only tested.
- Every condition that's recorded for a root is somewhere in the answer, full or short. So is every divisor that's recorded for a case that was ruled out, and every assumption that the solver is given, unless the answer is "No formula". If no root is left, so is the reason for each case that was ruled out. It's only tested that each is worded rightly on its own line in the right place, and that the solver is given all of your assumptions. So are the `so that` lines, and that each square root gets its `>= 0` condition.
- Adding, subtracting and multiplying polynomials, raising them to a power and collecting like terms give the right value. Gathering a letter's powers, division, common factors, fractions and substitution are only tested.
- When it works out whether a sum, a product, a power or a polynomial can be negative, zero or positive, it never leaves out the true sign, provided that the facts it starts from are true. That's proved only where the letters are whole numbers. The rest of deciding that an assumption excludes a root is only tested: turning assumptions into those facts, factoring, and handling square roots and sums that are kept whole.
- A positive fraction is rounded at the right significant digit, to the nearest, with a half going up. The rest of a figure is only tested: putting in your values, judging its conditions, closing in on square roots, and writing its sign and digits.

**Checked on every run**, which stops the program rather than print a bad answer
- The formula mentions only known quantities.
- Each root, put back into the equations that were used, satisfies them exactly. If those equations also tie the known quantities together, what's left over is listed as a condition instead. This check shares the solver's fractions and substitution, and doesn't see whether the other unknowns are real.
- No figure is given for a root whose formula, or one of whose conditions, divides by zero or isn't real at your values.

**Only tested**

test/planted.py checks the printed answers to about 4,000 random sheets of up to four unknowns. It shares no code with the program. test/model.py solves each sheet by another method, for three sets of known values, and gives every real solution, or a sample if they're endless.
- A root that meets its conditions is part of a real solution. In 5 of about 8,800 trials the solutions are endless and the sample doesn't confirm it.
- Every solution that the assumptions allow is given, unless a divisor in its own steps is zero there, or it's in a case that says it wasn't solved. That only goes by the used lines. Each of those steps is true of it.
- Each root, and each that's ruled out, lists the divisors of its own steps.
- No solution is ruled out unless it breaks a listed condition, is a double root that's still given, or needs special values of the known quantities. The `which rules out` lines give the values that really go with it.
- A refusal names just the letters that each line needs, or a power that some of the lines really give. A letter isn't refused when it's one line from letters that can be found. 13 of the sheets are refused though the model gets the letter to the first or second power, and the test fails if another joins them.

test/whole_sheet.py compares the figures with the solutions of all of the lines, in a random order. In 400 sheets a cancelled factor is zero at some solutions, which other lines give by first or second powers. In 1,200 textbook ones, small values often make one way divide by zero. In 4,000 more, half of the values are zero, so the letter is often open. No solution may be missing, but for one that the script names, and the first kind has to have its formulas too. A figure that's solved again has to be one of only a few values that the sheet allows, where its `if` lines hold.

test/restated.py asks 6,000 questions about 11 textbook sheets that state their laws in several ways, often knowing more than is needed. Each answer has to give the sheet's solution, so it can't rest on a divisor that other lines make zero. None of 120,000 other such questions fails either. But the search isn't complete, and these kinds of zero divisor are still just listed. In each, a, b and c are known.
- It's only zero because of an assumption: `u^2 = b; b = a^2; x*(a - u) = c`, with a and u positive.
- It follows a root that came out without a square root: `v^2 = a^2; b = v; x*(v - b) = c`.
- It takes several lines, and has only cubes and higher powers: `x*(a^3 - b^3) = c; y = a^3; y = b^3`.
- It's written on a line and cancels there, so no step divides by it: `x = (a^2 - b^2)/(a - b); a = b`.
- It has different square roots of letters that happen to cancel: `sqrt(2*a) - 2*sqrt(a/2)`.

test/figures.py gives small values to about 2,000 random sheets, so that divisors are often zero, and compares each line under "Figures" with the printed conditions and the model's solutions.
- A figure is a solution of the used lines that the listed assumptions allow, correctly rounded. 9 of about 4,900 aren't confirmed, since they have `if` lines or the solutions are endless.
- A root only goes without its figure if a condition is false, and no earlier one in known quantities is.
- Where a step divides by known quantities that come to zero and the solutions are few, solving again adds just the missing ones, unless it gives `if` lines.
- A figure that's solved again isn't one of endless solutions, where its `if` lines hold.

test/short.py asks about 1,000 random sheets, with and without values. Each short answer has to be the full one with just the right parts left out, lose none of its conditions, and have the same exit code.

test/assumed.py draws 300 sheets with several roots, and assumptions about letters that other lines give from them. The roots that meet their printed conditions have to be those that the model allows. It asks twice more, knowing further quantities that give those letters in other ways.

test/powers.py draws 600 sheets with sums to powers of up to 3,650, each written in several ways, and again with its letters given by other lines. The answer has to be short, give the right values by true steps, and have a value wherever its conditions hold. A divisor that's zero in one of 10 disguises has to be seen, and one that's nearly zero mustn't be taken for it. The proofs treat a kept sum as any other letter, so all that depends on what's inside it is only tested.

test/products.py draws 100 products of up to 30 known sums, on one line or on many. The answer has to be quick and short, give the right figure by true steps, and see a factor that's zero.

test/surds.py draws 600 divisors from square roots of numbers, some of them nested, that are zero or very nearly so. No root may be over one that's zero, or be lost to one that isn't.

A letter that a quick look shows to be open is refused without a search. That's compared with the full search on 560 small sheets, and isn't proved. It does pass over a formula that holds for only some of an open letter's solutions: `x*y = 0` and `x*(y - a) = z - b` give no z, though it's b if `y != 0`.

## Limits
**What it can't solve**
- A third or higher power of your letter is refused, as in `x^4 = a`. There are three ways round that: the letter is a factor, as in `x^3 = a*x`, which has three roots; the power is only ever used whole, as `s^3` is in `V = s^3` and `m = d*s^3`; or another letter can be found first, as u can in `x^4 = a` and `u = x^2`.
- A letter that takes more than substitution may be refused, so "no way was found" isn't a proof that there's none.
- Parentheses nest less than 1,000 deep, and a power has to fit in 63 bits.

**Formulas that could be simpler**
- A common factor stays if it's inside a sum that's kept whole, or if cancelling it would make the formula longer. So `((1 + r)^360 - 1)/r` keeps its r, and lists it as a divisor.
- Where a long product's factors share letters with the rest of a formula, a common factor or a square may be missed.

**Answers that can mislead**
- Unused lines aren't checked against your values. `V = I*R` and `P = V*I` give `P = 12` at `V=12,R=4,I=1`, though 12 isn't 1*4. A short answer doesn't show which lines were used.
- A figure can break an assumption and still exit with 0. That's so if the assumption is under "Not checked", or is left as an `if` line, as `s > 0` is under `V = -0.5` with `V = s^3` and `m = d*s^3`.
- "No real value fits" ignores your values. `a*x^2 + x + a = 0`, with `x >= 0` and `a >= 0`, says so given `a != 0`. It isn't solved again at a = 0, where x = 0 fits.
- With `--want a,b`, the figures for the two letters don't pair up. `P = 2*(a + b)` and `A = a*b`, at `P=10,A=6`, give 3 and then 2 for both.
- A bare carriage return doesn't end a line, so a comment then hides the rest of the sheet.
- A solution at which a divisor is zero can still be missed, if it needs special values of the known quantities, or if the lines tangle into a cube there. The divisor is listed.

**Figures that are left out**

Where solving again can't tell whether your letter is settled, it gives no figure, even if only a few values fit. That's so if:
- It takes a line that has a known letter with no value, as `k*y = c^2 + 1` has if c is only named. Only that line's divisors count.
- It takes more reasoning about signs than the program has. It sees that `x^2 + y^2 = 0` settles x, but not that `x^2 + y^4 + y^2 = 0` does.
- The lines split into over 300 cases, or tangle into an equation of over 30 terms that has a cube or a higher power.

**Time**

Ordinary sheets take well under a second, as does a product of 60 known sums, and a chain of 1,000 equations takes a few seconds. So, now and then, does a sheet of dozens of lines that states its laws in several ways. But there's no time limit and no sign of life, and these can run for minutes or more:
- A tangle of cubes and higher powers, since other letters are tried before yours is refused. slow/tangles.py has a four-line one.
- Some tangles of squares. A collision's four lines for momentum, bounce and the two energies take 9 minutes for v2 from m1, u1, e and the energies.
- A kept power in a tangle. `b = (x*y + a)/(c + x)` and `(y*x - 2*a^2)*(c + a)^10 = 2*c + c*b` take 2 minutes for x, though powers of 4 and 360 take no time.
- Four pipes in parallel, with `h = k1*Q1^2` and so on and `Q = Q1 + Q2 + Q3 + Q4`, asked for h.
- A dozen branches in parallel, as in `1/R = 1/(R1 + S1) + ... + 1/(R12 + S12)`.
- A curve of degree 5 through six known points.
- A high power of a sum whose unknown isn't given by first powers, one line at a time. It's multiplied out, as `(1 + i)^360` is if `i = (r + m)/12` and m is wanted. So is a long product of sums that have unknowns in them.
- Sixty lines that each add something as well as multiply, as in `B1 = B0*(1 + r1) + d`. Twenty take under a second.
- A number near the limit of a million digits, or a huge power of one that comes from another line. A figure whose working is near that limit can take 15 seconds.
