# Reviews

## 2027-01-07, at 6372ce0

**Tried.** About 21,000 questions on 16 textbook sheets, with the lines shuffled and the figures compared with a planted solution. Random sheets with odd assumptions and missing values, for 8 minutes, looking for panics. By hand: bridges, ladders, linear systems of up to five unknowns, circles, loans and long powers, the edges of rounding, odd text and line endings, deep nesting, a link, a folder and a full disk. Nearly all were asked with `--short`. There was no panic and no wrong digit.

### Bug 1: a true line costs the steady-speed answer, depending on the order of the lines

    v = u + a*t
    v^2 = u^2 + 2*a*s
    s = u*t + a*t^2/2
    K = m*v^2/2

with `--know u=3,t=3,m=2,K=9 --want s --short`.

**Right answer:** `s = 9` and `s = 0`. K gives v = 3 or -3, so a = 0 or -2, and both fit all four lines. Lines 1, 3 and 4 give both, with no condition that fails here. NOTES.md says that it prefers a set of equations that covers every case, and rule 3 says that no root is lost.

**What it did:** it exits with 0, and the only figure is that of the cart which turns back. Nothing is solved again.

    Figures
      no figure: u*t*m - sqrt(2*t^2*K*m) != 0 fails
      s = 0

With `assume v > 0` there's no figure at all, and it exits with 1. Deleting line 2, or moving it last, gives both figures. Of the 24 orders of these lines, 12 give both and 12 give only `s = 0`.

### Bug 2: a four-line collision sheet takes minutes

    m1*u1 + m2*u2 = m1*v1 + m2*v2
    v2 - v1 = e*(u1 - u2)
    K1 = m1*u1^2/2 + m2*u2^2/2
    K2 = m1*v1^2/2 + m2*v2^2/2

with `--know m1=2,u1=4,e=0.5,K1=17,K2=13.625 --want v2 --short`.

**Right answer:** `v2 = 3.25` and `v2 = 6.71639`, in seconds. With the same values, u2 takes 0.3 s, v1 takes 2 s and m2 takes 4 s, and line 2 gives v2 from v1 and u2. README.md says that ordinary sheets take well under a second. It warns of cubes and higher powers, and this sheet has none.

**What it did:** it printed the right figures after 9 minutes, of which 7 were processor time. Without values it was stopped after 400 s. Twelve other questions about collisions were stopped at 10 s, of about 1,400.

### Known gaps that could hurt, for the owner to decide
- **A loan whose rate is a sum.** `i = (r + m)/12` and `M = P*i/(1 - (1 + i)^-360)`, with `--know P=200000,r=0.04,m=0.01 --want M`, was stopped after 25 minutes with no output. Written on one line it gives `M = 1073.64` in 0.2 s. Multiplying out is settled, but README.md's "about a minute" doesn't prepare anyone for this.
- **A space before a unit.** `--know "R=4.7 k"` and `--know "R=4.7 e3"` give figures for R = 4.7 with no warning, since the rest is taken for a spare name.
- **Values that contradict an unused line.** `V = I*R` and `P = V*I`, with `--know V=12,R=4,I=1 --want P`, give `P = 12` with no conditions, though 12 isn't 1*4. A short answer doesn't show which lines were used.
- **A figure that breaks an assumption, with exit code 0.** `v = u + a*t`, `p = m*v` and `assume p > 0`, at `u=-5,a=1,t=1,m=2`, give `v = -4`, with `p > 0` under "Not checked". `V = s^3`, `m = d*s^3` and `assume s > 0`, at `m=-1,d=2`, give `V = -0.5` and `if s > 0`, which can't hold.
- **"No real value fits" ignores the values.** `a*x^2 + x + a = 0` with `x >= 0` and `a >= 0`, at `a=0`, says that nothing fits given `a != 0`. It isn't solved again, though x = 0 fits.
- **Lines that end in a bare carriage return.** A comment then hides the rest of the sheet. `V = I*R # ohm`, a CR and `assume I > 0`, at `V=-1,R=2`, give `I = -0.5` with no sign of the assumption.

## 2027-01-07, second review, at cb46c04

**Tried.** The first review looked for one planted solution, so this one compared the figures with *all* of the real solutions, found by Gröbner bases. That took about 13,000 questions on 20 textbook sheets, with zeros, ties and assumptions, and 29,000 on random sheets. About 55,000 finance questions with long powers, and 50,000 with compound assumptions, were checked against a planted solution. Then 36 kinds of everyday sheet were grown from 2 stages towards 60. By hand: the options, repeated lines, negative powers, and an answer piped back in. There was no panic, no wrong digit and no figure that breaks a listed assumption. The first review's bugs weren't tried again, since the code hasn't changed.

### Bug 3: roots are lost where an unknown factor is zero, though another line gives them

A mass that spins on a spring:

    m*w^2*r = k*r
    L = (J + m*r^2)*w

with `--know m=1,k=16,J=2,L=12 --want r --short`.

**Right answer:** `r = 1` and `r = -1`, at w = 4, as well as `r = 0`, at w = 6. All three fit both lines, and no assumption excludes any. Rule 3 says that no root is lost. NOTES.md also says that a divisor is tried at zero, and that it prefers equations which cover every case. These roots are within its reach: `--want w` gives both 4 and 6, and `--assume "r > 0"` gives `r = 1`, so an assumption *adds* a root.

**What it did:** in either order of the lines, and also with `r >= 0` and `w > 0`, it exits with 0 and gives only the mass at rest on the axis. The sole hint is a condition on a letter that the user doesn't know. README.md's account of planted.py excuses a solution at which a divisor is zero, but rule 3 doesn't.

    Figures
      r = 0
        if m*w^2 - k != 0

A plainer sheet loses a root too. `x^2*y = a*y` and `x - y = b`, with `--know a=16,b=1 --want x`, give 4 and -4 but not `x = 1`, though `--want y` gives all three of 3, -5 and 0. With `assume 0 < x < 2` there's no figure, and it exits with 1.

### Bug 4: a product of known sums takes minutes and gigabytes

Twenty years of growth, on one line, with every letter but P known:

    A = P*(1 + r1)*(1 + r2)* ... *(1 + r20)

with `--know A=1000,r1=0.02,r2=0.03,... --want P --short`. The nth rate was (n mod 9 + 1)/100.

**Right answer:** A over the same product, and `P = 397.667`, at once. It's one division. README.md says that ordinary sheets take well under a second, and its warnings are all about powers or huge numbers.

**What it did:** it was stopped after 10 minutes, at 4.9 GB, with no output. 12 rates take 0.6 s, and 16 take 24 s.
- Asking for A from P, which needs no rearranging, takes 35 s and 3.9 GB for 20 rates. With 24 it was stopped on reaching 7 GB, after 24 s.
- A yield over 16 stages, a line each, from `N1 = N0*(1 - p1)` to `N16 = N15*(1 - p16)`, was stopped after 10 minutes at 5.7 GB when asked for N0.

### Bug 5: two short lines take minutes at a power of 10, and no time at 4 or 360

    b = (x*y + a)/(c + x)
    (y*x - 2*a^2)*(c + a)^10 = 2*c + c*b

with `--know a=3,b=2,c=1 --want x --short`.

**Right answer:** `x = 9.5`, at once. Line 2 gives x*y, and line 1 is then linear in x. The power is of a sum of known quantities, which is kept whole.

**What it did:** it printed the right figure after 125 s. With a power of 20 it was stopped after 7 minutes. Without values, powers of 4 and 360 take 0.1 s, 5 takes 2 s and 6 takes 5 s. Writing z for x*y also brings it down to 0.1 s. This sheet came from the random ones, and none of the finance questions was slow.

### More gaps that could hurt, for the owner to decide
- **Figures for several letters don't pair up.** `P = 2*(a + b)` and `A = a*b`, with `--know P=10,A=6 --want a,b`, give `a = 3`, `a = 2` and then `b = 3`, `b = 2`. Reading the first with the first gives a 3 by 3 rectangle, and nothing warns against it.
- **Other everyday sheets that run for minutes, with no sign of life.** There's no time limit, and these have long formulas or none, so they aren't counted as bugs.
  - Four pipes in parallel, with `h = k1*Q1^2` and `Q1 > 0` and so on, and `Q = Q1 + Q2 + Q3 + Q4`, asked for h: stopped after 10 minutes. Three pipes are refused at once.
  - `1/R = 1/(R1 + S1) + ... + 1/(R12 + S12)`, asked for R: stopped after 15 minutes at 4.6 GB. Ten branches take 20 s, and print 300 KB with `--short`.
  - A calibration curve of degree 5 through six known points, asked for y at a known x: 4 minutes.
