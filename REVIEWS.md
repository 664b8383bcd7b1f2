# Reviews

## 2027-01-07, at 6372ce0

**Tried.** About 21,000 questions on 16 textbook sheets, with the lines shuffled and the figures compared with a planted solution. Random sheets with odd assumptions and missing values, for 8 minutes, looking for panics. By hand: bridges, ladders, linear systems of up to five unknowns, circles, loans and long powers, the edges of rounding, odd text and line endings, deep nesting, a link, a folder and a full disk. Nearly all were asked with `--short`. There was no panic and no wrong digit.

### Bug 1: a true line costs the steady-speed answer, depending on the order of the lines

    v = u + a*t
    v^2 = u^2 + 2*a*s
    s = u*t + a*t^2/2
    K = m*v^2/2

with `--know u=3,t=3,m=2,K=9 --want s --short`.

**Right answer:** `s = 9` and `s = 0`. K gives v = 3 or -3, so a = 0 or -2, and both fit all four lines. Lines 1, 3 and 4 give both, with no condition that fails here. NOTES.md says that it prefers a set of equations that covers every case, and rule 3 says that no root is lost.

**What it did:** it exits with 0, and the only figure is that of the cart which turns back. Nothing is solved again.

    Figures
      no figure: u*t*m - sqrt(2*t^2*K*m) != 0 fails
      s = 0

With `assume v > 0` there's no figure at all, and it exits with 1. Deleting line 2, or moving it last, gives both figures. Of the 24 orders of these lines, 12 give both and 12 give only `s = 0`.

### Bug 2: a four-line collision sheet takes minutes

    m1*u1 + m2*u2 = m1*v1 + m2*v2
    v2 - v1 = e*(u1 - u2)
    K1 = m1*u1^2/2 + m2*u2^2/2
    K2 = m1*v1^2/2 + m2*v2^2/2

with `--know m1=2,u1=4,e=0.5,K1=17,K2=13.625 --want v2 --short`.

**Right answer:** `v2 = 3.25` and `v2 = 6.71639`, in seconds. With the same values, u2 takes 0.3 s, v1 takes 2 s and m2 takes 4 s, and line 2 gives v2 from v1 and u2. README.md says that ordinary sheets take well under a second. It warns of cubes and higher powers, and this sheet has none.

**What it did:** it printed the right figures after 9 minutes, of which 7 were processor time. Without values it was stopped after 400 s. Twelve other questions about collisions were stopped at 10 s, of about 1,400.

### Known gaps that could hurt, for the owner to decide
- **A loan whose rate is a sum.** `i = (r + m)/12` and `M = P*i/(1 - (1 + i)^-360)`, with `--know P=200000,r=0.04,m=0.01 --want M`, was stopped after 25 minutes with no output. Written on one line it gives `M = 1073.64` in 0.2 s. Multiplying out is settled, but README.md's "about a minute" doesn't prepare anyone for this.
- **A space before a unit.** `--know "R=4.7 k"` and `--know "R=4.7 e3"` give figures for R = 4.7 with no warning, since the rest is taken for a spare name.
- **Values that contradict an unused line.** `V = I*R` and `P = V*I`, with `--know V=12,R=4,I=1 --want P`, give `P = 12` with no conditions, though 12 isn't 1*4. A short answer doesn't show which lines were used.
- **A figure that breaks an assumption, with exit code 0.** `v = u + a*t`, `p = m*v` and `assume p > 0`, at `u=-5,a=1,t=1,m=2`, give `v = -4`, with `p > 0` under "Not checked". `V = s^3`, `m = d*s^3` and `assume s > 0`, at `m=-1,d=2`, give `V = -0.5` and `if s > 0`, which can't hold.
- **"No real value fits" ignores the values.** `a*x^2 + x + a = 0` with `x >= 0` and `a >= 0`, at `a=0`, says that nothing fits given `a != 0`. It isn't solved again, though x = 0 fits.
- **Lines that end in a bare carriage return.** A comment then hides the rest of the sheet. `V = I*R # ohm`, a CR and `assume I > 0`, at `V=-1,R=2`, give `I = -0.5` with no sign of the assumption.
