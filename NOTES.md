# Notes

## Rules that must always hold
1. The formula is right: where its conditions hold, it satisfies the equations that it came from.
2. Every expression that's divided by, on the sheet or in a step, is listed as having to be nonzero, even if it later cancels.
3. No root is lost. Both are kept unless one of my assumptions rules one out, or it's no real solution at all. Nor is a solution lost just because a step's divisor is zero there, when the sheet's other lines give it by first or second powers. A case that leaves my letter open, or needs special values of the known quantities, needn't add a root.
4. The formula mentions only quantities that I said I know.
5. If there's no formula, or no value fits, I'm told so and why, with `--short` or without, and never given a guess.
6. If it can find every other unknown in a line from what I know, and that line then gives my letter to the first or second power, it doesn't tell me that no way was found. Rules 2 and 3 cover the way to those unknowns too.
7. Unless I'm refused, every assumption appears, as a condition or as not checked.
8. Keeping a power or a product whole never changes a formula's value, loses a root or hides a divisor.
9. Every digit is right. Where its `if` lines hold, a figure is a true solution of the used lines at my values, correctly rounded, and breaks no assumption that's listed as a condition.
10. A root whose conditions hold at my values always gets its figure, however near it comes to failing.
11. Values only add the Figures section. The rest of an answer is the same without them.
12. The formulas, the figures and the exit code are the same with `--short` as without.
13. A figure that's solved again is never a guess: where its `if` lines hold, the sheet allows my letter only a few values.

## Other rules
These are the rules that neither SPEC.md nor README.md gives.

### Mistakes
- A wanted or assumed name that's in no equation is a mistake, as is a name that's both known and wanted, a divisor that's always zero, and assumptions that are seen to contradict each other.
- A spare known name is ignored, but its value counts as a value. So `--know V,R,spare=1` has a Figures section, and exits with 1.
- These are mistakes in `--know`: any `=` but one between a name and plain arithmetic, two different values for a name, even a spare one, and anything straight after a value but a name with its own value, as in `V=1,000` or `V=1 + 2`. A bare name there needs its comma even if it's on the sheet, or is given a value elsewhere.
- Values break an assumption by themselves when one comparison is seen to be false whatever its other letters are, or divides by zero, as `m*a > 0` and `x > 1/a` do at a = 0. If it takes two, as in `0 < x < L` at L = -1, they're judged as conditions.
- The limit of a million digits covers any line or assumption, the top and bottom of a fraction in lowest terms, as in `1e-1000000`, a part that later cancels, the numbers that a line would multiply out to, and each number on the way to a figure or to judging a condition. It doesn't cover a number that only arises from putting one line into another, or the extra digits that it takes to settle a close call.

### Choosing lines
- Of the sets of equations that work, it prefers one that covers every case, then the fewest equations, then the fewest roots. It also prefers one that leaves no spare letter in an equation such as `u^4 + u^2 = a`, which may have no real root. On a very tangled sheet it stops looking for the smallest set.
- Where other letters have to be found first, it uses the nearest line that works, which may not make for the fewest equations. The quick look that refuses an open letter before that never cancels an unknown factor.
- If several equations only give "zero, unless some unknown factor is zero", there's no formula. So `x*y = 0` doesn't give `z = x + y`, though by itself it gives x if `y != 0`, and y if `x != 0`.
- A formula, or a finding that nothing fits, is passed over if other lines are seen to make one of its divisors zero, even a divisor in known quantities alone or in their square roots. So is one that cancels a factor which is zero for some choice of its square roots' signs.

### Roots and divisors
- Quantities are real numbers, and anything to the power 0 is 1. A root that isn't real, or makes a divisor zero, is dropped with its reason. Square roots of plain numbers are always seen to cancel.
- A plain number isn't listed as a divisor, and one that multiplies a step's whole divisor is left out of its condition. So dividing by `2*a` lists `a != 0`.
- The case in which an unknown divisor is zero is shown if it has a new root, or the same root where the first one's conditions may fail. Other lines are only added for it if they give a new root, and every root then has to fit them. Past 300 such cases it stops looking.

### Assumptions
- A root that an assumption may or may not exclude is kept, with the condition under which it applies. But with `x >= 0`, the root `-sqrt(a)` is dropped, since the other root covers `a = 0`.
- Lines are added for an assumed letter where two or more different roots remain, and each root then gets the assumption in known quantities. If the letter has two values, a root is shown for each that's allowed. However much is known, lines that give the letter one value from the root are preferred to nearer ones that give it two, or give it from known quantities alone. It looks at up to 50 sets of lines for them.
- Such lines aren't added if the assumption is the same for every root by any of them, as it is if every way gives the letter from known quantities alone, or if they only tie the known quantities together. It's then not checked, unless one of its letters is on a used line.
- An assumption isn't put in known quantities if its letter is only used as a whole power. So `x = y^2`, `y^2 = 4` and `y > 3` give `x = 4`, with `y > 3` listed.

### Sums that are kept whole
- A sum may reach its high power by way of a product or another power, as in `(x*(1 + r)^2)^3`. It's printed as the sheet first writes it. A sum of plain numbers is worked out, so `(1 + 0.05/12)^360` is one long fraction.
- Where other lines give a sum's unknowns, or the whole of it, it's read as if it were written on one line. So `(1 + i)^360` is `(1 + r/12)^360` with `i = r/12`, and so is `g^360` with `g = 1 + i`. Those lines are the first that will do, and they're used wherever that power is, even in an assumption.
- A product is long if it has five or more different sums of known quantities and could multiply out to over 200 terms, as eight like `1 + r1` would. That holds however many lines it comes from. Shorter ones are multiplied out in the steps.
- A kept sum cancels with an equal sum, or with a multiple unless that makes a number of 20 digits or more.

### Figures
- A root's false conditions are looked for among the shared ones first. A condition is passed over if it, or the formula for one of its unknowns, divides by zero or isn't real. Another condition then fails.
- A figure's `if` lines are worded as the conditions are, without the values put in. A letter that the values cancel doesn't count, so `m*a != 0` fails at a = 0. A condition on a letter that's only found as a whole power stays as an `if` line, and so does one that's marked `for some real u`.
- A printed root that stands for several cases gets its figure if any of them allows it. Two roots that differ only in their notes both stay in a short answer, so that each still has its line under Figures.

### Solving again
- The lines are solved again if the values make a step's divisor zero, even in a case that was ruled out. What's found has to fit all of the used lines, and any others that it took. The divisors of those others aren't listed under Conditions. They're checked at the values, and shown as `if` lines where the values don't settle them.
- A figure that would be a guess is left out, with no line in its place, and isn't given more `if` lines to settle it. Any line or assumption may show that the letter is settled, even one that isn't needed for the figure. A line that the figure doesn't fit can't, so one that's a little out neither brings a guess back nor costs a figure that the others settle.
- The solutions are compared exactly, so two that only round alike both appear.
