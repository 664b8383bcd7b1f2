# Notes

## Open questions about the spec
None.

## Rules that must always hold
1. The formula is right: where its conditions hold, it satisfies the equations that it came from.
2. Every expression that's divided by, on the sheet or in a step, is listed as having to be nonzero, even if it later cancels.
3. No root is lost. Both are kept unless one of my assumptions rules one out, or it's no real solution at all. Nor is a solution lost just because a step's divisor is zero there, when the sheet's other lines give it by first or second powers. A case that leaves my letter open, or needs special values of the known quantities, needn't add a root.
4. The formula mentions only quantities that I said I know.
5. If there's no formula, or no value fits, I'm told so and why, with `--short` or without, and never given a guess.
6. If it can find every other unknown in a line from what I know, and that line then gives my letter to the first or second power, it doesn't tell me that no way was found. Rules 2 and 3 cover the way to those unknowns too.
7. Unless I'm refused, every assumption appears, as a condition or as not checked.
8. Keeping a power or a product whole never changes a formula's value, loses a root or hides a divisor.
9. Every digit is right. Where its `if` lines hold, a figure is a true solution of the used lines at my values, correctly rounded, and breaks no assumption that's listed as a condition.
10. A root whose conditions hold at my values always gets its figure, however near it comes to failing.
11. Values only add the Figures section. The rest of an answer is the same without them.
12. The formulas, the figures and the exit code are the same with `--short` as without.
13. A figure that's solved again is never a guess: where its `if` lines hold, the sheet allows my letter only a few values.

## Other rules
- Quantities are real numbers. A root that isn't real, or makes a divisor zero, is dropped with its reason. Square roots of plain numbers are always seen to cancel, but those of letters aren't, so a divisor such as `sqrt(2*a) - 2*sqrt(a/2)` may just be listed.
- A plain number isn't listed as a divisor, and nor are the divisors on unused lines. Unused lines aren't checked against the answer.
- Other letters are found first only if solving the lines together gives nothing. It then uses the nearest line that works, which may not make for the fewest equations.
- A letter that the whole sheet is seen to leave open is refused without looking for others first, even if some of the solutions have a formula. That quick look never cancels an unknown factor.
- `x*y = 0` doesn't give `z = x + y`, though it gives x if `y != 0`, and y if `x != 0`.
- Of the sets of equations that work, it prefers one that covers every case, then the fewest equations, then the fewest roots. On a very tangled sheet it stops looking for the smallest set. "No way was found" isn't a proof that there's none.
- A root that an assumption may or may not exclude is kept, with the condition under which it applies.
- Where two or more different roots remain, and other lines give an assumed letter from the known quantities and the root, those lines are used too, and each root gets the assumption in known quantities. If the letter has two values, a root is shown for each that's allowed.
- Knowing more doesn't stop that. Lines that give the letter one value from the root are preferred to nearer ones that give it two, or give it from known quantities alone. It looks at up to 50 sets of lines for them. If every way gives the letter from known quantities alone, the assumption is the same for every root.
- Such lines aren't added if the assumption is the same for every root by any of them, or if they only tie the known quantities together. It's then not checked, unless one of its letters is on a used line.
- An assumption isn't put in known quantities if its letter is only used as a whole power. So `x = y^2`, `y^2 = 4` and `y > 3` give `x = 4`, with `y > 3` listed.
- With `x >= 0`, the root `-sqrt(a)` is dropped, since the other root covers `a = 0`.
- After dividing by something unknown, it also tries that divisor being zero, and shows the case if it has a new root, or the same root where the first one's conditions may fail. So `x^3 = a*x` has three roots. Otherwise a third or higher power is refused, unless it's only ever used whole, as `s^3` is in `V = s^3` and `m = d*s^3`, or another letter can be found first, as u can in `x^4 = a` and `u = x^2`.
- If the used lines don't give the letter where an unknown divisor is zero, the rest of the sheet is tried. Lines are only added if they give a new root, and every root then has to fit them. A part of that case which still can't be solved is listed under "Ruled out", and says that it may have solutions. Past 300 such cases it stops looking.
- A formula, or a finding that nothing fits, is passed over if other lines are seen to make one of its divisors zero, even a divisor in known quantities alone or in their square roots. So is one that cancels a factor which is zero for some choice of its square roots' signs. That search isn't complete, so on a sheet that says the same thing in several ways, a listed condition may be one that the other lines rule out.
- If several equations only give "zero, unless some unknown factor is zero", there's no formula.
- A number that multiplies a step's whole divisor is left out of its condition, so dividing by `2*a` lists `a != 0`.
- It prefers equations that leave no spare letter in one such as `u^4 + u^2 = a`, which may have no real root.
- A letter that takes more than substitution may be refused, as x is in `x^4 = a`. There's no time limit.
- A sum of known quantities is kept whole where it stands to a power of 5 or more, or -5 or less, even by way of a product or another power, as in `(x*(1 + r)^2)^3`. It's printed as the sheet first writes it.
- A sum of plain numbers is worked out, so `(1 + 0.05/12)^360` is one long fraction. A sum with an unknown in it is multiplied out, unless lines give that unknown from known quantities, one letter at a time and each to the first power.
- It's then read as if it were written on one line, so `(1 + i)^360` with `i = r/12` is `(1 + r/12)^360`. So is `g^360` with `g = 1 + i`. Those lines are the first that will do, and they're used wherever that power is, even in an assumption.
- A product of five or more different sums of known quantities is kept as one, if it could multiply out to over 200 terms, as eight like `1 + r1` would. That holds however many lines it comes from. Shorter ones are multiplied out in the steps. Where a long product's factors share letters with the rest of a formula, a common factor or a square may be missed.
- A kept sum cancels with an equal sum, or with a multiple unless that makes a number of 20 digits or more. Other common factors stay if they're inside it, or if cancelling would make the formula longer. So `((1 + r)^360 - 1)/r` keeps its r, and lists it as a divisor.
- Anything to the power 0 is 1.
- A wanted or assumed name that's in no equation is a mistake, as is a name that's both known and wanted, a divisor that's always zero, and assumptions that are seen to contradict each other. A spare known name is ignored, but its value counts as a value. So `--know V,R,spare=1` has a Figures section, and exits with 1.
- Parentheses nest less than 1,000 deep, and a power has to fit in 63 bits.
- A number of over a million digits is a mistake, on any line or in any assumption. That covers the top and bottom of a fraction, as in `1e-1000000`, a part that later cancels, and the numbers that a line would multiply out to. A number that only arises from putting one line into another has no limit.
- That limit also covers a value, and each number on the way to a figure or to judging a condition, as a fraction in lowest terms. The extra digits that it takes to settle a close call don't count.
- These are mistakes in `--know`: any `=` but one between a name and plain arithmetic, two different values for a name, even a spare one, and values that break an assumption. So is something other than a name straight after a value, as in `V=1,000` or `V=1 + 2`.
- Within one `--know`, a name that follows a value with no comma between must have a value of its own, right there. So `L=2 m` is a mistake even if m is on the sheet, or is given a value elsewhere.
- Values break an assumption by themselves when one comparison is seen to be false whatever its other letters are, or divides by zero, as `m*a > 0` and `x > 1/a` do at a = 0. If it takes two, as in `0 < x < L` at L = -1, they're judged as conditions.
- A root's line under Figures names its first false condition, taking the shared ones first. Failing that it names the formula's letters that have no value, and failing that it gives the figure.
- A condition is passed over if it, or the formula for one of its unknowns, divides by zero or isn't real. Another condition then fails.
- A figure's `if` lines are worded as the conditions are, without the values put in. A letter that the values cancel doesn't count, so `m*a != 0` fails at a = 0.
- A letter that's only found as a whole power has no one value, so `s > 0` stays as an `if` line with `V = s^3`. So does an equation that's marked `for some real u`.
- A printed root that stands for several cases gets its figure if any of them allows it.
- The lines are solved again if the values make a step's divisor zero, even in a case that was ruled out, and every known letter on the used lines has a value. What's found has to fit all of the used lines, their divisors and the assumptions.
- Where the used lines then leave the letter open, any others that have all of their values may settle it. A figure has to fit those that it took, and their divisors.
- The divisors of a line that's only used to solve again aren't listed under Conditions. They're checked at the values, and shown as `if` lines where the values don't settle them.
- A figure that would be a guess is left out, with no line in its place. It isn't given more `if` lines to settle it.
- Any line or assumption may show that the letter is settled, even one that isn't needed for the figure. A line that the figure doesn't fit can't, so one that's a little out neither brings a guess back nor costs a figure that the others settle.
- Solutions that are found by solving again are compared exactly, so two that only round alike both appear.
- A ruled-out case that stays in a short answer is worded as in the full one, step numbers and all, but for the notes on its `if` lines.
- Two roots that differ only in their notes both stay in a short answer, so that each still has its line under Figures.
