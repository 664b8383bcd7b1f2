# Notes

## Open questions about the spec
- "Both roots are kept unless a stated assumption excludes one." Quantities are taken to be real numbers, so a root is also dropped if it would make a divisor zero or a square negative, since it doesn't solve the sheet. The output says so each time.
- "Every expression divided by is listed." A plain number such as the 2 in `m*v^2/2` isn't listed, and nor are the divisors in equations that weren't used.
- The spec doesn't say what to do when a sheet has more equations than it needs. The unused ones aren't checked against the answer.

## Rules that must always hold
1. The formula is right: where its conditions hold, it satisfies the equations that it came from.
2. Every expression that's divided by, on the sheet or in a step, is listed as having to be nonzero, even if it later cancels.
3. No root is lost. Both are kept unless one of my assumptions rules one out, or it's no real solution at all.
4. The formula mentions only quantities that I said I know.
5. If there's no formula, I'm told so and why, and never given a guess.
