# Notes

## Open questions
- **What does it mean for one stray to "create" a breakpoint?** Taken to mean that a break has to pass its test whichever one gauging is left out. Evidence that's just short of the bar can still be tipped over it by one more gauging, as with any test.

## Rules that must always hold
1. One stray measurement never creates a breakpoint.
2. Data that follows a single curve gets a single segment.
3. Flow rises with the water.
4. Flow doesn't jump at a join.
5. Any value beyond the measured range is plainly marked as extrapolated.
6. No line from Python is used unless its coefficients are finite and its residuals sum to zero, within rounding.

## Other rules
