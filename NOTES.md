# Notes

## Rules that must always hold
1. One stray measurement never creates a breakpoint, wherever it lies, however often it's entered and however many real breaks the river has. Nor do any number of bad rows at one level. One more level may tip a bend that the others already nearly prove, but can't make one that they don't show.
2. Data that follows a single curve gets no breakpoint but those that are given.
3. Flow rises with the water.
4. Flow doesn't jump at a join.
5. Any value beyond the measured range is plainly marked as extrapolated.
6. No line from Python is used unless its coefficients are finite and its residuals sum to zero, within rounding.
7. A real break that several gaugings show is still found. Where one of just four can't be told from a stray, or the break rests on the rows at one level, rule 1 wins.
8. Flood or drought gaugings that are too few for a segment don't spoil the rating at the well-gauged levels.
9. The warning about `--zero` changes no number in the report.
10. Every level that's given with `--break` is a breakpoint of the printed rating, exactly, or the run is refused. It's never tested, moved or dropped, and rules 1, 3 and 4 still hold.
11. A thin segment's gaugings change no flow on the other side of its breakpoint.
12. With `--levels`, every row of the record comes out once, in its place.
13. With `--levels`, each flow comes from the same rating that the report gives for those gaugings and options.

## Other rules
- A stray is set aside and listed, and doesn't count toward the measured range. A few true flood or drought gaugings beyond an unproven break may be set aside this way, and the report then says to gauge there again.
- The gaugings at the two or three highest or lowest levels, or several at just one, lie "clearly off" the rest's curve when one is far enough to be a stray, and scatter alone would put each of the others as far at most 5% of the time. If they spoil the fit to the rest, the rating is just what it would be without them in the file.
- If they spoil nothing, a segment that has only two or three flood or drought levels of its own borrows the rest from across the real break. A borrowed gauging isn't a stray if it follows the curve on its own side. Nothing is borrowed across a given breakpoint.
- Slips that are found together never leave a stretch under three levels, or a file with no given breakpoint under four.
- The others "nearly prove" a bend when scatter alone would fake it in them at most 5% of the time. A gauging that lies apart and makes any other break is a stray.
- When a stray is listed, so is any row at its level that's nearer to it than half its distance from the curve.
- A gauging with no flow, or at or below the level at which flow stops, has no logarithm. The file is refused, with that line's number.
- A rating needs gaugings at three different levels, and a breakpoint needs eight. Setting a stray aside needs other gaugings at four levels, however many there are at each.
- Gaugings' errors are taken to be independent, and at least 1%. So a bend of less than about 1% isn't a break.
- An exponent below 0.01 doesn't count as rising. The gaugings are refused if such a segment is beside a given breakpoint, even when its other end was found, or if the whole curve is like that. Otherwise a break beside it is dropped if flow rises again above it.
- Flow "stops rising" above a bend that passes a breakpoint's test when four or more levels are above wherever that bend may be, and their exponent is below 0.1. With any one of them left out, it has to stay below 0.25, be clearly below 1, and not be clearly above 0.01. Strays are set aside first. So a flat stretch is refused too if the two or three rising levels above it are strays, or a thin segment.
- With `--break`, flow also "stops rising" if it does so without the given breakpoints, or if the top segment starts at one, isn't thin and has an exponent below 0.01.
- The warning about `--zero` tries levels from about a ten-thousandth of the measured range below the lowest gauging that's used to about a hundred times that range. It gives the best level for the fewest breakpoints that fit about as well. A gauged level's trailing zeros don't count as decimal places. The level is rounded down if the nearest wouldn't be below those gaugings. If it would equal `--zero`, it gets more decimal places until it differs. Only found breakpoints may be dropped or moved, and thin segments aren't fitted. The warning is left out if its level, as rounded, isn't below a thin segment's gaugings.
- Given breakpoints divide the gaugings into stretches, whose levels are counted without their strays. A found breakpoint needs four levels on either side, up to its neighbors, and has to beat the curve that has the given ones.
- The highest or lowest stretch makes a thin segment if it has one to three levels. The rest is rated as if that stretch and its breakpoint weren't there. If strays leave a stretch thin, they stay listed, and the rest's strays get another hearing. If they leave both ends thin, each end's are those that are found without the other. No more single strays are looked for in it once it's down to three levels.
- There are "too few gaugings beside" a given level if none that's used is strictly beyond an outermost one, if a stretch between two has under four levels, or if no stretch has four. A refusal names the lowest given level that's concerned.
- Rounding a found breakpoint moves the flows near it by a few hundredths of a percent. Only a rating whose breaks the splitting missed is fitted again at its printed breakpoints, which mends that. The others aren't, because it would change the last digits of ratings that are already in use.
- A rating whose coefficient doesn't fit in a float is refused.
- Support is good with 8 gaugings, scatter up to 10% and a standard error in flow up to 2.5%. It's fair with 5, 20% and 5%, and otherwise weak. A thin segment is always weak, its scatter divides by one less than its count, and its gaugings have no part in the other rows.
- "Likely between" gives the gauged levels on either side of all the places that fit within two standard errors of the best.
- A gauging that's exactly on a breakpoint, as that's printed, counts toward all the support figures of the segment below. A found breakpoint is never rounded so far that a segment keeps under three levels.
- By default the lookup table covers the measured range in round steps, so its first and last rows are usually extrapolated. It has at most a million rows.
- An equation has six significant digits, or more where it takes more to meet its neighbors.
- The report's flows have four significant digits, or more where it takes more to show the rise or the whole units. At or below the level at which flow stops, the flow is 0, and is marked as extrapolated.
- The plot shows only the measured range. A stray beyond it is listed but not drawn, and one that's off the side is drawn at the edge. If breakpoints share a row, only the highest is labeled.
- A record's flows have just four significant digits, so 123,457 is written as 123500, and levels that are close may show the same flow. At or below the level at which flow stops, the flow is 0. One that doesn't fit in a float is `too large`. Both are marked as extrapolated.
- A record's cells keep their bytes, so an older encoding stays as it was. A byte-order mark at the start of the file is dropped. Spaces around a level are kept, but don't stop it from being read.
- Only a line with nothing on it is empty. A line of just commas or spaces is a row. A record with a header and no rows gives just the header, and one with no header is refused. Columns of its own named `flow` or `note` are kept like any others.
- The gaugings are rated before the record is read, so if both are bad, it's the gaugings that are refused. Strays and `Check --zero` aren't shown with `--levels`.
