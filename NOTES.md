# Notes

## Rules that must always hold
1. One stray measurement never creates a breakpoint, wherever it lies, however often it's entered and whatever other breakpoints the river has or is given. Nor do any number of bad rows at one level. One more level may tip a bend that the others already nearly prove, but can't make one that they don't show.
2. Data that follows a single curve gets no breakpoint but those that are given.
3. Flow rises with the water, and doesn't jump at a join.
4. Any value beyond the measured range is plainly marked as extrapolated.
5. No line from Python is used unless its coefficients are finite and its residuals sum to zero, within rounding.
6. A real break that several gaugings show is found. Where one of just four can't be told from a stray, or the break rests on the rows at one level, rule 1 wins.
7. Flood or drought gaugings that are too few for a segment don't spoil the rating at the well-gauged levels. In a thin segment, they change no flow on the other side of its breakpoint.
8. The warning about `--zero` changes no number in the report.
9. Every level that's given with `--break` is a breakpoint of the printed rating, exactly, or the run is refused.
10. With `--levels`, every row of the record comes out once, in its place, with a flow from the same rating that the report gives for those gaugings and options.

## Other rules
### Reading the gaugings
- A unit after a column's name may be a common one, or anything in brackets. `min`, `max` and `mean` only count outside brackets, and in a flow's title `min` is minutes after a volume, as in `flow_l_min`.
- A gauging with no flow, or at or below the level at which flow stops, has no logarithm. The file is refused, with that line's number.
- A rating needs gaugings at three different levels, and coefficients that fit in a float.

### Breakpoints
- Gaugings' errors are taken to be independent, and at least 1%. So a bend of less than about 1% isn't a break.
- The F test allows for all the places that were tried. Gaugings "nearly prove" a bend when scatter alone would fake it in them at most 5% of the time.
- The second search tries up to three more breaks than were found, and its breaks are kept if more of them pass the test.
- A found breakpoint is never rounded so far that a segment keeps under three levels.
- Rounding a found breakpoint moves the flows near it by a few hundredths of a percent. Only a rating whose breaks the splitting missed is fitted again at its printed breakpoints, which mends that. The others aren't, because it would change the last digits of ratings that are already in use.

### Strays
- Setting any stray aside needs other gaugings at four levels, however many there are at each. Slips never leave a stretch beside a given breakpoint under three levels, and no more single strays are looked for once one is down to three.
- Slips, which are flows that are far out, are looked for first, and together. Each gauging is compared with a line through the nine nearest levels, fitted by medians. If two or more are 1.5 times off it, the curve is found without them. Those that lie between the others are listed if they're as far off that curve, more than scatter explains, and 20% outside the flows on either side.
- A gauging that lies apart, as in a drought or a flood, is a stray if it makes a break that the others don't nearly prove, or clearly spoils their curve.
- Of several rows at one level, the worst is judged by the other levels alone. When a stray is listed, so is any row at its level that's nearer to it than half its distance from the curve. If the rows pull as hard as a gauging that lies apart, a break stands only if the other levels nearly prove it.
- The highest or lowest level is taken to be mistyped if the others' curve at least doubles or halves on the way to it, its flow is short of that by a factor of 2, and it would take an exponent under 0.5 to reach it.
- The gaugings at the two or three highest or lowest levels, or several at just one, are all listed if they lie clearly off the rest's curve, and worsen the fit to the rest in an F test at 1%. "Clearly off" means that one is far enough to be a stray, and scatter alone would put each of the others as far at most 5% of the time. The rating is then just what it would be without them in the file.
- If they spoil nothing, a segment that has only two or three such levels of its own borrows the rest from across the real break. A borrowed gauging isn't a stray if it follows the curve on its own side. Nothing is borrowed across a given breakpoint.
- A stray beyond the measured range may be a true gauging beyond an unproven break, so the report says to gauge there again.

### Given breakpoints
- Every curve that's tried bends at them, so a found break has to beat a curve that has them, and strays are judged against one.
- They divide the gaugings into stretches, whose levels are counted without their strays. The gauging beyond an outermost one has to be strictly beyond it. A refusal names the lowest given level that's concerned.
- The rest is rated as if a thin segment and its breakpoint weren't there. That segment starts from the rest's flow at its breakpoint, and only its exponent is fitted, by least squares and without Python.
- If strays leave a stretch thin, they stay listed, and the rest's strays get another hearing. If they leave both ends thin, each end's are those that are found without the other.

### Flow that doesn't rise
- An exponent below 0.01 doesn't count as rising. The gaugings are refused if such a segment is beside a given breakpoint, even when its other end was found, or if the whole curve is like that. Otherwise a break beside it is dropped, with no warning, if flow rises again above it.
- Flow "stops rising" above a bend that passes a breakpoint's test when four or more levels are above wherever that bend may be, and their exponent is below 0.1. With any one of them left out, it has to stay below 0.25, be clearly below 1, and not be clearly above 0.01. The refusal gives that bend's level. Strays are set aside first, so a flat stretch is refused too if the two or three rising levels above it are strays, or a thin segment.
- With `--break`, flow also "stops rising" if it does so without the given breakpoints, or if the top segment starts at one, isn't thin and has an exponent below 0.01.

### The warning about `--zero`
- Each found breakpoint is dropped in turn, and the zero level and the other found ones move to where they fit best. Thin segments aren't fitted. The warning gives the best level for the fewest breakpoints that the rating doesn't beat in an F test at 5%.
- It tries levels from about a ten-thousandth of the measured range below the lowest gauging that's used to about a hundred times that range.
- Its level has as many decimal places as the gauged levels, not counting trailing zeros, or more if it would equal `--zero`. It's rounded down if the nearest wouldn't be below those gaugings, and the warning is left out if it isn't below a thin segment's.

### The report
- Support is good with 8 gaugings, scatter up to 10% and a standard error in flow up to 2.5%. It's fair with 5, 20% and 5%, and otherwise weak. A thin segment is always weak, its scatter divides by one less than its count, and its gaugings have no part in the other rows.
- A gauging that's exactly on a breakpoint, as that's printed, counts toward all the support figures of the segment below.
- "Likely between" gives the gauged levels on either side of all the places that fit within two standard errors of the best.
- An equation has six significant digits, or more where it takes more to meet its neighbors to 0.01%.
- Flows have four significant digits, or more where it takes more to show the rise or the whole units. At or below the level at which flow stops, the flow is 0, here and in a record.
- By default the lookup table covers the measured range in round steps, so its first and last rows are usually extrapolated. It has at most a million rows.
- The plot shows only the measured range. A stray beyond it is listed but not drawn, and one that's off the side is drawn at the edge. If breakpoints share a row, only the highest is labeled.

### Records
- Only one of the two files may be `-`, and `--from`, `--to` and `--step` can't go with `--levels`.
- The gaugings are rated before the record is read, so if both are bad, it's the gaugings that are refused. If any row can't be read or has the wrong number of cells, no CSV is printed.
- The level's column is named as it may be for gaugings. Columns named `flow` or `note` are kept like any others, and a header with no rows gives just the header.
- Only a line with nothing on it is empty. A line of just commas or spaces is a row.
- Cells keep their bytes, so an older encoding stays as it was, but a byte-order mark at the start of the file is dropped. Ordinary spaces around a level are kept, and don't stop it from being read.
- Flows have just four significant digits, so 123,457 is written as 123500, and levels that are close may show the same flow. One that doesn't fit in a float is `too large`, and is marked as extrapolated.
