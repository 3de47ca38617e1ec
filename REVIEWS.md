# Reviews
Of the bugs below, 3 and 7 are still open. The others are mended, within the limits that README.md gives.

## 2027-01-07, of commit a1de1a3
I ran about 30,000 files of invented gaugings, with ties, repeats, zero to three bad gaugings and given breakpoints, and none panicked or hung. On 400, `--levels` gave back every row and cell, with the flows of the printed equations. Shuffling or doubling their gaugings changed no equation, and moving the datum changed neither the count of breaks nor the strays. I also tried odd quotes, line ends, encodings, numbers and headers, files cut short, links, pipes, the program's own output, a full disk and the options' edges. 351,000 rows took 0.35 s.

### Bugs, worst first
**1. Two gaugings that are ten times out hide each other, so neither is listed and the rating is spoiled.**

    sed 's/^0.393,0.3961/0.393,3.961/; s/^0.434,0.584/0.434,5.84/' examples/single-curve.csv |
      tmp/main - --zero 0.2

- Right: lines 3 and 5 are strays, as each is when it's the only slip, and the table gives about 0.44 at level 0.4 and 52 at level 3. The other 22 gaugings scatter by under 3%, and README.md says that a gauging that's too far from the others' curve is set aside and listed. No page gives a limit of one.
- Seen: no stray, 0.7707 at level 0.4 and 42.21 at level 3. The only signs are 60% scatter, `weak` and the plot, and `--levels` shows none of those.
- They needn't be neighbors. With each pair of that file's flows moved by a decimal place, neither was listed in 330 of 552 runs.
- Real breaks go too, against rule 7 of NOTES.md. In examples/weir-and-flood.csv, change 5.753 to 57.53 and 13.67 to 136.7. It then says `No breakpoints`, lists no stray, and gives 19.43 at level 2 in place of 12.17. Two gaugings that were out by a factor of 2 or 10 hid a break in 66 of 202 drawn rivers with 20 gaugings, 21 of 204 with 30, and 1 of 194 with 40.

**2. One stray makes a breakpoint in a single curve if it's entered twice, once rounded.**

    (cat examples/single-curve.csv; printf '0.3,0.07607\n0.3,0.0761\n') | tmp/main - --zero 0.2

- Right: one segment, with both rows listed as strays. It gives one segment when the row is there once, or twice with the same digits. SPEC.md says that one stray must never create a breakpoint, and rule 1 adds "however often it's entered". Even as two gaugings, they're at one level, and the rest show no bend.
- Seen: a breakpoint at 0.434, with a 0.0026% chance of being scatter, and segments that are `fair` and `good`. Both bad rows are used, the true gauging at 0.363 is listed as the stray, and nothing warns. Such a pair beyond the other gaugings made a break in 58 of 600 drawn single curves.

**3. One bad gauging beside a lone flood hides a real break, and isn't listed.**

    printf '%s\n' 0.46,0.71 0.47,0.736 0.5,0.878 0.54,1.17 0.56,1.26 0.58,1.52 0.62,1.75 \
      0.63,1.85 0.68,2.32 0.85,3.65 0.87,4.17 0.92,4.57 0.94,5.02 1.21,7.26 1.21,7.34 1.31,7.15 \
      1.63,11.1 1.81,11.3 2.5,17.5 4.11,31.3 4.11,21.5 | tmp/main - --zero 0.2

- Right: a break near 1, where this river's exponent goes from 1.8 to 1.1. Only the last row is bad, by 30%. Without it, the break is found at 0.956 with a chance of 0.00038%, and has 13 gaugings below it and 7 above. Rule 7 keeps such a break, and README.md says that a bad flood gauging "is listed, and leaves the curve as it was".
- Seen: `No breakpoints`, no stray, and one `weak` segment, which rates level 0.46 at 0.916 in place of 0.71. The break was lost in 70 of 193 such rivers, with 5% scatter.

**4. A column of minimums is taken for the level, or the flow.**

    printf 'date,level_min,level_max,level_mean\n2026-11-03,0.5,2.4,1.2\n' |
      tmp/main examples/weir-and-flood.csv --zero 0.2 --levels -

- Right: exit 2, since no column is the level. Only a unit may follow the name, and `min` is no more a level's unit than `max` is.
- Seen: exit 0 and a flow of 0.9300 with no note, which is that of the day's lowest level. The mean level's is 4.931.
- The other way round, `time,level,level_min,level_max` is refused, though it has just one level column. Gaugings headed `level,flow_min,flow_max` are rated from the minimums.

### Gaps that could hurt, for the owner to decide
README.md or NOTES.md names all of these but the first.
- **Units aren't compared.** With gaugings headed `level (m)` and a record headed `level (ft)`, 2 ft is rated as 2 m. It gets 12.17 in place of 1.647, with no note.
- **`--levels` gives no warning** of strays, weak segments or a wrong `--zero`, so bugs 1 and 3 would spoil a whole record unseen.
- **A fault code such as -9999 gets a flow of 0,** which a spreadsheet will average in. Its note is `EXTRAPOLATED`, as for a dry river.
- **In a record with only a level column, a missing reading is an empty line,** and is skipped as the ticket asks. Later flows then move up a row, with no time to show it.
- **A flat stretch lower down isn't noticed.** With exact gaugings that were flat from 1.2 to 2, both breaks were dropped, and the one `weak` segment was from 33% too low to 51% too high.
- **A thin segment can be wild.** In test/reports/thin-floods.csv, put `1.81,9.0` in place of the two floods, and give `--break 1.8`. Level 3 is rated at 23248, marked as extrapolated, where the true flow is about 44. With `1.81,8.2`, which is within scatter of the truth, the whole file is refused.
- **Gaugings from one visit count as independent.** When each visit's three shared a 3% error, 29 of 200 single curves got a break.
- **A bad gauging in a wide gap can pass.** One that was 25% low, at the break between two bunches, went unlisted in 111 of 200 rivers.
- **Four noisy floods can lose their break,** as in 34 of 200 rivers where they scattered by 10%.
- **Many strays are slow.** 10,000 gaugings with 100 strays took 102 s. A thousand with 22 took about 1 s.

## 2027-01-07, second review, of commit c5556b8
The code is the same as in the review above, so its bugs stand. I looked where it didn't, in over 20,000 runs, and saw no panic or hang. I tried mistyped levels, files of 5 to 14 gaugings, narrow ranges, rivers with no bad gauging and up to five breaks, gaps between the gauged levels, backwater with a stray, and strays between given breakpoints. I also tried the lookup table's options, and running the program through a link, with a hostile Python environment and without main.foreign.

These held up:
- On 1,000 rivers, changing the units changed no stray or flow, and deleting the listed strays changed no equation. Giving the found breaks with `--break` was never refused.
- Rating again with the level from `Check --zero` gave fewer breaks in 478 of 480 rivers. "Likely between" held the true break in 472 of 474.
- One stray made no break in 1,500 single curves that were small or had several gaugings at each level.
- 2,000 gaugings with a smooth bend, a wrong `--zero` or a shifted bed took under 6 s.

### Bugs, worst first
**5. In a short or narrow set of gaugings, one mistyped level is used, and flows far beyond the real range lose their mark.**

    printf '%s\n' 0.9,4.47 0.91,4.62 0.92,4.42 0.93,4.39 0.94,4.87 0.99,4.91 1.0,5.6 1.01,5.6 \
      1.02,5.41 1.07,5.59 1.13,7.15 11.8,7.98 | tmp/main - --zero 0.2 --from 1 --to 5 --step 2

- Right: line 12, where 1.18 was typed as 11.8, is a stray. The other eleven give 36.29 at level 3, marked `EXTRAPOLATED`, and about 320 at 11.8, which is 40 times that row's flow. README.md says that a bad flood gauging "is listed, and leaves the curve as it was".
- Seen: no stray, a measured range up to 11.8, an exponent of 0.18 in place of 1.53, and 6.435 at level 3 with no mark. The true flow there is 51. The segment is called `weak`.
- Such a slip can also get the file refused with `flow doesn't rise with the level in these gaugings`, which names no line and is untrue of the rest. That happens with `11.2,6.96 1.33,9.91 1.33,8.87 1.45,12.3 1.82,17.9`.
- With 5% scatter and levels from 0.9 to 1.3, the slip went unlisted or the file was refused in 93 of 300 rivers with 8 gaugings, 21 with 10 and 2 with 12. With 5 gaugings from 0.5 to 2, it was 174 of 300. With 12 to 30 from 0.35 to 3, it was always listed.

**6. Two plain breaks are both lost, though no gauging is bad.**

    printf '%s\n' 0.36,0.295 0.37,0.33 0.38,0.365 0.4,0.442 0.46,0.708 0.48,0.809 0.56,1.27 \
      0.74,2.5 0.76,2.6 0.82,2.91 0.85,3.07 0.86,3.12 0.92,3.43 1.07,4.23 \
      2.41,21.8 2.48,23.9 2.5,24.5 2.55,26.2 2.61,28.2 3.18,53.4 3.31,60.6 | tmp/main - --zero 0.2

- Right: breaks at 0.7 and 1.8, by rule 7 of NOTES.md. This is the river of examples/weir-and-flood.csv, with seven levels in each segment and no scatter but rounding. Without the true row `1.07,4.23`, both are found, each with a chance under 0.0001%. Given either with `--break`, it finds the other.
- Seen: `No breakpoints. No split earned its place.`, and one segment that's called `fair`. Level 1.8 is rated at 14.63 in place of 8.26, with no mark.
- With six levels in each segment and none from 1.2 to 2.3, both breaks were lost in 10 of 300 rivers with no scatter, and one in 13 more. With 2% scatter, it was 20 and 21. With ten levels in each, both were never lost.

**7. Four good gaugings are listed as strays, and the low-water equation is spoiled.**

    printf '%s\n' 0.379,0.364 0.388,0.393 0.419,0.513 0.494,0.877 0.565,1.34 0.566,1.37 \
      0.597,1.52 0.635,1.74 0.764,2.62 0.885,3.38 0.909,3.39 0.939,3.51 0.958,3.62 0.984,3.77 \
      1.11,4.4 1.154,4.69 2.393,21.0 2.483,23.8 2.531,25.6 2.659,30.1 2.76,33.3 2.988,43.1 \
      3.013,43.4 3.415,65.8 | tmp/main - --zero 0.2

- Right: no stray, and a first segment with an exponent of 1.8, as with `--break 0.7`. It's the same river, with 2% scatter. Lines 1 to 4 are within 2% of the truth, and on the same curve as lines 5 to 8. NOTES.md only lets true gaugings be set aside beyond an unproven break, and there's none there.
- Seen: lines 1 to 4 are strays, the break is at 0.8027, and the exponent is 1.52 +/- 0.04. Level 0.4 is rated at 0.5388 in place of 0.44, marked as extrapolated.
- It's rare: four or more good gaugings were listed in 1 of 300 such rivers.

### Gaps that could hurt, for the owner to decide
Neither README.md nor NOTES.md names these.
- **A segment's support leaves out the doubt about its breakpoint.** With 20 gaugings up to level 1.4, five floods from 2.6 and a break at 1.8, the lower segment was `good`, which means a standard error up to 2.5%, and yet over 10% out near its top, in 53 of 300 rivers. Only "likely between" hints at it.
- **A no-break space beside a level isn't taken as a space,** though it is in a header. Text that's pasted from a web page can have one. In a record, such a level looks like a number but gets `no level`, and in the gaugings it's refused.
