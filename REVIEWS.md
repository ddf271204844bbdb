# Reviews

## 2027-01-07, after `--since`

One small bug, in how names are compared. None was found in the fits, the lines or `--since`.

Below, "the example" is example/shorelines.csv, and lines are for `--horizon 2070 --baseline land`.
As the example stands, `bluff` is accelerating at -1.79 a year, with a `setback_distance` of 129.3.

### Bug: a control character in a name splits a transect, and the file isn't refused

    sed 's/^bluff,2021/bluff\x7f,2021/' example/shorelines.csv | tmp/main --horizon 2070 --baseline land

- **Right answer:** exit 2 and no results, with a message that gives lines 2 and 7, as there is for a
  no-break space. NOTES.md says that a file is refused if two names differ only in invisible
  characters, and README.md says so too.
- **What it did:** it exited with 0, and printed two rows whose names both show as `bluff`. The first
  lacks the 2021 survey, and is `linear` at -0.97 a year, with no note. Its `setback_position` is
  80.0 and not 3.0, so the line is 77 m too far seaward. The second has one vintage and no fit.
- The same happens with U+0000, U+0001, U+001F and U+0081. It should be rare, but an export that pads
  its fields with NULs could do it.

### For the owner to decide

Each of these follows the rules as they're written, and exits with 0, but could mislead a planner.

1. **`--since` can leave too few years to see an acceleration, with no note.** With `--since 1960`,
   `bluff` has four vintages, so only the line is fitted, and its distance falls from 129.3 to 81.1.
   Only the empty AICc cells hint at it. The year applies to every transect, so a year that's chosen
   for one groin does this to its neighbors. Should a line say when no curve could be tried?
2. **A vague last vintage still anchors the line.** Add `spit,2023,40,50`, and the fit barely moves,
   but the distance falls from 28.0 to 2.8. Add `spit,2023,0,9999`, and the line itself moves from
   37.2 to 0, with a distance of 0. Neither gets a note. README.md says to delete such a row, but
   gives only its effect on the rates.
3. **Ditto marks in a column that isn't read can swallow a row.** Add a `source` column, with a lone
   `"` in `bluff`'s rows for 2004 and 2021. That's valid CSV for one cell of two lines, so the 2021
   survey is lost, and the line is the bug's, 77 m too far seaward. NOTES.md says that a misplaced
   quote refuses the file, but two of them can pair up.
4. **Entries of one year may disagree by any amount, with no note.** Replace `bluff`'s 2021 row with
   112.3 and 152.3, each ± 0.707107, and the fit and the line are as before. Scatter is only measured
   after merging. Likewise, `--since` with the year of a beach fill averages that year's surveys from
   before and after the fill.
5. **Rows that were pasted twice also move the line seaward.** Doubling the example takes `bluff`'s
   distance from 129.3 to 124.1. README.md gives only the effect on the standard errors.
6. **A mistyped `--since` isn't noticed.** `--since 80` fits the whole record, and `--since 19800`
   leaves every transect with 0 vintages. The output doesn't record the year.
7. **A file that's cut inside its last number is accepted.** An uncertainty of 12 that was cut to 1
   moved one line 20 m seaward. The only sign is that the file has no final line break.

### What was tried
- 840,000 made-up transects with a horizon: clustered years, noise-free and flat shores, steps,
  waves, distant baselines, and uncertainties from 1e-6 to 3e38. No fit failed, and none was too
  large for a line.
- A separate dense search found no better saturating curve on 60,000 of the ordinary ones, and 6,000
  agreed with test/reference.py to about four places. So did all but 26 of 6,000 with extreme
  uncertainties. The six of those that were followed up were ties in the printed AICc, or had a first
  vintage with an uncertainty of 1e30 or more.
- 4,000 generated files with shuffled and repeated columns, byte-order marks, CRLF, blank rows and
  quoted line breaks, with `--since`. Each matched a clean, trimmed copy, or named the right bad line.
- Odd numbers, years, names, encodings and options; a file joined to itself or cut short; a link, a
  slow pipe, a full disk and closed streams; and the program's own output as its input.
- Large inputs: 2 million rows in 50,000 transects (39 s), a million transects, 200,000 vintages in
  one transect, 16,000 columns, and a million blank rows.

## 2027-01-07, a second look

One more small bug, in the saturating fit. The bug above is still there. "The example" and the
options for lines are as above.

### Bug: with a nearly exact survey, a jump is reported as a curve that fits no better

An uncertainty of 0 is refused, so someone who trusts a survey fully may type a tiny one.

    printf '%s\n' transect,year,position,uncertainty a,1933,999.8,2 a,1939,938.6,1e-10 \
      a,1955,929.9,7 a,2006,936.5,5 a,2008,953.8,5 | tmp/main --horizon 2070 --baseline land

- **Right answer:** `already level at the second vintage`, with an empty `latest_rate_se`, a
  `projected_position_se` of 0.000000 and a `setback_distance` of 15.2. NOTES.md says that the jump is
  the fit unless a curve beats it by more than rounding, and README.md says that it then keeps its
  level's standard error. The level is the 1939 survey's. test/reference.py gives 15.2, and so does
  the program with 1e-9. The input is within NOTES.md's limit of 1e12, at 7e11.
- **What it did:** it exited with 0, with the same `chi_square` as the jump, but with the note `how
  fast it leveled off is poorly known`, a `latest_rate_se` of 0.000000, a `projected_position_se` of
  7.388549 and a `setback_distance` of 29.977097. So the line is 15 m too far landward.
- It was only seen where the shore moved over about 5e10 times the smallest uncertainty. Near the
  limit it moved the line of 1 to 3% of made-up jumps, by up to 17 m landward or about 1 cm seaward.
  The rates and the choice of model stayed right.

### For the owner to decide

These also follow the rules as they're written, and exit with 0. They matter more than the bug, since
ordinary data gives them. The numbers go on from the list above.

8. **With five or six vintages, a real acceleration often doesn't reach the line.** At five, a curve
   starts 20 behind in AICc, so it has to gain 14 in chi-square just to contend. Take a shore at
   200 − 0.5t − 0.007t², with t from 1955, measured without error in `bluff`'s last five years and
   with its uncertainties. It's `linear` with no note, and its line is at 74.0, though the shore will
   be at 49.9. With `bluff`'s six vintages, honest errors and an acceleration of 0.01 m a year², 9% of
   3,000 lines were over 20 m seaward of the true shore, none with a note. Item 1 is this at four.
9. **From eight vintages on, the parabola contends whenever the line is chosen,** since it's then at
   most 5.6 behind. So more evidence of a stable shore can cost land. A shore at 100 ± 2 in every
   fifth year from 1990 to 2020 gets a distance of 9.9. Add the same reading for 2008, and it's 68.8.
10. **A line can jump on a change far below a survey's uncertainty.** With `--since 1955`, change
    `bluff`'s 1955 position, which is ± 5, from 211.7 to 211.8. The parabola stops contending, and the
    line moves 51 m seaward, with the same model and note. Should a near miss be noted?
11. **The wrong `--baseline` gives believable lines.** With `sea`, `bluff`'s distance is 1.0 and not
    129.3, with no note. The side isn't in the output, and applies to every transect in the file.
12. **A capital letter splits a transect.** NOTES.md says that names are case-sensitive. `Bluff` on
    the 2021 row does what the first review's bug does, and leaves the line 77 m too far seaward. The
    only sign is an extra row without a fit. Should such a pair be refused too?
13. **Any whole number is a year.** With 21 for `bluff`'s 2021, its latest rate goes from -1.79 to
    -1.00, and its line is 73 m too far seaward. `first_year` shows it, but the only note is `turned
    around`.

### What was tried
- Every pattern of five or seven levels over five or six vintages, on 16 layouts: 264,000 transects,
  with many exact ties. No fit failed. Of 4,000 that were compared with test/reference.py, two
  differed in a tie for `setback_from`, and two by up to 0.00001 in a saturating standard error.
- 30,000 transects mirrored, moved 4,500 km or 2,000 years, and put in feet, millimeters and
  kilometers. Only a few notes and sources changed, which go by the six printed places.
- One survey given an uncertainty from 1e-6 down to 1e-10, or of 1e9, which found the bug.
- 90,000 shores with a known future, to see how often the line holds. With a constant rate and honest
  uncertainties, the shore passed under 2% of the lines. With 5 m of unstated swing, it passed 8 to 23%.
- Lone and doubled CRs, Unicode line breaks and quoted CRs next to blank rows, several byte-order
  marks, trailing NULs, and numbers as other programs write them. Each was read rightly or refused.
- The release build, which matched tmp/main on the example; file names that aren't UTF-8, or look
  like patterns or years; `..` through a link; and the largest and smallest years as options.
- 2 million rows in six years, 190 MB of quoted geometry, a number of 5 million digits, a name of
  200,000 accents, and 10,000 flat transects of 40 years. None took over 7 s.
