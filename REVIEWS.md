# Reviews

## 2027-01-07, after `--since`

One small bug, in how names are compared. None was found in the fits, the lines or `--since`.

Below, "the example" is example/shorelines.csv, and lines are for `--horizon 2070 --baseline land`.
As the example stands, `bluff` is accelerating at -1.79 a year, with a `setback_distance` of 129.3.

### Bug: a control character in a name splits a transect, and the file isn't refused

    sed 's/^bluff,2021/bluff\x7f,2021/' example/shorelines.csv | tmp/main --horizon 2070 --baseline land

- **Right answer:** exit 2 and no results, with a message that gives lines 2 and 7, as there is for a
  no-break space. NOTES.md says that a file is refused if two names differ only in invisible
  characters, and README.md says so too.
- **What it did:** it exited with 0, and printed two rows whose names both show as `bluff`. The first
  lacks the 2021 survey, and is `linear` at -0.97 a year, with no note. Its `setback_position` is
  80.0 and not 3.0, so the line is 77 m too far seaward. The second has one vintage and no fit.
- The same happens with U+0000, U+0001, U+001F and U+0081. It should be rare, but an export that pads
  its fields with NULs could do it.

### For the owner to decide

Each of these follows the rules as they're written, and exits with 0, but could mislead a planner.

1. **`--since` can leave too few years to see an acceleration, with no note.** With `--since 1960`,
   `bluff` has four vintages, so only the line is fitted, and its distance falls from 129.3 to 81.1.
   Only the empty AICc cells hint at it. The year applies to every transect, so a year that's chosen
   for one groin does this to its neighbors. Should a line say when no curve could be tried?
2. **A vague last vintage still anchors the line.** Add `spit,2023,40,50`, and the fit barely moves,
   but the distance falls from 28.0 to 2.8. Add `spit,2023,0,9999`, and the line itself moves from
   37.2 to 0, with a distance of 0. Neither gets a note. README.md says to delete such a row, but
   gives only its effect on the rates.
3. **Ditto marks in a column that isn't read can swallow a row.** Add a `source` column, with a lone
   `"` in `bluff`'s rows for 2004 and 2021. That's valid CSV for one cell of two lines, so the 2021
   survey is lost, and the line is the bug's, 77 m too far seaward. NOTES.md says that a misplaced
   quote refuses the file, but two of them can pair up.
4. **Entries of one year may disagree by any amount, with no note.** Replace `bluff`'s 2021 row with
   112.3 and 152.3, each ± 0.707107, and the fit and the line are as before. Scatter is only measured
   after merging. Likewise, `--since` with the year of a beach fill averages that year's surveys from
   before and after the fill.
5. **Rows that were pasted twice also move the line seaward.** Doubling the example takes `bluff`'s
   distance from 129.3 to 124.1. README.md gives only the effect on the standard errors.
6. **A mistyped `--since` isn't noticed.** `--since 80` fits the whole record, and `--since 19800`
   leaves every transect with 0 vintages. The output doesn't record the year.
7. **A file that's cut inside its last number is accepted.** An uncertainty of 12 that was cut to 1
   moved one line 20 m seaward. The only sign is that the file has no final line break.

### What was tried
- 840,000 made-up transects with a horizon: clustered years, noise-free and flat shores, steps,
  waves, distant baselines, and uncertainties from 1e-6 to 3e38. No fit failed, and none was too
  large for a line.
- A separate dense search found no better saturating curve on 60,000 of the ordinary ones, and 6,000
  agreed with test/reference.py to about four places. So did all but 26 of 6,000 with extreme
  uncertainties. The six of those that were followed up were ties in the printed AICc, or had a first
  vintage with an uncertainty of 1e30 or more.
- 4,000 generated files with shuffled and repeated columns, byte-order marks, CRLF, blank rows and
  quoted line breaks, with `--since`. Each matched a clean, trimmed copy, or named the right bad line.
- Odd numbers, years, names, encodings and options; a file joined to itself or cut short; a link, a
  slow pipe, a full disk and closed streams; and the program's own output as its input.
- Large inputs: 2 million rows in 50,000 transects (39 s), a million transects, 200,000 vintages in
  one transect, 16,000 columns, and a million blank rows.
