# Notes

## Open questions about the spec
None.

## Rules that must always hold
1. Every transect is reported once, without a fit if no model qualifies. Its result doesn't depend
   on the order of the rows, or on any other transect.
2. No two reported transects have names that differ only in case or in what can't be seen.
3. Entries of one year count as one vintage, at their weighted average. No year is made up or lost.
4. `--since` leaves out the rows before its year, and no others. Their positions and uncertainties
   never affect a printed number, and if there are none, the output is the same as without it.
5. No model is fitted to a transect with fewer distinct years than its parameter count plus two.
6. Each model is judged by its best fit, with each position weighted by its own uncertainty. A
   saturating curve that fits no better than the jump, to within rounding, is reported as the jump.
7. The chosen model has the lowest small-sample AIC. A tie goes to the one with fewer parameters,
   and a tie between the two curves goes to the accelerating one.
8. Bad input, or a fit that broke down, never comes out looking like a rate.
9. An `accelerating` row that isn't noted as turned around or slowing down has a latest rate at
   least as large as its mean rate, and never in the opposite direction.
10. No standard error is smaller than the given uncertainties imply, or than the scatter about its
    own model implies. Apart from widening the errors and adding notes, scatter changes only the
    setback line, which it never moves seaward.
11. A horizon adds five columns, and changes no other but `note`. A transect without a fit never
    gets a line.
12. A setback line is never seaward of the last vintage, or of where any contender puts the shore in
    any year from then to the horizon. Of two horizons that both give a line, the later never gives
    a smaller `setback_distance`.
13. A `linear` row's setback line either allows for the accelerating model, or has a note that it
    doesn't.

## Other rules

### Input
- One bad or empty cell in a column that's read refuses the whole file, with its line and column. A
  misplaced quote in any column does too, and is reported first, with just its line.
- Rows that are wholly blank are skipped, however many cells they have, and even above the header.
  Any other row has to have as many cells as the header.
- Spaces and tabs around a cell's text are dropped, but are refused outside its quotes. Other white
  space, such as a no-break space, is kept in a name, but a cell with nothing else counts as blank.
- Headings may be in any case. Columns that aren't read may share a heading, but a repeat of one of
  the four that are read refuses the file.
- Two names look alike, and refuse the file with both their lines, if they differ only in case, in
  invisible characters, in the kind or amount of white space, or in how an accent is encoded.
  - Case goes by Unicode's full folding, so `Straße` is refused beside `STRASSE` or `Strasse`.
    Turkish capitals count too, so `Kıyı` is refused beside `KIYI`, though not beside `Kiyi`.
  - A character is invisible if Unicode calls it default ignorable, or if it's a control character
    that isn't white space. A symbol that's drawn blank, such as the empty Braille cell, is neither.
  - Similar letters of different alphabets make different names.
- An option's year may be any whole number. If an option is given twice, the last one counts.

### Fits
- Fitting and choosing take the uncertainties as known standard deviations of independent errors,
  so the AIC counts no parameter for the variance.
- A saturating curve has to beat the straight line and the jump by more than rounding, which is
  1e-10 of 1 + chi-square. Otherwise its fit is the better of those two, or the line if they tie,
  and it still gets an AICc with three parameters. If three or more nearly exact surveys are on one
  slope, the rounding in their positions may pass for a slight bend.
- AICc values are rounded to the six places that are printed before they're compared, so that
  rounding errors don't decide a tie. That stops working once chi-square is over about 1e9, and
  over 1e15 they can even make a curve beat a line that fits as well.
- A fit fails if the arithmetic overflows, if Gauss-Newton doesn't converge, or if a position is
  over 1e12 times the smallest uncertainty away from the first position.

### Output
- A transect keeps the place of its first row, even if `--since` leaves that row out. With no row
  left, its `vintages` is 0, and `first_year` and `last_year` are empty.
- Names are printed as they came, with no marks against spreadsheet formulas.
- A row gets `no projection: the numbers are too large` if its setback distance is past the largest
  number, about 1.8e308, or if in any year up to the horizon a contender's position, widened error
  or moved position is. That holds even on the seaward side. A horizon that's out of range is noted
  instead of this.
- For `setback_from`, a difference under 0.0000005 is a tie, which goes to `last_vintage` and then
  to `linear`, `accelerating` and `saturating`. The line itself is still the most landward of all.
