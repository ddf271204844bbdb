# Notes

## Open questions about the spec
None.

## Rules that must always hold
1. No model is fitted to a transect with fewer distinct years than its parameter count plus two.
2. Every transect is reported, once. If no model qualifies, it's reported without a fit.
3. The chosen model has the lowest small-sample AIC, and a tie goes to the one with fewer parameters.
4. Entries of one year count as one vintage, at their weighted average. No year is made up, and none
   is lost but those before `--since`.
5. Each model is judged by its best fit, with each position weighted by its own uncertainty.
6. A transect's result doesn't depend on the order of the rows, or on any other transect.
7. Bad input, or a fit that broke down, never comes out looking like a rate.
8. An `accelerating` row that isn't noted as turned around or slowing down has a latest rate at
   least as large as its mean rate, and never in the opposite direction.
9. No standard error is smaller than the given uncertainties imply, or than the scatter about its
   own model implies.
10. Scatter widens standard errors and adds notes. It changes nothing else but the setback line,
    which uses the widened errors, and which it never moves seaward.
11. A setback line is never seaward of the last vintage, or of where any contender puts the shore in
    any year from then to the horizon.
12. Of two horizons that both give a transect a line, the later never gives a smaller
    `setback_distance`.
13. Asking for a horizon changes no old column but `note`, and a transect without a fit never gets a
    line.
14. The position and the uncertainty of a row from before `--since` never affect a printed number.
15. A `--since` year that no row is before gives the same output as leaving the option out.
16. A `linear` row's setback line either allows for the accelerating model, or has a note that it
    doesn't.
17. No two reported transects have names that differ only in case or in what can't be seen.
18. A saturating curve that fits no better than the jump, to within rounding, is reported as the
    jump.

## Other rules
- Years are whole numbers. One such as 1998.5 is refused, and not rounded. Only a row's year has
  to be from 1000 to 9999, and the options' years don't.
- A row that repeats another exactly is a second measurement.
- Fitting and choosing take the uncertainties as given, as known standard deviations of independent
  errors. So the AIC uses chi-square, and counts no parameter for the variance.
- A tie between the two curves goes to the accelerating one.
- Numbers are printed with six decimal places, so one that isn't zero may print as zero.
- A saturating curve has to beat the straight line and the jump by more than rounding, which is
  1e-10 of 1 + chi-square. Otherwise its fit is the better limit, or the line if those two tie. It's
  the same with nearly exact surveys, but if three or more are on one slope, the rounding in their
  positions may pass for a slight bend.
- A saturating model whose best fit is the straight line still gets an AICc, with three parameters.
- AICc values are rounded to the six places that are printed before they're compared, so that
  rounding errors don't decide a tie. That stops working once chi-square is over about 1e9, and
  over 1e15 they can even make a curve beat a line that fits as well. They can then also keep the
  parabola from contending, so that eight or more vintages get `no acceleration allowed for`.
- If a model that qualifies can't be fitted, the transect gets no model at all, since that one might
  have been the best.
- A fit fails, with a note, if the arithmetic overflows or Gauss-Newton doesn't converge. It also
  fails if a position is over 1e12 times the smallest uncertainty away from the first position,
  since too few digits would be left.
- A saturating fit gets a warning in `note` if its latest rate has no standard error, or one that's
  at least as large as the rate once it's widened.
- A standard error that widening takes past the largest number, about 1.8e308, is left empty. The
  fit doesn't fail, because of rule 10.
- A row gets `no projection: the numbers are too large` if its setback distance is past that number,
  or if in any year up to the horizon a contender's position, widened error or moved position is.
  That holds even on the seaward side. A horizon that's out of range is noted instead of this.
- For `setback_from`, a difference under 0.0000005 is a tie. So a row says `last_vintage` whenever
  its `setback_distance` is below that. The line itself is still the most landward of all.
- If `--since`, `--horizon` or `--baseline` is given twice, the last one counts.
- A note on a fitted row doesn't change the exit code.
- One bad or empty cell in a column that's read refuses the whole file, with its line and column. A
  misplaced quote in any column does too, and is reported first, with just its line.
- Rows that are wholly blank are skipped, however many cells they have, and even above the header.
  Any other row has to have as many cells as the header.
- Spaces and tabs around a cell's text are dropped, but are refused outside its quotes. Headings may
  be in any case. Other white space, such as a no-break space, is kept in a name, but a cell with
  nothing else counts as blank.
- A file is refused if two names differ only in case, in invisible characters, in the kind or amount
  of white space, or in how an accent is encoded. The message gives both lines. Letters of different
  alphabets that look alike still make different names.
- A character is invisible if Unicode calls it default ignorable, or if it's a control character
  that isn't white space. A symbol that's drawn blank, such as the empty Braille cell, is neither.
- Case goes by Unicode's full folding, so `Straße` is refused beside `STRASSE`, and beside `Strasse`.
  Turkish capitals count too, so `Kıyı` is refused beside `KIYI`, though not beside `Kiyi`.
- Transects' names are printed as they came, with no marks against spreadsheet formulas.
- Transects are printed in the order of their first rows, even if `--since` leaves those rows out.
