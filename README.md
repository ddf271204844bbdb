# Accelerating Retreat Fitter

`retreat-fit` reads shoreline positions measured along transects. It fits three models to each
transect by weighted Gauss-Newton, picks one by small-sample AIC (AICc), and prints the rates and
their standard errors. Given a horizon year, it also gives each transect a setback line.

| Model | Position at time t | Distinct years needed |
|-|-|-|
| linear | a + b·t | 4 |
| accelerating | a + b·t + c·t² | 5 |
| saturating | a + b·exp(−k·t), with k > 0 | 5 |

## Running it

    stet release -o out/retreat-fit
    out/retreat-fit example/shorelines.csv > rates.csv

With no file, or with `-`, it reads standard input. The input is UTF-8 CSV:

    transect,year,position,uncertainty
    bluff,1938,212.4,7.5
    bluff,1955,207.9,5

`year` is a whole number from 1000 to 9999, `position` is the distance from the baseline, and
`uncertainty` is one standard deviation, in the same unit. Rows and columns may be in any order.
Other columns are ignored, and may share a heading, but a repeat of one of these four, in any case
of letters, is refused. A transect's entries of one year are merged, with weights of
1 / uncertainty². Two names that differ only in case or invisibly, such as by a no-break space or a
control character, are refused.

A year such as 21 refuses the file, and its century isn't guessed. A slip within the range, such as
1021 for 2021, isn't caught, so look over `first_year` and `last_year` in the output.

It exits with 0 if all went well, 1 if a transect's fit failed (the rest are still printed), 2 for
bad input or options (no results are printed), and 3 if the output couldn't be written. If a program
that's reading the output stops early, as `head` does, it exits quietly with 141.

## Reading the output

The output is CSV, with a row for each transect. These are some of the example's columns:

    transect  vintages  model         mean_rate  mean_rate_se  latest_rate  latest_rate_se
    bluff     6         accelerating  -0.971012  0.066537      -1.792343    0.097833
    groin     6         saturating    -0.831794  0.074311      -0.074093    0.033342
    spit      4         linear        -0.462465  0.049808      -0.462465    0.049808
    inlet     3         none

| Column | Meaning |
|-|-|
| `vintages`, `first_year`, `last_year` | The count and the range of distinct years |
| `model` | The chosen model, or `none` |
| `mean_rate` | Its average rate from the first year to the last |
| `latest_rate`, `acceleration` | Its rate and its acceleration in the last year |
| `chi_square` | Its sum of squared residuals, each divided by its uncertainty first |
| `linear_rate` | The linear model's rate, whichever was chosen, for comparison |
| `…_se` | The standard error of the column before it. It's empty if the value isn't measured, or if it's too large for a number |
| `aicc_…` | χ² + 2p + 2p(p + 1) / (n − p − 1), for p parameters and n years. It's empty if n is too small |
| `note` | Why there's no fit, or why to be careful with this one |

Before arguing from these numbers:
- Rates are in the input's unit per year, and are positive away from the baseline. So with a
  baseline on land, retreat is negative.
- Numbers are printed to six decimal places, which suits meters or feet. In kilometers or degrees, a
  small acceleration or standard error may show as 0.000000.
- Standard errors allow for scatter. A fit's scatter is its chi-square divided by (vintages −
  parameters), where the line has 2 parameters and either curve has 3. If that's over 1, the fit's
  standard errors are multiplied by its square root. They're never narrowed. `linear_rate_se` goes
  by the line's own scatter. They still assume that the model has the right shape, and that the
  surveys' errors are independent.
- If `chi_square` is over 4 × (vintages − parameters), `note` ends with a warning of a `poor fit`.
  The model is still chosen by the uncertainties as given.
- Rows that were pasted twice make a result look surer than it is, with no warning, since each
  counts as a second measurement. Doubling every row can make the standard errors 29% smaller.
- A huge uncertainty doesn't take a row out. Its year still counts as a vintage, and if it's the
  first or the last, a curve's rates are extrapolated to it. Delete the row instead.
- AICc values within about 2 of each other are a close call.
- The accelerating model bends either way, so `note` says when it isn't speeding up. Going by the
  printed rates, it's `turned around` if `latest_rate` isn't zero, and `mean_rate` is zero or has
  the other sign. Otherwise it's `slowing down` if `latest_rate` is the smaller in size. A parabola
  can't level off, so a retreat that has only stopped may show as turned around. One that turned
  early gets no note, if `mean_rate` already runs the new way.
- A shoreline that moved between its first two vintages and then stayed put is reported as
  saturating. The data can't say how fast it stopped, so `note` warns about its latest rate.

## Setback lines

    out/retreat-fit --horizon 2070 --baseline land example/shorelines.csv

`--horizon` is a whole year. `--baseline` is `land` or `sea`, and says where the baseline lies. With
`land`, smaller positions are landward, and with `sea`, larger ones are. Each option needs the
other. They add five columns before `note`:

    transect  projected_position  projected_position_se  setback_position  setback_distance  setback_from
    bluff     20.711429           8.859000               2.993428          129.306572        accelerating
    groin     91.794377           0.984502               89.825373         3.174627          saturating
    spit      42.492873           2.647728               37.197418         28.002582         linear
    inlet

**The line allows only for doubt over the trend. It doesn't allow for storms, a change in sea-level
rise, or new works.**

| Column | Meaning |
|-|-|
| `projected_position`, `…_se` | The chosen model's position in the horizon year, and its standard error, widened by that fit's scatter |
| `setback_position` | The line, as a distance from the baseline |
| `setback_distance` | How far landward it lies from the last vintage's position |
| `setback_from` | What set it: `last_vintage`, `linear`, `accelerating` or `saturating`. A tie, to within 0.0000005, goes to the first of those |

A *contender* is a fitted model whose printed AICc is at most 6 above the chosen one's, unless it's
a saturating fit that's only the straight line. For each contender, and each year from `last_year`
to the horizon, its position is moved landward by twice its standard error, widened by its own
scatter. The line is the most landward of all those and of the last vintage's position.
- So a `linear` row may get its line from a curve, far landward of its `projected_position`.
- The line never counts on land yet to be gained, or on a retreat turning back. `projected_position`
  may, since a parabola is followed as fitted, even where it turns.
- A saturating fit that's already level at the second vintage stays at that level, with that level's
  standard error.
- `note` says `far horizon` if the horizon is further from `last_year` than `first_year` is.
- `note` says `no acceleration allowed for` if the row has a line, its model is `linear`, and the
  accelerating model isn't a contender, whether or not there were enough years to fit it. If the
  shore is speeding up, that line may be far too seaward. This only happens with four to seven
  vintages, since from eight on the parabola is never more than 5.6 behind the linear model. **So an
  eighth vintage can move a line far landward,** even if it agrees with the other seven.
- The five cells are empty for a transect without a fit. They're also empty, with a note of `no
  projection`, if the horizon is before `last_year` or over 200 years after it, or if a number is
  too large to hold. That doesn't change the exit code.

## Fitting from a given year

A groin, a jetty or a beach fill changes how a shore moves, and none of the models has such a break.
`--since YEAR` fits only the rows of that year and later, with or without a horizon. In this example,
a shore lost 2 m a year until a groin was built in 1980, and 0.4 m a year since:

    out/retreat-fit --since 1980 --horizon 2060 --baseline land example/groin.csv

Its whole record is read as leveling off, which puts the line too far seaward:

                      vintages  first_year  model       latest_rate  setback_distance
    without --since   10        1938        saturating  -0.237542    7.986370
    with --since      6         1980        linear      -0.393943    20.190280

**Take the year from what was built or done on the shore, and not from the answer that it gives.**
The standard errors don't allow for trying several years and keeping one.

- The year is a whole number, and applies to every transect in the file. The output doesn't record
  it, so keep the command with the results.
- Every number and note goes by the rows that are kept, including the line and `far horizon`.
- A transect that's left with fewer than four years is still reported, in its place, with no fit and
  the usual note. If it has none left, `vintages` is 0, and `first_year` and `last_year` are empty.
- The whole file is still checked, so a bad cell in an older row refuses it.

## What's proved, and what's tested

The proofs cover how rows are grouped, how a model is chosen, how a line is drawn, and what's printed
where. **They don't cover the fitting itself.** They take each fit as it comes, and would still hold
if its numbers were wrong, or if it failed needlessly. They start from the rows and options as they
were read, and are about runs that finish.

### Proved

Transects and years:
- The output is the headings, and then one row for each transect, in the order of their first rows.
  None is lost, repeated, renamed or made up.
- No two transects have names that the program takes to look the same. That this covers every
  difference of case, and every invisible character, is only tested.
- A transect's result comes from its own rows alone, and is the same whatever order they're in.
- With `--since`, it comes from exactly its rows of that year and later, and the position and the
  uncertainty of an older row change nothing. A year that no row is before gives the same results as
  leaving the option out.
- Merging leaves exactly one vintage for each year that has a kept row, and no other. `vintages`,
  `first_year` and `last_year` are their count and range, and the years are empty if there are none.

The choice of model:
- No model is fitted with fewer distinct years than its parameter count plus two.
- A transect has no fit exactly when it has fewer than four years, or when a model that it has enough
  years for can't be fitted. It then has a note, and no rate, standard error, chi-square, AICc or line.
- Each AICc is the formula above, for that model's chi-square, its parameter count and the count of
  distinct years, rounded to six places.
- If a model is chosen, it was compared with every model that there are enough years for, and none has
  a lower AICc. A tie goes to the linear model, and then to the accelerating one.

Rates and notes:
- The printed `model` is the chosen one, and the rates and `chi_square` are its own, whatever the
  scatter. `linear_rate` is the linear model's, and each AICc is in its own model's column.
- Each standard error is its own fit's, widened by that fit's scatter as above, and never narrowed.
  It's empty only if the fit gave none, or if widening makes it too large to hold.
- An accelerating row is noted as turned around or slowing down by the rule above. With neither
  note, its latest rate is at least as large as its mean rate, and never in the opposite direction.
- A saturating row is warned about its latest rate exactly when that rate has no standard error, or
  when the widened error is at least as large as the rate.
- A fitted row is noted as a `poor fit` exactly when its printed `chi_square` is over the limit above.
- A fitted row's notes come in this order: on its latest rate, `no projection` or `far horizon`, `no
  acceleration allowed for`, and `poor fit`. It has no others.

Setback lines:
- A line is exactly the most landward of the positions that "Setback lines" lists. So it's never
  seaward of the last vintage, or of where a contender puts the shore in any year from then to the
  horizon. The five columns hold what that section says.
- Of two horizons that both give a transect a line, the later never gives a smaller distance.
- A fitted row has a line unless its horizon is out of range, or a number for it is too large to
  hold. Its note says which. A line is noted as `far horizon`, and as `no acceleration allowed for`,
  exactly by the rules above.
- A `linear` row's line has that second note, or else is never seaward of the accelerating model's
  position, with its margin, in any year up to the horizon.
- Asking for a horizon adds five columns, and changes no other but `note`.

Exit codes, once the options are accepted:
- If the input is refused, no results are printed, and the code is 2. It's 3 exactly when writing the
  results fails. Otherwise it's 1 if a fit failed, and 0 if none did.

### Only tested

- The weighted averages, and each fit's chi-square, rates, later positions and standard errors
  before widening. They're compared with cases worked by hand, with textbook formulas on generated
  data, and with an independent 80-digit version in test/reference.py.
- That the search finds the best saturating curve, and that a curve only wins by fitting better than
  the linear model.
- That a saturating curve which fits no better than the jump is reported as the jump, even if some
  surveys are nearly exact.
- That fits of ordinary data don't fail, and that those past the limits in NOTES.md do.
- That an ordinary shore's numbers are never too large for a line, that the chosen model is always a
  contender, and that the test of "at most 6 above" agrees with the printed AICc values.
- That a line of eight or more vintages never gets `no acceleration allowed for`. Rounding can undo
  that if its chi-square is over about 1e15.
- Reading the input: which rows are skipped, which are refused, and that the rest are read as they
  were written.
- Reading the command line, and that the run uses the file, the years and the side that were given.
- Rounding a number and writing it in digits, the wording of the notes, and exit code 141.

### Checked on every run

Each number that's read or reported is finite, each row's year is from 1000 to 9999, each
uncertainty is above zero, no projection's standard error is negative, and no transect's name is
blank.
