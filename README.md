# Accelerating Retreat Fitter

`retreat-fit` works out from old photos and surveys how fast a shore is moving, and whether it's
speeding up or leveling off. It can then say how far back from the shore to build. It's for coastal
geologists, and for the planners who use their results.

To measure a shore, you draw a fixed line along the coast, on land or at sea, called the
**baseline**. A **transect** is a line that runs from the baseline across the shore, and a
**position** is the shore's distance from the baseline along it. A **vintage** is a transect's
position in one year. A **setback line** is a position that the shore isn't expected to pass by some
future year, which is called the **horizon**.

## From a survey to setback lines

Build the program first, with `stet release -o out/retreat-fit`.

The survey is a UTF-8 CSV file with a row for each measurement, such as this one:

```console
$ head -n 4 example/shorelines.csv
transect,year,position,uncertainty
bluff,1938,212.4,7.5
bluff,1955,207.9,5
bluff,1972,196.1,4
```

The `year` is a whole number from 1000 to 9999. The `uncertainty` is one standard deviation of the
position, in the same unit, and has to be above zero. Rows and columns may be in any order, and
other columns are ignored. The whole file is refused if it has a bad cell, or two names that differ
only in case or invisibly.

Give the program the horizon, and say whether the baseline is on `land` or at `sea`. With `land`,
smaller positions are landward, and with `sea`, larger ones are. The program prints CSV with a row
for each transect, from which `cut` picks a few columns here:

```console
$ out/retreat-fit --horizon 2070 --baseline land example/shorelines.csv > out/lines.csv
$ cut -d, -f1,5,8,20,21,23 out/lines.csv
transect,model,latest_rate,setback_position,setback_distance,note
bluff,accelerating,-1.792343,2.993428,129.306572,
groin,saturating,-0.074093,89.825373,3.174627,
spit,linear,-0.462465,37.197418,28.002582,no acceleration allowed for: the record has too few years
inlet,none,,,,too few distinct years for any model
```

This survey is in meters. The bluff is losing 1.8 m a year and speeding up, so its line for 2070 is
3 m from the baseline, which is 129 m landward of where the shore was last measured. The inlet was
measured in only three years, so it gets no line.

Each of those options needs the other, and without them you get just the rates. With no file, or
with `-`, the program reads standard input. It exits with 0 if all went well, 1 if a transect's fit
failed (the rest are still printed), 2 for bad input or options (no results are printed), and 3 if
the output couldn't be written. If its reader stops early, as `head` does, it exits quietly with 141.

### Fitting from a given year

A groin, a jetty or a beach fill changes how a shore moves, and the program doesn't look for such a
break. `--since YEAR` fits only the rows of that year and later, in every transect, though the older
rows are still checked. This shore lost 2 m a year until a groin was built in 1980, and 0.4 m a year
since. Its whole record is read as leveling off, which puts the line too far seaward:

```console
$ out/retreat-fit --horizon 2060 --baseline land example/groin.csv | cut -d, -f2,5,8,21
vintages,model,latest_rate,setback_distance
10,saturating,-0.237542,7.986370
$ out/retreat-fit --since 1980 --horizon 2060 --baseline land example/groin.csv | cut -d, -f2,5,8,21
vintages,model,latest_rate,setback_distance
6,linear,-0.393943,20.190280
```

Take the year from what was done on the shore, and not from the answer that it gives. The standard
errors don't allow for trying several years and keeping one.

## Before you rely on a line

**A line allows only for doubt over the trend. It doesn't allow for storms, a change in sea-level
rise, or new works.** It also assumes that one of the models has the right shape, and that the
surveys' errors are independent. Read the row's `note`, and keep these cautions in mind too:

- **A vague last vintage still anchors the line.** A huge uncertainty doesn't take a row out, so
  delete the row instead. Adding `spit,2023,40,50` to the example cuts the spit's `setback_distance`
  from 28 m to 3 m, with no note of it.
- **Doubled rows move the line seaward,** since each counts as a second measurement. Pasting the
  example twice moves the bluff's line by 5 m.
- **Entries of one year may disagree by any amount, with no note.** Only their average is fitted.
- **Two ditto marks can swallow a row.** CSV reads everything between two lone `"` as one cell, even
  in a column that's ignored.
- **A file that's cut inside its last number is accepted,** so an uncertainty of 12 may become 1.
- **A mistyped `--since` or the wrong `--baseline` gives believable output.** `--since 80` fits the
  whole record, and `--baseline sea` cuts the bluff's distance from 129 m to 1 m. The output records
  neither, so keep the command with the results. Look over `first_year` and `last_year` too, since a
  row's 1021 for 2021 isn't caught.
- **A line can jump when a model crosses the edge of 6 in AICc,** the score that's described below.
  A change of 0.1 m in one position has moved a line by 51 m.
- **A short record can hide a real acceleration, and an eighth vintage can move a line far
  landward,** even if it agrees with the other seven. That's because from eight vintages on, a
  `linear` row's line also allows for the accelerating model.

## How the numbers are worked out

A transect's entries of one year are merged into one vintage, with weights of 1 / uncertainty². Each
model that there are enough vintages for is then fitted by weighted Gauss-Newton.

| Model | Position at time t | Parameters | Vintages needed |
|-|-|-|-|
| `linear` | a + b·t | 2 | 4 |
| `accelerating` | a + b·t + c·t², which may bend either way | 3 | 5 |
| `saturating` | a + b·exp(−k·t), which levels off | 3 | 5 |

A saturating fit may also be one of that curve's two limits: a straight line, or a **jump**, where
the shore moved between its first two vintages and then stayed put.

The model with the lowest **AICc** is chosen. That score is χ² + 2p + 2p(p + 1) / (n − p − 1), for p
parameters and n vintages. Its χ², or chi-square, adds up the squares of how far the fit misses each
vintage, measured in that vintage's uncertainties. Scores within about 2 are a close call.

A fit's **scatter** is χ² / (n − p). If that's over 1, the fit's standard errors are widened by its
square root. They're never narrowed, and the widening doesn't affect the choice of model.

A **contender** is a fitted model whose printed AICc is at most 6 above the chosen one's, unless
it's a saturating fit that's only the straight line. For each contender, and each year from the last
vintage to the horizon, its position is moved landward by twice its standard error. The setback line
is the most landward of all those positions and the last vintage's. So it never counts on land yet
to be gained, or on a retreat turning back, and a `linear` row may get its line from a curve.

### Columns

Rates are per year, and are positive away from the baseline. Numbers have six decimal places, which
suits meters or feet, but in kilometers or degrees a small one may show as 0.000000. The last five
columns before `note` are only there with a horizon.

| Column | Meaning |
|-|-|
| `vintages`, `first_year`, `last_year` | The count and the range of the years that were used |
| `model`, `chi_square` | The chosen model and its χ², or `none` |
| `mean_rate` | Its average rate from the first year to the last |
| `latest_rate`, `acceleration` | Its rate and its acceleration in the last year |
| `linear_rate` | The linear model's rate, whichever was chosen |
| `aicc_…` | Each model's AICc, if it was fitted |
| `projected_position` | The chosen model's position in the horizon year. A parabola is followed even where it turns, and a jump stays level |
| `setback_position` | The line, as a distance from the baseline |
| `setback_distance` | How far landward of the last vintage the line is |
| `setback_from` | What set the line: `last_vintage` or a model |
| `…_se` | The standard error of the column before it, widened by its own fit's scatter. It's empty if the value isn't measured, or if it's too large for a number |

### Notes

A row's notes come in this order.

| The note begins | When it's given |
|-|-|
| `too few distinct years` | The transect has fewer than four vintages, so it has no fit. |
| `the … fit failed` | One model couldn't be fitted, so none is chosen. |
| `turned around` | The model is `accelerating`, its printed `latest_rate` isn't zero, and its `mean_rate` is zero or has the other sign. A retreat that has only stopped may show this way, and one that turned early may not. |
| `slowing down` | The model is `accelerating` and hasn't turned around, but its printed `latest_rate` is smaller in size than its `mean_rate`. |
| `already level` | The model is `saturating` and its fit is a jump, so its latest rate isn't measured. |
| `how fast it leveled off is poorly known` | The model is `saturating`, and the standard error of its latest rate is at least as large as that rate. |
| `no projection` | There's no line, because the horizon is before `last_year` or over 200 years after it, or because a number is too large to hold. |
| `far horizon` | The horizon is further from `last_year` than `first_year` is. |
| `no acceleration allowed for` | A `linear` row has a line, and the accelerating model isn't a contender or wasn't fitted. If the shore is speeding up, that line may be far too seaward. |
| `poor fit` | The printed `chi_square` is over 4 × (n − p). |

NOTES.md has the finer rules, such as those on ties, blank rows and rounding.

## What's proved, and what's only tested

**The proofs don't cover the fitting itself.** They take each fit as it comes, and would still hold
if its numbers were wrong, or if it failed needlessly. They start from the rows and options as they
were read, and are about runs that finish. Within those limits, these are proved for every input:

- **Transects.** Each gets exactly one row, in the order of their first rows. Its result comes from
  its own rows alone, in whatever order. No two have names that the program takes to look alike.
- **Years.** A transect has one vintage for each year of its rows from `--since` on, and no other.
  An older row's measurements change nothing, and nor does a `--since` that no row is before.
- **The choice of model.** Every model with enough vintages is compared, and no other is fitted.
  Each AICc follows the formula, the lowest wins, and a tie goes to the first in the table of
  models. A transect has no fit exactly when it has too few vintages or a fit fails, and it then has
  a note and no rate or line.
- **The output.** Each number is its own fit's, and is in the right column. Standard errors are
  widened as described, and never narrowed. A fitted row has exactly the notes that their table gives
  it. A horizon adds five columns, and changes no other but `note`.
- **Lines.** A fitted row has a line unless its note says why not. The line is exactly the one
  described, so it's never seaward of the last vintage, or of any contender's shore in any year up
  to the horizon. A later horizon never gives a smaller distance. A `linear` row's line allows for
  the accelerating model, or has the note that it doesn't.
- **Exit codes.** Once the options are accepted, 0 to 3 mean what's said above.

These are only tested:

- **The arithmetic** of the averages, the fits, their standard errors and their later positions is
  compared with cases worked by hand, with textbook formulas, and with an independent 80-digit
  version in test/reference.py.
- **The saturating search** finds the best curve, and tells it rightly from a line or a jump.
- **Ordinary data** never fails a fit or is too large for a line, and a curve only wins by fitting
  better than the line.
- **The contenders** go by the printed AICc, and include the chosen model. From eight vintages on, a
  `linear` row's include the accelerating one, unless a chi-square over about 1e15 upsets rounding.
- **Reading and writing text** is tested too. That covers the file, the command line, which names
  look alike, the digits of a number, the wording of the notes, and exit code 141.

Every run also checks that each number it reads or reports is finite, that each year and uncertainty
is in range, that no name is blank, and that no projection's standard error is negative.

To run all the proofs and tests, use `stet prove --thorough` and `stet test --thorough --scripts`.
