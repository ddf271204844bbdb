# Accelerating Retreat Fitter

`retreat-fit` reads shoreline positions measured along transects. It fits three models to each
transect by weighted Gauss-Newton, picks one by small-sample AIC (AICc), and prints the rates and
their standard errors.

| Model | Position at time t | Distinct years needed |
|-|-|-|
| linear | a + b·t | 4 |
| accelerating | a + b·t + c·t² | 5 |
| saturating | a + b·exp(−k·t), with k > 0 | 5 |

## Running it

    stet release -o out/retreat-fit
    out/retreat-fit example/shorelines.csv > rates.csv

With no file, or with `-`, it reads standard input. The input is UTF-8 CSV:

    transect,year,position,uncertainty
    bluff,1938,212.4,7.5
    bluff,1955,207.9,5

`year` is a whole number, `position` is the distance from the baseline, and `uncertainty` is one
standard deviation, in the same unit. Rows and columns may be in any order, and other columns are
ignored. A transect's entries of one year are merged, with weights of 1 / uncertainty².

It exits with 0 if all went well, 1 if a transect's fit failed (the rest are still printed), 2 for
bad input (no results are printed), and 3 if the output couldn't be written.

## Reading the output

The output is CSV, with a row for each transect. These are some of the example's columns:

    transect  vintages  model         mean_rate  mean_rate_se  latest_rate  latest_rate_se
    bluff     6         accelerating  -0.971012  0.066537      -1.792343    0.097833
    groin     6         saturating    -0.831794  0.074311      -0.074093    0.033342
    spit      4         linear        -0.462465  0.049808      -0.462465    0.049808
    inlet     3         none

| Column | Meaning |
|-|-|
| `vintages`, `first_year`, `last_year` | The count and the range of distinct years |
| `model` | The chosen model, or `none` |
| `mean_rate` | Its average rate from the first year to the last |
| `latest_rate`, `acceleration` | Its rate and its acceleration in the last year |
| `chi_square` | Its sum of squared residuals, each divided by its uncertainty first |
| `linear_rate` | The linear model's rate, whichever was chosen, for comparison |
| `…_se` | The standard error of the column before it. It's empty if the value isn't measured |
| `aicc_…` | χ² + 2p + 2p(p + 1) / (n − p − 1), for p parameters and n years. It's empty if n is too small |
| `note` | Why there's no fit, or why to be careful with this one |

Before arguing from these numbers:
- Rates are in the input's unit per year, and are positive away from the baseline. So with a
  baseline on land, retreat is negative.
- A standard error assumes that the chosen model and the given uncertainties are right. If
  `chi_square` is far above `vintages`, they aren't, and the standard errors are too small.
- AICc values within about 2 of each other are a close call.
- The accelerating model bends either way. The shoreline is speeding up only if `acceleration` has
  the same sign as `latest_rate`.
- A shoreline that moved between its first two vintages and then stayed put is reported as
  saturating. The data can't say how fast it stopped, so `note` warns about its latest rate.

## What's proved, and what's tested

Proved, for every run that returns:
- Each transect in the rows that were read gets exactly one result, and grouping gives it its own
  rows and no others.
- Merging leaves exactly one vintage for each year that has an entry.
- No model is fitted with fewer distinct years than its parameter count plus two. A transect is left
  without a fit for lack of years exactly when it has fewer than four.
- If a model is chosen, every model that qualifies was compared. None has a lower AICc, and none
  with fewer parameters has the same AICc.

Only tested:
- All of the arithmetic: the weighted averages, the fits, the rates, the standard errors and the AICc
  values. They're compared with cases worked by hand, and with an independent 80-digit version in
  test/reference.py.
- That the search finds the best saturating curve, and that fits of ordinary data don't fail.
- That the order of the rows makes no difference, and that a tie between the curves goes to the
  accelerating one.
- Reading and writing CSV, and the exit codes.

Checked on every run: each number that's read or reported is finite, and each uncertainty is above
zero.
