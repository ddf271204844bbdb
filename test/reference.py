#!/usr/bin/env python3
"""Compares the built program's whole output with a slow, plain version, on made-up transects.

The plain version shares no method with the program. It uses the textbook form of each curve, the
normal equations in 80-digit decimals, and a golden-section search for the saturating decay rate.

The same 300 transects are checked every time. Set SEED to check 300 others as well.
"""
import csv
import io
import math
import os
import random
import subprocess
from dataclasses import dataclass
from decimal import Decimal, getcontext
from typing import Callable, NamedTuple

getcontext().prec = 80
ONE = Decimal(1)
PARAMETER_COUNTS = {"linear": 2, "accelerating": 3, "saturating": 3}

TOO_FEW_YEARS = "too few distinct years for any model"
TURNED_AROUND = "turned around: the latest rate runs against the earlier movement"
SLOWING_DOWN = "slowing down: the latest rate is smaller than the mean rate"
ALREADY_LEVEL = "already level at the second vintage: the latest rate is not measured"
POORLY_KNOWN = ("how fast it leveled off is poorly known: "
                "the latest rate is less sure than its standard error says")
OUT_OF_REACH = "no projection: the horizon is not within the 200 years from the last vintage"
FAR_HORIZON = "far horizon: it is further ahead than the record is long"
NO_ACCELERATION = "no acceleration allowed for: the record has too few years"
POOR_FIT = "poor fit: the positions scatter far more than their uncertainties allow"


# Weighted regression

class Point(NamedTuple):
    time: Decimal  # in years from the first vintage
    position: Decimal
    weight: Decimal


class Regression(NamedTuple):
    coefficients: list
    covariance: list
    chi_square: Decimal


def dot(a, b):
    return sum(x * y for x, y in zip(a, b))


def inverse(matrix):
    n = len(matrix)
    rows = [row + [Decimal(i == j) for j in range(n)] for i, row in enumerate(matrix)]
    for i in range(n):
        pivot = [x / rows[i][i] for x in rows[i]]
        rows = [[x - row[i] * y for x, y in zip(row, pivot)] for row in rows]
        rows[i] = pivot
    return [row[n:] for row in rows]


def regress(points, basis):
    """Fits a sum of the terms that `basis` gives for each time."""
    rows = [basis(point.time) for point in points]
    columns = list(zip(*rows))
    weighted = [[point.weight * x for point, x in zip(points, column)] for column in columns]
    covariance = inverse([[dot(a, b) for b in columns] for a in weighted])
    sums = [dot(column, [point.position for point in points]) for column in weighted]
    coefficients = [dot(row, sums) for row in covariance]
    chi_square = sum(point.weight * (point.position - dot(coefficients, row)) ** 2
                     for point, row in zip(points, rows))
    return Regression(coefficients, covariance, chi_square)


# The three models

class Quantity(NamedTuple):
    value: Decimal
    gradient: list | None  # by the fit's parameters, or None if the value isn't measured


@dataclass
class Fit:
    model: str
    vintages: int
    chi_square: Decimal
    covariance: list
    mean_rate: Quantity
    latest_rate: Quantity
    acceleration: Quantity
    position_at: Callable[[Decimal], Quantity]
    is_only_the_line: bool = False

    @property
    def spare_years(self):
        return self.vintages - PARAMETER_COUNTS[self.model]

    @property
    def aicc(self):
        k = PARAMETER_COUNTS[self.model]
        return self.chi_square + 2 * k + Decimal(2 * k * (k + 1)) / (self.vintages - k - 1)

    def error(self, quantity):
        """The standard error, widened by this fit's scatter."""
        if quantity.gradient is None:
            return None
        variance = dot(quantity.gradient, [dot(row, quantity.gradient) for row in self.covariance])
        return (variance * max(self.chi_square / self.spare_years, ONE)).sqrt()


def linear(points):
    basis = lambda t: [ONE, t]
    (a, b), covariance, chi_square = regress(points, basis)
    return Fit("linear", len(points), chi_square, covariance,
               mean_rate=Quantity(b, [0, 1]),
               latest_rate=Quantity(b, [0, 1]),
               acceleration=Quantity(0, None),
               position_at=lambda t: Quantity(a + b * t, basis(t)))


def accelerating(points):
    span = points[-1].time
    basis = lambda t: [ONE, t, t * t]
    (a, b, c), covariance, chi_square = regress(points, basis)
    return Fit("accelerating", len(points), chi_square, covariance,
               mean_rate=Quantity(b + c * span, [0, 1, span]),
               latest_rate=Quantity(b + 2 * c * span, [0, 1, 2 * span]),
               acceleration=Quantity(2 * c, [0, 0, 2]),
               position_at=lambda t: Quantity(a + b * t + c * t * t, basis(t)))


def jump(points):
    """The saturating model's limit that's already level at the second vintage."""
    span = points[-1].time
    basis = lambda t: [ONE, Decimal(t == 0)]
    (level, drop), covariance, chi_square = regress(points, basis)
    return Fit("saturating", len(points), chi_square, covariance,
               mean_rate=Quantity(-drop / span, [0, -1 / span]),
               latest_rate=Quantity(0, None),
               acceleration=Quantity(0, None),
               position_at=lambda t: Quantity(level, basis(t)))


def golden_section(f, low, high):
    """Returns where f is lowest. Each step keeps one of its two inner points for the next."""
    ratio = (Decimal(5).sqrt() - 1) / 2
    left, right = high - ratio * (high - low), low + ratio * (high - low)
    at_left, at_right = f(left), f(right)
    for _ in range(60):
        if at_left < at_right:
            high, right, at_right = right, left, at_left
            left = high - ratio * (high - low)
            at_left = f(left)
        else:
            low, left, at_left = left, right, at_right
            right = low + ratio * (high - low)
            at_right = f(right)
    return (low + high) / 2


def regress_on_decay(points, k):
    return regress(points, lambda t: [ONE, (-k * t).exp()])


def best_decay(points):
    chi_square = lambda k: regress_on_decay(points, k).chi_square
    grid = [Decimal("1e-12")] + [Decimal("1e-4") * Decimal("1.25") ** i for i in range(60)]
    grid = [k for k in grid if k * points[1].time < 50]
    at = min(range(len(grid)), key=lambda i: chi_square(grid[i]))
    return golden_section(chi_square, grid[max(at - 1, 0)], grid[min(at + 1, len(grid) - 1)])


def beats(chi_square, limit):
    """A curve has to beat a limit by more than rounding. See NOTES.md."""
    return limit.chi_square - chi_square > Decimal("1e-10") * (1 + limit.chi_square)


def saturating(points):
    """level + a * exp(-k * t), for k > 0."""
    span = points[-1].time
    k = best_decay(points)
    (level, a), _, chi_square = regress_on_decay(points, k)
    if not beats(chi_square, jump(points)):
        return jump(points)

    def position_at(t):
        left = (-k * t).exp()
        return Quantity(level + a * left, [ONE, left, -a * t * left])

    e = (-k * span).exp()
    covariance = regress(points, lambda t: position_at(t).gradient).covariance
    return Fit("saturating", len(points), chi_square, covariance,
               mean_rate=Quantity(a * (e - 1) / span, [0, (e - 1) / span, -a * e]),
               latest_rate=Quantity(-a * k * e, [0, -k * e, -a * e * (1 - k * span)]),
               acceleration=Quantity(a * k * k * e, [0, k * k * e, a * k * e * (2 - k * span)]),
               position_at=position_at,
               is_only_the_line=not beats(chi_square, linear(points)))


# A transect's fits and its setback line

class Entry(NamedTuple):
    year: int
    position: str
    uncertainty: str


class Analysis(NamedTuple):
    years: list
    points: list
    fits: list  # one for each model that qualifies, the linear one first
    chosen: Fit | None


class Options(NamedTuple):
    horizon: int | None = None
    baseline: str | None = None
    since: int | None = None


class Line(NamedTuple):
    projected: Quantity
    position: Decimal
    source: str
    contenders: list  # their models' names


def analyze(entries):
    years = sorted({entry.year for entry in entries})
    points = []
    for year in years:
        group = [entry for entry in entries if entry.year == year]
        weights = [Decimal(entry.uncertainty) ** -2 for entry in group]
        position = dot(weights, [Decimal(entry.position) for entry in group]) / sum(weights)
        points.append(Point(Decimal(year - years[0]), position, sum(weights)))

    fits = [model(points) for model in (linear, accelerating, saturating)
            if len(years) >= PARAMETER_COUNTS[model.__name__] + 2]
    return Analysis(years, points, fits, min(fits, key=lambda fit: fit.aicc, default=None))


def setback_line(analysis, options):
    """Takes a fitted transect. Returns None if there's no horizon, or it's out of reach."""
    first, last = analysis.years[0], analysis.years[-1]
    if options.horizon is None or not last <= options.horizon <= last + 200:
        return None

    times = [Decimal(year - first) for year in range(last, options.horizon + 1)]
    landward = -1 if options.baseline == "land" else 1
    contenders = [fit for fit in analysis.fits if not fit.is_only_the_line
                  and round(fit.aicc, 6) - round(analysis.chosen.aicc, 6) <= 6]
    choices = [("last_vintage", analysis.points[-1].position)]
    for fit in contenders:
        for shore in map(fit.position_at, times):
            choices.append((fit.model, shore.value + landward * 2 * fit.error(shore)))
    source, position = max(choices, key=lambda choice: landward * choice[1])
    projected = analysis.chosen.position_at(times[-1])
    return Line(projected, position, source, [fit.model for fit in contenders])


# The row that the program should print

def latest_rate_notes(fit):
    if fit.model == "accelerating":
        mean, latest = round(fit.mean_rate.value, 6), round(fit.latest_rate.value, 6)
        if latest != 0 and mean * latest <= 0:
            return [TURNED_AROUND]
        if abs(latest) < abs(mean):
            return [SLOWING_DOWN]
    if fit.model == "saturating":
        error = fit.error(fit.latest_rate)
        if error is None:
            return [ALREADY_LEVEL]
        if error >= abs(fit.latest_rate.value):
            return [POORLY_KNOWN]
    return []


def line_notes(analysis, line, horizon):
    if line is None:
        return [] if horizon is None else [OUT_OF_REACH]
    first, last = analysis.years[0], analysis.years[-1]
    notes = []
    if horizon - last > last - first:
        notes.append(FAR_HORIZON)
    if analysis.chosen.model == "linear" and "accelerating" not in line.contenders:
        notes.append(NO_ACCELERATION)
    return notes


def scatter_notes(fit):
    return [POOR_FIT] if round(fit.chi_square, 6) > 4 * fit.spare_years else []


def estimate_cells(column, fit, quantity):
    return {column: quantity.value, column + "_se": fit.error(quantity)}


def expected_cells(analysis, options):
    """Maps each heading to its text or its number. A cell that's None or left out is empty."""
    years, chosen = analysis.years, analysis.chosen
    cells = {"vintages": len(years),
             "first_year": min(years, default=None),
             "last_year": max(years, default=None)}
    if chosen is None:
        return cells | {"model": "none", "note": TOO_FEW_YEARS}

    cells |= {"model": chosen.model, "chi_square": chosen.chi_square}
    cells |= estimate_cells("mean_rate", chosen, chosen.mean_rate)
    cells |= estimate_cells("latest_rate", chosen, chosen.latest_rate)
    cells |= estimate_cells("acceleration", chosen, chosen.acceleration)
    cells |= estimate_cells("linear_rate", analysis.fits[0], analysis.fits[0].mean_rate)
    cells |= {"aicc_" + fit.model: fit.aicc for fit in analysis.fits}

    line = setback_line(analysis, options)
    if line is not None:
        cells |= estimate_cells("projected_position", chosen, line.projected)
        cells |= {"setback_position": line.position,
                  "setback_distance": abs(line.position - analysis.points[-1].position),
                  "setback_from": line.source}

    notes = (latest_rate_notes(chosen) + line_notes(analysis, line, options.horizon)
             + scatter_notes(chosen))
    return cells | {"note": "; ".join(notes)}


# The comparison

def made_up_transect(rng, swing):
    """The positions stray by `swing` times their uncertainties."""
    rate, curve, decay = rng.gauss(-1, 1), rng.gauss(0, 0.02), math.exp(rng.uniform(-5, -1))
    years = [rng.randint(1930, 2025) for _ in range(rng.randint(1, 12))]
    shape = rng.choice([lambda t: rate * t, lambda t: rate * t + curve * t * t,
                        lambda t: 60 * rate * -math.expm1(-decay * t), lambda t: 40 * (t > 0)])
    entries = []
    for year in years + rng.sample(years, len(years) // 4):
        uncertainty = rng.uniform(0.2, 8)
        position = 300 + shape(year - min(years)) + rng.gauss(0, swing * uncertainty)
        entries.append(Entry(year, f"{position:.2f}", f"{uncertainty:.2f}"))
    return entries


def run_program(rows, options):
    arguments = [f"--{name}={value}" for name, value in options._asdict().items() if value]
    table = "transect,year,position,uncertainty\n" + "".join(
        f"{name},{entry.year},{entry.position},{entry.uncertainty}\n" for name, entry in rows)
    run = subprocess.run([os.environ["PROGRAM"], *arguments], input=table,
                         capture_output=True, text=True, check=True)
    return list(csv.DictReader(io.StringIO(run.stdout)))


def agrees(found, expected):
    if expected is None or isinstance(expected, str):
        return found == (expected or "")
    return found != "" and abs(Decimal(found) - expected) <= Decimal("1e-6")


def check_run(rows, analyses, options):
    """Runs the program, compares every cell, and returns the rows that it printed."""
    printed = run_program(rows, options)
    assert [row["transect"] for row in printed] == list(dict.fromkeys(name for name, _ in rows))
    for row in printed:
        expected = expected_cells(analyses[row["transect"]], options)
        for column in row.keys() - {"transect"}:
            wanted = expected.get(column)
            assert agrees(row[column], wanted), (column, wanted, options, row)
    return printed


# The first horizon is before some last vintages, and the last is over 200 years after some.
HORIZONS = [Options(2015, "sea"), Options(2075, "land"), Options(2075, "sea"), Options(2210, "land")]
SINCE = 1970


def check_sample(seed):
    """Checks 300 made-up transects, and returns what was printed for each set of options."""
    rng = random.Random(seed)
    transects = {f"T{i}": made_up_transect(rng, 1 if i < 150 else 3) for i in range(300)}
    rows = [(name, entry) for name, entries in transects.items() for entry in entries]
    rng.shuffle(rows)

    whole = {name: analyze(entries) for name, entries in transects.items()}
    printed = {options: check_run(rows, whole, options) for options in [Options(), *HORIZONS]}

    # The program gets every row, and the plain version gets only those that are kept. Fitting again
    # is slow, so this takes a quarter of the transects.
    kept = {name: analyze([entry for entry in transects[name] if entry.year >= SINCE])
            for name in list(transects)[::4]}
    their_rows = [(name, entry) for name, entry in rows if name in kept]
    for options in [Options(since=SINCE), Options(2075, "land", SINCE)]:
        printed[options] = check_run(their_rows, kept, options)
    return printed


# Each model and note that a row may have without a horizon, unless its fit fails.
KINDS = {
    ("none", TOO_FEW_YEARS),
    ("linear", ""),
    ("linear", POOR_FIT),
    ("accelerating", ""),
    ("accelerating", POOR_FIT),
    ("accelerating", TURNED_AROUND),
    ("accelerating", f"{TURNED_AROUND}; {POOR_FIT}"),
    ("accelerating", SLOWING_DOWN),
    ("accelerating", f"{SLOWING_DOWN}; {POOR_FIT}"),
    ("saturating", ""),
    ("saturating", POOR_FIT),
    ("saturating", ALREADY_LEVEL),
    ("saturating", f"{ALREADY_LEVEL}; {POOR_FIT}"),
    ("saturating", POORLY_KNOWN),
    ("saturating", f"{POORLY_KNOWN}; {POOR_FIT}"),
}


def check_variety(printed):
    """Checks that a sample has every kind of row, and every source of a line."""
    kinds = {(row["model"], row["note"]) for row in printed[Options()]}
    assert kinds == KINDS, f"missing: {KINDS - kinds}, unexpected: {kinds - KINDS}"
    for options in HORIZONS:
        sources = {row["setback_from"] for row in printed[options]}
        assert sources == {"", "last_vintage", *PARAMETER_COUNTS}, (options, sources)

    trimmed = printed[Options(since=SINCE)]
    assert {row["model"] for row in trimmed} == {"none", *PARAMETER_COUNTS}
    assert any(row["vintages"] == "0" for row in trimmed)


def main():
    check_variety(check_sample(seed=1))

    # Another sample may lack a rare kind by chance, so only its cells are checked.
    if "SEED" in os.environ:
        check_sample(int(os.environ["SEED"]))


main()
