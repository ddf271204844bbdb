#!/usr/bin/env python3
"""Compares the built program's whole output with a slow, plain version, on made-up transects.

The plain version shares no method with the program. It uses the textbook form of each curve, the
normal equations in 80-digit decimals, and a golden-section search for the saturating decay rate.
"""
import csv
import io
import math
import os
import random
import subprocess
from collections import Counter
from decimal import Decimal, getcontext

getcontext().prec = 80
ONE = Decimal(1)
PARAMETER_COUNTS = {"linear": 2, "accelerating": 3, "saturating": 3}


def dot(a, b):
    return sum(x * y for x, y in zip(a, b))


def covariance(points, basis):
    """Inverts the normal matrix. Each point is (time, position, weight)."""
    rows = [(basis(t), w) for t, _, w in points]
    n = len(rows[0][0])
    m = [[sum(w * r[i] * r[j] for r, w in rows) for j in range(n)]
         + [Decimal(i == j) for j in range(n)] for i in range(n)]
    for i in range(n):
        m[i] = [x / m[i][i] for x in m[i]]
        m = [row if row is m[i] else [x - row[i] * y for x, y in zip(row, m[i])] for row in m]
    return [row[n:] for row in m]


def regress(points, basis):
    sums = [sum(column) for column in zip(*([w * y * x for x in basis(t)] for t, y, w in points))]
    coefficients = [dot(row, sums) for row in covariance(points, basis)]
    return coefficients, sum(w * (y - dot(coefficients, basis(t))) ** 2 for t, y, w in points)


def summary(chi_square, matrix, position, gradient_at, **rates):
    """Each rate is its value and its gradient, which is None if it has no standard error."""
    error = lambda gradient: dot(gradient, [dot(r, gradient) for r in matrix]).sqrt()
    cells = {"chi_square": chi_square, "position": position, "error": lambda t: error(gradient_at(t))}
    for name, (value, gradient) in rates.items():
        cells[name] = value
        cells[name + "_se"] = gradient and error(gradient)
    return cells


def linear(points, _span):
    basis = lambda t: [ONE, t]
    (a, b), chi_square = regress(points, basis)
    return summary(chi_square, covariance(points, basis), lambda t: a + b * t, basis,
                   mean_rate=(b, [0, 1]), latest_rate=(b, [0, 1]), acceleration=(0, None))


def accelerating(points, span):
    basis = lambda t: [ONE, t, t * t]
    (a, b, c), chi_square = regress(points, basis)
    return summary(chi_square, covariance(points, basis), lambda t: a + b * t + c * t * t, basis,
                   mean_rate=(b + c * span, [0, 1, span]),
                   latest_rate=(b + 2 * c * span, [0, 1, 2 * span]), acceleration=(2 * c, [0, 0, 2]))


def saturating(points, span):
    """level + a * exp(-k * t), for k > 0."""
    profile = lambda k: regress(points, lambda t: [ONE, (-k * t).exp()])
    grid = [Decimal("1e-12")] + [Decimal("1e-4") * Decimal("1.25") ** i for i in range(60)]
    grid = [k for k in grid if k * points[1][0] < 50]
    at = min(range(len(grid)), key=lambda i: profile(grid[i])[1])
    low, high = grid[max(at - 1, 0)], grid[min(at + 1, len(grid) - 1)]
    for _ in range(60):
        inset = (high - low) * Decimal("0.382")
        if profile(low + inset)[1] < profile(high - inset)[1]:
            high -= inset
        else:
            low += inset
    k = (low + high) / 2
    (level, a), chi_square = profile(k)

    jump = lambda t: [ONE, Decimal(t == 0)]
    (jump_level, drop), jump_chi_square = regress(points, jump)
    if jump_chi_square - chi_square <= Decimal("1e-10") * (1 + jump_chi_square):  # See NOTES.md.
        return summary(jump_chi_square, covariance(points, jump), lambda _: jump_level, jump,
                       mean_rate=(-drop / span, [0, -1 / span]), latest_rate=(0, None), acceleration=(0, None))

    e = (-k * span).exp()
    jacobian = lambda t: [ONE, (-k * t).exp(), -a * t * (-k * t).exp()]
    fit = summary(chi_square, covariance(points, jacobian), lambda t: level + a * (-k * t).exp(), jacobian,
                  mean_rate=(a * (e - 1) / span, [0, (e - 1) / span, -a * e]),
                  latest_rate=(-a * k * e, [0, -k * e, -a * e * (1 - k * span)]),
                  acceleration=(a * k * k * e, [0, k * k * e, a * k * e * (2 - k * span)]))
    line_chi_square = linear(points, span)["chi_square"]
    fit["is_straight"] = line_chi_square - chi_square <= Decimal("1e-10") * (1 + line_chi_square)
    return fit


def expected_cells(entries):
    if not entries:
        return {"vintages": 0, "model": "none"}
    years = sorted({year for year, _, _ in entries})
    points = []
    for year in years:
        group = [(Decimal(y), Decimal(u) ** -2) for when, y, u in entries if when == year]
        weight = sum(w for _, w in group)
        points.append((Decimal(year - years[0]), sum(y * w for y, w in group) / weight, weight))

    n = len(years)
    cells = {"vintages": n, "first_year": years[0], "last_year": years[-1], "model": "none",
             "last_position": points[-1][1], "fits": {}}
    best = None
    for model in (linear, accelerating, saturating):
        name = model.__name__
        k = PARAMETER_COUNTS[name]
        if n < k + 2:
            continue
        fit = model(points, points[-1][0])
        scatter = fit["chi_square"] / (n - k)
        for column in ("mean_rate_se", "latest_rate_se", "acceleration_se"):
            if fit[column] is not None and scatter > 1:
                fit[column] *= scatter.sqrt()
        fit["widening"] = max(scatter, ONE).sqrt()
        cells["fits"][name] = fit
        aicc = fit["chi_square"] + 2 * k + Decimal(2 * k * (k + 1)) / (n - k - 1)
        cells["aicc_" + name] = aicc
        if model is linear:
            cells.update(linear_rate=fit["mean_rate"], linear_rate_se=fit["mean_rate_se"])
        if best is None or aicc < best:
            best = aicc
            cells.update(fit, model=name)
    return cells


def expected_line(cells, horizon, baseline):
    """Returns the five cells, and the notes on them."""
    if cells["model"] == "none":
        return {}, []
    first, last = cells["first_year"], cells["last_year"]
    if not last <= horizon <= last + 200:
        return {}, ["no projection: the horizon is not within the 200 years from the last vintage"]

    times = [Decimal(year - first) for year in range(last, horizon + 1)]
    landward = -1 if baseline == "land" else 1
    choices = [("last_vintage", cells["last_position"])]
    for name, fit in cells["fits"].items():
        behind = round(cells["aicc_" + name], 6) - round(cells["aicc_" + cells["model"]], 6)
        if behind <= 6 and not fit.get("is_straight"):
            choices += [(name, fit["position"](t) + landward * 2 * fit["widening"] * fit["error"](t))
                        for t in times]
    source, position = max(choices, key=lambda choice: landward * choice[1])
    chosen = cells["fits"][cells["model"]]
    line = {"projected_position": chosen["position"](times[-1]),
            "projected_position_se": chosen["widening"] * chosen["error"](times[-1]),
            "setback_position": position, "setback_distance": abs(position - cells["last_position"]),
            "setback_from": source}
    notes = []
    if horizon - last > last - first:
        notes.append("far horizon: it is further ahead than the record is long")
    if cells["model"] == "linear" and "accelerating" not in dict(choices):
        notes.append("no acceleration allowed for: the record has too few years")
    return line, notes


def expected_note(cells, line_notes):
    if cells["model"] == "none":
        return "too few distinct years for any model"
    mean, latest = round(cells["mean_rate"], 6), round(cells["latest_rate"], 6)
    notes = []
    if cells["model"] == "accelerating":
        if latest != 0 and mean * latest <= 0:
            notes.append("turned around: the latest rate runs against the earlier movement")
        elif abs(latest) < abs(mean):
            notes.append("slowing down: the latest rate is smaller than the mean rate")
    if cells["model"] == "saturating":
        if cells["latest_rate_se"] is None:
            notes.append("already level at the second vintage: the latest rate is not measured")
        elif cells["latest_rate_se"] >= abs(cells["latest_rate"]):
            notes.append("how fast it leveled off is poorly known: "
                         "the latest rate is less sure than its standard error says")
    notes += line_notes
    if round(cells["chi_square"], 6) > 4 * (cells["vintages"] - PARAMETER_COUNTS[cells["model"]]):
        notes.append("poor fit: the positions scatter far more than their uncertainties allow")
    return "; ".join(notes)


def made_up_transect(rng, swing):
    """The positions stray by `swing` times their uncertainties."""
    rate, curve, decay = rng.gauss(-1, 1), rng.gauss(0, 0.02), math.exp(rng.uniform(-5, -1))
    years = [rng.randint(1930, 2025) for _ in range(rng.randint(1, 12))]
    shape = rng.choice([lambda t: rate * t, lambda t: rate * t + curve * t * t,
                        lambda t: 60 * rate * -math.expm1(-decay * t), lambda t: 40 * (t > 0)])
    entries = []
    for year in years + rng.sample(years, len(years) // 4):
        uncertainty = rng.uniform(0.2, 8)
        position = 300 + shape(year - min(years)) + rng.gauss(0, swing * uncertainty)
        entries.append((year, f"{position:.2f}", f"{uncertainty:.2f}"))
    return entries


def agrees(found, expected):
    if expected is None or isinstance(expected, str):
        return found == (expected or "")
    return found != "" and abs(Decimal(found) - expected) <= Decimal("1e-6")


def check_run(rows, fitted, horizon=None, baseline=None, since=None):
    """Runs the program, compares every cell, and returns its rows."""
    options = ["--horizon", str(horizon), "--baseline", baseline] if horizon else []
    options += ["--since", str(since)] if since else []
    output = subprocess.run([os.environ["PROGRAM"], *options], capture_output=True, text=True, check=True,
                            input="transect,year,position,uncertainty\n" + "".join(rows)).stdout
    results = list(csv.DictReader(io.StringIO(output)))
    assert [row["transect"] for row in results] == list(dict.fromkeys(r.split(",")[0] for r in rows))

    for row in results:
        cells = fitted[row["transect"]]
        line, line_notes = expected_line(cells, horizon, baseline) if horizon else ({}, [])
        expected = {**cells, **line, "note": expected_note(cells, line_notes)}
        for column in row.keys() - {"transect"}:
            assert agrees(row[column], expected.get(column)), (column, expected.get(column), options, row)
    return results


def main():
    rng = random.Random(int(os.environ.get("SEED", 1)))
    transects = {f"T{i}": made_up_transect(rng, 1 if i < 150 else 3) for i in range(300)}
    rows = [f"{name},{year},{y},{u}\n" for name, entries in transects.items() for year, y, u in entries]
    rng.shuffle(rows)
    fitted = {name: expected_cells(entries) for name, entries in transects.items()}

    kinds = Counter((row["model"], row["note"]) for row in check_run(rows, fitted))
    assert len(kinds) == 15, f"no fit, and each model and caveat with and without a poor fit: {kinds}"

    # The first horizon is before some last vintages, and the last is over 200 years after some.
    for horizon, baseline in [(2015, "sea"), (2075, "land"), (2075, "sea"), (2210, "land")]:
        sources = {row["setback_from"] for row in check_run(rows, fitted, horizon, baseline)}
        assert sources == {"", "last_vintage", *PARAMETER_COUNTS}, (horizon, baseline, sources)

    # The program gets every row, and the plain version gets only those that are kept. Fitting again
    # is slow, so this takes a quarter of the transects.
    kept = {name: expected_cells([entry for entry in transects[name] if entry[0] >= 1970])
            for name in list(transects)[::4]}
    their_rows = [row for row in rows if row.split(",")[0] in kept]
    check_run(their_rows, kept, 2075, "land", since=1970)
    results = check_run(their_rows, kept, since=1970)
    assert {row["model"] for row in results} == {"none", *PARAMETER_COUNTS}
    assert any(row["vintages"] == "0" for row in results)


main()
