#!/usr/bin/env python3
"""Checks that the built program, $PROGRAM, takes about as long whatever the weights are. It starts
in an empty folder."""
import os
import random
import resource
import subprocess
from decimal import Decimal
from pathlib import Path

PROGRAM = os.environ["PROGRAM"]
LINES = 200_000


def fit(points, weights):
    """Returns the CPU time of the quickest of three runs, and the curve's rows."""
    lines = [f"{score},{outcome},{weight}\n" for (score, outcome), weight in zip(points, weights)]
    Path("logs/a.csv").write_text("".join(lines))
    times = []
    for _ in range(3):
        before = resource.getrusage(resource.RUSAGE_CHILDREN)
        command = [PROGRAM, "--once", "logs", "/dev/stdout"]
        output = subprocess.run(command, check=True, capture_output=True, text=True).stdout
        after = resource.getrusage(resource.RUSAGE_CHILDREN)
        times.append(after.ru_utime + after.ru_stime - before.ru_utime - before.ru_stime)
    return min(times), [row.split(",") for row in output.splitlines()[1:]]


def expect_same_fit(points, weights, factors):
    """Scaling every weight changes no block and no rate, and mustn't take much longer."""
    usual_time, usual_rows = fit(points, [f"{weight:f}" for weight in weights])
    for factor in factors:
        time, rows = fit(points, [f"{weight * factor:f}" for weight in weights])
        assert time < 2.5 * usual_time, f"times {factor} took {time:.2f} s, not {usual_time:.2f} s"
        assert [[*row[:3], Decimal(row[3]), row[4]] for row in rows] == [
            [*row[:3], Decimal(row[3]) * factor, row[4]] for row in usual_rows
        ], factor


def main():
    os.mkdir("logs")
    rng = random.Random(1)
    scores = [rng.random() for _ in range(LINES)]
    calibrated = [(score, int(rng.random() < score)) for score in scores]
    loans = [Decimal(rng.randint(100_000, 900_000)) / 100_000 for _ in scores]
    expect_same_fit(calibrated, loans, [100_000, 100_000_000])

    # Every size of weight that's allowed, and rates that nearly or exactly tie, which no estimate
    # can put in order.
    for points in [
        calibrated,
        [(score, "0.333333333") for score in scores],
        [(score, f"0.99999999{rng.randrange(10)}") for score in scores],
    ]:
        weights = [Decimal(rng.randint(1, 1000)) / 10**9 for _ in scores]
        expect_same_fit(points, weights, [10**6 + 1, 10**9, 10**12 + 1, 10**15 - 1])


main()
