#!/usr/bin/env python3
"""Checks the built program, $PROGRAM, with each --score-places against Python's rounding of the
scores that it writes without the option. It starts in an empty folder."""
import decimal
import itertools
import math
import os
import random
import subprocess
import sys
from fractions import Fraction
from pathlib import Path

PROGRAM = os.environ["PROGRAM"]
decimal.getcontext().prec = 400  # The largest score has 309 digits before its places.


def hard_scores():
    rng = random.Random(1)
    scores = {0.0, 5e-324, sys.float_info.max}
    for exponent in range(-323, 308):
        scores |= {float(f"1e{exponent}"), float(f"{rng.uniform(1, 10)}e{exponent}")}
    for places in range(10):
        for digits in range(17):
            for below in [10**digits - 1] + [rng.randrange(10**digits) for _ in range(20)]:
                tie = float(f"{below}5e-{places + 1}")
                scores |= {math.nextafter(tie, 0), tie, math.nextafter(tie, math.inf)}
    return sorted(scores | {-score for score in scores})


def once(*options):
    command = [PROGRAM, "--once", "logs", "/dev/stdout", *options]
    output = subprocess.run(command, check=True, capture_output=True, text=True).stdout
    return [line.split(",") for line in output.splitlines()]


def rounded(shown, places):
    number = decimal.Decimal(shown).quantize(decimal.Decimal(f"1e-{places}"), decimal.ROUND_HALF_UP)
    return f"{abs(number) if number == 0 else number:f}"


def main():
    # The outcomes rise with the score, so each score is a block.
    scores = hard_scores()
    os.mkdir("logs")
    lines = [f"{score},{index / len(scores)},1\n" for index, score in enumerate(scores)]
    Path("logs/a.csv").write_text("".join(lines))

    header, *plain_rows = once()
    assert [float(row[0]) for row in plain_rows] == scores
    for places in range(10):
        first, *rows = once("--score-places", str(places))
        groups = itertools.groupby(plain_rows, lambda row: rounded(row[0], places))
        rates = [(score, [Fraction(row[2]) for row in group]) for score, group in groups]
        assert first == header and len(rows) == len(rates)
        for row, (score, each) in zip(rows, rates):
            rate, count = round(sum(each) / len(each), 9), str(len(each))
            assert row == [score, score, f"{float(rate):.9f}", count, count], (places, row)


main()
