#!/usr/bin/env python3
"""Runs the built program, $PROGRAM, with regions and windows on a year of five regions' logs. It
starts in an empty folder."""
import datetime
import os
import random
import shutil
import subprocess
import threading
import time
from collections import Counter
from pathlib import Path

PROGRAM = os.environ["PROGRAM"]
REGIONS = ["br", "eu", "in", "jp", "us"]
WINDOWS = [7, 300]
OPTIONS = ["--by-region"] + [word for days in WINDOWS for word in ["--days", str(days)]]
LINES_PER_LOG = 400


def day(number):
    return datetime.date(2026, 1, 1) + datetime.timedelta(number)


def append(region, number, count):
    rng = random.Random(f"{region} {number} {count}")
    scores = [rng.random() for _ in range(count)]
    with open(f"logs/{region}/{day(number)}.csv", "a") as file:
        file.write("".join(f"{score},{int(rng.random() < score)},1\n" for score in scores))


def once(tree, options=()):
    command = [PROGRAM, "--once", tree, "/dev/stdout", *options]
    return subprocess.run(command, check=True, capture_output=True, text=True).stdout.splitlines()


def rows_from_plain_runs(last):
    """Links each curve's files into a tree of their own, and fits that without the options."""
    rows = []
    for region in [""] + REGIONS:
        for days in [None] + WINDOWS:
            os.mkdir("subset")
            for index, log in enumerate(Path("logs", region).rglob("*.csv")):
                age = (day(last) - datetime.date.fromisoformat(log.stem)).days
                if days is None or 0 <= age < days:
                    os.link(log, f"subset/{index}.csv")
            label = f"{region},{days},{day(last)}," if days else f"{region},,,"
            rows += [label + row for row in once("subset")[1:]]
            shutil.rmtree("subset")
    return rows


def read_state():
    """Returns the last day and the number of points, after checking that the curves agree."""
    rows = [line.split(",") for line in Path("curve.csv").read_text().splitlines()[1:]]
    (last_day,) = {row[2] for row in rows if row[1]}
    points = Counter()
    for row in rows:
        points[row[0], row[1]] += int(row[-1])
    for days in [""] + [str(days) for days in WINDOWS]:
        assert points["", days] == sum(points[region, days] for region in REGIONS), points
    return last_day, points["", ""]


def wait_for(last, points):
    deadline = time.monotonic() + 60
    while not (os.path.exists("curve.csv") and read_state() == (str(day(last)), points)):
        assert time.monotonic() < deadline, f"the curve never had {points} points on {day(last)}"
        time.sleep(0.01)


def usage(program):
    """Returns its CPU ticks and the bytes that it has read."""
    times = Path(f"/proc/{program.pid}/stat").read_text().split()[13:15]
    return sum(map(int, times)), int(Path(f"/proc/{program.pid}/io").read_text().split()[1])


def test_appends_and_moves_are_cheap(program, points):
    start_ticks, start_bytes = usage(program)
    for _ in range(5):
        for count in [1, 2]:
            append("eu", 365, 1)
            wait_for(365, points + count)
        os.truncate(f"logs/eu/{day(365)}.csv", 0)
        wait_for(364, points)
    ticks, bytes_read = usage(program)
    assert ticks - start_ticks < start_ticks / 2, (ticks, start_ticks)
    assert bytes_read - start_bytes < 10_000, (bytes_read, start_bytes)


def test_regions_writing_at_once(points):
    def write(region):
        for number in range(365, 375):
            append(region, number, 20)
            time.sleep(random.Random(region).random() / 10)

    writers = [threading.Thread(target=write, args=[region]) for region in REGIONS]
    for writer in writers:
        writer.start()
    while any(writer.is_alive() for writer in writers):
        read_state()
    wait_for(374, points + len(REGIONS) * 10 * 20)


def main():
    for region in REGIONS:
        os.makedirs(f"logs/{region}")
        for number in range(365):
            append(region, number, LINES_PER_LOG)

    points = len(REGIONS) * 365 * LINES_PER_LOG
    program = subprocess.Popen([PROGRAM, "logs", "curve.csv", *OPTIONS], stderr=subprocess.DEVNULL)
    try:
        wait_for(364, points)
        test_appends_and_moves_are_cheap(program, points)
        test_regions_writing_at_once(points)
    finally:
        program.kill()

    saved = Path("curve.csv").read_text().splitlines()
    assert saved == once("logs", OPTIONS) and saved[1:] == rows_from_plain_runs(374)


main()
