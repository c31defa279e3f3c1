#!/usr/bin/env python3
"""Runs the built program, $PROGRAM, beside a real tree. It starts in an empty folder."""
import os
import random
import shutil
import signal
import subprocess
import threading
import time
from fractions import Fraction
from pathlib import Path

HEADER = "min_score,max_score,rate,weight,points"


def fit_from_disk():
    """Fits the logs in exact fractions. Each block is the longest run that has the lowest mean."""
    by_score = {}
    files = {path.stat().st_ino: path for path in Path("logs").rglob("*.csv") if path.is_file()}
    for path in files.values():
        for line in path.read_text().split("\n")[:-1]:
            score, outcome, weight = line.split(",")
            by_score.setdefault(float(score), []).append((Fraction(outcome), Fraction(weight)))

    scores, blocks = sorted(by_score), []
    while scores:
        hits = total = count = 0
        runs = []
        for score in scores:
            for outcome, weight in by_score[score]:
                hits, total, count = hits + outcome * weight, total + weight, count + 1
            runs.append((scores[0], score, hits / total, total, count))
        low, high, rate, total, count = min(reversed(runs), key=lambda run: run[2])
        blocks.append((low, high, round(rate, 9), total, count))
        scores = [score for score in scores if score > high]
    return blocks


def read_curve():
    text = Path("curve.csv").read_text()
    assert text.startswith(HEADER + "\n") and text.endswith("\n"), text
    rows = [line.split(",") for line in text.splitlines()[1:]]
    return [(float(a), float(b), Fraction(r), Fraction(w), int(n)) for a, b, r, w, n in rows]


def wait_for(what, condition):
    deadline = time.monotonic() + 30
    while not condition():
        assert time.monotonic() < deadline, f"{what}\n{Path('stderr').read_text()[-2000:]}"
        time.sleep(0.02)


def expect_current(what):
    expected = fit_from_disk()
    wait_for(what, lambda: os.path.exists("curve.csv") and read_curve() == expected)


def lines(rng, count):
    scores = [rng.randrange(1000) / 1000 for _ in range(count)]
    return "".join(f"{s},{int(rng.random() < s)},{rng.randrange(1, 400) / 100}\n" for s in scores)


def write_at_random(region):
    rng = random.Random(region)
    for _ in range(150):
        path = Path(f"logs/{region}/{rng.randrange(3)}.csv")
        path.parent.mkdir(exist_ok=True)
        path.touch()
        action = rng.randrange(10)
        if action < 5:
            text = lines(rng, 30).encode()
            with open(path, "ab", buffering=0) as file:
                file.write(text[:7])
                time.sleep(rng.random() / 50)
                file.write(text[7:])
        elif action == 5:
            kept = path.read_text().splitlines(keepends=True)[: rng.randrange(20)]
            os.truncate(path, len("".join(kept)))
        elif action == 6:
            path.write_text(lines(rng, 100))
        elif action == 7:
            path.with_suffix(".tmp").write_text(lines(rng, 100))
            path.with_suffix(".tmp").rename(path)
        elif action == 8:
            path.rename(f"{path}.1")
        elif rng.random() < 0.3:
            shutil.rmtree(path.parent)


def test_several_writers(_program):
    writers = [threading.Thread(target=write_at_random, args=[name]) for name in ["eu", "us", "jp"]]
    for writer in writers:
        writer.start()
    while any(writer.is_alive() for writer in writers):
        rates = [block[2] for block in read_curve()]
        assert rates == sorted(rates)
    expect_current("several writers")


def test_writer_that_never_pauses(_program):
    def points_in_curve():
        return sum(block[4] for block in read_curve())

    def write():
        with open("logs/busy.csv", "ab", buffering=0) as file:
            while not stop.wait(0.001):
                file.write(b"0.5,1,1\n")

    stop = threading.Event()
    writer = threading.Thread(target=write, daemon=True)
    writer.start()
    for _ in range(10):
        before = points_in_curve()
        wait_for("a writer that never pauses", lambda: points_in_curve() > before)
    stop.set()
    writer.join()
    expect_current("a writer that has stopped")


def test_edit_that_keeps_size_and_time(_program):
    Path("logs/edited.csv").write_text("0.5,1,900\n")
    expect_current("a new file")
    before = os.stat("logs/edited.csv")
    with open("logs/edited.csv", "r+") as file:
        file.write("0.5,0,900\n")
    os.utime("logs/edited.csv", ns=(before.st_atime_ns, before.st_mtime_ns))
    expect_current("an edit in place")


def test_hard_links(_program):
    """Two writers change the same files at once, each through its own names."""
    def write(folder):
        rng = random.Random(folder)
        for _ in range(20):
            with open(f"logs/{folder}/{rng.randrange(3)}.csv", "a") as file:
                if rng.random() < 0.2:
                    file.truncate(0)
                file.write(lines(rng, 3))
            time.sleep(rng.random() / 50)

    for folder in ["days", "linked"]:
        os.mkdir(f"logs/{folder}")
    for day in range(3):
        Path(f"logs/days/{day}.csv").write_text(lines(random.Random(day), 10))
        os.link(f"logs/days/{day}.csv", f"logs/linked/{day}.csv")
    expect_current("hard links")
    writers = [threading.Thread(target=write, args=[folder]) for folder in ["days", "linked"]]
    for writer in writers:
        writer.start()
    for writer in writers:
        writer.join()
    expect_current("changes through both names")
    Path("logs/days/0.csv").write_text("0.6,1,700\n")
    shutil.rmtree("logs/days")
    expect_current("a change through a name that then went")
    shutil.rmtree("logs/linked")
    expect_current("the last names")


def test_overflowed_queue(program):
    queue_size = int(Path("/proc/sys/fs/inotify/max_queued_events").read_text())
    program.send_signal(signal.SIGSTOP)
    for index in range(queue_size + 100):
        Path(f"logs/noise{index % 2}").touch()
    Path("logs/edited.csv").write_text("0.7,1,500\n")
    program.send_signal(signal.SIGCONT)
    expect_current("lost events")
    assert "scanned reason=events_lost" in Path("stderr").read_text()


def test_odd_files(_program):
    os.mkfifo("logs/pipe.csv")
    Path(os.fsdecode(b"logs/not\xffutf8\n.csv")).write_text("0.2,1,50\n")
    expect_current("a pipe and an odd name")


def test_replaced_tree(_program):
    shutil.rmtree("logs")
    expect_current("a removed tree")
    os.mkdir("logs")
    Path("logs/new.csv").write_text("0.3,1,1\n")
    expect_current("a new tree")
    Path("logs/new.csv").write_text("0.4,0,1\n")
    expect_current("a change in the new tree")


def test_curve_inside_tree():
    os.symlink("logs/first.csv", "link_to_log")
    os.symlink("logs/tomorrow.csv", "link_to_nothing")
    os.symlink("link_to_nothing", "link_to_link")
    os.symlink("logs", "link_to_tree")
    before = Path("logs/first.csv").read_text()
    for curve in ["logs/new", "link_to_tree/new", "link_to_log", "link_to_nothing", "link_to_link"]:
        run = subprocess.run([os.environ["PROGRAM"], "--once", "logs", curve], capture_output=True)
        assert run.returncode == 2, (curve, run)
    assert os.listdir("logs") == ["first.csv"] and Path("logs/first.csv").read_text() == before

    os.symlink("elsewhere.csv", "link_outside")
    subprocess.run([os.environ["PROGRAM"], "--once", "logs", "link_outside"], check=True)
    assert Path("elsewhere.csv").read_text().startswith(HEADER)


def test_symbolic_links():
    """Only the built program is held to the limits in package.stet."""
    for log in ["site/eu/d.csv", "disk/us/d.csv"]:
        Path(log).parent.mkdir(parents=True)
        Path(log).write_text("0.5,1,1\n")
    links = {
        "us": os.path.abspath("disk/us"),
        "us.csv": "../disk/us/d.csv",
        "readme": "../disk/us/d.csv",
        ".hidden": "../disk/us",
        "broken.csv": "../disk/gone",
        "loop.csv": "loop.csv",
        "latest.csv": "eu/d.csv",
        "around": "../site/eu",
        "absolute.csv": os.path.abspath("site/eu/d.csv"),
        "broken_inside.csv": "eu/gone",
        "chain": ".hidden/d.csv",
        "curve": "../site.csv",
    }
    for name, target in links.items():
        os.symlink(target, f"site/{name}")
    os.symlink("site", "link_to_site")
    for top in ["site", "site/", "link_to_site", os.path.abspath("site")]:
        command = [os.environ["PROGRAM"], "--once", top, "site.csv"]
        logged = subprocess.run(command, check=True, capture_output=True, text=True).stderr
        assert logged.splitlines()[:-1] == [
            f'warn: a link leads out of the tree, and isn\'t followed link="{name}"'
            for name in ["broken.csv", "chain", "curve", "readme", "us", "us.csv"]
        ], logged
        assert Path("site.csv").read_text() == f"{HEADER}\n0.5,0.5,1.000000000,1,1\n"


def test_own_log_inside_tree():
    os.mkdir("beside")
    own_log = Path("beside/calibrate.log")
    with open(own_log, "w") as stderr:
        program = subprocess.Popen([os.environ["PROGRAM"], "beside", "beside.csv"], stderr=stderr)
    try:
        wait_for("its own log", lambda: "line=20 " in own_log.read_text())
        time.sleep(2)
        assert len(own_log.read_text().splitlines()) < 30, "it keeps answering its own log"
    finally:
        program.kill()


def main():
    os.mkdir("logs")
    Path("logs/first.csv").write_text(lines(random.Random(0), 500))
    test_curve_inside_tree()
    test_symbolic_links()
    with open("stderr", "w") as stderr:
        program = subprocess.Popen([os.environ["PROGRAM"], "logs", "curve.csv"], stderr=stderr)
    try:
        expect_current("the first scan")
        test_own_log_inside_tree()
        test_several_writers(program)
        test_writer_that_never_pauses(program)
        test_edit_that_keeps_size_and_time(program)
        test_hard_links(program)
        test_overflowed_queue(program)
        test_odd_files(program)
        test_replaced_tree(program)
        program.terminate()
        assert program.wait(10) == -signal.SIGTERM
    finally:
        program.kill()


main()
