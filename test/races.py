#!/usr/bin/env python3
"""Rotates and re-exports logs while the built program, $PROGRAM, is reading them. It starts in an
empty folder."""
import contextlib
import os
import shutil
import signal
import subprocess
import threading
import time
from pathlib import Path

PROGRAM = os.environ["PROGRAM"]
LINES = 500_000
LOGS = [Path("logs/eu/a.log"), Path("logs/us/a.log")]
EXPORTS = {
    outcome: "".join(f"{LINES + n},{outcome},1\n" for n in range(LINES))
    for outcome in [0.0, 1.0, 0.2]
}


def row(rate, points=2 * LINES):
    return f"{LINES},{2 * LINES - 1},{rate:.9f},{points},{points}"


def saved_rows(name="curve.csv"):
    with contextlib.suppress(FileNotFoundError):
        return Path(name).read_text().splitlines()[1:]


def make_logs(top):
    for region, outcome in [("eu", 0.0), ("us", 1.0)]:
        Path(top, region).mkdir(parents=True)
        Path(top, region, "a.log").write_text(EXPORTS[outcome])


def wait_for(what, condition):
    deadline = time.monotonic() + 60
    while not condition():
        assert time.monotonic() < deadline, f"{what}\n{Path('stderr').read_text()[-2000:]}"
        time.sleep(0.002)


@contextlib.contextmanager
def running(*options):
    with open("stderr", "w") as stderr:
        program = subprocess.Popen([PROGRAM, "logs", "curve.csv", *options], stderr=stderr)
    try:
        yield program
    finally:
        program.kill()
        program.wait()
        shutil.rmtree("logs")
        Path("curve.csv").unlink(missing_ok=True)


@contextlib.contextmanager
def stopped(program):
    os.kill(program.pid, signal.SIGSTOP)
    os.waitid(os.P_PID, program.pid, os.WSTOPPED | os.WEXITED | os.WNOWAIT)
    yield
    os.kill(program.pid, signal.SIGCONT)


def change_while_reading(program, change):
    """Returns false if this script was held up until it was too late."""
    def bytes_read():
        return int(Path(f"/proc/{program.pid}/io").read_text().split()[1])

    wait_for("it never read a log", lambda: bytes_read() > 500_000)
    with stopped(program):
        change()
        return bytes_read() < len(EXPORTS[0.0])


def rename_logs():
    for log in LOGS:
        log.rename(log.with_name("a-old.log"))
        log.touch()


def rename_folders():
    for log in LOGS:
        log.parent.rename(f"{log.parent}-old")


def copy_and_empty():
    for log in LOGS:
        shutil.copy(log, log.with_name("a-old.log"))
        os.truncate(log, 0)


def export_again():
    for log in LOGS:
        log.write_text(EXPORTS[0.2])


def export_again_with_same_time():
    for log in LOGS:
        before = log.stat()
        with open(log, "r+") as file:
            file.write(EXPORTS[0.2])
        os.utime(log, ns=(before.st_atime_ns, before.st_mtime_ns))


# Each of these three returns the first curve that's saved after the change, or none if it was late.
def during_once(change):
    make_logs("logs")
    with running("--once") as program:
        if change_while_reading(program, change):
            assert program.wait(60) == 0, change
            return saved_rows()


def during_start(change):
    make_logs("logs")
    with running() as program:
        if change_while_reading(program, change):
            wait_for(change, lambda: saved_rows() is not None)
            return saved_rows()


def during_later_read(change):
    make_logs("staged")
    os.mkdir("logs")
    with running() as program:
        wait_for("the first curve", lambda: saved_rows() == [])
        first = os.stat("curve.csv")
        with stopped(program):
            for region in os.listdir("staged"):
                os.rename(f"staged/{region}", f"logs/{region}")
        if change_while_reading(program, change):
            wait_for(change, lambda: os.stat("curve.csv").st_mtime_ns != first.st_mtime_ns)
            return saved_rows()


def test_one_change():
    for change, rate in [
        (rename_logs, 0.5),
        (rename_folders, 0.5),
        (copy_and_empty, 0.5),
        (export_again, 0.2),
        (export_again_with_same_time, 0.2),
    ]:
        for run in [during_once, during_start, during_later_read]:
            tries = (run(change) for _ in range(20))
            rows = next(rows for rows in tries if rows is not None)
            assert rows == [row(rate)], (change.__name__, run.__name__, rows)


@contextlib.contextmanager
def repeating(step):
    def repeat():
        while not stop.is_set():
            step()

    stop = threading.Event()
    thread = threading.Thread(target=repeat)
    thread.start()
    try:
        yield
    finally:
        stop.set()
        thread.join()


def test_changes_that_never_let_up():
    """A log goes back and forth between two folders, so that a listing often misses it."""
    def move():
        os.rename("logs/us/a.log", "logs/br/a.log")
        os.rename("logs/br/a.log", "logs/us/a.log")

    make_logs("logs")
    os.mkdir("logs/br")
    with running(), repeating(move):
        once = subprocess.run([PROGRAM, "--once", "logs", "once.csv"], capture_output=True, text=True)
        if os.path.exists("once.csv"):  # It can succeed if the thread that moves the log is held up.
            assert once.returncode == 0 and saved_rows("once.csv") == [row(0.5)], once
        else:
            assert once.returncode == 1 and "the logs kept changing" in once.stderr, once

        Path("logs/new.log").write_text("1e9,1,1\n")
        last = "1000000000,1000000000,1.000000000,1,1"
        wait_for("another log", lambda: last in (saved_rows() or []))
        assert saved_rows() == [row(0.5), last] or "keeps changing" in Path("stderr").read_text()


def test_appends_and_new_logs_that_never_let_up():
    def write():
        with open("logs/eu/a.log", "a") as file:
            file.write("1,0,1\n")
        Path("logs/us/next.tmp").write_text("1,0,1\n")
        os.rename("logs/us/next.tmp", f"logs/us/{time.monotonic_ns()}.log")
        time.sleep(0.001)

    make_logs("logs")
    with repeating(write):
        once = subprocess.run([PROGRAM, "--once", "logs", "once.csv"], capture_output=True, text=True)
    assert once.returncode == 0 and "warn" not in once.stderr, once
    assert saved_rows("once.csv")[-1] == row(0.5)
    shutil.rmtree("logs")


test_one_change()
test_changes_that_never_let_up()
test_appends_and_new_logs_that_never_let_up()
