#!/usr/bin/env python3
"""slow/many_files.py PROGRAM

Changes every log of a large tree at once, in several ways, and checks that the built program takes
not much longer over each than over its first scan."""
import ctypes
import os
import signal
import subprocess
import sys
import tempfile
import time
from pathlib import Path

FOLDERS = [Path(f"logs/archive/region{index % 20}/day{index // 20}") for index in range(80_000)]
LOGS = [folder / "predictions.csv" for folder in FOLDERS]

PR_CAPBSET_DROP, CAP_DAC_OVERRIDE, CAP_DAC_READ_SEARCH = 24, 1, 2


def modes_deny_access():
    """Root can read anything, so this gives that up for the programs that the script starts."""
    for capability in [CAP_DAC_OVERRIDE, CAP_DAC_READ_SEARCH]:
        ctypes.CDLL(None).prctl(PR_CAPBSET_DROP, capability, 0, 0, 0)
    Path("locked").touch(0)
    return subprocess.run(["cat", "locked"], capture_output=True).returncode != 0


def points_in_curve():
    if not os.path.exists("curve.csv"):
        return None
    return sum(int(row.split(",")[4]) for row in Path("curve.csv").read_text().splitlines()[1:])


def cpu_ticks_once(program, points):
    deadline = time.monotonic() + 120
    while points_in_curve() != points:
        assert time.monotonic() < deadline, f"the curve never had {points} points"
        time.sleep(0.05)
    return int(Path(f"/proc/{program.pid}/stat").read_text().split()[13])  # not the kernel's time


def main(program_path):
    assert modes_deny_access(), "no file can be made unreadable here"
    for log in LOGS:
        log.parent.mkdir(parents=True)
        log.write_text("0.5,1,1\n")

    changes = [
        ("denying the logs", LOGS, lambda log: log.chmod(0), 0),
        ("allowing the logs", LOGS, lambda log: log.chmod(0o644), len(LOGS)),
        ("denying the folders", FOLDERS, lambda folder: folder.chmod(0), 0),
        ("allowing the folders", FOLDERS, lambda folder: folder.chmod(0o755), len(LOGS)),
        ("removing the logs", LOGS, Path.unlink, 0),
    ]
    command = [program_path, "logs", "curve.csv"]
    program = subprocess.Popen(command, stderr=subprocess.DEVNULL)
    try:
        first_scan = before = cpu_ticks_once(program, len(LOGS))
        for what, paths, change, points in changes:
            program.send_signal(signal.SIGSTOP)
            for path in paths:
                change(path)
            program.send_signal(signal.SIGCONT)
            after = cpu_ticks_once(program, points)
            ratio = (after - before) / first_scan
            print(f"{what} took {ratio:.1f} times as long as the first scan")
            assert ratio < 5
            before = after
    finally:
        program.kill()


with tempfile.TemporaryDirectory() as scratch:
    built = os.path.abspath(sys.argv[1])
    os.chdir(scratch)
    main(built)
