# Reviews

## 2027-01-07, at 64b4c4c
Two bugs were found, both in the built program.

### Bug 1: a folder's logs stop being followed, with no warning, after its parent was unreadable
**Input.** `logs/eu` exists, and the program runs as `calibrate logs curve.csv`, without root's right
to ignore file modes. A writer that can still get into `eu` starts a new day while the program can't:

    chmod 000 logs/eu
    mkdir logs/eu/2027-01-07
    printf '0.1,0,1\n0.2,1,1\n0.3,0,3\n' > logs/eu/2027-01-07/a.csv
    sleep 1; chmod 755 logs/eu; sleep 7     # the curve now has all three points
    truncate -s 16 logs/eu/2027-01-07/a.csv

**The right answer** is that the cut point goes and its block splits, leaving `0.1,0.1,0.000000000,1,1`
and `0.2,0.2,1.000000000,1,1`. Everything is readable again, SPEC.md says that the program refits
"after every change", and NOTES.md says that a change through a log name "shows at once". `--once`
gives those rows, and so does the running program, within a second, without the `chmod 000`.

**What it did.** A minute later, the curve still had `0.2,0.3,0.250000000,4,2`, and nothing had been
logged. A new log in that folder was left out too. A new log elsewhere was saved in a fresh curve that
still had the cut point. It lasts until the next rescan, which by default is up to 10 minutes away.

It also happens with mode 644, with a folder that's moved in, and with no new folder at all: start
with `eu/2027-01-07` at mode 000, set `eu` to 000, and then put the inner one right before the outer.

### Bug 2: large weights make the fit about 17 times slower, so a start takes minutes
**Input.** README.md's own size, 10 million scores in 200 files, with weights such as the amounts of
loans. `small` has the same points, with each weight divided by 100,000.

    import os, random
    r = random.Random(1)
    os.mkdir('big'); os.mkdir('small')
    for f in range(200):
        rows = [(s := r.random(), int(r.random() < s), r.randint(100000, 900000)) for _ in range(50000)]
        open(f'big/{f}.csv', 'w').writelines(f'{s},{y},{w}\n' for s, y, w in rows)
        open(f'small/{f}.csv', 'w').writelines(f'{s},{y},{w / 100000}\n' for s, y, w in rows)

**The right answer** is about the same time for both. They have the same 545 blocks and rates.
README.md allows weights up to 1,000,000,000, advises scaling small ones up, and says that this many
scores start in 7 s.

**What it did.** The curves were right, but slow, and all of the time was CPU:

| | `small` | `big` |
|-|-|-|
| `--once` | 7 s | 115 s |
| The first curve, when running live | 9 s | 126 s |
| One log is replaced | 0.4 s | 8 s |
| One log is emptied | 0.3 s | 4.6 s |
| One line is appended | 0.05 s | 0.06 s |

`--once` took 16 s with weights from 5,000 to 50,000, and 86 s with every weight 1,000,000.

### For the owner to decide
Each of these was tried. All but the last follow from README.md or NOTES.md, but could hurt a user.
- **Scores and outcomes can be swapped, with no warning.** If a log headed `outcome,score,weight` is
  emptied in place, as by logrotate's `copytruncate`, its header goes too. The writer's next line,
  `0,0.2,1`, then counts as a score of 0 with an outcome of 0.2. A header written as a comment,
  `# outcome score weight`, as NumPy writes it, does the same. `label,prediction,weight` gets one
  warning, and then does the same.
- **One score can show two rates.** With `--score-places 2`, the lines `0.101,0,1` and `0.104,1,1`
  give two rows from `0.10` to `0.10`, with rates of 0 and 1. This is NOTES.md's open question.
- **One misdated log takes over every window.** After `eu/2072-01-07.csv` was added, the 7-day curve
  held that log alone, and nothing was logged.
- **The curve's file doesn't show that logs are missing.** One that stayed unreadable for 5 seconds
  took a rate from 0.5 to 0, and one that's rotated to `a.log.1` goes too. Only standard error says so.
- **A link into a hidden folder of the tree is left out, with no warning.** With `eu/a.csv` leading to
  `../.cache/ab`, which is how some data tools keep files, the curve was empty.
- **A rewrite through a hard link outside the tree waits for a rescan,** and the old points stay.
- **Very small weights change a rate, with no warning.** Outcomes of 1 and 0, weighing 0.0000000014
  and 0.0000000006, gave a rate of 0.5 and not 0.7.
- **A log that's slow to open holds up all the others.** While another program kept a write lease on
  one log for 7 seconds, a new log didn't show, and nothing was logged.

### What else was tried, and was right
- About 45,000 random changes to running programs, compared after each burst with an independent fit
  in exact fractions, using `--by-region`, two windows and `--score-places`. They included cuts in
  mid-line, replacements, headers, hard and symbolic links, moving and swapping folders, hidden
  folders, and names with quotes, line breaks or bytes that aren't UTF-8. As many more also
  changed modes, and went wrong only as in bug 1.
- `--score-places` at every N, on 97,000 scores, including ties, their neighbors and the extremes.
- Odd numbers, headers and holes, and lines on both sides of 64 KiB.
- Repointing or replacing LOGS, its parent and CURVE's folder while it ran. Sending the curve into one
  of its own logs by `/dev/stdout` is refused.
- A kill and a restart during the first scan of 10 million points, with logs cut meanwhile.
- 58,400 day folders that were moved, linked and removed in bulk, and a path of over 6,000 bytes.

NFS, mounts inside the tree, a full disk and running out of watches weren't tried.

## 2027-01-07, a second review, at 3b328dd
The code is the same as above, and those two bugs are still open. This review looked at changes that
land while the program is reading, failing system calls, and the process's surroundings. It found two
more bugs. Each input below is a race, and went wrong in three runs of three. The change has to come
while the logs are being read, so a faster machine may need a shorter `sleep`.

### Bug 3: a log that's rotated during `--once` is left out, with no warning
**Input.** Two logs are rotated, as they might be at midnight while a scheduled `--once` runs:

    mkdir logs
    seq -f '%.0f,0,1' 3000000 > logs/eu.log
    seq -f '%.0f,1,1' 3000000 > logs/us.log
    calibrate --once logs curve.csv & sleep 0.2
    for r in eu us; do mv logs/$r.log logs/$r-old.log; touch logs/$r.log; done
    wait $!

**The right answer** is `1,3000000,0.500000000,6000000,6000000`, which a second run gives. Every point
was in a log before, during and after the run. NOTES.md says that `eu.log`, "renamed to `eu-old.log`,
still counts", and that each point on disk counts once. It would also be fair to write no curve and
exit with 1, as it does if LOGS itself is replaced during the run.

**What it did.** It saved `1,3000000,0.000000000,3000000,3000000` and exited with 0. Half the points
are missing, and the rate is 0 and not 0.5. Its only message was `scanned`, with `unreadable=0`.

It also happens if a log is copied to another log name and then emptied, or if a folder is renamed.
At README.md's size, 10 million points in 200 files, renaming one of four regions a second into the
7 s run lost up to 2.5 million points, in three runs of four. A live program that was starting
replaced a complete curve with one that lacked that region, and put it right 2.5 s later.

### Bug 4: a log that's re-exported during `--once` gives a mix of its old and new points
**Input.**

    mkdir logs
    seq -f '%.0f,0,1' 1000000 3999999 > logs/a.csv
    seq -f '%.0f,1,1' 1000000 3999999 > new.csv
    calibrate --once logs curve.csv & sleep 0.2
    cp new.csv logs/a.csv
    wait $!

**The right answer** is the curve of something that the log held, such as the new export's
`1000000,3999999,1.000000000,3000000,3000000`, or else no curve and an exit with 1. SPEC.md says that
a point from a replaced part of a file never stays in the fit. README.md's proof is only for a file
that holds still, but nothing tells the user that this one didn't.

**What it did.** It exited with 0, warned of nothing, and saved a step that's in neither export. The
old and new points were never on disk in that log together:

    1000000,2048575,0.000000000,1048576,1048576
    2048576,3999999,1.000000000,1951424,1951424

With lines of uneven length, it also joined parts of an old and a new line, and warned of a malformed
line that neither export has. A live program saved such a mix too, and put it right 2.5 s later.

### For the owner to decide
Each of these was tried, and could hurt a user.
- **If nothing reads standard error, the curve stops.** With it on a pipe whose reader had stalled,
  4,000 warnings filled the pipe. A point that was then cut was still in the curve 8 seconds later.
- **A live program doesn't warn of a finished export that lacks its last newline.** Its last point
  never counts. A log whose lines end with just a carriage return is left out whole. Only
  `unfinished_lines`, at the next rescan, shows either.
- **A suffix that matches nothing gives an empty curve, and exits with 0.** `--suffix '*.csv'` and
  `--suffix .csv,.log` both do, and only `logs=0` shows it. `A.CSV` is left out with no warning too.
- **A rewrite through a memory map isn't noticed while the writer keeps the file open,** even after
  a flush. The old point was still there after 10 seconds. NOTES.md says that a change through a log
  name "shows at once", and doesn't give this exception.
- **Not every name for a stream works as CURVE.** `>(command)` and `/proc/self/fd/1` get "access is
  denied". `/dev/fd/3` with `3>> all.csv` erases what that file held, while `/dev/stdout` appends.

### What else was tried, and was right
- About 470 live runs in which system calls were made to fail: no watches left, a full disk, failed
  syncs, renames, reads and listings, and no file descriptors left. Each recovered, or exited with 1
  before it had finished its first save. Those that recovered left no temporary file.
- 300 live runs in which folders were made, moved, swapped and removed while slowed calls were still
  setting up watches. Every folder was followed afterward. These runs, and those above, were compared
  with `--once` on the tree at rest.
- 900 days of a rolling 30-day history, with a rescan every 3 seconds. Memory stayed near 110 MB, and
  no descriptor leaked. Three writers at full speed added 10 million points to 10 million, through
  four losses of events, and the curve came out right.
- LOGS itself at modes 000, 111, 333 and 444, and CURVE's folder made read-only, removed and put back.
- Twenty shapes of data, for speed: sorted, tied and clustered scores, up to 60 digits, and all-bad
  lines. None took over a second for 500,000 lines.
- Region and log names of every byte but `/`, `.` and zero, names of 255 bytes, extreme
  `--rescan-every` times, many spellings of the two paths, closed or full standard streams, and signals.

NFS and mounts inside the tree still haven't been tried.
